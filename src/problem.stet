// The ways in which a layout is refused.

import ./field { Field, clash, is_measured, lies_in }
import ./limits { Limits }
import ./part_number { detail_number }

// Says which detail a problem is about. The index is its place in the caller's list, and it prints
// with its number, which is one more.
pub data DetailId { index: Size, title: Text }

DetailId is Shown {
  fn text(self) -> Text { "detail {detail_number(@index)} ({@title})" }
}

// Says which field a problem is about. The index is its place among the fields of its detail, or of
// the record if `detail` is none.
pub data FieldId { index: Int, name: Text, detail: DetailId? = none }

FieldId is Shown {
  fn text(self) -> Text {
    field = "field {@index} ({@name})"
    if @detail is some(detail) { "{field} of {detail}" } else { field }
  }
}

// A field's size × scale isn't its count × its detail's length.
pub data Misfit {
  field: FieldId,
  detail: DetailId,
  size: i128,
  scale: i128,
  count: i128,
  length: i128,
}

Misfit is Shown {
  fn text(self) -> Text {
    room = "size {@size} × scale {@scale}"
    filling = "count {@count} × the detail's length {@length}"
    "{@field} isn't exactly filled by {@detail}: {room} isn't {filling}"
  }
}

// Why a record can't be drawn.
pub type Problem =
  | no_size(FieldId)
  | outside(FieldId)
  | bad_name(FieldId)
  | overlap(FieldId, FieldId)
  | bad_option(name: Text, expected: Text)
  | bad_detail_option(detail: DetailId, name: Text, expected: Text)
  | same_title(DetailId, DetailId)
  | unknown_title(field: FieldId, title: Text)
  | bad_scale_or_count(FieldId)
  | misfit(Misfit)
  | opens_into_itself(DetailId)
  | unreachable(DetailId)
  | too_large

Problem is Shown {
  fn text(self) -> Text {
    match self {
      :no_size(field) => "{field} needs a size of at least 1"
      :outside(field) if field.detail is none => "{field} reaches outside the record"
      :outside(field) => "{field} reaches outside that detail"
      :bad_name(field) => "{field} needs a name whose width and height are finite and not negative"
      :overlap(first, second) => "{first} overlaps {second}, and they aren't alternatives"
      :bad_option(name, expected) => "the option {name} has to be {expected}"
      :bad_detail_option(detail, name, expected) =>
        "the option {name} of {detail} has to be {expected}"
      :same_title(first, second) => "{first} and {second} have the same title"
      :unknown_title(field, title) => "{field} opens into \"{title}\", but no detail has that title"
      :bad_scale_or_count(field) => "{field} needs a scale and a count of at least 1"
      :misfit(misfit) => "{misfit}"
      :opens_into_itself(detail) => "{detail} opens into itself, directly or through others"
      :unreachable(detail) => "{detail} can't be reached from the record, as no field opens into it"
      :too_large => {
        limits = Limits {}
        pieces = "more than {limits.pieces.with_commas()} pieces"
        numbers = "more than {limits.ruler_numbers.with_commas()} ruler numbers"
        "the diagram would have {pieces}, {numbers}, or a width or height too large for an F64"
      }
    }
  }
}

// A part is checked by itself as if it were the record. This says that its problem is in a detail.
internal fn Problem.in_detail(take self, detail: DetailId) -> Problem {
  match self {
    :no_size(id) => :no_size(FieldId { ..id, detail })
    :outside(id) => :outside(FieldId { ..id, detail })
    :bad_name(id) => :bad_name(FieldId { ..id, detail })
    :overlap(a, b) => :overlap(FieldId { ..a, detail }, FieldId { ..b, detail })
    :bad_option(name, expected) => :bad_detail_option(detail, name, expected)
    :unknown_title(id, title) => :unknown_title(FieldId { ..id, detail }, title)
    :bad_scale_or_count(id) => :bad_scale_or_count(FieldId { ..id, detail })
    :bad_detail_option(_, _, _)
      | :same_title(_, _)
      | :misfit(_)
      | :opens_into_itself(_)
      | :unreachable(_)
      | :too_large => self
  }
}

// The fields that the problem names really have that fault. They're those of `detail` or else the
// record, which goes from `start` up to `end`.
pub spec fn blames_fairly(
  problem: Problem,
  detail: DetailId?,
  fields: [Field],
  start: i128,
  end: i128,
) -> Bool {
  match problem {
    :no_size(id) => is_id(id, detail, fields) and fields[id.index].size < 1
    :outside(id) => is_id(id, detail, fields) and not lies_in(fields[id.index], start, end)
    :bad_name(id) => is_id(id, detail, fields) and not is_measured(fields[id.index].name)
    :overlap(a, b) => is_id(a, detail, fields)
      and is_id(b, detail, fields)
      and a.index != b.index
      and clash(fields[a.index], fields[b.index])
    :bad_scale_or_count(id) => is_id(id, detail, fields)
      and fields[id.index].opens_into is some(opening)
      and (opening.scale < 1 or opening.count < 1)
    else => false
  }
}

pub spec fn is_id(id: FieldId, detail: DetailId?, fields: [Field]) -> Bool {
  id.detail == detail and 0 <= id.index < fields.size and id.name == fields[id.index].name.text
}
