// The ways in which a layout is refused.

import ./field { Field, clash, is_measured, lies_in }
import ./limits { Limits }

// Says which field a problem is about. The index is its place in the caller's list.
pub data FieldId { index: Int, name: Text }

FieldId is Shown {
  fn text(self) -> Text { "field {@index} ({@name})" }
}

// Why a record can't be drawn.
pub type Problem =
  | no_size(FieldId)
  | outside(FieldId)
  | bad_name(FieldId)
  | overlap(FieldId, FieldId)
  | bad_option(name: Text, expected: Text)
  | too_large

Problem is Shown {
  fn text(self) -> Text {
    match self {
      :no_size(field) => "{field} needs a size of at least 1"
      :outside(field) => "{field} reaches outside the record"
      :bad_name(field) => "{field} needs a name whose width and height are finite and not negative"
      :overlap(first, second) => "{first} overlaps {second}, and they aren't alternatives"
      :bad_option(name, expected) => "the option {name} has to be {expected}"
      :too_large => {
        limits = Limits {}
        pieces = "more than {limits.pieces.with_commas()} pieces"
        numbers = "more than {limits.ruler_numbers.with_commas()} ruler numbers"
        "the diagram would have {pieces}, {numbers}, or a width or height too large for an F64"
      }
    }
  }
}

// The fields that the problem names really have that fault, in a record from `start` up to `end`.
pub spec fn blames_fairly(problem: Problem, fields: [Field], start: i128, end: i128) -> Bool {
  match problem {
    :no_size(id) => is_id(id, fields) and fields[id.index].size < 1
    :outside(id) => is_id(id, fields) and not lies_in(fields[id.index], start, end)
    :bad_name(id) => is_id(id, fields) and not is_measured(fields[id.index].name)
    :overlap(a, b) => is_id(a, fields)
      and is_id(b, fields)
      and a.index != b.index
      and clash(fields[a.index], fields[b.index])
    :bad_option(_, _) | :too_large => true
  }
}

spec fn is_id(id: FieldId, fields: [Field]) -> Bool {
  0 <= id.index < fields.size and id.name == fields[id.index].name.text
}
