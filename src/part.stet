// Checks a part, which is the record or one of its details, and keeps what all of its panels are
// drawn from.

import ./check { Placed, id_of, is_placement, place_fields }
import ./coverage { Coverage }
import ./field { Field, is_drawable, is_used, lies_in, none_clash }
import ./notation { Notation }
import ./options { Options, are_valid }
import ./part_number { DetailNumber, PartNumber, detail_index, record_number }
import ./problem { Problem, blames_fairly, is_id }
import ./span { Position, Span }

// The number of the detail that has each title.
pub type Titles = Map<Text, DetailNumber>

// A part that has been checked by itself. `placed` has its fields in order of their offsets.
pub type Part {
  pub readonly number: PartNumber,

  // The record has none.
  pub readonly title: Text?,
  pub readonly fields: [Field],
  pub readonly options: Options,
  pub readonly span: Span,
  pub readonly placed: List<Placed>,
  pub readonly coverage: Coverage,

  // For each field, the number of the detail that it opens into.
  pub readonly targets: List<DetailNumber?>,
}
  claim is_valid(@fields, @options) and is_whole_part(@span, @fields, @options)
  claim is_placement(@placed, @fields)
  claim @targets.size == @fields.size
  claim every index, field in @fields { (@targets[index] is none) == (field.opens_into is none) }
  claim every position: Position { @coverage.has(position) == is_used(position, @fields) }

// A refusal is worded as if this part were the record.
pub fn Part.new(
  number: PartNumber,
  take title: Text?,
  fields: [Field],
  options: Options,
  titles: Titles,
) -> Part fails Problem {
  from fields
  claim succeeds
    == (is_valid(fields, options) and every field in fields { can_open(field, titles) })
  claim if succeeds {
    identical(result.fields, fields)
      and identical(result.options, options)
      and result.number == number
  }

  claim if succeeds {
    every index, field in fields {
      if field.opens_into is some(opening) { result.targets[index] == titles.get(opening.title) }
    }
  }

  claim if fails Problem(problem) {
    match problem {
      :bad_option(_, _) => not are_valid(options)
      :unknown_title(id, wanted) => is_id(id, none, fields)
        and fields[id.index].opens_into is some(opening)
        and opening.title == wanted
        and not titles.has(wanted)
      else => blames_fairly(problem, none, fields, options.start, options.end else (1 << 64))
    }
  }

  claim if not are_valid(options) { fails Problem(:bad_option(_, _)) }

  bounds = options.check()
  placed = place_fields(fields, bounds)
  end = options.end else placed.map(each => each.span.end).max() else bounds.start
  coverage = Coverage(placed)
  targets = List.filled_by(fields.size, index => find_target(index, fields[index], titles))
  span = Span { start: bounds.start, end }
  Part { number, title, fields, options, span, placed, coverage, targets }
}

// Returns the caller's index for this part, if it's a detail.
pub fn Part.detail(self) -> Size? {
  if @number == record_number { none } else { detail_index(@number) }
}

// Returns the caller's index for the detail that a field opens into.
pub fn Part.opens_into(self, field: Size) -> Size? { detail_index(try @targets[field]) }

pub fn Part.notation(self) -> Notation { Notation(@span, @options.radix) }

fn find_target(index: Size, field: Field, titles: Titles) -> DetailNumber? fails Problem {
  opening = try field.opens_into
  if opening.scale < 1 or opening.count < 1 { fail :bad_scale_or_count(id_of(index, field)) }

  titles.get(opening.title) else fail :unknown_title(id_of(index, field), opening.title)
}

pub spec fn can_open(field: Field, titles: Titles) -> Bool {
  opening = field.opens_into else return true
  opening.scale >= 1 and opening.count >= 1 and titles.has(opening.title)
}

pub spec fn is_valid(fields: [Field], options: Options) -> Bool {
  are_valid(options) and none_clash(fields) and every field in fields {
    is_drawable(field, options.start, options.end else (1 << 64))
  }
}

// The span holds every field. It ends where the caller said, or else with the last field.
pub spec fn is_whole_part(span: Span, fields: [Field], options: Options) -> Bool {
  span.start == options.start
    and (every field in fields { lies_in(field, span.start, span.end) })
    and if options.end is some(end) {
      span.end == end
    } else {
      span.end == span.start or any field in fields { field.offset + field.size == span.end }
    }
}
