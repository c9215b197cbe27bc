// Checks a part, which is the record or one of its details, and keeps what all of its panels are
// drawn from.

import ./check { Placed, id_of, is_placement, place_fields }
import ./coverage { Coverage }
import ./field { Field, is_drawable, is_used, lies_in, none_clash }
import ./notation { Notation }
import ./options { Options, are_valid }
import ./problem { DetailId, Problem, blames_fairly, is_id }
import ./span { Position, Span }

// The index of the detail that has each title.
pub type Titles = Map<Text, Size>

// A part that has been checked by itself. `placed` has its
// fields in order of their offsets.
pub type Part {
  pub readonly detail: DetailId?,
  pub readonly fields: [Field],
  pub readonly options: Options,
  pub readonly span: Span,
  pub readonly placed: List<Placed>,
  pub readonly coverage: Coverage,

  // For each field, the index of the detail that it opens into.
  pub readonly targets: List<Size?>,
}
  claim is_valid(@fields, @options) and is_whole_part(@span, @fields, @options)
  claim is_placement(@placed, @fields)
  claim @targets.size == @fields.size
  claim every index, field in @fields { (@targets[index] is none) == (field.opens_into is none) }
  claim every position: Position { @coverage.has(position) == is_used(position, @fields) }

pub fn Part.new(fields: [Field], options: Options, take detail: DetailId?, titles: Titles) -> Part
    fails Problem {
  from fields
  claim succeeds
    == (is_valid(fields, options) and every field in fields { can_open(field, titles) })
  claim if succeeds {
    identical(result.fields, fields)
      and identical(result.options, options)
      and result.detail == old detail
  }

  claim if succeeds {
    every index, field in fields {
      if field.opens_into is some(opening) { result.targets[index] == titles.get(opening.title) }
    }
  }

  claim if fails Problem(problem) {
    match problem {
      :bad_option(_, _) => old detail is none and not are_valid(options)
      :bad_detail_option(id, _, _) => old detail == id and not are_valid(options)
      :unknown_title(id, title) => is_id(id, old detail, fields)
        and fields[id.index].opens_into is some(opening)
        and opening.title == title
        and not titles.has(title)
      else => blames_fairly(problem, old detail, fields, options.start, options.end else (1 << 64))
    }
  }

  claim if old detail is none and not are_valid(options) { fails Problem(:bad_option(_, _)) }

  bounds = options.check() catch :bad_option(name, expected) {
    if detail is some(id) { fail :bad_detail_option(id, name, expected) }
    fail :bad_option(name, expected)
  }

  placed = place_fields(fields, bounds, detail)
  end = options.end else placed.map(each => each.span.end).max() else bounds.start
  coverage = Coverage(placed)
  targets = List.filled_by(fields.size, index => find_target(index, fields[index], detail, titles))
  span = Span { start: bounds.start, end }
  Part { detail, fields, options, span, placed, coverage, targets }
}

pub fn Part.notation(self) -> Notation { Notation(@span, @options.radix) }

fn find_target(index: Size, field: Field, detail: DetailId?, titles: Titles) -> Size?
    fails Problem {
  opening = try field.opens_into
  if opening.scale < 1 or opening.count < 1 {
    fail :bad_scale_or_count(id_of(index, field, detail))
  }

  titles.get(opening.title) else fail :unknown_title(id_of(index, field, detail), opening.title)
}

pub spec fn can_open(field: Field, titles: Titles) -> Bool {
  opening = field.opens_into else return true
  opening.scale >= 1 and opening.count >= 1 and titles.has(opening.title)
}

pub spec fn is_valid(fields: [Field], options: Options) -> Bool {
  are_valid(options) and none_clash(fields) and every field in fields {
    is_drawable(field, options.start, options.end else (1 << 64))
  }
}

// The span holds every field. It ends where the caller said, or else with the last field.
pub spec fn is_whole_part(span: Span, fields: [Field], options: Options) -> Bool {
  span.start == options.start
    and (every field in fields { lies_in(field, span.start, span.end) })
    and if options.end is some(end) {
      span.end == end
    } else {
      span.end == span.start or any field in fields { field.offset + field.size == span.end }
    }
}
