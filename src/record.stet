// Checks a record, and keeps what all of its panels are drawn from.

import ./check { Placed, id_of, is_placement, place_fields }
import ./coverage { Coverage }
import ./field { Field, is_drawable, is_used, lies_in, none_clash }
import ./options { Options, are_valid }
import ./problem { DetailId, Problem, blames_fairly }
import ./span { Position, Span }

// The index of the detail that has each title.
pub type Titles = Map<Text, Size>

// The caller's record or one of its details, once it has been checked by itself. `placed` has its
// fields in order of their offsets.
pub type Record {
  pub readonly detail: DetailId?,
  pub readonly fields: [Field],
  pub readonly options: Options,
  pub readonly span: Span,
  pub readonly placed: List<Placed>,
  pub readonly coverage: Coverage,

  // For each field, the index of the detail that it opens into.
  pub readonly targets: List<Size?>,
}
  claim is_valid(@fields, @options) and is_whole_record(@span, @fields, @options)
  claim is_placement(@placed, @fields)
  claim every position: Position { @coverage.has(position) == is_used(position, @fields) }

pub fn Record.new(
  fields: [Field],
  options: Options,
  take detail: DetailId?,
  titles: Titles,
) -> Record fails Problem {
  from fields
  claim succeeds == is_valid(fields, options)
  claim if succeeds {
    identical(result.fields, fields) and identical(result.options, options)
  }

  claim if fails Problem(problem) {
    problem is not :too_large
      and blames_fairly(problem, fields, options.start, options.end else (1 << 64))
  }

  claim (fails Problem(:bad_option(_, _))) == not are_valid(options)

  bounds = options.check() catch :bad_option(name, expected) {
    if detail is some(id) { fail :bad_detail_option(id, name, expected) }
    fail :bad_option(name, expected)
  }

  placed = place_fields(fields, bounds, detail)
  end = options.end else placed.map(each => each.span.end).max() else bounds.start
  coverage = Coverage(placed)
  targets = List.filled_by(fields.size, index => find_target(index, fields[index], detail, titles))
  span = Span { start: bounds.start, end }
  Record { detail, fields, options, span, placed, coverage, targets }
}

fn find_target(index: Size, field: Field, detail: DetailId?, titles: Titles) -> Size?
    fails Problem {
  opening = try field.opens_into
  if opening.scale < 1 or opening.count < 1 {
    fail :bad_scale_or_count(id_of(index, field, detail))
  }

  titles.get(opening.title) else fail :unknown_title(id_of(index, field, detail), opening.title)
}

pub spec fn is_valid(fields: [Field], options: Options) -> Bool {
  are_valid(options) and none_clash(fields) and every field in fields {
    is_drawable(field, options.start, options.end else (1 << 64))
  }
}

// The span holds every field. It ends where the caller said, or else with the last field.
pub spec fn is_whole_record(span: Span, fields: [Field], options: Options) -> Bool {
  span.start == options.start
    and (every field in fields { lies_in(field, span.start, span.end) })
    and if options.end is some(end) {
      span.end == end
    } else {
      span.end == span.start or any field in fields { field.offset + field.size == span.end }
    }
}
