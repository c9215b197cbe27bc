// Checks a record, and keeps what all of its panels are drawn from.

import ./check { Placed, is_placement, place_fields }
import ./coverage { Coverage }
import ./field { Field, is_drawable, is_used, lies_in, none_clash }
import ./options { Options, are_valid }
import ./problem { Problem, blames_fairly }
import ./span { Position, Span }

// A record that has been checked. `placed` has its fields in order of their offsets.
pub type Record {
  pub readonly fields: [Field],
  pub readonly options: Options,
  pub readonly span: Span,
  pub readonly placed: List<Placed>,
  pub readonly coverage: Coverage,
}
  claim is_valid(@fields, @options) and is_whole_record(@span, @fields, @options)
  claim is_placement(@placed, @fields)
  claim every position: Position { @coverage.has(position) == is_used(position, @fields) }

pub fn Record.new(fields: [Field], options: Options) -> Record fails Problem {
  claim succeeds == is_valid(fields, options)
  claim if succeeds {
    identical(result.fields, fields) and identical(result.options, options)
  }

  claim if fails Problem(problem) {
    problem is not :too_large
      and blames_fairly(problem, fields, options.start, options.end else (1 << 64))
  }

  claim (fails Problem(:bad_option(_, _))) == not are_valid(options)

  bounds = options.check()
  placed = place_fields(fields, bounds)
  end = options.end else placed.map(each => each.span.end).max() else bounds.start
  coverage = Coverage(placed)
  Record { fields, options, span: Span { start: bounds.start, end }, placed, coverage }
}

pub spec fn is_valid(fields: [Field], options: Options) -> Bool {
  are_valid(options) and none_clash(fields) and every field in fields {
    is_drawable(field, options.start, options.end else (1 << 64))
  }
}

// The span holds every field. It ends where the caller said, or else with the last field.
pub spec fn is_whole_record(span: Span, fields: [Field], options: Options) -> Bool {
  span.start == options.start
    and (every field in fields { lies_in(field, span.start, span.end) })
    and if options.end is some(end) {
      span.end == end
    } else {
      span.end == span.start or any field in fields { field.offset + field.size == span.end }
    }
}
