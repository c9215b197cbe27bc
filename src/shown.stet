// Says which fields a panel should show, in terms of the caller's list. Only claims use this.

import ./check { Placed, has_field, is_from }
import ./field { Alternative, Field, lies_in }
import ./span { Span }

// A panel shows its own alternative, the first of each other group, and the ordinary fields.
pub spec fn is_shown(field: Field, chosen: Alternative?, fields: [Field]) -> Bool {
  own = field.alternative else return true
  if chosen is some(other) and other.group == own.group {
    own == other
  } else {
    is_first(own, fields)
  }
}

// No other alternative of its group comes before it in the caller's list.
pub spec fn is_first(alternative: Alternative, fields: [Field]) -> Bool {
  any i in 0..fields.size {
    fields[i].alternative == alternative
      and every j in 0..i { not is_in(fields[j], alternative.group) }
  }
}

pub spec fn is_in(field: Field, group: Str) -> Bool {
  field.alternative is some(own) and own.group == group
}

pub spec fn reaches(field: Field, span: Span) -> Bool {
  field.offset < span.end and span.start < field.offset + field.size
}

// The span goes from the start of a group's first field to the end of its last.
pub spec fn is_span_of(span: Span, group: Str, fields: [Field]) -> Bool {
  (every field in fields {
    if is_in(field, group) { lies_in(field, span.start, span.end) }
  })
    and (any field in fields {
      is_in(field, group) and field.size > 0 and field.offset == span.start
    })
    and any field in fields {
      is_in(field, group) and field.size > 0 and field.offset + field.size == span.end
    }
}

// These are all of the fields that a panel should show in this span, and no others.
pub spec fn shows_exactly(
  shown: [Placed],
  span: Span,
  chosen: Alternative?,
  fields: [Field],
) -> Bool {
  (every each in shown {
    is_from(each, fields) and is_shown(fields[each.field], chosen, fields)
  })
    and every index, field in fields {
      if is_shown(field, chosen, fields) and reaches(field, span) { has_field(shown, index) }
    }
}
