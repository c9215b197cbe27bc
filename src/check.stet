// Refuses the fields that can't be drawn, and puts the rest in order.

import ./field { Field }
import ./geometry { is_length }
import ./problem { FieldId, Problem }
import ./span { Span }

// A field that has been checked. `field` is its index in the caller's list.
pub data Placed { field: Size, span: Span } where span.start < span.end

// Returns where each field is, in order of their offsets. They all have to lie within `bounds`.
pub fn place_fields(fields: [Field], bounds: Span) -> List<Placed> fails Problem {
  var placed = List<Placed>()
  for index, field in fields { placed.push(place(index, field, bounds)) }
  placed.sort_by(each => each.span.start)

  for at in 1..placed.size {
    earlier = placed[at - 1].field
    later = placed[at].field
    if placed[at - 1].span.end > placed[at].span.start {
      fail :overlap(id_of(earlier, fields[earlier]), id_of(later, fields[later]))
    }
  }

  placed
}

fn place(index: Size, field: Field, bounds: Span) -> Placed fails Problem {
  if field.size < 1 { fail :no_size(id_of(index, field)) }
  if not bounds.has(field.offset) or field.size > bounds.end - field.offset {
    fail :outside(id_of(index, field))
  }

  if not is_length(field.name.width) or not is_length(field.name.height) {
    fail :bad_name(id_of(index, field))
  }

  Placed { field: index, span: Span { start: field.offset, end: field.offset + field.size } }
}

fn id_of(index: Size, field: Field) -> FieldId { FieldId { index, name: field.name.text } }
