// Refuses the fields that can't be drawn, and puts the rest in order.

import ./field { Alternative, Field }
import ./geometry { is_length }
import ./problem { FieldId, Problem }
import ./span { Span }

// A field that has been checked. `field` is its index in the caller's list.
pub data Placed { field: Size, span: Span } where span.start < span.end

// Returns where each field is, in order of their offsets. They all have to lie within `bounds`.
pub fn place_fields(fields: [Field], bounds: Span) -> List<Placed> fails Problem {
  var placed = List<Placed>()
  for index, field in fields { placed.push(place(index, field, bounds)) }
  placed.sort_by(each => each.span.start)

  if find_clash(fields, placed) is some((earlier, later)) {
    fail :overlap(id_of(earlier, fields[earlier]), id_of(later, fields[later]))
  }

  placed
}

// Finds two fields that overlap and aren't alternatives, in one pass. The earlier fields that reach
// a field's start all overlap each other, so they're one group, with one field from each
// alternative. It's enough to look at the one that reaches furthest, and at the last of the field's
// own alternative.
fn find_clash(fields: [Field], placed: [Placed]) -> (Size, Size)? {
  var furthest = 0, latest = Map<Alternative, Size>()
  for at, each in placed {
    alternative = fields[each.field].alternative
    if at > 0 and placed[furthest].span.end > each.span.start {
      other = placed[furthest].field
      if not may_overlap(fields[other].alternative, alternative) { return (other, each.field) }
    }

    if alternative is some(own) {
      if latest.get(own) is some(last) and placed[last].span.end > each.span.start {
        return (placed[last].field, each.field)
      }

      latest[own] = at
    }

    if each.span.end > placed[furthest].span.end { furthest = at }
  }

  none
}

fn may_overlap(first: Alternative?, second: Alternative?) -> Bool {
  first is some(a) and second is some(b) and a.group == b.group and a.name != b.name
}

fn place(index: Size, field: Field, bounds: Span) -> Placed fails Problem {
  if field.size < 1 { fail :no_size(id_of(index, field)) }
  if not bounds.has(field.offset) or field.size > bounds.end - field.offset {
    fail :outside(id_of(index, field))
  }

  if not is_length(field.name.width) or not is_length(field.name.height) {
    fail :bad_name(id_of(index, field))
  }

  Placed { field: index, span: Span { start: field.offset, end: field.offset + field.size } }
}

fn id_of(index: Size, field: Field) -> FieldId { FieldId { index, name: field.name.text } }
