// Refuses the fields that can't be drawn, and puts the rest in order.

import ./field { Alternative, Field, clash, is_drawable, none_clash }
import ./geometry { is_length }
import ./problem { FieldId, Problem, blames_fairly }
import ./span { Span }

// A field that has been checked. `field` is its index in the caller's list.
pub data Placed { field: Size, span: Span } where span.start < span.end

// Returns where each field is, in order of their offsets. They all have to lie within `bounds`.
pub fn place_fields(fields: [Field], bounds: Span) -> List<Placed> fails Problem {
  claim succeeds
    == (none_clash(fields)
      and every field in fields { is_drawable(field, bounds.start, bounds.end) })
  claim if fails Problem(problem) {
    problem is not :bad_scale_or_count(_)
      and blames_fairly(problem, none, fields, bounds.start, bounds.end)
  }

  claim if succeeds { is_placement(result, fields) }

  var placed = List<Placed>()
  for index, field in fields {
    invariant placed.size == index

    placed.push(place(index, field, bounds))
  }

  placed.sort_by(each => each.span.start)

  if find_clash(fields, placed) is some((earlier, later)) {
    fail :overlap(id_of(earlier, fields[earlier]), id_of(later, fields[later]))
  }

  placed
}

// Finds two fields that overlap and aren't alternatives, in one pass. The earlier fields that reach
// a field's start all overlap each other, so they're one group, with one field from each
// alternative. It's enough to look at the one that reaches furthest, and at the last of the field's
// own alternative.
fn find_clash(fields: [Field], placed: [Placed]) -> (Size, Size)? {
  proved require every each in placed { is_from(each, fields) }
  proved require every i in 0..placed.size {
    every j in 0..i {
      placed[j].span.start <= placed[i].span.start and placed[j].field != placed[i].field
    }
  }

  claim if result is some((a, b)) {
    a < fields.size and b < fields.size and a != b and clash(fields[a], fields[b])
  }

  claim if result is none {
    every i in 0..placed.size {
      every j in 0..i { not clash(fields[placed[j].field], fields[placed[i].field]) }
    }
  }

  var furthest = 0, latest = Map<Alternative, Size>()
  for at, each in placed {
    invariant 0 <= furthest and (furthest < at or furthest == 0)
    invariant every i in 0..at { placed[i].span.end <= placed[furthest].span.end }
    invariant every key, last in latest {
      last < at and fields[placed[last].field].alternative == key
    }

    invariant every i in 0..at {
      if fields[placed[i].field].alternative is some(key) {
        latest.get(key) is some(last) and placed[i].span.end <= placed[last].span.end
      }
    }

    invariant every i in 0..at {
      every j in 0..i { not clash(fields[placed[j].field], fields[placed[i].field]) }
    }

    alternative = fields[each.field].alternative
    if at > 0 and placed[furthest].span.end > each.span.start {
      other = placed[furthest].field
      if not may_overlap(fields[other].alternative, alternative) { return (other, each.field) }
    }

    if alternative is some(own) {
      if latest.get(own) is some(last) and placed[last].span.end > each.span.start {
        return (placed[last].field, each.field)
      }

      latest[own] = at
    }

    if each.span.end > placed[furthest].span.end { furthest = at }
  }

  none
}

fn may_overlap(first: Alternative?, second: Alternative?) -> Bool {
  first is some(a) and second is some(b) and a.group == b.group and a.name != b.name
}

fn place(index: Size, field: Field, bounds: Span) -> Placed fails Problem {
  if field.size < 1 { fail :no_size(id_of(index, field)) }
  if not bounds.has(field.offset) or field.size > bounds.end - field.offset {
    fail :outside(id_of(index, field))
  }

  if not is_length(field.name.width) or not is_length(field.name.height) {
    fail :bad_name(id_of(index, field))
  }

  Placed { field: index, span: Span { start: field.offset, end: field.offset + field.size } }
}

pub fn id_of(index: Size, field: Field) -> FieldId { FieldId { index, name: field.name.text } }

// Every field is there once, in order of their offsets.
pub spec fn is_placement(placed: [Placed], fields: [Field]) -> Bool {
  (every each in placed { is_from(each, fields) })
    and (every index in 0..fields.size { has_field(placed, index) })
    and every i in 0..placed.size {
      every j in 0..i {
        placed[j].span.start <= placed[i].span.start and placed[j].field != placed[i].field
      }
    }
}

pub spec fn has_field(placed: [Placed], index: Int) -> Bool {
  any each in placed { each.field == index }
}

// Each field ends before the next begins.
pub spec fn are_apart(placed: [Placed]) -> Bool {
  every i in 0..placed.size {
    every j in 0..i { placed[j].span.end <= placed[i].span.start }
  }
}

// The fields are apart and within the span, so a Grid can be made of them.
pub spec fn are_apart_within(placed: [Placed], span: Span) -> Bool {
  are_apart(placed) and every each in placed { span.contains(each.span) }
}

// The field is just where the caller said that it is.
pub spec fn is_from(placed: Placed, fields: [Field]) -> Bool {
  placed.field < fields.size
    and placed.span.start == fields[placed.field].offset
    and placed.span.end == fields[placed.field].offset + fields[placed.field].size
}
