// Shares a part's fields out among panels, so that no panel has two that overlap.

import ./check { Placed, are_apart, are_apart_within, has_field, is_from, is_placement }
import ./field { Alternative, Field, none_clash }
import ./problem { Problem }
import ./shown { is_first, is_in, is_shown, is_span_of, reaches, shows_exactly }
import ./span { Span }

// What one panel shows. Its fields are in order.
pub data View { alternative: Alternative?, span: Span, fields: List<Placed> }

// Each alternative's fields, by the alternative's name.
type Group = Map<Text, List<Placed>>

// The first view is the whole part, with the first alternative of each group. Each of the other
// alternatives gets a view of its group's span, in which it takes the first one's place.
//
// The views could fill memory before their pieces were counted, since each repeats the fields that
// lie in its span. Every repeat is at least one piece, so this fails if they exceed `most_pieces`.
pub fn split_into_views(
  fields: [Field],
  placed: [Placed],
  whole: Span,
  most_pieces: Size,
) -> List<View> fails Problem {
  proved require is_placement(placed, fields) and none_clash(fields)
  proved require every each in placed { whole.contains(each.span) }
  claim succeeds or fails Problem(:too_large)
  claim if succeeds { are_views_of(result, fields, whole) }

  firsts = first_names(fields)
  main = fields_in_place(fields, placed, firsts)
  var views: List<View> = [View { alternative: none, span: whole, fields: main }]
  var repeats_left: Size = most_pieces
  groups = group_fields(fields, placed)
  for name, group in groups {
    invariant views.size > 0
      and views[0].span == whole
      and views[0].alternative is none
      and views[0].fields == main
    invariant every view in views { is_sound(view, fields) }
    invariant every view in views[1..] {
      view.alternative is some(own) and is_span_of(view.span, own.group, fields)
    }

    invariant every index, field in fields {
      if field.alternative is some(own) and not _rest.has(own.group) {
        is_first(own, fields) or any view in views { has_field(view.fields, index) }
      }
    }

    first = Alternative { group: name, name: firsts.get(name) else panic("a group has a field") }
    views.append(later_views(first, group, main, fields, edit repeats_left))
  }

  views
}

// Returns the name of each group's first alternative, in the caller's order.
fn first_names(fields: [Field]) -> Map<Text, Text> {
  claim are_first_names(result, fields)

  var names = Map<Text, Text>()
  for field in fields {
    if field.alternative is some(own) { _ = names.get_or_insert(own.group, own.name) }
  }

  names
}

// Returns the ordinary fields, and those of each group's first alternative.
fn fields_in_place(fields: [Field], placed: [Placed], firsts: Map<Text, Text>) -> List<Placed> {
  proved require is_placement(placed, fields)
    and none_clash(fields)
    and are_first_names(firsts, fields)
  claim is_main(result, fields)

  placed.filter(each => {
    own = fields[each.field].alternative else return true
    firsts.get(own.group) == own.name
  })
}

fn group_fields(fields: [Field], placed: [Placed]) -> Map<Text, Group> {
  proved require is_placement(placed, fields) and none_clash(fields)
  claim every name, group in result { is_group(group, name, fields) }
  claim every field in fields {
    if field.alternative is some(own) { result.has(own.group) }
  }

  // The panels follow the caller's order, so the alternatives are all entered before they're
  // filled.
  var groups = Map<Text, Group>()
  for field in fields {
    invariant every _, group in groups {
      every _, members in group { members.size == 0 }
    }

    own = field.alternative else continue
    _ = groups.get_or_insert(own.group, Map()).get_or_insert(own.name, [])
  }

  for at, each in placed {
    invariant every name, group in groups { has_only_its_own(group, name, fields) }
    invariant every _, group in groups {
      every _, members in group {
        every member in members {
          any i in 0..at { placed[i] == member }
        }
      }
    }

    invariant every i in 0..at {
      if fields[placed[i].field].alternative is some(own) {
        groups.get(own.group) is some(group)
          and group.get(own.name) is some(members)
          and has_field(members, placed[i].field)
      }
    }

    own = fields[each.field].alternative else continue
    groups.get_or_insert(own.group, Map()).get_or_insert(own.name, []).push(each)
  }

  groups
}

fn later_views(
  first: Alternative,
  group: Group,
  main: [Placed],
  fields: [Field],
  edit repeats_left: Size,
) -> List<View> fails Problem {
  proved require is_first(first, fields) and is_group(group, first.group, fields)
  proved require is_main(main, fields) and none_clash(fields)
  claim succeeds or fails Problem(:too_large)
  claim if succeeds {
    every view in result {
      is_sound(view, fields)
        and view.alternative is some(own)
        and is_span_of(view.span, own.group, fields)
    }
  }

  claim if succeeds {
    every index, field in fields {
      if field.alternative is some(own) and own.group == first.group and own != first {
        any view in result { has_field(view.fields, index) }
      }
    }
  }

  if group.size < 2 { return [] }

  span = span_of(group)
  between = fields_between(span, first.group, main, fields)
  repeats = i128(group.size - 1) * between.size
  if repeats > repeats_left { fail :too_large }
  repeats_left -= Int(repeats)

  var views = List<View>()
  for name, members in group {
    invariant every index, field in fields {
      if field.alternative is some(own)
          and own.group == first.group
          and own != first
          and not _rest.has(own.name) {
        any view in views { has_field(view.fields, index) }
      }
    }

    if name == first.name { continue }
    views.push(later_view(Alternative { group: first.group, name }, span, members, between, fields))
  }

  views
}

fn later_view(
  own: Alternative,
  span: Span,
  members: [Placed],
  between: [Placed],
  fields: [Field],
) -> View {
  proved require none_clash(fields) and is_span_of(span, own.group, fields)
  proved require are_members(members, own, fields) and are_between(between, span, own.group, fields)
  proved require every index, field in fields {
    field.alternative != own or has_field(members, index)
  }

  claim is_sound(result, fields) and result.alternative == own and result.span == span
  claim every index, field in fields { field.alternative != own or has_field(result.fields, index) }

  View { alternative: own, span, fields: (members + between).sorted_by(each => each.span.start) }
}

// A group's fields may have others between them, which mustn't be shown as gaps. None of those
// can cross an end of the span, since it would overlap the group's field there.
fn fields_between(span: Span, group: Str, main: [Placed], fields: [Field]) -> List<Placed> {
  proved require is_main(main, fields) and none_clash(fields) and is_span_of(span, group, fields)
  claim are_between(result, span, group, fields)

  from = main.partition_point(each => each.span.start < span.start)
  to = main.partition_point(each => each.span.start < span.end)
  main[from..to].filter(each => fields[each.field].alternative?.group != group)
}

fn span_of(group: Group) -> Span {
  claim every _, members in group {
    every each in members { result.contains(each.span) }
  }

  claim any _, members in group {
    any each in members { each.span.start == result.start }
  }

  claim any _, members in group {
    any each in members { each.span.end == result.end }
  }

  members = group.values().flatten()
  start = members.map(each => each.span.start).min() else panic("a group has a field")
  end = members.map(each => each.span.end).max() else panic("a group has a field")
  Span { start, end }
}

// Returns the alternatives that the view shows, beginning with its own. Each has those of its
// fields that the view shows, in order.
pub fn View.alternatives(self, fields: [Field]) -> Map<Alternative, List<Placed>> {
  var shown = Map<Alternative, List<Placed>>()
  if @alternative is some(own) { shown[own] = [] }
  for each in @fields {
    if fields[each.field].alternative is some(own) { shown.get_or_insert(own, []).push(each) }
  }

  shown
}

// The first view is of the whole part, and each other is of an alternative, across its group. All
// are sound, and every field is in one of them.
pub spec fn are_views_of(views: [View], fields: [Field], whole: Span) -> Bool {
  views.size > 0
    and views[0].span == whole
    and views[0].alternative is none
    and (every view in views { is_sound(view, fields) })
    and (every view in views[1..] {
      view.alternative is some(own) and is_span_of(view.span, own.group, fields)
    })
    and every index in 0..fields.size {
      any view in views { has_field(view.fields, index) }
    }
}

// The view has just the fields that it should, and a Grid can be made of them.
pub spec fn is_sound(view: View, fields: [Field]) -> Bool {
  are_apart_within(view.fields, view.span)
    and shows_exactly(view.fields, view.span, view.alternative, fields)
}

spec fn are_first_names(names: Map<Text, Text>, fields: [Field]) -> Bool {
  (every group, name in names { is_first(Alternative { group, name }, fields) })
    and every field in fields {
      if field.alternative is some(own) { names.has(own.group) }
    }
}

// These are the first view's fields, in order.
spec fn is_main(main: [Placed], fields: [Field]) -> Bool {
  are_apart(main)
    and (every each in main {
      is_from(each, fields) and is_shown(fields[each.field], none, fields)
    })
    and every index, field in fields {
      if is_shown(field, none, fields) { has_field(main, index) }
    }
}

// These are the first view's fields in a group's span, apart from the group's own.
spec fn are_between(between: [Placed], span: Span, group: Str, fields: [Field]) -> Bool {
  are_apart(between)
    and (every each in between {
      is_from(each, fields)
        and span.contains(each.span)
        and is_shown(fields[each.field], none, fields)
        and not is_in(fields[each.field], group)
    })
    and every index, field in fields {
      if is_shown(field, none, fields) and not is_in(field, group) and reaches(field, span) {
        has_field(between, index)
      }
    }
}

spec fn are_members(members: [Placed], own: Alternative, fields: [Field]) -> Bool {
  are_apart(members) and every each in members {
    is_from(each, fields) and fields[each.field].alternative == own
  }
}

spec fn has_only_its_own(group: Group, group_name: Str, fields: [Field]) -> Bool {
  every name, members in group {
    are_members(members, Alternative { group: group_name, name }, fields)
  }
}

// Each of the group's fields is under its alternative's name, in order, and no other field is
// there.
spec fn is_group(group: Group, name: Str, fields: [Field]) -> Bool {
  has_only_its_own(group, name, fields) and every index, field in fields {
    if field.alternative is some(own) and own.group == name {
      group.get(own.name) is some(members) and has_field(members, index)
    }
  }
}
