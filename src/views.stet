// Shares a record's fields out among panels, so that no panel has two that overlap.

import ./check { Placed, is_from }
import ./field { Alternative, Field }
import ./span { Span }

// What one panel shows. Its fields are in order.
pub data View { alternative: Alternative?, span: Span, fields: List<Placed> }

// Each alternative's fields, by the alternative's name.
type Group = Map<Text, List<Placed>>

// The first view is the whole record, with the first alternative of each group. Each of the other
// alternatives gets a view of its group's span, in which it takes the first one's place.
pub fn split_into_views(fields: [Field], placed: [Placed], record: Span) -> List<View> {
  proved require every each in placed { is_from(each, fields) }
  claim every view in result {
    every each in view.fields { is_from(each, fields) }
  }

  claim result.size > 0 and result[0].span == record
  claim every each in placed {
    fields[each.field].alternative is not none or result[0].fields.has(each)
  }

  // The caller's order says which alternative is first, so they're all entered before they're
  // filled.
  var groups = Map<Text, Group>(), first_names = Map<Text, Text>()
  for field in fields {
    invariant every _, group in groups { is_true_to(group, fields) }

    alternative = field.alternative else continue
    _ = groups.get_or_insert(alternative.group, Map()).get_or_insert(alternative.name, [])
    _ = first_names.get_or_insert(alternative.group, alternative.name)
  }

  var main = List<Placed>()
  for at, each in placed {
    invariant every _, group in groups { is_true_to(group, fields) }
    invariant every other in placed[..at] {
      fields[other.field].alternative is not none or main.has(other)
    }

    alternative = fields[each.field].alternative else {
      main.push(each)
      continue
    }

    groups.get_or_insert(alternative.group, Map()).get_or_insert(alternative.name, []).push(each)
    if first_names.get(alternative.group) == alternative.name { main.push(each) }
  }

  var views: List<View> = [View { alternative: none, span: record, fields: main }]
  for name, group in groups { views.append(later_views(name, group, main, fields)) }

  views
}

fn later_views(group_name: Str, group: Group, main: [Placed], fields: [Field]) -> List<View> {
  proved require is_true_to(group, fields) and every each in main { is_from(each, fields) }
  claim every view in result {
    every each in view.fields { is_from(each, fields) }
  }

  if group.size < 2 { return [] }

  // A group's fields may have others between them, which mustn't be shown as gaps. None of those
  // can cross an end of the span, since it would overlap the group's field there.
  span = span_of(group)
  from = main.partition_point(each => each.span.start < span.start)
  to = main.partition_point(each => each.span.start < span.end)
  between = main[from..to].filter(each => fields[each.field].alternative?.group != group_name)

  group.entry_list()[1..].map(entry => View {
    alternative: Alternative { group: group_name, name: entry.key },
    span,
    fields: (entry.value + between).sorted_by(each => each.span.start),
  })
}

fn span_of(group: Group) -> Span {
  members = group.values().flatten()
  start = members.map(each => each.span.start).min() else panic("a group has a field")
  end = members.map(each => each.span.end).max() else panic("a group has a field")
  Span { start, end }
}

// Returns the alternatives that the view shows, beginning with its own.
pub fn View.alternatives(self, fields: [Field]) -> List<Alternative> {
  var shown = Set<Alternative>()
  if @alternative is some(own) { shown.add(own) }
  shown.extend(@fields.filter_map(each => fields[each.field].alternative))
  shown.keys()
}

spec fn is_true_to(group: Group, fields: [Field]) -> Bool {
  every _, members in group {
    every each in members { is_from(each, fields) }
  }
}
