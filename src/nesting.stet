// Checks a record and its details, each by itself and then as a whole.

import big { Integer }
import graph { Graph }
import ./check { id_of }
import ./detail { Detail }
import ./field { Field }
import ./given {
  count_parts, detail_id_is_real, detail_numbered, field_opens_into, fields_of, index_of, is_fair,
  is_filled, is_misfit, is_opened, is_well_formed, length_of, number_of, options_of, titles_differ,
}
import ./options { Options, are_valid }
import ./part { Part, Titles }
import ./part_number { DetailNumber, detail_index, detail_number, record_number }
import ./problem { DetailId, Misfit, Problem, is_id }

// Returns the record and then its details, so that each detail's place is its number.
pub fn check_parts(fields: [Field], options: Options, details: [Detail]) -> List<Part>
    fails Problem {
  claim (succeeds or fails Problem(:opens_into_itself(_)))
    == is_well_formed(fields, options, details)
  claim if fails Problem(problem) {
    problem is not :too_large and is_fair(problem, fields, options, details)
  }

  claim (fails Problem(:bad_option(_, _))) == not are_valid(options)
  claim if succeeds { has_every_part_in_order(result, fields, options, details) }

  parts = check_each(fields, options, details)
  for number, part in parts {
    invariant every done in 0..number {
      every field in fields_of(done, fields, details) { is_filled(field, details) }
    }

    check_filled(part, parts, details)
  }

  prove every number in 1..parts.size {
    detail_numbered(number, details) is some(detail)
      and some_field_targets(number, parts) == is_opened(detail.title, fields, details)
  } by {
    opened_by_title(number, parts, fields, options, details)
  }

  // With no loop, going back from a detail to one that opens into it has to end at the record. So
  // between them, these two find any detail that can't be reached.
  if find_unopened(parts) is some(number) { fail :unreachable(detail_id(number, details)) }
  if find_loop(parts) is some(number) { fail :opens_into_itself(detail_id(number, details)) }
  parts
}

fn check_each(fields: [Field], options: Options, details: [Detail]) -> List<Part> fails Problem {
  claim if succeeds {
    has_every_part_in_order(result, fields, options, details) and titles_differ(details)
  }

  claim if fails Problem(problem) {
    problem is not :too_large | :opens_into_itself(_) and is_fair(problem, fields, options, details)
  }

  claim if fails { not is_well_formed(fields, options, details) }
  claim (fails Problem(:bad_option(_, _))) == not are_valid(options)

  prove identical(fields_of(0, fields, details), fields)
    and identical(options_of(0, options, details), options)
  titles = number_titles(details)
  var parts: List<Part> = [Part(record_number, none, fields, options, titles)]
  for index, detail in details {
    invariant parts.size == number_of(index)
    invariant every done in 0..index { titles.get(details[done].title) == number_of(done) }
    invariant every at, part in parts { is_made_from_given(part, at, fields, options, details) }

    number = detail_number(index)
    if titles.get(detail.title) is some(first) and first != number {
      fail :same_title(detail_id(first, details), detail_id(number, details))
    }

    own = detail.options(options.style)
    prove identical(fields_of(number, fields, details), detail.fields)
    prove identical(options_of(number, options, details), own)
    part = Part(number, detail.title, detail.fields, own, titles) catch problem {
      fail problem.in_detail(detail_id(number, details))
    }

    parts.push(part)
  }

  parts
}

// If details share a title, this keeps the first.
fn number_titles(details: [Detail]) -> Titles {
  claim every title, number in result { detail_numbered(number, details)?.title == title }
  claim every detail in details { result.has(detail.title) }

  var titles = Titles()
  for index, detail in details { _ = titles.get_or_insert(detail.title, detail_number(index)) }
  titles
}

// Refuses a field of this part that its detail doesn't fill exactly.
fn check_filled(part: Part, parts: [Part], details: [Detail]) fails Problem {
  proved require have_their_lengths(parts, details) and targets_match_titles(part, details)
  proved require titles_differ(details)
  claim succeeds == every field in part.fields { is_filled(field, details) }
  claim if fails Problem(problem) {
    problem is :misfit(misfit)
      and number_of(misfit.field.detail?.index) == part.number
      and detail_id_is_real(misfit.field.detail, details)
      and is_id(misfit.field, misfit.field.detail, part.fields)
      and is_misfit(misfit, part.fields[misfit.field.index], details)
  }

  for index, field in part.fields {
    opening = field.opens_into else continue
    target = part.targets[index] else panic("a field that opens has a target")
    length = parts[target].span.size()
    if product(field.size, opening.scale).compare(product(opening.count, length)) != 0 {
      var id = id_of(index, field)
      if part.number != record_number { id.detail = detail_id(part.number, details) }
      fail :misfit(Misfit {
        field: id,
        detail: detail_id(target, details),
        size: field.size,
        scale: opening.scale,
        count: opening.count,
        length,
      })
    }
  }
}

// A size may be 2^64, so this needn't fit in an i128.
fn product(a: i128, b: i128) -> Integer { Integer.from_i128(a).mul(Integer.from_i128(b)) }

// Finds a detail that no field opens into.
fn find_unopened(parts: [Part]) -> DetailNumber? {
  claim if result is some(number) {
    number < parts.size and not some_field_targets(number, parts)
  }

  claim if result is none {
    every number in 1..parts.size { some_field_targets(number, parts) }
  }

  var has_opener = List.filled(parts.size, false)
  for at, part in parts {
    for done, target in part.targets {
      invariant every number in 0..has_opener.size {
        has_opener[number]
          == (some_field_targets(number, parts[..at])
            or any i in 0..done { part.targets[i] is some(own) and own == number })
      }

      if target is some(number) { has_opener[number] = true }
    }
  }

  for number in 1..parts.size {
    if not has_opener[number] { return number }
  }

  none
}

// Finds a detail that opens into itself, directly or through others.
fn find_loop(parts: [Part]) -> DetailNumber? {
  // Its nodes are just the details, by their indexes.
  openings = Graph.of(parts[1..], (edges, part) => {
    for target in part.targets {
      if target is some(number) { edges.add(detail_index(number)) }
    }
  })

  _ = openings.reverse_toposort() catch cycle { return detail_number(cycle.nodes[0]) }
  none
}

// Returns what a refusal calls a detail.
fn detail_id(number: DetailNumber, details: [Detail]) -> DetailId {
  index = detail_index(number)
  DetailId { index, title: details[index].title }
}

// These are the caller's record and details, each in the place of its number.
pub spec fn has_every_part_in_order(
  parts: [Part],
  fields: [Field],
  options: Options,
  details: [Detail],
) -> Bool {
  parts.size == count_parts(details)
    and every number, part in parts { is_made_from_given(part, number, fields, options, details) }
}

// The part has this number, and the fields and options that the caller gave for it.
pub spec fn is_made_from_given(
  part: Part,
  number: Int,
  fields: [Field],
  options: Options,
  details: [Detail],
) -> Bool {
  part.number == number
    and identical(part.fields, fields_of(number, fields, details))
    and identical(part.options, options_of(number, options, details))
    and targets_match_titles(part, details)
}

// Each field's target is the detail whose title it gives, and its scale and count are at least 1.
spec fn targets_match_titles(part: Part, details: [Detail]) -> Bool {
  every index, field in part.fields {
    field_opens_into(field, index_of(part.targets[index]), details)
      and if field.opens_into is some(opening) { opening.scale >= 1 and opening.count >= 1 }
  }
}

spec fn have_their_lengths(parts: [Part], details: [Detail]) -> Bool {
  parts.size == count_parts(details) and every index, detail in details {
    parts[number_of(index)].span.end - parts[number_of(index)].span.start == length_of(detail)
  }
}

spec fn some_field_targets(number: Int, parts: [Part]) -> Bool {
  any part in parts {
    any target in part.targets { target is some(own) and own == number }
  }
}

proof fn opened_by_title(
  number: Int,
  parts: [Part],
  fields: [Field],
  options: Options,
  details: [Detail],
) {
  require has_every_part_in_order(parts, fields, options, details) and titles_differ(details)
  claim if detail_numbered(number, details) is some(detail) {
    some_field_targets(number, parts) == is_opened(detail.title, fields, details)
  }
}
