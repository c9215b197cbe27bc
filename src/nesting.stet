// Checks a record and its details, each by itself and then as a whole.

import big { Integer }
import graph { Graph }
import ./check { id_of }
import ./detail { Detail }
import ./field { Field }
import ./options { Options }
import ./problem { DetailId, Misfit, Problem }
import ./record { Record, Titles }

// Returns the record and then its details, so that each detail's place is its number.
pub fn check_records(fields: [Field], options: Options, details: [Detail]) -> List<Record>
    fails Problem {
  titles = index_titles(details)
  var records: List<Record> = [Record(fields, options, none, titles)]
  for index, detail in details {
    records.push(
      Record(detail.fields, detail.options(options.style), detail_id(index, details), titles)
    )
  }

  for record in records { check_filled(record, records, details) }

  // With no loop, going back from a detail to one that opens into it has to end at the record. So
  // between them, these two find any detail that can't be reached.
  if find_unopened(records) is some(index) { fail :unreachable(detail_id(index, details)) }
  if find_loop(records) is some(index) { fail :opens_into_itself(detail_id(index, details)) }
  records
}

fn index_titles(details: [Detail]) -> Titles fails Problem {
  var titles = Titles()
  for index, detail in details {
    if titles.get(detail.title) is some(first) {
      fail :same_title(detail_id(first, details), detail_id(index, details))
    }

    titles[detail.title] = index
  }

  titles
}

// Refuses a field of this record that its detail doesn't fill exactly.
fn check_filled(record: Record, records: [Record], details: [Detail]) fails Problem {
  for index, field in record.fields {
    opening = field.opens_into else continue
    target = record.targets[index] else panic("a field that opens has a target")
    length = records[target + 1].span.size()
    if product(field.size, opening.scale) != product(opening.count, length) {
      fail :misfit(Misfit {
        field: id_of(index, field, record.detail),
        detail: detail_id(target, details),
        size: field.size,
        scale: opening.scale,
        count: opening.count,
        length,
      })
    }
  }
}

// A size may be 2^64, so this needn't fit in an i128.
fn product(a: i128, b: i128) -> Integer { Integer.from_i128(a).mul(Integer.from_i128(b)) }

// Returns the index of a detail that no field opens into.
fn find_unopened(records: [Record]) -> Size? {
  var is_opened = List.filled(records.size - 1, false)
  for record in records {
    for target in record.targets {
      if target is some(index) { is_opened[index] = true }
    }
  }

  is_opened.find(false)
}

// Returns the index of a detail that opens into itself, directly or through others.
fn find_loop(records: [Record]) -> Size? {
  openings = Graph.of(records[1..], (edges, record) => {
    for target in record.targets {
      if target is some(index) { edges.add(index) }
    }
  })

  _ = openings.reverse_toposort() catch cycle { return cycle.nodes[0] }
  none
}

fn detail_id(index: Size, details: [Detail]) -> DetailId {
  DetailId { index, title: details[index].title }
}
