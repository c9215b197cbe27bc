import fieldrows { Alternative, Detail, Diagram, Field, Options, Problem, Style, layout }
import ./helpers { field }
import ./nested { opening }

const rows_of_eight = Options { row_length: 8 }

// The field opens into the detail with this number, unless that's past the last.
fn link(offset: i128, size: i128, next: Int, last: Int) -> Field {
  if next > last { field("f", offset, size) } else { opening("f", offset, size, "{next}") }
}

test "a detail that's reached in 2^59 ways is drawn once" {
  details = List.filled_by(60, index => {
    size: i128 = 1 << (59 - index)
    fields: List<Field> = [link(0, size, index + 2, 60), link(size, size, index + 2, 60)]
    Detail { title: "{index + 1}", fields, row_length: 8 }
  })

  expect layout([link(0, 1 << 60, 1, 60)], rows_of_eight, details).panels.size == 61
}

// A chain of 20,000 details. The last opens into the first, if the chain is closed.
fn chain(is_closed: Bool) -> Diagram fails Problem {
  details = List.filled_by(20_000, index => {
    next = if is_closed and index == 19_999 { 1 } else { index + 2 }
    Detail { title: "{index + 1}", fields: [link(0, 1, next, 20_000)], row_length: 8 }
  })

  layout([link(0, 1, 1, 20_000)], rows_of_eight, details)
}

test "details nest 20,000 deep" {
  panels = chain(is_closed: false).panels
  expect panels.size == 20_001 and panels[20_000].heading?.text == "Detail 20000: 20000"
  expect panels[19_999].shapes[0].tag?.text == "detail 20000"
  expect chain(is_closed: true) fails :opens_into_itself(_)
}

// The record and its detail each have 500,000 pieces, before any more fields.
fn count_pieces(more: [Field], more_details: [Detail] = []) -> Int fails Problem {
  longest_run = 1_000_000_000
  parts = Detail { title: "A", fields: [field("p", 0, 8_000_000)], row_length: 16, longest_run }
  fields = [opening("f", 0, 8_000_000, "A")] + more
  diagram = layout(fields, Options { row_length: 16, longest_run }, [parts] + more_details)
  diagram.panels.sum(panel => panel.grid.pieces.size)
}

test "the limit on pieces counts the details" {
  set_time_limit(120s)
  expect count_pieces([]) == 1_000_000
  expect count_pieces([field("g", 8_000_000, 1)]) fails :too_large
}

test "any other problem is given before too large" {
  last = Detail { title: "B", fields: [field("q", 0, 1)], row_length: 1 }
  more = [opening("g", 8_000_000, 1, "B")]
  expect count_pieces(more, [last]) fails :too_large
  expect count_pieces(more, [Detail { ..last, row_length: 0 }]) fails :bad_detail_option(_, _, _)
  expect count_pieces(more, [Detail { ..last, end: 2 }]) fails :misfit(_)
  expect count_pieces(more, [
    Detail { ..last, fields: [opening("q", 0, 1, "B")] },
  ]) fails :opens_into_itself(_)
  expect count_pieces([field("g", 8_000_000, 1)], [last]) fails :unreachable(_)
}

test "the limit on ruler numbers counts each detail by its own ruler" {
  parts = Detail { title: "A", fields: [field("p", 0, 1)], row_length: 999_999 }
  options = Options { row_length: 2, style: Style { row_width: 1e8 } }
  expect layout([opening("f", 0, 1, "A")], options, [parts]) fails :too_large
}

test "many details that are each within the limits are refused before they fill memory" {
  set_time_limit(120s)
  var fields = List.filled_by(500, at => field("ordinary", 1 + at, 1))
  for at in 0..500 {
    own = Alternative { group: "group", name: "{at}" }
    fields.extend([0, 501].map(offset => Field { ..field("end", offset, 1), alternative: own }))
  }

  details = List.filled_by(200, at => Detail { title: "{at}", fields, row_length: 512 })
  record = List.filled_by(200, at => opening("f", 502 * at, 502, "{at}"))
  expect layout(record, rows_of_eight, details) fails :too_large
}
