import fieldrows { Alternative, Field, Options, Style, layout }
import ./helpers { field }

const uncollapsed = Options { row_length: 16, longest_run: 1_000_000_000 }

test "a 4 GiB map is refused unless it's collapsed" {
  fields = [field("Flash", 0, 4096)]
  expect layout(fields, Options { ..uncollapsed, end: 1 << 32 }) fails :too_large
  expect layout(fields, Options { row_length: 16, end: 1 << 32 }).panels[0].grid.pieces.size == 6
}

fn count_rows(size: i128) -> Size {
  layout([field("x", 0, size)], uncollapsed).panels[0].rows.size
}

test "a million pieces are drawn, and one more is refused" {
  set_time_limit(120s)
  expect count_rows(16_000_000) == 1_000_000
  expect count_rows(16_000_001) fails :too_large
}

fn count_numbers(row_length: Int, row_width: F64) -> Size {
  options = Options { row_length, style: Style { row_width } }
  layout([field("x", 0, 1)], options).panels[0].ruler.numbers.size
}

test "a million ruler numbers are drawn, and any more are refused" {
  set_time_limit(120s)
  expect count_numbers(1_000_000, 1e8) == 1_000_000
  expect count_numbers(1_000_001, 1e8) fails :too_large
  expect count_numbers(Int.max_value(), 1e300) fails :too_large
}

test "a ruler of edges is counted by its own numbers, however wide it is" {
  options = Options {
    row_length: Int.max_value(),
    ruler: :edges,
    style: Style { row_width: 1e300 },
  }

  expect layout([field("x", 5, 3)], options).panels[0].ruler.numbers.size == 4
}

// The fields' edges fill a million columns, so a longer row's last column is one more.
fn count_edges(row_length: Int) -> Size {
  fields = List.filled_by(500_000, at => field("", 2 * at, 2))
  layout(fields, Options { row_length, ruler: :edges }).panels[0].ruler.numbers.size
}

test "a million edges are numbered, and one more is refused" {
  set_time_limit(120s)
  expect count_edges(1_000_000) == 1_000_000
  expect count_edges(1_000_001) fails :too_large
}

// Every alternative's panel repeats all of the ordinary fields.
fn repeated_fields(count: Size) -> List<Field> {
  var fields = List.filled_by(count, at => field("ordinary", 1 + at, 1))
  for at in 0..count {
    own = Alternative { group: "group", name: "{at}" }
    fields.extend([field("first", 0, 1, own), field("last", count + 1, 1, own)])
  }

  fields
}

test "panels that are too large together are refused, unless the record has another problem" {
  fields = repeated_fields(20_000)
  expect layout(fields, Options { row_length: 32 }) fails :too_large
  expect layout(fields + [field("again", 5, 1)], Options { row_length: 32 }) fails :overlap(_, _)
}

test "the limits count all of the panels" {
  fields = ["a", "b"].map(name => field(name, 0, 8_000_001, Alternative { group: "group", name }))
  expect layout(fields, uncollapsed) fails :too_large
  wide = Options { row_length: 500_001, style: Style { row_width: 1e8 } }
  expect layout(fields, wide) fails :too_large
}

test "many groups that each repeat the others' fields are refused" {
  fields = List.filled_by(40_000, at => {
    field("x", at, 1, Alternative { group: "{at % 20_000}", name: "{at / 20_000}" })
  })

  expect layout(fields, Options { row_length: 1 }) fails :too_large
}

test "panels with few fields but too many gaps are refused" {
  var fields: List<Field> = [field("x", 1, 1, Alternative { group: "inner", name: "one" })]
  for at in 0..20_000 {
    own = Alternative { group: "outer", name: "{at}" }
    fields.extend([field("first", 0, 1, own), field("last", 50_000, 1, own)])
    fields.push(field("y", 3 + 2 * at, 1, Alternative { group: "inner", name: "many" }))
  }

  expect layout(fields, Options { row_length: 32 }) fails :too_large
}
