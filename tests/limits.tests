import fieldrows { Alternative, Field, Name, Options, Style, layout }

fn field(name: Str, offset: i128, size: i128, take alternative: Alternative? = none) -> Field {
  Field { name: Name.monospace(name), offset, size, alternative }
}

const uncollapsed = Options { row_length: 16, longest_run: 1_000_000_000 }

test "a 4 GiB map is refused unless it's collapsed" {
  fields = [field("Flash", 0, 4096)]
  expect layout(fields, Options { ..uncollapsed, end: 1 << 32 }) fails :too_large
  expect layout(fields, Options { row_length: 16, end: 1 << 32 }).panels[0].grid.pieces.size == 6
}

fn count_rows(size: i128) -> Size {
  layout([field("x", 0, size)], uncollapsed).panels[0].rows.size
}

test "one piece over the limit is refused" { expect count_rows(16_000_001) fails :too_large }

fn count_numbers(row_length: Int, row_width: F64) -> Size {
  options = Options { row_length, style: Style { row_width } }
  layout([field("x", 0, 1)], options).panels[0].ruler.numbers.size
}

test "a ruler with too many numbers is refused" {
  expect count_numbers(1_000_001, 1e8) fails :too_large
  expect count_numbers(Int.max_value(), 1e300) fails :too_large
}

// Every alternative's panel repeats all of the ordinary fields.
fn repeated_fields(count: Size) -> List<Field> {
  var fields = List.filled_by(count, at => field("ordinary", 1 + at, 1))
  for at in 0..count {
    own = Alternative { group: "group", name: "{at}" }
    fields.extend([field("first", 0, 1, own), field("last", count + 1, 1, own)])
  }

  fields
}

test "panels that are too large together are refused, unless the record has another problem" {
  fields = repeated_fields(20_000)
  expect layout(fields, Options { row_length: 32 }) fails :too_large
  expect layout(fields + [field("again", 5, 1)], Options { row_length: 32 }) fails :overlap(_, _)
}
