import fieldrows { Options, Style, layout }
import ./helpers { bytes, field }

fn refused_option(options: Options) -> Text? {
  _ = layout([], options) catch :bad_option(name, _) { return name }
  none
}

test "a number that's out of range is refused by its name" {
  expect refused_option(Options { row_length: each(0, -8) }) == "row_length"
  expect refused_option(Options { ..bytes, longest_run: 1 }) == "longest_run"
  expect refused_option(Options { ..bytes, start: each(-1, i128.max_value()) }) == "start"
  expect refused_option(Options { ..bytes, start: 8, end: each(7, i128.max_value()) }) == "end"
}

fn refused_style(style: Style) -> Text? { refused_option(Options { ..bytes, style }) }

test "a length has to be a real one" {
  bad = each(-1.0, F64.nan(), F64.infinity())
  expect refused_style(Style { row_width: bad }) == "row_width"
  expect refused_style(Style { row_height: bad }) == "row_height"
  expect refused_style(Style { max_row_height: bad }) == "max_row_height"
  expect refused_style(Style { padding: bad }) == "padding"
  expect refused_style(Style { char_width: bad }) == "char_width"
  expect refused_style(Style { char_height: bad }) == "char_height"
}

test "padding may be 0, but a row's width may not" {
  expect refused_style(Style { padding: 0.0 }) is none
  expect refused_style(Style { row_width: 0.0 }) == "row_width"
}

test "a diagram that's too large to measure is refused" {
  options = Options { ..bytes, style: Style { row_height: F64.max_value() } }
  expect layout([field("a", 0, 16)], options) fails :too_large
}

test "a field past the record's end is refused" {
  expect layout([field("a", 0, 9)], Options { ..bytes, end: 8 }) fails :outside(_)
}
