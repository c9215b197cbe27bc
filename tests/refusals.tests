import fieldrows { Field, Name, Options, Style, layout, to_svg }
import ./helpers { compact, compact_field, verdict }

fn refused_option(options: Options) -> Text? {
  _ = layout([], options) catch :bad_option(name, _) { return name }
  none
}

test "a number that's out of range is refused by its name" {
  expect refused_option(Options { row_length: each(0, -8) }) == "row_length"
  expect refused_option(Options { ..compact, longest_run: 1 }) == "longest_run"
  expect refused_option(Options { ..compact, start: each(-1, i128.max_value()) }) == "start"
  expect refused_option(Options { ..compact, start: 8, end: each(7, i128.max_value()) }) == "end"
}

fn refused_style(style: Style) -> Text? { refused_option(Options { ..compact, style }) }

test "a length has to be a real one" {
  bad = each(-1.0, F64.nan(), F64.infinity())
  expect refused_style(Style { row_width: bad }) == "row_width"
  expect refused_style(Style { row_height: bad }) == "row_height"
  expect refused_style(Style { max_row_height: bad }) == "max_row_height"
  expect refused_style(Style { padding: bad }) == "padding"
  expect refused_style(Style { char_width: bad }) == "char_width"
  expect refused_style(Style { char_height: bad }) == "char_height"
}

test "padding may be 0, but a row's width may not" {
  expect refused_style(Style { padding: 0.0 }) is none
  expect refused_style(Style { row_width: 0.0 }) == "row_width"
}

test "a diagram that's too large to measure is refused" {
  options = Options { ..compact, style: Style { row_height: F64.max_value() } }
  expect layout([compact_field("a", 0, 16)], options) fails :too_large

  wide = Options { ..compact, style: Style { char_width: F64.max_value() } }
  expect layout([compact_field("a", 0, 16)], wide) fails :too_large
}

test "a huge diagram is accepted as long as it can be measured" {
  name = Name { text: "a", width: 1e300, height: 1e300 }
  options = Options { ..compact, style: Style { row_width: 1e300, row_height: 1e300 } }
  diagram = layout([Field { name, offset: 0, size: 16 }], options)
  expect diagram.width >= 1e300 and diagram.height >= 2e300
  expect not to_svg(diagram).contains("inf")
}

test "a field past the record's end is refused" {
  expect layout([compact_field("a", 0, 9)], Options { ..compact, end: 8 }) fails :outside(_)
}

fn message(second: Field, options: Options) -> Text {
  verdict([compact_field("a", 0, 8), second], options)
}

test "a problem prints as a sentence that says what to mend" {
  good = compact_field("b", 8, 8)
  expect message(compact_field("b", 8, 0), compact) == "field 1 (b) needs a size of at least 1"
  expect message(compact_field("b", -1, 1), compact) == "field 1 (b) reaches outside the record"
  expect message(Field { ..good, name: Name { ..good.name, width: -0.1 } }, compact)
    == "field 1 (b) needs a name whose width and height are finite and not negative"
  expect message(good, Options { row_length: 0 }) == "the option row_length has to be at least 1"
  expect message(good, Options { ..compact, style: Style { row_height: F64.max_value() } })
    == "the diagram would have more than 1,000,000 pieces, more than 1,000,000 ruler numbers, or a width or height too large for an F64"
}
