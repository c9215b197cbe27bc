import fieldrows { Options, Panel, Span, Style, layout }
import ./helpers { compact, compact_field, in_panel }

fn ruler_text(options: Options) -> Text {
  layout([], options).panels[0].ruler.numbers.map(number => number.label.text).join(" ")
}

fn first_number(panel: Panel) -> Text {
  in_panel(panel, [panel.ruler.numbers[0].label.box.center()])
}

test "each number is over the middle of its column" {
  expect ruler_text(compact) == "0 1 2 3 4 5 6 7"
  expect first_number(layout([], compact).panels[0]) == "5,-4"
  expect first_number(layout([], Options { ..compact, direction: :right_to_left }).panels[0])
    == "75,-4"
  expect layout([], compact).panels[0].ruler.ticks.size == 9
}

test "a crowded ruler leaves numbers out, and keeps the last if it can" {
  expect ruler_text(Options { ..compact, row_length: 16 }) == "0 2 4 6 8 10 12 14"
  expect ruler_text(Options { ..compact, row_length: 20 }) == "0 4 8 12 16 19"
  expect ruler_text(Options { ..compact, row_length: 0x1000, radix: :hexadecimal })
    == "0 400 800 c00 fff"
  expect ruler_text(Options { ..compact, row_length: Int.max_value() }) == "0 9223372036854775806"
}

test "a row's start is at the end where its numbering begins" {
  fields = [compact_field("a", 4, 16)]
  forward = layout(fields, compact).panels[0]
  expect forward.rows.map(row => row.label.text) == ["0", "8", "16"]
  expect forward.rows.all(row => row.label.box.right() < row.box.x)

  backward =
    layout(fields, Options { ..compact, direction: :right_to_left, radix: :hexadecimal }).panels[0]
  expect backward.rows.map(row => row.label.text) == ["0x00", "0x08", "0x10"]
  expect backward.rows.all(row => row.label.box.x > row.box.right())
}

test "a collapsed run says how many rows it hides" {
  panel = layout([compact_field("a", 0, 800)], compact).panels[0]
  expect panel.rows.map(row => row.start) == [0, 792]
  expect panel.collapsed_runs.size == 1

  run = panel.collapsed_runs[0]
  expect run.owner == :field(0) and run.span == Span { start: 8, end: 792 }
  expect run.hidden_rows == 98 and run.label.text == "98 rows hidden"
  expect run.label.box.center() == run.box.center()
  expect in_panel(panel, panel.shapes[0].outline) == "0,0 80,0 80,50 0,50"

  one = layout([compact_field("a", 0, 24)], Options { ..compact, longest_run: 2 }).panels[0]
  expect one.collapsed_runs[0].label.text == "1 row hidden"
}

test "the top of a 64-bit address space is numbered, and a long count goes beside its run" {
  options = Options { ..compact, radix: :hexadecimal }
  panel = layout([compact_field("a", 0xffff_ffff_ffff_fff8, 8)], options).panels[0]
  expect panel.rows.last()?.label.text == "0xfffffffffffffff8"

  run = panel.collapsed_runs[0]
  expect run.label.text == "2305843009213693949 rows hidden" and run.label.box.x > run.box.right()
}

test "a row is never too low for its number" {
  options = Options { ..compact, style: Style { ..compact.style, row_height: 1.0 } }
  expect layout([compact_field("", 0, 8)], options).panels[0].bounds.height == 8.0
}
