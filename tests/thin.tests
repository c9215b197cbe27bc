import fieldrows { Alternative, Detail, Field, Opening, Options, Panel, Style, layout, to_svg }
import ./helpers { field }
import ./reader { lines_below }

fn listed(panel: Panel) -> List<Text> { lines_below(panel).map(line => line.text) }

test "a thin gap is listed, and isn't widened" {
  fields = [field("boot", 0, 0x7ff0), field("app", 0x8000, 0x8000), field("data", 0x10000, 0x10000)]
  diagram = layout(fields, Options { row_length: 0x10000, radix: :hexadecimal })
  panel = diagram.panels[0]
  expect listed(panel) == ["free 0x07ff0–0x07fff"]
  expect to_svg(diagram).count(">free 0x07ff0–0x07fff<") == 1
  expect panel.key.is_empty() and panel.rows.all(row => row.margin_note is none)
  expect panel.shapes[1].outline.map(corner => corner.x - panel.bounds.x)
    == [319.84375, 320.0, 320.0, 319.84375]
}

test "thin gaps and unnamed fields are listed in order, and use no marker" {
  fields = [
    field("A", 0, 200),
    field("", 200, 4),
    field("B", 204, 200),
    field("C", 408, 200),
    field("D", 613, 200),
    field("x", 813, 1),
    field("p", 814, 200, Alternative { group: "g", name: "one" }),
    field("q", 814, 201, Alternative { group: "g", name: "two" }),
  ]

  [first, second] = layout(fields, Options { row_length: 1024 }).panels else panic("not two panels")
  expect first.key.map(entry => "{entry.marker.text} {entry.name.text}") == ["e x"]
  expect first.rows[0].margin_note?.text == "← e"
  expect listed(first) == ["unnamed 200–203", "free 404–407", "other alternatives 1014"]
  expect listed(second).is_empty()
}

// Returns the panel for a field of this size at the start of a row of 4096, and one in the next
// row.
fn wrapped_gap(size: i128, next: i128) -> Panel {
  layout([field("A", 0, size), field("B", next, 1000)], Options { row_length: 4096 }).panels[0]
}

test "a gap with two shapes is listed once and whole, if either is thin" {
  expect listed(wrapped_gap(4095, 5000)) == ["free 4095–4999"]
  expect listed(wrapped_gap(4064, 4097)) == ["free 4064–4096"]
  expect listed(wrapped_gap(4095, 4097)) == ["free 4095–4096"]
  expect listed(wrapped_gap(4064, 5000)).is_empty()
}

test "a gap isn't thin for a sliver that's joined to the rest of it" {
  expect listed(wrapped_gap(4095, 8193)).is_empty()
}

test "an unnamed field that opens is left to the key, and its detail has a list of its own" {
  opened = Field { ..field("", 0, 1), opens_into: Opening { title: "Bits", scale: 4096 } }
  bits = Detail {
    title: "Bits",
    fields: [field("", 0, 1), field("rest", 2, 4094)],
    row_length: 4096,
    radix: :hexadecimal,
  }

  panels = layout([opened], Options { row_length: 4096 }, [bits]).panels
  expect panels.map(panel => (panel.key.size, listed(panel).join(", ")))
    == [(1, ""), (0, "unnamed 0x000, free 0x001")]
}

test "shapes of several rows are thin if a whole row is" {
  options = Options { row_length: 8, style: Style { row_width: 2.0 } }
  panel = layout([field("A", 0, 8), field("", 32, 16)], options).panels[0]
  expect listed(panel) == ["free 8–31", "unnamed 32–47"]
  expect panel.key.map(entry => "{entry.marker.text} {entry.name.text}") == ["b A"]
  expect panel.rows[0].margin_note?.text == "← b"
}

test "a name of one space goes in the key, and only an empty one is listed" {
  fields = [field("A", 0, 200), field(" ", 200, 4), field("", 204, 4), field("B", 208, 200)]
  panel = layout(fields, Options { row_length: 1024 }).panels[0]
  expect panel.key.map(entry => (entry.field, entry.marker.text, entry.positions.text))
    == [(1, "c", "200–203")]
  expect listed(panel) == ["unnamed 204–207"]
}

// Returns the ranges of the shapes that have an open edge.
fn open_shapes(panel: Panel) -> List<Text> {
  panel.shapes
    .filter(shape => shape.open_edge is not none)
    .map(shape => "{shape.span.start}–{shape.span.end - 1}")
}

test "a gap's thin shape has no open edge, and its other shape keeps its own" {
  expect open_shapes(wrapped_gap(4095, 5000)) == ["4096–4999"]
  expect open_shapes(wrapped_gap(4064, 4097)) == ["4064–4095"]
  expect open_shapes(wrapped_gap(4095, 4097)).is_empty()
  expect open_shapes(wrapped_gap(4064, 5000)) == ["4064–4095", "4096–4999"]
}

test "nor has a field's thin shape" {
  fields = [field("A", 0, 4095), field("B", 4095, 1000)]
  options = Options { row_length: 4096, direction: each(:left_to_right, :right_to_left) }
  expect open_shapes(layout(fields, options).panels[0]) == ["4096–5094"]
}
