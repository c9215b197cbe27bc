import fieldrows { Field, Name, Options, Panel, layout }
import ./helpers { compact, compact_field, in_panel }

// Gives the text in each shape, and where its center is.
fn shape_labels(panel: Panel) -> List<Text> {
  panel.shapes.filter_map(shape => {
    label = try shape.label
    turn = if label.is_upright { " upright" } else { "" }
    "{label.text}{turn} at {in_panel(panel, [label.box.center()])}"
  })
}

fn key_lines(panel: Panel) -> List<Text> {
  panel.key.map(entry => "{entry.marker.text} {entry.positions.text} {entry.name.text}")
}

test "a name is centered in its field, and a gap has none" {
  panel = layout([compact_field("port", 2, 4)], compact).panels[0]
  expect shape_labels(panel) == ["port at 40,10"] and panel.key.is_empty()
}

test "a wrapped field is named once, in its largest part" {
  expect shape_labels(layout([compact_field("a", 6, 19)], compact).panels[0]) == ["a at 40,40"]
}

test "a collapsed field is named above its hidden rows" {
  expect shape_labels(layout([compact_field("a", 0, 800)], compact).panels[0]) == ["a at 40,10"]
  expect shape_labels(layout([compact_field("a", 0, 807)], compact).panels[0]) == ["a at 40,10"]
}

test "pieces that don't touch are both named" {
  expect shape_labels(layout([compact_field("len", 6, 4)], compact).panels[0])
    == ["len at 70,10", "len at 10,30"]
}

test "a name with no room moves to the key, and leaves its marker" {
  fields = [compact_field("second long name", 7, 2), compact_field("first long name", 0, 1)]
  panel = layout(fields, compact).panels[0]
  expect shape_labels(panel) == ["a at 5,10", "b at 75,10", "b at 5,30"]
  expect key_lines(panel) == ["a 0 first long name", "b 7–8 second long name"]
  expect panel.key.map(entry => entry.field) == [1, 0]
  expect panel.rows.all(row => row.margin_note is none)
}

test "markers with no room are pointed out in the margin" {
  fields = [
    compact_field("x", 0, 1),
    compact_field("y", 1, 1),
    compact_field("z", 9, 1),
    compact_field("w", 70, 1),
  ]
  panel = layout(fields, Options { ..compact, row_length: 64 }).panels[0]
  expect shape_labels(panel).is_empty()
  expect panel.rows.filter_map(row => row.margin_note?.text) == ["← a–c", "← d"]
  expect key_lines(panel) == ["a 0 x", "b 1 y", "c 9 z", "d 70 w"]
}

test "an empty name needs no room" {
  panel = layout([compact_field("", 0, 1)], Options { ..compact, row_length: 64 }).panels[0]
  expect shape_labels(panel).is_empty() and panel.key.is_empty()
}

test "the diagram grows to hold its key" {
  diagram = layout([compact_field("x".repeat(100), 0, 1)], compact)
  box = diagram.panels[0].key[0].name.box
  expect box.width == 500.0 and box.right() < diagram.width and box.bottom() < diagram.height
}

test "a narrow field's name is turned upright" {
  panel = layout([compact_field("SYN", 0, 1)], compact).panels[0]
  expect shape_labels(panel) == ["SYN upright at 5,10"] and panel.key.is_empty()
  expect panel.shapes[0].label.map(label => (label.box.width, label.box.height)) == (8.0, 15.0)
}

test "only the row with a long upright name grows, and only up to the limit" {
  panel =
    layout([compact_field("overrun", 0, 1), compact_field("overflow", 8, 1)], compact).panels[0]
  expect panel.rows.map(row => row.box.height) == [37.0, 20.0]
  expect shape_labels(panel) == ["overrun upright at 5,18.5", "a at 5,47"]
}

test "an upright name can use two rows of a field that wraps" {
  panel = layout([compact_field("fifteen letters", 3, 9)], compact).panels[0]
  expect shape_labels(panel) == ["fifteen letters upright at 35,38.5"]
}

test "a name of several lines stays level, in a higher row" {
  name = Name { text: "two lines", width: 20.0, height: 30.0 }
  panel = layout([Field { name, offset: 0, size: 8 }], compact).panels[0]
  expect shape_labels(panel) == ["two lines at 40,16"]
}
