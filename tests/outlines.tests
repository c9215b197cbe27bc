import fieldrows { Options, Panel, Span, layout }
import ./helpers { compact, compact_field, in_panel }

fn outlines(panel: Panel) -> List<Text> {
  panel.shapes.map(shape => in_panel(panel, shape.outline))
}

fn open_edges(panel: Panel) -> List<Text> {
  panel.shapes.filter_map(shape => shape.open_edge.map(edge => in_panel(panel, [
    edge.from,
    edge.to,
  ])))
}

test "fields are boxes to scale, with a gap between them" {
  panel = layout([compact_field("b", 4, 3), compact_field("a", 0, 1)], compact).panels[0]
  expect panel.shapes.map(shape => shape.owner) == [:field(1), :gap, :field(0)]
  expect outlines(panel)
    == ["0,0 10,0 10,20 0,20", "10,0 40,0 40,20 10,20", "40,0 70,0 70,20 40,20"]
}

test "numbering from the right mirrors the rows" {
  panel =
    layout([compact_field("a", 0, 11)], Options { ..compact, direction: :right_to_left }).panels[0]
  expect outlines(panel) == ["0,0 80,0 80,40 50,40 50,20 0,20"]
}

test "the pieces of a field that wraps are joined in one outline" {
  panel = layout([compact_field("a", 5, 13)], Options { ..compact, start: 5 }).panels[0]
  expect outlines(panel) == ["50,0 80,0 80,40 20,40 20,60 0,60 0,20 50,20"]
  expect open_edges(panel).is_empty()
}

test "pieces that only meet at a corner stay apart, and are open where they carry on" {
  forward = layout([compact_field("a", 5, 8)], Options { ..compact, start: 5 }).panels[0]
  expect outlines(forward) == ["50,0 80,0 80,20 50,20", "0,20 50,20 50,40 0,40"]
  expect open_edges(forward) == ["80,0 80,20", "0,20 0,40"]

  mirrored = Options { ..compact, start: 5, direction: :right_to_left }
  expect open_edges(layout([compact_field("a", 5, 8)], mirrored).panels[0])
    == ["0,0 0,20", "80,20 80,40"]
}

test "a record ends with its last field, unless it's said to go on" {
  expect layout([compact_field("a", 0, 3)], compact).panels[0].shapes.size == 1
  panel = layout([compact_field("a", 0, 3)], Options { ..compact, end: 8 }).panels[0]
  expect panel.shapes.map(shape => shape.owner) == [:field(0), :gap]
}

test "a record with nothing in it has no shapes" {
  expect layout([], compact).panels[0].shapes.is_empty()
}

test "a span's end isn't in it, so spans that only touch don't overlap" {
  span = Span { start: 2, end: 5 }
  expect [1, 2, 4, 5].map(position => span.has(position)) == [false, true, true, false]
  expect span.overlaps(Span { start: 4, end: 9 }) and not span.overlaps(Span { start: 5, end: 9 })
  expect span.contains(span)
    and not span.contains(each(Span { start: 1, end: 5 }, Span { start: 2, end: 6 }))
}
