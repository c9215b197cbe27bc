import fieldrows {
  Alternative, Coverage, Field, Grid, Options, Panel, Placed, Span, Style, layout, to_svg,
}
import ./helpers { describe, describe_pieces, describe_shapes, field }

fn socket_address() -> List<Field> {
  v4 = Alternative { group: "address", name: "v4" }
  v6 = Alternative { group: "address", name: "v6" }
  [
    field("family", 0, 2),
    field("port", 2, 2),
    field("length", 32, 4),
    field("IPv4 address", 4, 4, v4),
    field("flowinfo", 4, 4, v6),
    field("IPv6 address", 8, 16, v6),
    field("scope id", 24, 4, v6),
  ]
}

test "only the positions that no alternative uses are hatched" {
  diagram = layout(socket_address(), Options { row_length: 8 })
  free = diagram.panels[0].shapes.filter(shape => shape.owner is :gap)
  expect free.map(shape => shape.span) == [Span { start: 28, end: 32 }]
  expect to_svg(diagram).count("url(#fieldrows-gap)") == 1
}

fn describe_runs(panel: Panel) -> Text {
  panel.collapsed_runs.map(run => describe(run.owner, run.span, run.hidden_rows)).join(", ")
}

test "consecutive held positions are one gap, however many fields cover them" {
  diagram = layout(socket_address(), Options { row_length: 8 })
  expect diagram.panels.map(panel => describe_shapes(panel))
    == ["f0 0–1, f1 2–3, f3 4–7, held 8–27, free 28–31, f2 32–35", "f4 4–7, f5 8–23, f6 24–27"]

  expect to_svg(diagram).count("url(#fieldrows-held)") == 1
}

const first = Alternative { group: "union", name: "first" }
const second = Alternative { group: "union", name: "second" }

test "held and free gaps are collapsed apart" {
  fields = [
    field("x", 0, 8, first),
    field("y", 0, 48, second),
    field("z", 48, 40, second),
    field("w", 160, 8, second),
  ]

  panels = layout(fields, Options { row_length: 8 }).panels
  expect describe_shapes(panels[0]) == "f0 0–7, held 8–87, free 88–159, held 160–167"
  expect describe_runs(panels[0]) == "held 16–79 hides 8, free 96–151 hides 7"
  expect describe_shapes(panels[1]) == "f1 0–47, f2 48–87, free 88–159, f3 160–167"
  expect describe_runs(panels[1]) == "f1 8–39 hides 4, f2 56–79 hides 3, free 96–151 hides 7"
}

test "a later panel's gap is held by the first alternative" {
  fields = [field("p", 0, 4, first), field("q", 0, 2, second)]
  panels = layout(fields, Options { row_length: 32 }).panels
  expect panels.map(panel => describe_shapes(panel)) == ["f0 0–3", "f1 0–1, held 2–3"]
}

test "a gap is held by another group's alternative too" {
  fields = [
    field("p", 0, 1, first),
    field("q", 7, 1, second),
    field("r", 2, 1, Alternative { group: "other", name: "short" }),
    field("s", 2, 3, Alternative { group: "other", name: "long" }),
  ]

  expect describe_shapes(layout(fields, Options { row_length: 8 }).panels[1])
    == "held 0–0, free 1–1, f2 2–2, held 3–4, free 5–6, f1 7–7"
}

test "a held gap is labeled in the small font, and a free one isn't" {
  panel = layout(socket_address(), Options { row_length: 8 }).panels[0]
  expect panel.shapes[3].label.map(label => (label.text, label.font, label.is_upright))
    == ("other alternatives", :small, false)
  expect panel.shapes[4].label is none
}

test "a held gap with no room for its label gets no marker, note or entry in the key" {
  fields = [field("p", 0, 4, first), field("q", 0, 2, second)]
  panel = layout(fields, Options { row_length: 32 }).panels[1]
  expect panel.shapes[1].owner is :held and panel.shapes[1].label is none
  expect panel.key.is_empty() and panel.rows.all(row => row.margin_note is none)
}

test "a narrow held gap's label is turned upright, if its row may grow that far" {
  fields = [field("p", 0, 4, first), field("q", 0, 2, second)]
  style = Style { max_row_height: 114.0 }
  panel = layout(fields, Options { row_length: 32, style }).panels[1]
  expect panel.shapes[1].label?.is_upright == true and panel.rows[0].box.height == 114.0
}

test "a held gap's pieces that don't touch are both labeled" {
  fields = [field("p", 0, 6, first), field("q", 0, 10, second)]
  panel = layout(fields, Options { row_length: 8 }).panels[0]
  expect describe_shapes(panel) == "f0 0–5, held 6–7, held 8–9"
  expect panel.shapes[1..].all(shape => shape.label is not none and shape.open_edge is not none)
}

test "a grid that's made by hand has held gaps only if it's given a coverage" {
  span = Span { start: 0, end: 16 }
  shown = Placed { field: 0, span: Span { start: 0, end: 4 } }
  other = Placed { field: 1, span: Span { start: 0, end: 10 } }
  expect describe_pieces(Grid(span, [shown], 8, 4, Coverage([shown, other])))
    == "f0 0–3, held 4–7, held 8–9, free 10–15"
  expect describe_pieces(Grid(span, [shown], 8, 4)) == "f0 0–3, free 4–7, free 8–15"
}
