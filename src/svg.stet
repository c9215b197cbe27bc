// Draws a diagram as an SVG picture, in black on white with a tint for the fields.
//
// The picture is built as Text, since users would have to grant Html to the package. So whatever
// comes from the caller has to go through `escaped`.

import ./diagram { CollapsedRun, Diagram, Panel, Shape }
import ./geometry { Box, Edge }
import ./label { Label }
import ./lettering { printable }

// The fonts that the names and the Style's characters were measured in. The defaults match
// `Name.monospace` and the default Style.
pub data Fonts {
  name_family: Text = "monospace",
  name_size: F64 = 12.0,
  small_family: Text = "monospace",
  small_size: F64 = 10.0,
}

// A free gap is hatched and a held one is dotted, so that they differ from each other and from the
// fields even without color.
const hatching = `<pattern id="fieldrows-gap" width="6" height="6" patternUnits="userSpaceOnUse"><path d="M-1 1l2-2M0 6l6-6M5 7l2-2" stroke="#bbb"/></pattern>`
const dots = `<pattern id="fieldrows-held" width="8" height="8" patternUnits="userSpaceOnUse"><path d="M1 1h1v1h-1zM5 5h1v1h-1z" fill="#777"/></pattern>`

pub fn to_svg(diagram: Diagram, fonts: Fonts) -> Text {
  width = number(diagram.width)
  height = number(diagram.height)
  has_held_gap = diagram.panels.any(panel => panel.shapes.any(shape => shape.owner is :held))
  patterns = if has_held_gap { hatching + dots } else { hatching }
  panels = diagram.panels.flat_map(panel => panel_elements(panel, fonts)).join("")
  """
    <svg xmlns="http://www.w3.org/2000/svg" width="{width}" height="{height}" viewBox="0 0 {width} {height}" text-anchor="middle">
    <defs>{patterns}</defs>
    <rect width="{width}" height="{height}" fill="white"/>
    {panels}</svg>
    """
}

// Later elements are drawn over earlier ones.
fn panel_elements(panel: Panel, fonts: Fonts) -> List<Text> {
  panel.shapes.map(shape => outline(shape))
    + panel.shapes.filter_map(shape => shape.open_edge.map(edge => dashes(edge)))
    + panel.collapsed_runs.map(run => band(run))
    + panel.ruler.ticks.map(edge => tick(edge))
    + panel.labels().map(label => text(label, fonts))
}

fn outline(shape: Shape) -> Text {
  points = shape.outline.map(point => "{number(point.x)},{number(point.y)}").join(" ")
  match shape.owner {
    :field(_) => "<polygon points='{points}' fill='#eef3fa' stroke='black'/>\n"
    :held => "<polygon points='{points}' fill='url(#fieldrows-held)' stroke='black'/>\n"
    :gap => "<polygon points='{points}' fill='url(#fieldrows-gap)' stroke='black'/>\n"
  }
}

// Breaks up a line that's already drawn.
fn dashes(edge: Edge) -> Text {
  "<path d='{path(edge)}' stroke='white' stroke-width='2' stroke-dasharray='3'/>\n"
}

// The white border wipes out the outline on both sides, and the dashes take its place.
fn band(run: CollapsedRun) -> Text {
  Box { x, y, width, height } = run.box
  sides = "M{number(x)} {number(y)}h{number(width)}v{number(height)}h-{number(width)}z"
  "<path d='{sides}' fill='white' stroke='white' stroke-width='2'/><path d='{sides}' fill='none' stroke='#777' stroke-dasharray='3'/>\n"
}

fn tick(edge: Edge) -> Text { "<path d='{path(edge)}' stroke='black'/>\n" }

fn path(edge: Edge) -> Text {
  "M{number(edge.from.x)} {number(edge.from.y)}L{number(edge.to.x)} {number(edge.to.y)}"
}

// A name with several lines shares its box out among them.
fn text(label: Label, fonts: Fonts) -> Text {
  (family, size, color) = match label.font {
    :name => (fonts.name_family[..], fonts.name_size, "black")
    :small => (fonts.small_family[..], fonts.small_size, "#555")
  }

  center = label.box.center()
  turn = if label.is_upright { " rotate(-90)" } else { "" }
  place = "translate({number(center.x)} {number(center.y)}){turn}"
  lines = label.text.lines()
  height = if label.is_upright { label.box.width } else { label.box.height }

  var spans = ""
  for at, line in lines {
    middle = height * ((F64(at) + 0.5) / F64(lines.size) - 0.5)
    spans.add("<tspan x='0' y='{number(middle)}' dy='0.35em'>{escaped(line)}</tspan>")
  }

  // Without xml:space, a viewer would drop spaces that were measured.
  "<text transform='{place}' font-family='{escaped(family)}' font-size='{number(size)}' fill='{color}' xml:space='preserve'>{spans}</text>\n"
}

fn number(length: F64) -> Text { "{length.round_to(3)}" }

fn escaped(text: Str) -> Text {
  var markup = ""
  markup.add_html_escaped(printable(text))
  markup
}
