// Reads the SVG of a generated record back, and compares what's on it with the Diagram.

import fieldrows {
  Alternative, Edge, Field, Font, Fonts, Label, Name, Options, Panel, layout, to_svg,
}
import unicode
import ./reader { every_label }
import ./records { Sample }

// Lengths are written to three places, and a line of text is placed by the sum of two.
const rounding = 0.0011

const fonts = Fonts { name_family: "serif", name_size: 9.5, small_family: "mono", small_size: 7.0 }

type Look =
  | field
  | held
  | gap
  | open_edge
  | band
  | band_border
  | tick
  | line(text: Text, font: Font, is_upright: Bool)

// Something that's drawn, with the numbers that say where.
data Mark { look: Look, place: List<F64> }

test "the picture has everything in the diagram, and nothing else" (sample: Sample) {
  diagram = sample.diagram()
  tags = read_tags(to_svg(diagram, fonts))
  size = [diagram.width, diagram.height]
  expect tags[0].name == "svg" and tags[tags.size - 1].name == "/svg"
  expect are_near(numbers("{tags[0].value("width")} {tags[0].value("height")}"), size)
  expect are_near(numbers(tags[0].value("viewBox")), [0.0, 0.0] + size)
  expect tags[0].value("text-anchor") == "middle"

  // What's on the paper comes after it.
  paper = tags.find_where(tag => tag.name == "rect") else panic("no paper")
  expect are_near(numbers("{tags[paper].value("width")} {tags[paper].value("height")}"), size)
  expect tags[paper].value("fill") == "white"
  fills = read_fills(tags[..paper])
  var drawn = read_marks(tags[paper + 1..], fills)
  expect fills.values().has(:held) == drawn.any(mark => mark.look is :held)

  for panel in diagram.panels {
    expected = marks(panel)
    expect drawn.size >= expected.size
    later = drawn.split_off(expected.size)
    expect drawn.map(mark => layer(mark.look)).is_sorted()
    for mark in expected {
      at = drawn.find_where(other => are_near(other.place, mark.place) and other.look == mark.look)
      drawn.remove(at else panic("not drawn: {mark}"))
    }

    drawn = later
  }

  expect drawn.is_empty()
}

// Any character may be in a name, but the awkward ones come up more often.
type Letter = other(Char) | latin(u8) | spacing(Spacing)

table Spacing         | char: Char {
  space               | ' '
  tab                 | '\t'
  line_feed           | '\n'
  carriage_return     | '\r'
  line_separator      | '\u{2028}'
  paragraph_separator | '\u{2029}'
  byte_order_mark     | '\u{feff}'
}

fn spell(letters: [Letter]) -> Text {
  var text = ""
  for letter in letters {
    text.push_char(match letter {
      :other(char) => char
      :latin(code) => Char(code)
      :spacing(spacing) => spacing.char
    })
  }

  text
}

// The other tests keep the boxes apart, which is no use if the text that's drawn doesn't fit them.
test "whatever is in a name or a caption, it's drawn at the size of its box" (
  name: List<Letter>,
  group: List<Letter>,
) {
  // At this size, a name's characters are 6 wide, as the small font's are.
  field = Field {
    name: Name.monospace(spell(name), 10.0),
    offset: 0,
    size: 2,
    alternative: Alternative { group: spell(group), name: spell(name) },
  }

  diagram = layout([field], Options { row_length: 32 })
  tags = read_tags(to_svg(diagram))
  for label in every_label(diagram.panels[0]) {
    box = label.box
    (width, height) = if label.is_upright {
      (box.height, box.width)
    } else {
      (box.width, box.height)
    }

    seen = lines_seen(tags, label)
    columns = seen.map(line => unicode.display_width(line)).max() else 0
    expect width.is_near(6.0 * F64(columns), rounding)
    expect height.is_near(F64(seen.size) * if label.font is :name { 11.5 } else { 12.0 }, rounding)

    // Viewers give each of these a size of their own choosing, or refuse the picture.
    for char in seen.join("").chars {
      expect unicode.category(char) is not :control | :line_separator | :paragraph_separator
    }
  }
}

// Returns the lines that a viewer shows in a label's place. It drops spare spaces by default.
fn lines_seen(tags: [Tag], label: Label) -> List<Text> {
  center = [label.box.center().x, label.box.center().y]
  start = tags.find_where(tag => {
    are_near(numbers(tag.value("transform").trim_suffix(" rotate(-90)")), center)
  }) else panic("not drawn: {label}")

  size = tags[start..].find_where(tag => tag.name == "/text") else panic("an open text")
  written = tags[start..start + size].filter(tag => tag.name == "tspan").map(tag => tag.text)
  if tags[start].value("xml:space") == "preserve" { return written }
  written.map(line => line.words().list().join(" "))
}

// A mark would wipe out those of a later layer, if it were drawn over them.
table layer(look: Look) -> Int {
  :field or :held or :gap                      => 0
  :open_edge or :band or :band_border or :tick => 1
  :line(_, _, _)                               => 2
}

fn are_near(a: [F64], b: [F64]) -> Bool {
  if a.size != b.size { return false }
  for at, each in a {
    if not each.is_near(b[at], rounding) { return false }
  }

  true
}

// Returns what should be drawn for a panel, in no particular order.
fn marks(panel: Panel) -> List<Mark> {
  var all = every_label(panel).flat_map(label => lines(label))
  for shape in panel.shapes {
    look: Look = match shape.owner {
      :field(_) => :field
      :held => :held
      :gap => :gap
    }

    all.push(Mark { look, place: shape.outline.flat_map(point => [point.x, point.y]) })
    if shape.open_edge is some(edge) { all.push(Mark { look: :open_edge, place: ends(edge) }) }
  }

  for run in panel.collapsed_runs {
    place: List<F64> = [run.box.x, run.box.y, run.box.width, run.box.height, -run.box.width]
    all.extend([Mark { look: :band, place }, Mark { look: :band_border, place }])
  }

  all + panel.ruler.ticks.map(edge => Mark { look: :tick, place: ends(edge) })
}

fn ends(edge: Edge) -> List<F64> { [edge.from.x, edge.from.y, edge.to.x, edge.to.y] }

// Each line of a label is in the middle of its share of the box. Upright, the first is leftmost.
fn lines(label: Label) -> List<Mark> {
  texts = label.text.lines()
  List.filled_by(texts.size, at => {
    share = (F64(at) + 0.5) / F64(texts.size)
    (across, down) = if label.is_upright { (share, 0.5) } else { (0.5, share) }
    Mark {
      look: :line(texts[at], label.font, label.is_upright),
      place: [label.box.x + across * label.box.width, label.box.y + down * label.box.height],
    }
  })
}

// An opening or a closing tag, with the text that follows it.
data Tag { name: Text, attributes: Map<Text, Text>, text: Text }

fn Tag.value(self, name: Str) -> Text { @attributes.get(name) else "" }

fn read_tags(svg: Str) -> List<Tag> {
  svg.trim_prefix("<").split('<').map(source => {
    (inside, text) = source.cut('>')
    (name, listed) = inside.trim_suffix("/").cut(' ')
    var attributes = Map<Text, Text>(), rest = listed else ""
    while rest.cut('=') is (key, some(quoted)) {
      (value, after) = if quoted[0] == '"' { quoted[1..].cut('"') } else { quoted[1..].cut('\'') }
      attributes[key.trim()] = value
      rest = after else panic("an open quote")
    }

    Tag { name, attributes, text: unescaped(text else panic("an open tag")) }
  })
}

fn unescaped(markup: Str) -> Text {
  var text = "{markup}"
  entities = [("&lt;", "<"), ("&gt;", ">"), ("&quot;", "\""), ("&#39;", "'"), ("&amp;", "&")]
  expect markup.count("&") == entities.sum(entity => markup.count(entity.0))
  for (entity, char) in entities { text = text.replace(entity, char) }
  text
}

// Returns the numbers in an attribute, and skips whatever is between them.
fn numbers(value: Str) -> List<F64> {
  value.bytes
    .split_where(byte => not byte.is_digit() and byte != '.' and byte != '-')
    .filter(digits => not digits.is_empty())
    .map(digits => digits.to_float() else panic("not a number"))
}

// Says what each fill stands for. Diagonal lines are a free gap, and square dots are a held one.
fn read_fills(tags: [Tag]) -> Map<Text, Look> {
  var fills = Map<Text, Look>()
  fills["#eef3fa"] = :field
  for at, tag in tags {
    if tag.name != "pattern" { continue }
    ink = tags[at + 1]
    fills["url(#{tag.value("id")})"] = match "{commands(ink)} {ink.value("stroke")}{ink.value("fill")}" {
      "MlMlMl #bbb" => :gap
      "MhvhzMhvhz #777" => :held
      else => panic("an unknown pattern: {ink.attributes}")
    }
  }

  fills
}

fn commands(path: Tag) -> Text {
  path.value("d").bytes.filter(byte => byte.is_letter()).utf8_lossy()
}

fn read_marks(tags: [Tag], fills: Map<Text, Look>) -> List<Mark> {
  var found = List<Mark>(), text_at = 0
  for at, tag in tags {
    match tag.name {
      "polygon" => found.push(read_outline(tag, fills))
      "path" => found.push(Mark { look: look_of_path(tag), place: numbers(tag.value("d")) })
      "text" => text_at = at
      "tspan" => found.push(read_line(tags[text_at], tag))
      else => expect tag.name is "/tspan" | "/text" | "/svg"
    }
  }

  expect tags.count(tag => tag.name == "text") == tags.count(tag => tag.name == "/text")
  expect tags.count(tag => tag.name == "tspan") == tags.count(tag => tag.name == "/tspan")
  found
}

fn read_outline(tag: Tag, fills: Map<Text, Look>) -> Mark {
  expect tag.value("stroke") == "black"
  look = fills.get(tag.value("fill")) else panic("an unknown fill: {tag.attributes}")
  Mark { look, place: numbers(tag.value("points")) }
}

fn look_of_path(tag: Tag) -> Look {
  dashes = if tag.attributes.has("stroke-dasharray") { "dashed" } else { "solid" }

  // A white line is there to hide a black one, so it has to be wider.
  expect tag.value("stroke-width") == if tag.value("stroke") == "white" { "2" } else { "" }
  match "{commands(tag)} {dashes} {tag.value("stroke")} {tag.value("fill")}".trim() {
    "ML solid black" => :tick
    "ML dashed white" => :open_edge
    "Mhvhz solid white white" => :band
    "Mhvhz dashed #777 none" => :band_border
    else => panic("an unknown path: {tag.attributes}")
  }
}

fn read_line(text: Tag, span: Tag) -> Mark {
  font: Font = match "{text.value("font-family")} {text.value("font-size")} {text.value("fill")}" {
    "serif 9.5 black" => :name
    "mono 7 #555" => :small
    else => panic("an unknown font: {text.attributes}")
  }

  transform = text.value("transform")
  is_upright = transform.ends_with(") rotate(-90)")
  expect transform.starts_with("translate(") and span.value("x") == "0"
  [x, y] = numbers(transform.trim_suffix(" rotate(-90)")) else panic("an unknown transform")
  [down] = numbers(span.value("y")) else panic("a line with no place")
  Mark {
    look: :line(span.text, font, is_upright),
    place: if is_upright { [x + down, y] } else { [x, y + down] },
  }
}
