import fieldrows { Field, Fonts, Name, Options, layout, to_svg }
import ./helpers { compact, compact_field }

test "a picture has the diagram's outlines, with its gaps hatched" {
  svg = to_svg(layout([compact_field("a", 2, 2)], compact))
  expect svg.starts_with("<svg xmlns=") and svg.contains(`viewBox="0 0 88 30"`)
  expect svg.contains("points='7,9 27,9 27,29 7,29' fill='url(#fieldrows-gap)'")
  expect svg.contains("points='27,9 47,9 47,29 27,29' fill='#eef3fa'")
}

test "an upright name is turned about its center, in the caller's font" {
  svg = to_svg(layout([compact_field("SYN", 0, 1)], compact), Fonts {
    name_family: "serif",
    name_size: 7.0,
  })

  expect svg.contains("transform='translate(12 19) rotate(-90)' font-family='serif' font-size='7'")
}

test "a name can't be taken for markup" {
  svg = to_svg(layout([compact_field("<b>&", 0, 8)], compact))
  expect svg.contains("&lt;b&gt;&amp;") and not svg.contains("<b>")
}

test "a font's name can't leave its attribute, and a control character can't spoil the file" {
  svg = to_svg(layout([compact_field("a\u{1}", 0, 8)], compact), Fonts {
    name_family: "x' onload='y",
  })

  expect not svg.contains("onload='") and svg.contains(">a\u{fffd}<")
}

test "a name is measured and drawn line by line" {
  name = Name.monospace("one\n日本語", 20.0)
  expect name.width == 72.0 and name.height == 46.0

  svg = to_svg(layout([Field { name, offset: 0, size: 8 }], Options { row_length: 8 }))
  expect svg.contains("y='-11.5' dy='0.35em'>one<") and svg.contains("y='11.5' dy='0.35em'>日本語<")
}

test "a collapsed run is drawn with its count" {
  expect to_svg(layout([compact_field("a", 0, 800)], compact)).contains(">98 rows hidden<")
}

test "the other characters that XML forbids are replaced too" {
  svg = to_svg(layout([compact_field(each("\u{0}", "\u{fffe}", "\u{ffff}"), 0, 8)], compact))
  expect svg.contains(">\u{fffd}<")
}

test "a tab or a control character in a name has room for what's drawn in its place" {
  expect Name.monospace("0\toff", 10.0).width == 30.0
  expect Name.monospace("\u{7f}ELF", 10.0).width == 24.0

  // Four letters would fit level in these two columns, but eight don't.
  magic = Field { name: Name.monospace("RIFF\u{0}\u{0}\u{0}\u{0}"), offset: 0, size: 2 }
  diagram = layout([magic], Options { row_length: 32 })
  expect to_svg(diagram).contains(">RIFF\u{fffd}\u{fffd}\u{fffd}\u{fffd}<")
  expect diagram.panels[0].shapes[0].label?.is_upright == true
}

// Unless it's told to keep them, a viewer trims the spaces in a text and joins each run into one.
test "a name keeps its spaces" {
  svg = to_svg(layout([compact_field(" 1  = on", 0, 8)], compact))
  element = svg.lines().first_where(line => line.contains("> 1  = on<")) else panic("not drawn")
  expect element.contains("xml:space='preserve'")
}
