import fieldrows { Alternative, Detail, Field, Opening, Options, Panel, layout }
import ./helpers { field }

fn key_markers(panel: Panel) -> List<Text> { panel.key.map(entry => entry.marker.text) }

// Returns the markers in a pixel's two narrow fields, if its alpha bit has this name.
fn pixel_markers(alpha: Str) -> List<Text> {
  fields = [
    field("r", 0, 5),
    field("g", 5, 5),
    field("b", 10, 5),
    field(alpha, 15, 1),
    field("premultiplied alpha", 16, 1),
    field("transparent colour", 17, 1),
    field("palette index", 18, 14),
  ]

  panel = layout(fields, Options { row_length: 32 }).panels[0]
  expect panel.shapes[4..6].filter_map(shape => shape.label?.text) == key_markers(panel)
  key_markers(panel)
}

test "a marker that's a field's whole name is skipped, in either case" {
  expect pixel_markers(each("a", "A")) == ["c", "d"]
  expect pixel_markers("al") == ["a", "c"]
}

test "only A–Z are counted as a–z" {
  fields = List.filled_by(11, at => field("a name that's too long", at, 1))
  kelvin_sign = field("\u{212a}", 11, 1)
  panel = layout(fields + [kelvin_sign], Options { row_length: 32 }).panels[0]
  expect key_markers(panel).last() == "k"
}

test "a name in one panel is skipped in the others" {
  fields = ["a name that's too long", "A", "another that's too long"].map(name => Field {
    ..field(name, 0, 1),
    alternative: Alternative { group: "group", name },
  })

  panels = layout(fields, Options { row_length: 32 }).panels
  expect panels.map(panel => key_markers(panel).join(" ")) == ["b", "", "b"]
}

test "margin notes skip them too, even if every letter is a name" {
  names = "abcdefghijklmnopqrstuvwxyz".char_list().map(letter => "{letter}") + ["aB"]
  fields = List.filled_by(names.size, at => field(names[at], at, 1))
  panel = layout(fields, Options { row_length: 4096 }).panels[0]
  expect key_markers(panel)[..3] == ["aa", "ac", "ad"]
  expect panel.rows[0].margin_note?.text == "← aa–bb"
}

test "a margin note runs from the first marker with no room to the last, past any that had room" {
  fields = [field("first", 0, 1), field("a name that is far too long", 1, 8), field("third", 9, 1)]
  panel = layout(fields, Options { row_length: 256 }).panels[0]
  expect key_markers(panel) == ["a", "b", "c"]
  expect panel.shapes.map(shape => shape.label?.text) == [none, "b", none]
  expect panel.rows[0].margin_note?.text == "← a–c"
}

fn interrupt_bits() -> List<Field> {
  [
    field("EN", 0, 1),
    field("interrupt enable", 8, 1),
    field("interrupt pending", 9, 1),
    field("transfer complete", 10, 1),
  ]
}

const decimal = Options { row_length: 32 }
const hexadecimal = Options { row_length: 32, radix: :hexadecimal }

test "in hexadecimal, the markers that read as numbers are skipped" {
  expect key_markers(layout(interrupt_bits(), hexadecimal).panels[0]) == ["g", "h", "i"]
  expect key_markers(layout(interrupt_bits(), decimal).panels[0]) == ["a", "b", "c"]

  fields = List.filled_by(21, at => field("interrupt enable", at, 1))
  expect key_markers(layout(fields, hexadecimal).panels[0]).join(" ")
    == "g h i j k l m n o p q r s t u v w x y z ag"
}

test "a hexadecimal detail makes a decimal record skip them too" {
  count = Field { ..field("count", 16, 16), opens_into: Opening { title: "Count" } }
  detail = Detail {
    title: "Count",
    fields: [field("n", 0, 16)],
    row_length: 16,
    radix: :hexadecimal,
  }

  panel = layout(interrupt_bits() + [count], decimal, [detail]).panels[0]
  expect key_markers(panel) == ["g", "h", "i"]
}

test "a hexadecimal record makes a decimal detail skip them too" {
  control = Field { ..field("control", 0, 11), opens_into: Opening { title: "Bits" } }
  detail = Detail { title: "Bits", fields: interrupt_bits(), row_length: 32 }
  expect key_markers(layout([control], hexadecimal, [detail]).panels[1]) == ["g", "h", "i"]
}

// Returns the marker of a long name that comes after a field with this one.
fn marker_after(name: Str) -> List<Text> {
  fields = [field(name, 0, 8), field("a long long long name", 8, 1), field(" B ", 16, 8)]
  panel = layout(fields, decimal).panels[0]
  expect panel.shapes[0].label?.text == name
  key_markers(panel)
}

test "spaces, tabs and line ends around a name don't hide it from the markers" {
  expect marker_after(each("a\n", "a\r\n", "\tA", " \r\n\ta \t")) == ["c"]
}

test "nothing else in a name is ignored" {
  expect marker_after(each("a b", "a\nb", "a\u{c}", "\u{b}a", "a\u{a0}", " ")) == ["a"]
}

test "a byte order mark before a name isn't ignored" {
  fields = [field("\u{feff}a", 0, 8), field("a long long long name", 8, 1)]
  panel = layout(fields, decimal).panels[0]
  expect panel.key.map(entry => (entry.field, entry.marker.text)) == [(1, "a")]
}
