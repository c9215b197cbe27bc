// The ruler that numbers the fields' edges.

import fieldrows { Alternative, Detail, Field, Options, Panel, RulerKind, Style, layout, to_svg }
import ./helpers { field }
import ./nested { opening }

const word = Options { row_length: 32, ruler: :edges }
const register = Options { ..word, direction: :right_to_left }

fn ruler_text(panel: Panel) -> Text {
  panel.ruler.numbers.map(number => number.label.text).join(" ")
}

fn all_below(end: Size) -> Text { List.filled_by(end, column => "{column}").join(" ") }

test "the ruler has each field's first and last bit, but only if that's chosen" {
  fields = [
    field("opcode", 0, 7),
    field("rd", 7, 5),
    field("funct3", 12, 3),
    field("rs1", 15, 5),
    field("rs2", 20, 5),
    field("funct7", 25, 7),
  ]

  panel = layout(fields, register).panels[0]
  expect ruler_text(panel) == "0 6 7 11 12 14 15 19 20 24 25 31"
  expect panel.ruler.numbers[0].label.box.center().x == panel.bounds.right() - 10.0

  unchosen = Options { row_length: 32, direction: :right_to_left }
  expect ruler_text(layout(fields, unchosen).panels[0]) == all_below(32)
}

test "a field whose name is in the key has its edges numbered" {
  fields = [field("P", 0, 1), field("address", 12, 40), field("XD", 63, 1)]
  options = Options { ..register, row_length: 64 }
  diagram = layout(fields, options)
  panel = diagram.panels[0]
  expect ruler_text(panel) == "0 12 51 63" and panel.ruler.ticks.size == 8
  expect panel.labels().any(label => label.text == "51") and to_svg(diagram).contains(">51<")
  expect panel.key.map(entry => entry.name.text) == ["P", "XD"]

  even = layout(fields, Options { ..options, ruler: :even }).panels[0]
  expect Panel { ..panel, ruler: even.ruler } == even
}

test "edges are numbered whichever rows they're in" {
  fields = [
    field("Version", 0, 4),
    field("ACK", 7, 1),
    field("Session", 8, 48),
    field("Payload", 56, 8192),
  ]

  panel = layout(fields, word).panels[0]
  expect ruler_text(panel) == "0 3 7 8 23 24 31" and panel.ruler.ticks.size == 12
  expect panel.collapsed_runs.map(run => run.hidden_rows) == [253]
}

test "edges are written in the chosen radix" {
  fields = [field("boot", 0, 0x200), field("app", 0x800, 0x2400)]
  options = Options { ..word, row_length: 0x1000, radix: :hexadecimal }
  expect ruler_text(layout(fields, options).panels[0]) == "0 1ff 800 bff fff"
}

test "a row's ends and a nameless field are numbered, and gaps aren't" {
  fields = [field("kind", 20, 2), field("", 42, 3)]
  options = Options { ..word, row_length: 16, start: 18, end: 62 }
  expect ruler_text(layout(fields, options).panels[0]) == "0 4 5 10 12 15"
  expect ruler_text(layout([], options).panels[0]) == "0 15"
  expect ruler_text(layout(fields, Options { ..options, row_length: 1 }).panels[0]) == "0"
}

fn in_format(name: Str, members: [Field]) -> List<Field> {
  members.map(member => Field { ..member, alternative: Alternative { group: "format", name } })
}

test "each panel numbers the fields that it shows" {
  i_type = [field("rd", 7, 5), field("funct3", 12, 3), field("rs1", 15, 5), field("imm", 20, 12)]
  u_type = [field("rd", 7, 5), field("imm", 12, 20)]
  fields = [field("opcode", 0, 7)] + in_format("I", i_type) + in_format("U", u_type)
  expect layout(fields, register).panels.map(panel => ruler_text(panel))
    == ["0 6 7 11 12 14 15 19 20 31", "0 7 11 12 31"]
}

test "a held gap adds no columns" {
  fields = in_format("short", [field("a", 4, 2)]) + in_format("long", [field("b", 2, 10)])
  expect layout(fields, word).panels.map(panel => ruler_text(panel)) == ["0 4 5 31", "0 2 11 31"]
}

test "the record and each detail choose for themselves" {
  fields = [opening("Status", 4, 4, "Bits", scale: 8)]
  options = Options { row_length: 16 }
  bits = Detail { title: "Bits", fields: [field("mode", 4, 3)], row_length: 32, end: 32 }

  in_detail = layout(fields, options, [Detail { ..bits, ruler: RulerKind.edges }])
  expect in_detail.panels.map(panel => ruler_text(panel)) == [all_below(16), "0 4 6 31"]

  in_record = layout(fields, Options { ..options, ruler: :edges }, [bits])
  expect in_record.panels.map(panel => ruler_text(panel)) == ["0 4 7 15", all_below(32)]
}

// Returns the text on each of the ruler's lines, from the rows upward.
fn ruler_lines(panel: Panel) -> List<Text> {
  labels = panel.ruler.numbers.map(number => number.label).sorted_by(label => -label.box.y)
  labels.chunks_by(label => label.box.y).map(line => line.map(label => label.text).join(" "))
}

test "a number with no room goes on a line above, and the rows move down for it" {
  fields = [field("P", 0, 1), field("RW", 1, 1), field("free", 9, 3), field("address", 12, 40)]
  options = Options { ..word, row_length: 64 }
  panel = layout(fields, options).panels[0]
  expect ruler_lines(panel) == ["0 1 9 11 51 63", "12"]

  even = layout(fields, Options { ..options, ruler: :even }).panels[0]
  expect panel.bounds.y == even.bounds.y + 18.0
  expect panel.ruler.numbers[4].label.box.y == even.ruler.numbers[0].label.box.y

  backward = layout(fields, Options { ..options, direction: :right_to_left }).panels[0]
  expect ruler_lines(backward) == ["0 1 9 12 51 63", "11"]
}

// A column is 10 wide, so there's 1 between the digits of 9 and 10.
test "numbers share a line just if there's the padding between them" {
  lines = [1.0, 1.5].map(padding => {
    options = Options { ..word, row_length: 64, style: Style { padding } }
    ruler_lines(layout([field("", 9, 2)], options).panels[0])
  })

  expect lines[0] == ["0 9 10 63"] and lines[1] == ["0 9 63", "10"]
}

test "numbers whose columns are too thin to tell apart each get a line" {
  style = Style { row_width: each(640.0, 1e300) }
  options = Options { ..word, row_length: Int.max_value(), style }
  fields = [field("a", 1 << 62, 2), field("b", (1 << 62) + 2, 1)]
  expect ruler_lines(layout(fields, options).panels[0])
    == ["0 4611686018427387904 9223372036854775806", "4611686018427387905", "4611686018427387906"]
}
