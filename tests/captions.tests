import fieldrows { Alternative, Field, Options, Problem, layout, to_svg }
import ./helpers { field }

// Returns each panel's captions, joined by semicolons.
fn captions(fields: [Field], options: Options = Options { row_length: 16 }) -> List<Text>
    fails Problem {
  layout(fields, options).panels.map(panel => panel.captions.map(line => line.text).join("; "))
}

const g_one = Alternative { group: "g", name: "one" }
const g_two = Alternative { group: "g", name: "two" }
const h_one = Alternative { group: "h", name: "one" }

test "a caption ends with its alternative's positions, and consecutive ones are one range" {
  echo = Alternative { group: "rest", name: "echo" }
  fields = [
    field("type", 0, 8),
    field("code", 8, 8),
    field("checksum", 16, 16),
    field("data", 64, 32),
    field("identifier", 32, 16, echo),
    field("sequence", 48, 16, echo),
    field("gateway", 32, 32, Alternative { group: "rest", name: "redirect" }),
  ]

  expect captions(fields, Options { row_length: 32 })
    == ["rest: echo (32–63)", "rest: redirect (32–63)"]
}

test "records that differ only in which fields are in alternatives look different" {
  first = [field("kind", 0, 4), field("x", 4, 4, g_one), field("y", 8, 4, h_one)]
  second = [field("kind", 0, 4, g_one), field("x", 4, 4, h_one), field("y", 8, 4)]
  expect captions(first) == ["g: one (4–7); h: one (8–11)"]
  expect captions(second) == ["g: one (0–3); h: one (4–7)"]

  options = Options { row_length: 16 }
  expect to_svg(layout(first, options)) != to_svg(layout(second, options))
}

test "a caption gives each range that its own panel shows, from the lowest up" {
  fields = [
    field("q", 8, 1, g_one),
    field("p", 0, 4, g_one),
    field("r", 0, 2, g_two),
    field("s", 5, 2, h_one),
    field("t", 12, 4, h_one),
  ]

  expect captions(fields) == ["g: one (0–3, 8); h: one (5–6, 12–15)", "g: two (0–1); h: one (5–6)"]
  expect captions(fields, Options { row_length: 16, radix: :hexadecimal })
    == ["g: one (0x0–0x3, 0x8); h: one (0x5–0x6, 0xc–0xf)", "g: two (0x0–0x1); h: one (0x5–0x6)"]
}

test "the line end of an alternative's name adds no space before its positions" {
  own = Alternative { group: "g", name: each("one\n", "one\r\n") }
  expect captions([field("p", 0, 4, own)]) == ["g: one (0–3)"]
}

test "a caption is one line, however wide" {
  fields = List.filled_by(50, at => field("x", 2 * at, 1, g_one))
  diagram = layout(fields, Options { row_length: 32 })
  [caption] = diagram.panels[0].captions else panic("there should be one caption")
  expect caption.text == "g: one ({List.filled_by(50, at => "{2 * at}").join(", ")})"
  expect caption.box.width == 1212.0 and caption.box.height == 12.0 and diagram.width == 1236.0
}
