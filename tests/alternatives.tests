import fieldrows { Alternative, Field, Problem, layout }
import ./helpers { compact, compact_field, describe_shapes }

fn member(group: Str, name: Str, offset: i128, size: i128) -> Field {
  Field { ..compact_field(name, offset, size), alternative: Alternative { group, name } }
}

// Returns each panel's captions and shapes.
fn panels(fields: [Field]) -> List<Text> fails Problem {
  layout(fields, compact).panels.map(panel => {
    "[{panel.captions.map(caption => caption.text).join(", ")}] {describe_shapes(panel)}"
  })
}

test "the first alternative is drawn in place, and the others below" {
  fields = [
    compact_field("tag", 0, 2),
    member("u", "short", 4, 2),
    member("u", "long", 2, 6),
    member("u", "byte", 2, 1),
  ]
  expect panels(fields) == [
    "[u: short (4–5)] f0 0–1, held 2–3, f1 4–5, held 6–7",
    "[u: long (2–7)] f2 2–7",
    "[u: byte (2)] f3 2–2, held 3–7",
  ]

  diagram = layout(fields, compact)
  expect diagram.panels.map(panel => panel.alternative?.name) == [none, "long", "byte"]
  expect diagram.panels.all(panel => panel.bounds.x == diagram.panels[0].bounds.x)
}

test "a field between an alternative's own isn't shown as a gap" {
  fields = [
    member("imm", "i", 0, 2),
    member("imm", "s", 0, 1),
    compact_field("rs", 2, 2),
    member("mode", "x", 4, 1),
    member("mode", "y", 4, 1),
    member("imm", "s", 6, 2),
  ]

  expect panels(fields) == [
    "[imm: i (0–1), mode: x (4)] f0 0–1, f2 2–3, f3 4–4, free 5–5, held 6–7",
    "[imm: s (0, 6–7), mode: x (4)] f1 0–0, held 1–1, f2 2–3, f3 4–4, free 5–5, f5 6–7",
    "[mode: y (4)] f4 4–4",
  ]
}

test "a huge alternative is collapsed in its own panel, and the other's boundaries are shown in theirs" {
  diagram = layout([member("u", "raw", 0, 800), member("u", "word", 400, 4)], compact)
  expect diagram.panels[0].collapsed_runs.map(run => run.hidden_rows) == [98]
  expect diagram.panels[1].rows.map(row => row.start) == [0, 392, 400, 408, 792]
}

test "only different alternatives of one group may overlap" {
  other = each(compact_field("plain", 3, 2), member("u", "a", 3, 2), member("v", "b", 3, 2))
  expect panels([member("u", "a", 0, 4), other]) fails :overlap(_, _)
}

test "an overlap within an alternative is found under a longer alternative" {
  fields = [
    member("u", "long", 0, 8),
    member("u", "a", 1, 3),
    member("u", "b", 2, 1),
    member("u", "a", 3, 2),
  ]
  expect panels(fields) fails :overlap(first, second) and (first.index, second.index) == (1, 3)
}

test "a caption is one line, as it was measured" {
  expect panels([member("u", "two\nlines", 0, 1)]) == ["[u: two lines (0)] f0 0–0"]
}

test "a caption has room for wide characters" {
  expect layout([member("u", "日本", 0, 1)], compact).panels[0].captions[0].box.width == 44.0
}

test "a caption has room for a tab or a control character" {
  caption = layout([member("u", each("a\tb", "a\u{1}b"), 0, 1)], compact).panels[0].captions[0]
  expect caption.box.width == 40.0
}
