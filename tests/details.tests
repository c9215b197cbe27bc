import fieldrows { Alternative, Detail, Field, Options, Panel, layout, to_svg }
import ./helpers { describe_shapes, field }
import ./nested {
  boot_sector, chs, detail, opening, page_table, partition_entry, peripherals, union_in_a_union,
}
import ./reader { hair }

fn row_numbers(panel: Panel) -> List<Text> { panel.rows.map(row => row.label.text) }

test "each detail is drawn once below the record, with its own options" {
  diagram = boot_sector([partition_entry(), chs()])
  [record, entry, address] = diagram.panels else panic("there should be three panels")
  expect diagram.panels.map(panel => panel.detail) == [none, 0, 1]
  expect record.heading is none
  expect entry.heading?.text == "Detail 1: Partition entry"
  expect address.heading?.text == "Detail 2: CHS"
  expect diagram.panels.all(panel => panel.bounds.x == record.bounds.x)
  expect entry.ruler.numbers.last()?.label.text == "15" and row_numbers(entry) == ["0"]
  expect row_numbers(address) == ["0", "8", "16"]
  expect address.shapes[1].outline.any(corner => corner.x == address.bounds.right())
  expect to_svg(diagram).contains(">Detail 2: CHS<")
}

test "details are numbered as they're listed" {
  panels = boot_sector([chs(), partition_entry()]).panels
  expect panels.filter_map(panel => panel.heading?.text)
    == ["Detail 1: CHS", "Detail 2: Partition entry"]
  expect panels[1..].map(panel => panel.rows.size) == [3, 1]
}

test "an array's element is drawn once" {
  [whole, entry] = page_table(512, 64).panels else panic("there should be two panels")
  expect whole.collapsed_runs.map(run => run.hidden_rows) == [62]
  expect describe_shapes(entry) == "f0 0–0, free 1–11, f1 12–51, free 52–63"
}

test "a union can be inside a union" {
  panels = union_in_a_union().panels
  expect panels.map(panel => describe_shapes(panel))
    == ["f0 0–7", "f1 0–7", "f0 0–1, held 2–5, free 6–7", "f1 0–5"]
  expect panels.flat_map(panel => panel.captions.map(caption => caption.text))
    == ["u: raw (0–7)", "u: packet (0–7)", "u: short (0–1)", "u: long (0–5)"]
  for panel in panels[2..] {
    heading = panel.heading else panic("no heading")
    expect heading.text == "Detail 1: Body" and heading.font is :small
    expect heading.box.bottom() < panel.captions[0].box.y
  }
}

test "a detail keeps its own addresses" {
  panel = peripherals(0x4000_0000).panels[1]
  expect row_numbers(panel) == ["0x40000000", "0x40000400", "0x40007c00"]
  expect panel.collapsed_runs.map(run => (run.owner, run.hidden_rows)) == [(:gap, 29)]
}

test "the record's rows make room for a detail's longer numbers" {
  far = Detail { ..detail("A", []), start: 1 << 60, end: (1 << 60) + 4 }
  panels = layout([opening("f", 0, 4, "A")], Options { row_length: 4 }, [far]).panels
  expect panels[1].rows[0].label.box.x == 3.0 and panels[0].bounds.x == panels[1].bounds.x
}

test "a heading is one line, and the diagram grows to hold it" {
  title = "<b>\t\u{0}\n" + "x".repeat(200)
  parts = detail(title, [field("p", 0, 4)])
  diagram = layout([opening("f", 0, 4, title)], Options { row_length: 4 }, [parts])
  heading = diagram.panels[1].heading else panic("no heading")
  expect heading.text == "Detail 1: <b> \u{fffd} " + "x".repeat(200)
  expect heading.box.width == 216.0 * 6.0 and heading.box.right() < diagram.width
  expect not to_svg(diagram).contains("<b>")
}

test "a title may be empty" {
  untitled = detail("", [field("p", 0, 4)])
  panels = layout([opening("f", 0, 4, "")], Options { row_length: 4 }, [untitled]).panels
  expect panels[0].shapes[0].tag?.text == "detail 1" and panels[1].heading?.text == "Detail 1: "
}

test "a panel has its heading, captions, ruler, rows, key and thin list in that order" {
  one = Alternative { group: "g", name: "one" }
  two = Alternative { group: "g", name: "two" }
  fields: List<Field> = [
    field("p", 0, 1024, one),
    field("q", 0, 500, two),
    field("x", 500, 1, two),
    field("r", 503, 521, two),
  ]

  details = [Detail { title: "D", fields, row_length: 1024 }]
  panel = layout([opening("f", 0, 1024, "D")], Options { row_length: 1024 }, details).panels[2]
  heading = panel.heading else panic("no heading")
  [caption] = panel.captions else panic("there should be one caption")
  [row] = panel.rows else panic("there should be one row")
  [entry] = panel.key else panic("there should be one entry in the key")
  [thin] = panel.thin_list else panic("there should be one thin gap")
  expect heading.text == "Detail 1: D" and caption.text == "g: two (0–500, 503–1023)"
  expect row.margin_note?.text == "← a"
  expect [entry.marker.text, entry.positions.text, entry.name.text] == ["a", "500", "x"]
  expect thin.label.text == "other alternatives 501–502"

  number = panel.ruler.numbers[0].label
  boxes = [heading.box, caption.box, number.box, row.box, entry.name.box, thin.label.box]
  for at in 1..boxes.size { expect boxes[at - 1].bottom() < boxes[at].y }
  expect heading.box.y.is_near(175.0, hair) and caption.box.y.is_near(190.0, hair)
  expect row.box.y.is_near(220.0, hair) and thin.label.box.y.is_near(276.3, hair)
}
