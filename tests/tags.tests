import fieldrows { Detail, Field, Label, Name, Options, Panel, Shape, layout, to_svg }
import ./helpers { field }
import ./nested { boot_sector, chs, opening, page_table, partition_entry, union_in_a_union }
import ./reader { hair }

fn written(shape: Shape) -> Text {
  [shape.label, shape.tag]
    .filter_map(label => label)
    .map(label => if label.is_upright { "{label.text} upright" } else { label.text })
    .join(" / ")
}

fn key_lines(panel: Panel) -> List<Text> {
  panel.key.map(entry => "{entry.marker.text} {entry.name.text} / {entry.tag?.text else "no tag"}")
}

fn name_and_tag(shape: Shape) -> (Label, Label) {
  (shape.label else panic("no name"), shape.tag else panic("no tag"))
}

test "each shape has the name and the tag, or else a marker for both" {
  diagram = boot_sector([partition_entry(), chs()])
  record = diagram.panels[0]
  partitions = record.shapes[1..9]
  expect partitions.filter(shape => shape.span.size() == 14).map(shape => written(shape))
    == List.filled_by(4, at => "Partition {at + 1} / detail 1")
  expect partitions.filter(shape => shape.span.size() == 2).map(shape => written(shape))
    == ["g", "h", "i", "j"]
  expect key_lines(record) == [
    "g Partition 1 / detail 1",
    "h Partition 2 / detail 1",
    "i Partition 3 / detail 1",
    "j Partition 4 / detail 1",
  ]

  expect partitions.all(shape => shape.opens_into == 0) and record.shapes[0].opens_into is none
  expect record.key.all(entry => entry.opens_into == 0)
  expect diagram.panels[1].shapes.filter(shape => shape.opens_into == 1).map(each => written(each))
    == ["first CHS / detail 2", "last CHS / detail 2"]
  expect to_svg(diagram).count(">detail 1<") == 8
}

test "tags follow the details' order" {
  panels = boot_sector([chs(), partition_entry()]).panels
  expect written(panels[0].shapes[2]) == "Partition 1 / detail 2"
  expect written(panels[2].shapes[1]) == "first CHS / detail 1"
}

test "an array's tag has its count in decimal, above the hidden rows" {
  panel = page_table(512, 64).panels[0]
  expect written(panel.shapes[0]) == "Page table / 512 × detail 1"
  (_, tag) = name_and_tag(panel.shapes[0])
  expect tag.box.width == 14.0 * 6.0 and tag.box.bottom() < panel.collapsed_runs[0].box.y
}

test "a field of a later alternative has its tag in that panel" {
  expect union_in_a_union().panels.map(panel => written(panel.shapes[0]))
    == ["raw", "body / detail 1", "s", "l"]
}

// Returns the panel of one field, in columns that are 20 wide, which opens into six positions.
fn mode(name: Str, size: i128, part: Str = "x") -> Panel {
  bits = Detail { title: "Bits", fields: [field(part, 0, 6)], row_length: 6 }
  layout([opening(name, 0, size, "Bits", 6 / size)], Options { row_length: 32 }, [bits]).panels[0]
}

test "a tag is directly under its name" {
  panel = mode("Mode", 3)
  expect written(panel.shapes[0]) == "Mode / detail 1" and panel.rows[0].box.height == 32.0
  (name, tag) = name_and_tag(panel.shapes[0])
  expect tag.font is :small and tag.box.width == 48.0
  expect (tag.box.bottom() - name.box.y).is_near(25.8, hair)
  expect tag.box.y.is_near(name.box.bottom(), hair)
  expect tag.box.center().x.is_near(name.box.center().x, hair)
}

test "a name and its tag are turned together" {
  panel = mode("Mode", 2)
  expect written(panel.shapes[0]) == "Mode upright / detail 1 upright"
  expect panel.rows[0].box.height == 54.0
  (name, tag) = name_and_tag(panel.shapes[0])
  expect tag.box.x.is_near(name.box.right(), hair)
  expect tag.box.center().y.is_near(name.box.center().y, hair)
}

test "a name goes to the key with its tag, even if it would fit alone" {
  panel = mode("Mode", 1)
  expect written(panel.shapes[0]) == "a" and key_lines(panel) == ["a Mode / detail 1"]
}

test "a marker skips the names in a detail" {
  expect key_lines(mode("Mode", 1, "A")) == ["b Mode / detail 1"]
}

test "with an empty name, the tag is placed alone" {
  panel = mode("", 1)
  expect written(panel.shapes[0]) == "detail 1 upright"
  expect panel.rows[0].box.height == 54.0 and panel.key.is_empty()
}

test "an empty name takes no room in the key, however it was measured" {
  nameless = Field { ..opening("", 0, 1, "A"), name: Name { text: "", width: 900.0, height: 90.0 } }
  parts = Detail { title: "A", fields: [], row_length: 1, end: 1 }
  panel =
    layout([nameless, field("long name", 1, 1)], Options { row_length: 64 }, [parts]).panels[0]
  expect key_lines(panel) == ["a  / detail 1", "b long name / no tag"]
  expect panel.key[0].tag?.box.x == panel.key[1].name.box.x
  expect panel.key[1].marker.box.y - panel.key[0].marker.box.y < 20.0
  expect panel.labels().all(label => label.text != "")
}
