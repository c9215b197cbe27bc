// Checks that what's too thin to see in a generated record doesn't mislead, by measuring outlines.

import fieldrows { Direction, Field, Options, Panel, Radix, layout }
import ./helpers { compact_field }
import ./reader { every_label, hair, lines_below, looks_thin, written_range }
import ./records { Sample, end_of }

test "just the gaps and unnamed fields with a thin shape are listed, once each" (sample: Sample) {
  for (panel, fields, options) in sample.panels() { check_list(panel, fields, options) }
}

// In a row of 1024, a shape is thin up to 4 positions.
type Slack = Int where -6 <= it <= 6
type Halves = Int where 0 <= it <= 13

// A field or a gap that ends near the middle or the end of a row.
data Stretch { halves: Halves, slack: Slack, kind: Kind }

type Kind = named | unnamed | free

// A sample's rows are short, so few of its shapes are slivers of something long.
test "slivers in long rows are listed, and put no dashes on their neighbors" (
  stretches: List<Stretch>,
  direction: Direction,
  radix: Radix,
) {
  var fields = List<Field>(), start = 0
  for stretch in stretches {
    end = max(((start + 256) / 512 + stretch.halves) * 512 + stretch.slack, start + 1)
    match stretch.kind {
      :named => fields.push(compact_field("name", start, end - start))
      :unnamed => fields.push(compact_field("", start, end - start))
      :free => {}
    }

    start = end
  }

  options = Options { row_length: 1024, direction, radix, end: start }
  panel = layout(fields, options).panels[0]
  check_list(panel, fields, options)
  check_dashes(panel, options)
}

test "no open edge could be taken for the side of a neighbor" (sample: Sample) {
  for (panel, _, options) in sample.panels() { check_dashes(panel, options) }
}

// An open edge is at least half a character from the side of any other shape in its row.
fn check_dashes(panel: Panel, options: Options) {
  for shape in panel.shapes {
    edge = shape.open_edge else continue
    y = (edge.from.y + edge.to.y) / 2.0
    for other in panel.shapes.filter(each => each.span != shape.span) {
      for at, from in other.outline {
        to = other.outline[(at + 1) % other.outline.size]
        if (from.y < y) == (to.y < y) { continue }
        expect (from.x - edge.from.x).abs() > options.style.char_width / 2.0 - hair
      }
    }
  }
}

fn check_list(panel: Panel, fields: [Field], options: Options) {
  end = end_of(fields, options)
  expected = panel.shapes.chunks_by(shape => shape.owner).filter_map(shapes => {
    if not shapes.any(shape => looks_thin(shape, options)) { return none }
    what = match shapes[0].owner {
      :gap => "free"
      :held => "other alternatives"
      :field(index) if fields[index].name.text == "" and fields[index].opens_into is none =>
        "unnamed"
      :field(_) => return none
    }

    last = shapes[shapes.size - 1].span.end - 1
    "{what} {written_range(shapes[0].span.start, last, end, options.radix)}"
  })

  lines = lines_below(panel)
  expect lines.map(line => line.text) == expected
  expect lines == panel.thin_list.map(entry => entry.label)

  // They're under the rows and all other text, one under another.
  others = every_label(panel).filter(label => not lines.has(label))
  var top = max(panel.bounds.bottom(), others.map(label => label.box.bottom()).max() else 0.0)
  for line in lines {
    expect line.font is :small and not line.is_upright
    expect line.box.x == panel.bounds.x and line.box.y > top - hair
    top = line.box.bottom()
  }
}
