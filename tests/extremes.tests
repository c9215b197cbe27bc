import fieldrows {
  Alternative, Detail, Direction, Field, Name, Opening, Options, Radix, RulerKind, Style, layout,
  to_svg,
}
import ./helpers { compact, compact_field }
import ./reader { every_label, hair, overlap, x_at }

test "any numbers at all are drawn in full or refused, with no panic" (
  spans: List<(u64, u64)>,
  row_length: Int,
  direction: Direction,
  radix: Radix,
  ruler: RulerKind,
) {
  fields = spans.first_items(3).map(((offset, size)) => compact_field("name", offset, size))
  diagram = layout(fields, Options {
    ..compact,
    row_length,
    direction,
    radix,
    ruler,
  }) catch problem {
    expect problem is not :too_large
    return
  }

  for index, given in fields {
    shapes = diagram.panels[0].shapes.filter(shape => shape.owner == :field(index))
    expect shapes.sum(shape => shape.span.size()) == given.size
  }
}

type Shift = Int where 0 <= it <= 44

// A number of any magnitude up to 2^60.
data Scaled { digits: u16, shift: Shift }

fn Scaled.value(self) -> Int { Int(@digits) << @shift }

// These have too many positions to check one at a time, as rules.tests does.
test "with rows of any length, each shape begins in its place and no text is covered" (
  regions: List<(Scaled, Scaled)>,
  columns: Scaled,
  direction: Direction,
  radix: Radix,
  ruler: RulerKind,
) {
  var fields = List<Field>(), end: i128 = 0
  for (gap, size) in regions.first_items(8) {
    fields.push(compact_field("region", end + gap.value(), 1 + size.value()))
    end += gap.value() + 1 + size.value()
  }

  options = Options { row_length: 1 + columns.value(), direction, radix, ruler }
  diagram = layout(fields, options)
  panel = diagram.panels[0]
  hidden_rows = panel.collapsed_runs.sum(run => run.hidden_rows)
  expect hidden_rows + panel.rows.size == (end + options.row_length - 1) / options.row_length

  for shape in panel.shapes {
    row = panel.rows.last_where(each => each.start <= shape.span.start) else panic("no row")
    x = x_at(F64(shape.span.start - row.start), panel, options)
    expect shape.outline.any(corner => corner.y == row.box.y and corner.x.is_near(x, hair))
  }

  for number in panel.ruler.numbers {
    expect number.label.box.center().x.is_near(x_at(F64(number.column) + 0.5, panel, options), hair)
  }

  boxes = every_label(panel).map(label => label.box)
  for at, box in boxes {
    expect not boxes[..at].any(other => overlap(box, other))
    expect box.x >= 0.0 and box.right() <= diagram.width
    expect box.y >= 0.0 and box.bottom() <= diagram.height
  }
}

table Length | value: F64 {
  least      | 5e-324
  small      | 0.001
  usual      | 30.0
  huge       | 1e300
  near_limit | 6e307
  greatest   | 1.7976931348623157e308
}

// The claims would let `layout` call any record too large, or return one with no real size.
test "any lengths at all give a picture that can be measured, unless they overflow" (
  lengths: [Length; 8],
  size: u8,
  is_opened: Bool,
  direction: Direction,
  ruler: RulerKind,
) {
  style = Style {
    row_width: lengths[0].value,
    row_height: lengths[1].value,
    max_row_height: lengths[2].value,
    padding: lengths[3].value,
    char_width: lengths[4].value,
    char_height: lengths[5].value,
  }

  name = Name { text: "name", width: lengths[6].value, height: lengths[7].value }
  fields = ["first", "second"].map(member => Field {
    name,
    offset: 1,
    size: 1 + i128(size),
    alternative: Alternative { group: "group", name: member },
    opens_into: if is_opened { Opening { title: "byte", count: 1 + i128(size) } } else { none },
  })

  byte = Detail {
    title: "byte",
    fields: [Field { name, offset: 0, size: 1 }],
    row_length: 3,
    ruler,
  }

  details: List<Detail> = if is_opened { [byte] } else { [] }
  diagram = layout(
    fields,
    Options { row_length: 8, direction, ruler, style },
    details,
  ) catch problem {
    expect problem is :too_large and lengths.any(length => length is :near_limit | :greatest)
    return
  }

  for label in diagram.panels.flat_map(panel => every_label(panel)) {
    expect label.box.right().is_finite() and label.box.bottom().is_finite()
  }

  svg = to_svg(diagram)
  expect not svg.contains("inf") and not svg.contains("NaN")
}

test "a map of 20,000 huge regions takes a few rows for each" {
  fields = List.filled_by(20_000, at => compact_field("region", i128(at) << 48, 1 << 40))
  panel = layout(fields, compact).panels[0]
  expect panel.collapsed_runs.size == 39_999 and panel.rows.size == 79_998
}

test "10,000 alternatives may share their positions" {
  fields = List.filled_by(10_000, at => Field {
    ..compact_field("body", 0, 8),
    alternative: Alternative { group: "message", name: "{at}" },
  })

  expect layout(fields, compact).panels.size == 10_000
}
