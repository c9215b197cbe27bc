import fieldrows { Alternative, Direction, Field, Options, Radix, layout }
import ./helpers { bytes, field }

test "any numbers at all are drawn in full or refused, with no panic" (
  spans: List<(u64, u64)>,
  row_length: Int,
  direction: Direction,
  radix: Radix,
) {
  fields = spans.first_items(3).map(((offset, size)) => field("name", offset, size))
  diagram = layout(fields, Options { ..bytes, row_length, direction, radix }) catch problem {
    expect problem is not :too_large
    return
  }

  for index, given in fields {
    shapes = diagram.panels[0].shapes.filter(shape => shape.owner == :field(index))
    expect shapes.sum(shape => shape.span.size()) == given.size
  }
}

test "a map of 20,000 huge regions takes a few rows for each" {
  fields = List.filled_by(20_000, at => field("region", i128(at) << 48, 1 << 40))
  panel = layout(fields, bytes).panels[0]
  expect panel.collapsed_runs.size == 39_999 and panel.rows.size == 79_998
}

test "10,000 alternatives may share their positions" {
  fields = List.filled_by(10_000, at => Field {
    ..field("body", 0, 8),
    alternative: Alternative { group: "message", name: "{at}" },
  })

  expect layout(fields, bytes).panels.size == 10_000
}
