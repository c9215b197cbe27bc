import fieldrows { Alternative, Field, Name, Options, Span, layout, to_svg }

fn field(name: Str, offset: i128, size: i128, take alternative: Alternative? = none) -> Field {
  Field { name: Name.monospace(name), offset, size, alternative }
}

fn socket_address() -> List<Field> {
  v4 = Alternative { group: "address", name: "v4" }
  v6 = Alternative { group: "address", name: "v6" }
  [
    field("family", 0, 2),
    field("port", 2, 2),
    field("length", 32, 4),
    field("IPv4 address", 4, 4, v4),
    field("flowinfo", 4, 4, v6),
    field("IPv6 address", 8, 16, v6),
    field("scope id", 24, 4, v6),
  ]
}

test "only the positions that no alternative uses are hatched" {
  diagram = layout(socket_address(), Options { row_length: 8 })
  free = diagram.panels[0].shapes.filter(shape => shape.owner is :gap)
  expect free.map(shape => shape.span) == [Span { start: 28, end: 32 }]
  expect to_svg(diagram).count("url(#fieldrows-gap)") == 1
}
