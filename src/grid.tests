fn placed(field: Size, start: Position, end: Position) -> Placed {
  Placed { field, span: Span { start, end } }
}

fn Grid.describe(self) -> Text {
  @pieces
    .map(piece => {
      owner = match piece.owner {
        :field(index) => "f{index}"
        :gap => "gap"
      }

      "{owner} {piece.span.start}-{piece.span.end}"
    })
    .join(", ")
}

test "a field is cut at the end of each row, and what's left over is a gap" {
  grid = Grid(Span { start: 0, end: 24 }, [placed(0, 2, 4), placed(1, 4, 19)], 8)
  expect grid.describe() == "gap 0-2, f0 2-4, f1 4-8, f1 8-16, f1 16-19, gap 19-24"
}

test "rows begin at multiples of their length, wherever the record does" {
  expect Grid(Span { start: 13, end: 22 }, [], 5).describe() == "gap 13-15, gap 15-20, gap 20-22"
}

test "an empty record has no pieces" {
  expect Grid(Span { start: 7, end: 7 }, [], 5).pieces.is_empty()
}
