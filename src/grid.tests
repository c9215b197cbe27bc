import ./span { end_of_space }

fn placed(field: Size, start: Position, end: Position) -> Placed {
  Placed { field, span: Span { start, end } }
}

fn Grid.describe(self) -> Text {
  @pieces
    .map(piece => {
      owner = match piece.owner {
        :field(index) => "f{index}"
        :held => "held"
        :gap => "gap"
      }

      hidden = if piece.is_collapsed() { " hides {piece.hidden_rows}" } else { "" }
      "{owner} {piece.span.start}-{piece.span.end}{hidden}"
    })
    .join(", ")
}

test "a field is cut at the end of each row, and what's left over is a gap" {
  grid = Grid(Span { start: 0, end: 24 }, [placed(0, 2, 4), placed(1, 4, 19)], 8, 4)
  expect grid.describe() == "gap 0-2, f0 2-4, f1 4-8, f1 8-16, f1 16-19, gap 19-24"
}

test "rows begin at multiples of their length, wherever the record does" {
  expect Grid(Span { start: 13, end: 22 }, [], 5, 4).describe() == "gap 13-15, gap 15-20, gap 20-22"
}

test "an empty record has no pieces" {
  expect Grid(Span { start: 7, end: 7 }, [], 5, 4).pieces.is_empty()
}

test "a run is collapsed once it has more whole rows than the limit" {
  short = Grid(Span { start: 5, end: 49 }, [placed(0, 5, 49)], 10, 3)
  expect short.describe() == "f0 5-10, f0 10-20, f0 20-30, f0 30-40, f0 40-49"
  long = Grid(Span { start: 5, end: 51 }, [placed(0, 5, 51)], 10, 3)
  expect long.describe() == "f0 5-10, f0 10-20, f0 20-40 hides 2, f0 40-50, f0 50-51"
}

test "neighbors are collapsed apart, even when they meet at the end of a row" {
  grid = Grid(Span { start: 0, end: 60 }, [placed(0, 0, 30)], 10, 2)
  expect grid.describe()
    == "f0 0-10, f0 10-20 hides 1, f0 20-30, gap 30-40, gap 40-50 hides 1, gap 50-60"
}

test "a whole address space takes three pieces" {
  grid = Grid(Span { start: 0, end: end_of_space }, [], 1, 4)
  expect grid.pieces.map(piece => piece.hidden_rows) == [0, end_of_space - 2, 0]
}
