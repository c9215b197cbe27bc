import ../tests/helpers { describe_pieces }
import ./span { end_of_space }

fn placed(field: Size, start: Position, end: Position) -> Placed {
  Placed { field, span: Span { start, end } }
}

test "a field is cut at the end of each row, and what's left over is a gap" {
  grid = Grid(Span { start: 0, end: 24 }, [placed(0, 2, 4), placed(1, 4, 19)], 8, 4)
  expect describe_pieces(grid) == "free 0–1, f0 2–3, f1 4–7, f1 8–15, f1 16–18, free 19–23"
}

test "rows begin at multiples of their length, wherever the part does" {
  expect describe_pieces(Grid(Span { start: 13, end: 22 }, [], 5, 4))
    == "free 13–14, free 15–19, free 20–21"
}

test "an empty part has no pieces" {
  expect Grid(Span { start: 7, end: 7 }, [], 5, 4).pieces.is_empty()
}

test "a run is collapsed once it has more whole rows than the limit" {
  short = Grid(Span { start: 5, end: 49 }, [placed(0, 5, 49)], 10, 3)
  expect describe_pieces(short) == "f0 5–9, f0 10–19, f0 20–29, f0 30–39, f0 40–48"
  long = Grid(Span { start: 5, end: 51 }, [placed(0, 5, 51)], 10, 3)
  expect describe_pieces(long) == "f0 5–9, f0 10–19, f0 20–39 hides 2, f0 40–49, f0 50–50"
}

test "neighbors are collapsed apart, even when they meet at the end of a row" {
  grid = Grid(Span { start: 0, end: 60 }, [placed(0, 0, 30)], 10, 2)
  expect describe_pieces(grid)
    == "f0 0–9, f0 10–19 hides 1, f0 20–29, free 30–39, free 40–49 hides 1, free 50–59"
}

test "a whole address space takes three pieces" {
  grid = Grid(Span { start: 0, end: end_of_space }, [], 1, 4)
  expect grid.pieces.map(piece => piece.hidden_rows) == [0, end_of_space - 2, 0]
}
