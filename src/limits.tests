import ../tests/records { Sample }
import ./check { place_fields }
import ./views { split_into_views }

// No generated record comes near the real limits, so this sets them at its own size.
test "a diagram is refused just when it's over a limit" (sample: Sample) {
  fields = sample.fields()
  options = sample.options()
  panels = sample.diagram().panels
  pieces = panels.sum(panel => panel.grid.pieces.size)
  ruler_numbers = panels.sum(panel => panel.ruler.numbers.size)

  placed = place_fields(fields, options.check())
  coverage = Coverage(placed)
  views = split_into_views(fields, placed, panels[0].grid.span, pieces)
  exact = Limits { pieces, ruler_numbers }
  expect exact.check(views, coverage, options) succeeds

  fewer_numbers = Limits { ..exact, ruler_numbers: ruler_numbers - 1 }
  expect fewer_numbers.check(views, coverage, options) fails :too_large
  if pieces > 0 {
    expect Limits { ..exact, pieces: pieces - 1 }.check(views, coverage, options) fails :too_large
  }
}
