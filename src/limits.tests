import ../tests/records { Sample, details_of }
import ./nesting { check_parts }

// No generated record comes near the real limits, so this sets them at its own size.
test "a diagram is refused just when it's over a limit" (sample: Sample) {
  parts = sample.parts()
  panels = sample.diagram().panels
  pieces = panels.sum(panel => panel.grid.pieces.size)
  ruler_numbers = panels.sum(panel => panel.ruler.numbers.size)

  checked = check_parts(parts[0].fields, parts[0].options, details_of(parts))
  exact = Limits { pieces, ruler_numbers }
  expect exact.plan(checked) succeeds
  expect Limits { ..exact, ruler_numbers: ruler_numbers - 1 }.plan(checked) fails :too_large
  if pieces > 0 {
    expect Limits { ..exact, pieces: pieces - 1 }.plan(checked) fails :too_large
  }
}
