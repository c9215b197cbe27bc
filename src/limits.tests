import ../tests/records { Sample }
import ./nesting { check_records }

// No generated record comes near the real limits, so this sets them at its own size.
test "a diagram is refused just when it's over a limit" (sample: Sample) {
  fields = sample.fields()
  options = sample.options()
  panels = sample.diagram().panels
  pieces = panels.sum(panel => panel.grid.pieces.size)
  ruler_numbers = panels.sum(panel => panel.ruler.numbers.size)

  records = check_records(fields, options, [])
  exact = Limits { pieces, ruler_numbers }
  expect exact.split(records) succeeds
  expect Limits { ..exact, ruler_numbers: ruler_numbers - 1 }.split(records) fails :too_large
  if pieces > 0 {
    expect Limits { ..exact, pieces: pieces - 1 }.split(records) fails :too_large
  }
}
