// Looks at a diagram as its reader would. This shares no helper with the package.

import fieldrows { Box, Label, Options, Panel, Radix, Shape }

// Allows for the rounding of floats, and nothing that could be seen.
pub const hair = 0.000001

// Finds a panel's text without `labels()`, which could leave some out.
pub fn every_label(panel: Panel) -> List<Label> {
  var found = copy panel.captions
  if panel.heading is some(heading) { found.push(heading) }
  for number in panel.ruler.numbers { found.push(number.label) }
  for run in panel.collapsed_runs { found.push(run.label) }
  for entry in panel.key {
    found.extend([entry.marker, entry.positions])
    if entry.name.text != "" { found.push(entry.name) }
    if entry.tag is some(tag) { found.push(tag) }
  }

  for entry in panel.thin_list { found.push(entry.label) }
  for row in panel.rows {
    found.push(row.label)
    if row.margin_note is some(note) { found.push(note) }
  }

  for shape in panel.shapes {
    if shape.label is some(label) { found.push(label) }
    if shape.tag is some(tag) { found.push(tag) }
  }

  found
}

// Returns the text that's below a panel's rows and isn't in its key, from the top down.
pub fn lines_below(panel: Panel) -> List<Label> {
  panel.labels()
    .filter(label => label.box.center().y > panel.bounds.bottom() and not is_in_key(label, panel))
    .sorted_by(label => label.box.y)
}

fn is_in_key(label: Label, panel: Panel) -> Bool {
  panel.key.any(
    entry => [entry.marker, entry.positions, entry.name].has(label) or entry.tag == label
  )
}

// Returns the box around a shape's label and its tag, if it has either.
pub fn block_of(shape: Shape) -> Box? {
  a = try (shape.label?.box else shape.tag?.box)
  b = shape.tag?.box else return a
  (x, y) = (min(a.x, b.x), min(a.y, b.y))
  Box { x, y, width: max(a.right(), b.right()) - x, height: max(a.bottom(), b.bottom()) - y }
}

// An outline of just half a character isn't thin, however its corners were rounded.
pub fn looks_thin(shape: Shape, options: Options) -> Bool {
  xs = shape.outline.map(corner => corner.x).sorted_by(x => x)
  xs[xs.size - 1] - xs[0] < options.style.char_width / 2.0 - hair
}

// Returns the x that's this many columns from the side where the numbering begins.
pub fn x_at(columns: F64, panel: Panel, options: Options) -> F64 {
  along = columns * options.style.row_width / F64(options.row_length)
  if options.direction is :left_to_right {
    panel.bounds.x + along
  } else {
    panel.bounds.right() - along
  }
}

pub fn overlap(a: Box, b: Box) -> Bool {
  a.x + hair < b.right()
    and b.x + hair < a.right()
    and a.y + hair < b.bottom()
    and b.y + hair < a.bottom()
}

pub fn written_range(first: i128, last: i128, end: i128, radix: Radix) -> Text {
  from = written(first, end, radix)
  if first == last { from } else { "{from}–{written(last, end, radix)}" }
}

// In hexadecimal, every position has as many digits as the record's last.
pub fn written(position: i128, end: i128, radix: Radix) -> Text {
  match radix {
    :decimal => digits(position, radix)
    :hexadecimal => "0x{digits(position, radix).pad_start(digits(end - 1, radix).size, '0')}"
  }
}

pub fn digits(number: i128, radix: Radix) -> Text {
  base = if radix is :decimal { 10 } else { 16 }
  at = Int(number % base)
  leading = if number < base { "" } else { digits(number / base, radix) }
  leading + "0123456789abcdef"[at..at + 1]
}
