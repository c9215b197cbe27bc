// Shares boxes out among lines, so that they keep clear of each other without moving sideways.

import ./geometry { Box }

// A box that has been given a line.
data Stacked { box: Box, line: Size }

// Returns each box's line, counting from 0. From left to right, each takes the first line on which
// it's at least `gap` from the others.
pub fn choose_lines(boxes: [Box], gap: F64) -> List<Size> {
  var lines = List.filled(boxes.size, Size(0))

  // A line is free if its last box is well behind, and otherwise that box is in the way. There may
  // be too many lines to search for each box.
  var free = Heap<Size>(), in_the_way = Heap<Stacked>()
  for at in List.filled_by(boxes.size, at => at).sorted_by(at => boxes[at].x) {
    box = boxes[at]
    while in_the_way.peek() is some(earlier) and is_clear(earlier.box, box, gap) {
      free.push(earlier.line, is_lower)
      in_the_way.pop(ends_sooner)
    }

    lines[at] = free.pop(is_lower) else in_the_way.size
    in_the_way.push(Stacked { box, line: lines[at] }, ends_sooner)
  }

  lines
}

// This doesn't use `right()`, since adding a width to a huge x may not change it.
fn is_clear(earlier: Box, later: Box, gap: F64) -> Bool {
  later.x - earlier.x >= earlier.width + gap
}

fn is_lower(a: Size, b: Size) -> Bool { a < b }

fn ends_sooner(a: Stacked, b: Stacked) -> Bool { a.box.right() < b.box.right() }
