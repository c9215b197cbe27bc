// Finds room for a block of text inside a patch.

import ./block { Block }
import ./options { Options }
import ./patch { Patch, Room }

// A block, and the room that it will be centered in once the rows have their heights. Each of that
// room's rows has to be at least `row_height` high.
pub data Fit { block: Block, is_upright: Bool, room: Room, row_height: F64 }

// Fits a block with this much padding, level if it can be and otherwise upright.
pub fn find_fit(take block: Block, padding: F64, patch: Patch, options: Options) -> Fit? {
  claim if result is some(fit) { identical(fit.block, old block) }

  rooms = patch.rooms()
  width = block.width() + 2.0 * padding
  height = block.height() + 2.0 * padding
  level = best_room(width, height, rooms, options)
  (room, row_height) = try (level else best_room(height, width, rooms, options))
  Fit { block, is_upright: level is none, room, row_height }
}

// Chooses the room whose rows have to grow least, and of those the largest. Returns it with the
// height that its rows need.
fn best_room(width: F64, height: F64, rooms: [Room], options: Options) -> (Room, F64)? {
  least = options.style.least_row_height()
  greatest = max(least, options.style.max_row_height)
  fitting = rooms.filter_map(room => {
    is_wide_enough = width <= options.column_width() * F64(room.columns())
    row_height = max(least, height / F64(room.lines))
    if is_wide_enough and row_height <= greatest { (room, row_height) } else { none }
  })

  fitting.min_by(((room, row_height)) => (row_height, -room.area()))
}

// Makes the lines high enough for the block.
pub fn Fit.grow(self, edit line_heights: List<F64>) {
  for edit height in line_heights[@room.top..@room.top + @room.lines] {
    height = max(height, @row_height)
  }
}
