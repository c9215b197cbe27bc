// Finds room for a label inside a patch.

import ./label { Label }
import ./options { Options }
import ./patch { Patch, Room }

// A label, and the room that it will be centered in once the rows have their heights. Each of that
// room's rows has to be at least `row_height` high.
pub data Fit { label: Label, room: Room, row_height: F64 }

// Fits a label with this much padding, level if it can be and otherwise upright.
pub fn find_fit(label: Label, padding: F64, patch: Patch, options: Options) -> Fit? {
  rooms = patch.rooms()
  best_fit(label, padding, rooms, options) else best_fit(label.upright(), padding, rooms, options)
}

// Chooses the room whose rows have to grow least, and of those the largest.
fn best_fit(label: Label, padding: F64, rooms: [Room], options: Options) -> Fit? {
  least = options.style.least_row_height()
  greatest = max(least, options.style.max_row_height)
  fits = rooms.filter_map(room => {
    is_wide_enough = label.box.width + 2.0 * padding <= options.column_width() * F64(room.columns())
    row_height = max(least, (label.box.height + 2.0 * padding) / F64(room.lines))
    if is_wide_enough and row_height <= greatest { Fit { label, room, row_height } } else { none }
  })

  fits.min_by(fit => (fit.row_height, -fit.room.area()))
}

// Makes the lines high enough for the label.
pub fn Fit.grow(self, edit line_heights: List<F64>) {
  for edit height in line_heights[@room.top..@room.top + @room.lines] {
    height = max(height, @row_height)
  }
}
