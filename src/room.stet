// Finds room for a label inside a patch.

import ./label { Label }
import ./options { Options }
import ./patch { Patch, Room }

// A label, and the room that it will be centered in once the rows have their heights.
pub data Fit { label: Label, room: Room }

// Returns the largest room that holds the label with this much padding, if any does.
pub fn find_fit(label: Label, padding: F64, patch: Patch, options: Options) -> Fit? {
  fits = patch.rooms().filter(room => {
    label.box.width + 2.0 * padding <= options.column_width() * F64(room.columns())
      and label.box.height + 2.0 * padding <= options.style.least_row_height() * F64(room.lines)
  })

  Fit { label, room: try fits.max_by(room => room.area()) }
}
