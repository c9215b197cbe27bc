// Refuses a diagram that's too large, before any of it is laid out.

import ./coverage { Coverage }
import ./grid { count_pieces }
import ./options { Options }
import ./problem { Problem }
import ./ruler { count_numbers }
import ./views { View }

// The most that a diagram may have, in all of its panels. Only tests choose other values.
pub data Limits { pieces: Size = 1_000_000, ruler_numbers: Size = 1_000_000 }

pub fn Limits.check(self, views: [View], coverage: Coverage, options: Options) fails Problem {
  if count_numbers(options) * views.size > @ruler_numbers { fail :too_large }

  // Counting a panel takes time for each of its gaps, so this stops as soon as it can.
  var pieces: i128 = 0
  for view in views {
    pieces += count_pieces(
      view.span, view.fields, options.row_length, options.longest_run, coverage,
    )
    if pieces > @pieces { fail :too_large }
  }
}
