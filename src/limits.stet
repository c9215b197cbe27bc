// Refuses a diagram that's too large, before any of it is laid out.

import ./check { are_apart }
import ./coverage { Coverage }
import ./grid { count_pieces }
import ./options { Options }
import ./problem { Problem }
import ./record { Record }
import ./ruler { count_numbers }
import ./views { View, split_into_views }

// The most that a diagram may have, in all of its panels. Only tests choose other values.
pub data Limits { pieces: Size = 1_000_000, ruler_numbers: Size = 1_000_000 }

// Returns each record's views, if the limits allow for all of them together.
pub fn Limits.split(self, records: [Record]) -> List<List<View>> fails Problem {
  claim succeeds or fails Problem(:too_large)

  var all = List<List<View>>(), left = self
  for record in records {
    views = split_into_views(record.fields, record.placed, record.span, left.pieces)
    left = left.after(views, record.coverage, record.options)
    all.push(views)
  }

  all
}

// Returns what's left of the limits, once these views have had their share.
fn Limits.after(self, views: [View], coverage: Coverage, options: Options) -> Limits fails Problem {
  proved require every view in views { is_in_order(view) }
  claim succeeds or fails Problem(:too_large)

  // This lets a caller's proof speak of the count.
  claim count_numbers(options) returns _
  claim succeeds
    == (count_numbers(options) * views.size <= @ruler_numbers
      and views.sum(view => pieces_of(view, coverage, options)) <= @pieces)

  numbers = count_numbers(options) * views.size
  if numbers > @ruler_numbers { fail :too_large }

  // Counting a panel takes time for each of its gaps, so this stops as soon as it can.
  var pieces: i128 = 0
  for at, view in views {
    invariant pieces == views[..at].sum(each => pieces_of(each, coverage, options))
      and pieces <= @pieces

    pieces += pieces_of(view, coverage, options)
    if pieces > @pieces { fail :too_large }
  }

  Limits { pieces: @pieces - Int(pieces), ruler_numbers: @ruler_numbers - Int(numbers) }
}

pub fn pieces_of(view: View, coverage: Coverage, options: Options) -> i128 {
  proved require is_in_order(view)

  count_pieces(view.span, view.fields, options.row_length, options.longest_run, coverage)
}

spec fn is_in_order(view: View) -> Bool {
  are_apart(view.fields) and every each in view.fields { view.span.contains(each.span) }
}
