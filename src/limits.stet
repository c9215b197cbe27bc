// Refuses a diagram that's too large, before any of it is laid out.

import ./check { are_apart_within }
import ./coverage { Coverage }
import ./grid { count_pieces }
import ./options { Options }
import ./part { Part }
import ./problem { Problem }
import ./ruler { count_numbers }
import ./views { View, are_views_of, split_into_views }

// The most that a diagram may have, in all of its panels. Only tests choose other values.
pub data Limits { pieces: Size = 1_000_000, ruler_numbers: Size = 1_000_000 }

// A part's views, and how much of each limit they take.
pub data Plan { views: List<View>, pieces: Size, ruler_numbers: Size }

// Returns a plan for each part, if the limits allow for all of them together.
pub fn Limits.plan(self, parts: [Part]) -> List<Plan> fails Problem {
  claim succeeds or fails Problem(:too_large)
  claim if succeeds {
    result.sum(plan => plan.pieces) <= @pieces
      and result.sum(plan => plan.ruler_numbers) <= @ruler_numbers
  }

  claim if succeeds {
    result.size == parts.size and every at, plan in result { is_plan_of(plan, parts[at]) }
  }

  var plans = List<Plan>(), left = self
  for part in parts {
    // What's taken and what's left add up to each limit.
    invariant plans.sum(plan => plan.pieces) + left.pieces == @pieces
      and plans.sum(plan => plan.ruler_numbers) + left.ruler_numbers == @ruler_numbers

    views = split_into_views(part.fields, part.placed, part.span, left.pieces)
    (pieces, ruler_numbers) = left.count(views, part.coverage, part.options)
    left.pieces -= pieces
    left.ruler_numbers -= ruler_numbers
    plans.push(Plan { views, pieces, ruler_numbers })
  }

  plans
}

// Returns how many pieces and ruler numbers the views have, if that's within the limits.
fn Limits.count(self, views: [View], coverage: Coverage, options: Options) -> (Size, Size)
    fails Problem {
  proved require every view in views { are_apart_within(view.fields, view.span) }
  claim succeeds or fails Problem(:too_large)
  claim if succeeds {
    result.0 == views.sum(view => pieces_of(view, coverage, options))
      and result.1 == views.sum(view => count_numbers(view.fields, options))
  }

  // This lets a caller's proof speak of the counts.
  claim if succeeds {
    every view in views { count_numbers(view.fields, options) returns _ }
  }

  claim succeeds
    == (views.sum(view => count_numbers(view.fields, options)) <= @ruler_numbers
      and views.sum(view => pieces_of(view, coverage, options)) <= @pieces)

  // Counting a panel takes time for each of its gaps, so this stops as soon as it can.
  var pieces: i128 = 0, numbers: i128 = 0
  for at, view in views {
    invariant pieces == views[..at].sum(each => pieces_of(each, coverage, options))
      and pieces <= @pieces
    invariant numbers == views[..at].sum(each => count_numbers(each.fields, options))
      and numbers <= @ruler_numbers

    pieces += pieces_of(view, coverage, options)
    if pieces > @pieces { fail :too_large }
    numbers += count_numbers(view.fields, options)
    if numbers > @ruler_numbers { fail :too_large }
  }

  (Int(pieces), Int(numbers))
}

pub fn pieces_of(view: View, coverage: Coverage, options: Options) -> i128 {
  proved require are_apart_within(view.fields, view.span)

  count_pieces(view.span, view.fields, options.row_length, options.longest_run, coverage)
}

pub spec fn is_plan_of(plan: Plan, part: Part) -> Bool {
  are_views_of(plan.views, part.fields, part.span)
    and plan.pieces == plan.views.sum(view => pieces_of(view, part.coverage, part.options))
    and (every view in plan.views { count_numbers(view.fields, part.options) returns _ })
    and plan.ruler_numbers == plan.views.sum(view => count_numbers(view.fields, part.options))
}
