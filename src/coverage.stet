// Finds the positions that a part's fields cover, whichever panels they're shown in.

import ./check { Placed }
import ./span { Position, Span }

// The spans are in order and don't touch, so each is as long as it can be.
pub type Coverage { pub readonly spans: List<Span> }
  claim are_separate(@spans)

// The fields may overlap.
pub fn Coverage.new(placed: [Placed]) -> Coverage {
  require every i in 1..placed.size { placed[i - 1].span.start <= placed[i].span.start }
  claim every position: Position {
    result.has(position) == any each in placed { each.span.start <= position < each.span.end }
  }

  var spans = List<Span>()
  for at, each in placed {
    invariant every span in spans { at > 0 and span.start <= placed[at - 1].span.start }

    if edit spans.last() is some(last) and each.span.start <= last.end {
      last.end = max(last.end, each.span.end)
    } else {
      spans.push(each.span)
    }
  }

  Coverage { spans }
}

// Returns a span's positions from its start up to the next change between covered and not, and
// whether they're covered.
internal fn Coverage.leading_span(self, span: Span) -> (Span, Bool) {
  proved require span.start < span.end
  claim result.0.start == span.start and span.start < result.0.end <= span.end
  claim every position in result.0.start..result.0.end { @has(position) == result.1 }

  next =
    @spans.get(@spans.partition_point(each => each.end <= span.start)) else return (span, false)
  is_covered = next.start <= span.start
  change = if is_covered { next.end } else { next.start }
  (Span { start: span.start, end: min(change, span.end) }, is_covered)
}

pub spec fn Coverage.has(self, position: i128) -> Bool { is_in(position, @spans) }

spec fn is_in(position: i128, spans: [Span]) -> Bool {
  any span in spans { span.start <= position < span.end }
}

spec fn are_separate(spans: [Span]) -> Bool {
  (every span in spans { span.start < span.end }) and every i in 0..spans.size {
    every j in 0..i { spans[j].end < spans[i].start }
  }
}
