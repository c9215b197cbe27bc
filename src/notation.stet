// Writes positions, for the rows, the key, the captions and the thin list.

import ./options { Radix }
import ./span { Position, Span }

// Writes all of a part's positions alike, so that its panels line up. In hexadecimal, each gets
// as many digits as the largest has.
pub type Notation { pub readonly largest: Position, radix: Radix }

pub fn Notation.new(whole: Span, radix: Radix) -> Notation {
  Notation { largest: max(whole.end - 1, 0), radix }
}

pub fn Notation.position_text(self, position: Position) -> Text {
  match @radix {
    :decimal => "{position}"
    :hexadecimal => "0x{u64(position).hex(u64(@largest).hex(1).size)}"
  }
}

// Gives a span's first and last position, or just the one if they're the same.
pub fn Notation.range_text(self, span: Span) -> Text {
  first = @position_text(span.start)
  if span.size() == 1 { first } else { "{first}–{@position_text(span.end - 1)}" }
}
