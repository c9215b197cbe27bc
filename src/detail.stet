// What the caller says about the details that fields open into.

import ./field { Field }
import ./options { Direction, Options, Radix, RulerKind, Style }

// What's inside a field, as a record of its own. What follows `fields` is as in Options. There's
// no style, since a detail has the record's. Its length is its end less its start.
pub data Detail {
  title: Text,
  fields: List<Field>,
  row_length: Int,
  direction: Direction = :left_to_right,
  radix: Radix = :decimal,
  ruler: RulerKind = :even,
  start: i128 = 0,
  end: i128? = none,
  longest_run: Int = 4,
}

internal fn Detail.options(self, style: Style) -> Options {
  Options {
    row_length: @row_length,
    direction: @direction,
    radix: @radix,
    ruler: @ruler,
    start: @start,
    end: @end,
    longest_run: @longest_run,
    style,
  }
}
