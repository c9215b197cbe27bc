// What the caller chooses about a diagram.

import ./geometry { is_length }
import ./problem { Problem }
import ./span { Span, end_of_space }

// The way that positions are numbered along a row. Rows always run down the page.
pub type Direction = left_to_right | right_to_left

// Returns how many columns are to the left of each side of the columns from `start` up to `end`.
pub fn Direction.from_left(self, start: Int, end: Int, row_length: Int) -> (Int, Int) {
  match self {
    :left_to_right => (start, end)
    :right_to_left => (row_length - end, row_length - start)
  }
}

// How numbers are written.
pub table Radix | base: Int {
  decimal       | 10
  hexadecimal   | 16
}

// The text has only digits of this radix.
pub spec fn is_a_number(text: Str, radix: Radix) -> Bool {
  every byte in text.bytes { byte.to_digit(radix.base) is not none }
}

// Which columns the ruler numbers: as many evenly spaced ones as it has room for, or those where a
// row or a field begins or ends.
pub type RulerKind = even | edges

pub data Options {
  // How many positions are in a row.
  row_length: Int,
  direction: Direction = :left_to_right,
  radix: Radix = :decimal,
  ruler: RulerKind = :even,

  // The record's first position, and the one after its last. By default it ends with its last
  // field.
  start: i128 = 0,
  end: i128? = none,

  // A field or a gap that fills more whole rows than this shows only the first and last of them.
  longest_run: Int = 4,
  style: Style = Style {},
}

// Lengths, in the unit that the names were measured in. The defaults suit pixels.
pub data Style {
  row_width: F64 = 640.0,
  row_height: F64 = 32.0,

  // A row may grow this high to keep a name out of the key. If this is below `row_height`, none
  // grows.
  max_row_height: F64 = 80.0,

  // The space that's kept on each side of any text.
  padding: F64 = 3.0,

  // The size of a character in the small, fixed-width font that numbers are written in.
  char_width: F64 = 6.0,
  char_height: F64 = 12.0,
}

// Returns the room that a text of this width or height needs.
pub fn Style.padded(self, length: F64) -> F64 { length + 2.0 * @padding }

// A row is never too low for its number.
pub fn Style.least_row_height(self) -> F64 { max(@row_height, @padded(@char_height)) }

pub fn Options.column_width(self) -> F64 { @style.row_width / F64(@row_length) }

// Refuses options that make no sense, and returns the span that the fields have to be in.
pub fn Options.check(self) -> Span fails Problem {
  claim succeeds == are_valid(self)
  claim if succeeds {
    result.start == @start and result.end == (@end else end_of_space)
  }

  claim if fails Problem(problem) { problem is :bad_option(_, _) }

  if @row_length < 1 { fail :bad_option("row_length", "at least 1") }
  if @longest_run < 2 { fail :bad_option("longest_run", "at least 2") }
  @style.check()

  end = @end else end_of_space
  if not (0 <= @start <= end_of_space) { fail :bad_option("start", "from 0 to 2^64") }
  if not (@start <= end <= end_of_space) { fail :bad_option("end", "from start to 2^64") }
  Span { start: @start, end }
}

fn Style.check(self) fails Problem {
  check_positive("row_width", @row_width)
  check_positive("row_height", @row_height)
  check_positive("max_row_height", @max_row_height)
  check_positive("char_width", @char_width)
  check_positive("char_height", @char_height)
  if not is_length(@padding) { fail :bad_option("padding", "finite and not negative") }
}

fn check_positive(name: Str, length: F64) fails Problem {
  if not is_length(length) or length == 0.0 { fail :bad_option(name, "finite and above 0") }
}

pub spec fn are_valid(options: Options) -> Bool {
  style = options.style
  options.row_length >= 1
    and options.longest_run >= 2
    and 0 <= options.start <= (options.end else (1 << 64)) <= 1 << 64
    and is_positive(style.row_width)
    and is_positive(style.row_height)
    and is_positive(style.max_row_height)
    and is_positive(style.char_width)
    and is_positive(style.char_height)
    and (is_positive(style.padding) or style.padding == 0.0)
}

spec fn is_positive(length: F64) -> Bool { 0.0 < length < F64.infinity() }
