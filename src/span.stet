// Positions, which may count bits, bytes or anything else, and stretches of them.

// Where a 64-bit address space ends. A memory map may reach it, so a position needs 65 bits.
pub const end_of_space: i128 = 0x1_0000_0000_0000_0000

pub type Position = i128 where 0 <= it <= end_of_space

// The positions from `start` up to `end`, which isn't one of them.
pub data Span { start: Position, end: Position } where start <= end

pub fn Span.size(self) -> i128 { @end - @start }

pub fn Span.has(self, position: i128) -> Bool { @start <= position < @end }

pub fn Span.contains(self, other: Span) -> Bool { @start <= other.start and other.end <= @end }

pub fn Span.overlaps(self, other: Span) -> Bool { max(@start, other.start) < min(@end, other.end) }
