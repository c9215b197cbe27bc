// Says which part is meant. Inside the package, that's always by its number. A caller knows a
// detail by its index in the list that it gave, and the code converts between the two only here.

// The record is 0, and a detail has the number that's in its heading and its tags.
pub type PartNumber = Size
pub type DetailNumber = Size where it >= 1

pub const record_number: PartNumber = 0

pub fn detail_number(index: Size) -> DetailNumber { index + 1 }

pub fn detail_index(number: DetailNumber) -> Size { number - 1 }
