// What the caller says about a record's fields.

// A name, and the size of the box that it takes up when it's written level in the caller's font.
pub data Name { text: Text, width: F64, height: F64 }

// A field takes up `size` positions, from `offset` on.
pub data Field { name: Name, offset: i128, size: i128 }

// Says which field a problem is about. The index is its place in the caller's list.
pub data FieldId { index: Int, name: Text }

FieldId is Shown {
  fn text(self) -> Text { "field {@index} ({@name})" }
}

// Why a record can't be drawn.
pub type Problem =
  | no_size(FieldId)
  | outside(FieldId)
  | bad_name(FieldId)
  | overlap(FieldId, FieldId)

Problem is Shown {
  fn text(self) -> Text {
    match self {
      :no_size(field) => "{field} needs a size of at least 1"
      :outside(field) => "{field} reaches outside the record"
      :bad_name(field) => "{field} needs a name whose width and height are finite and not negative"
      :overlap(first, second) => "{first} overlaps {second}"
    }
  }
}
