// What the caller says about a record's fields.

// A name, and the size of the box that it takes up when it's written level in the caller's font.
pub data Name { text: Text, width: F64, height: F64 }

// A field takes up `size` positions, from `offset` on.
pub data Field { name: Name, offset: i128, size: i128 }
