// Points and boxes, in the unit that the caller measured its names in. The origin is the diagram's
// top left corner, and y grows downward.

pub data Point { x: F64, y: F64 }

pub data Edge { from: Point, to: Point }

pub data Box { x: F64, y: F64, width: F64, height: F64 }

pub fn Box.right(self) -> F64 { @x + @width }

pub fn Box.bottom(self) -> F64 { @y + @height }

pub fn Box.center(self) -> Point { Point { x: @x + @width / 2.0, y: @y + @height / 2.0 } }

pub fn is_length(length: F64) -> Bool { length.is_finite() and length >= 0.0 }
