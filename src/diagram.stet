// What a layout returns.

import ./geometry { Box, Edge, Point }
import ./grid { Grid, Owner }
import ./span { Span }

pub data Diagram { width: F64, height: F64, panels: List<Panel> }

// Some rows under a ruler.
pub data Panel {
  // What each position belongs to, in exact numbers.
  grid: Grid,

  // The box around the rows.
  bounds: Box,

  // The fields and the gaps, in order of their positions.
  shapes: List<Shape>,
}

// A field or a gap, with the pieces that it has in different rows joined. If two pieces don't
// touch, each is a shape of its own.
pub data Shape {
  owner: Owner,
  span: Span,

  // The corners, clockwise from the top left.
  outline: List<Point>,

  // The side of the outline at which the field carries on in another shape, if it does.
  open_edge: Edge?,
}
