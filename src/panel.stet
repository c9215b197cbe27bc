// Lays out one panel.

import ./diagram { Panel, Shape }
import ./frame { Frame }
import ./geometry { Edge, Point }
import ./grid { Grid }
import ./options { Direction, Options }
import ./patch { Patch, join_pieces }

// `corner` is the top left corner of the rows.
pub fn lay_out_panel(take grid: Grid, options: Options, corner: Point) -> Panel {
  patches = join_pieces(grid, options.direction)
  line_count = patches.last()?.strips.last().map(strip => strip.line + 1) else 0
  heights = List.filled(line_count, options.style.row_height)
  frame = Frame(corner, options.style.row_width, grid.row_length, heights)

  shapes = List.filled_by(patches.size, at => Shape {
    owner: patches[at].owner,
    span: patches[at].span,
    outline: frame.outline(patches[at].strips),
    open_edge: open_edge(patches, at, options.direction, frame),
  })

  Panel { grid, bounds: frame.bounds(), shapes }
}

// Of a field's two patches, the first is open at the end of its row, and the second at the start.
fn open_edge(patches: [Patch], at: Size, direction: Direction, frame: Frame) -> Edge? {
  is_first = patches.get(at + 1)?.owner == patches[at].owner
  is_second = patches.get(at - 1)?.owner == patches[at].owner
  if not is_first and not is_second { return none }

  strip = patches[at].strips[0]
  side = if is_first == (direction is :left_to_right) { strip.right } else { strip.left }
  Edge { from: frame.point(side, strip.line), to: frame.point(side, strip.line + 1) }
}
