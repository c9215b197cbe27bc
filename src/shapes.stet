// Gives each patch its outline, and puts its text in place.

import ./block { Block }
import ./diagram { Shape }
import ./frame { Frame }
import ./geometry { Edge }
import ./options { Options }
import ./patch { Patch }
import ./record { Record }
import ./room { Fit }
import ./thin { is_thin }

// `fits` has what's written in each patch.
pub fn lay_out_shapes(patches: [Patch], fits: [Fit?], record: Record, frame: Frame) -> List<Shape> {
  List.filled_by(patches.size, at => {
    Block { label, tag } = if fits[at] is some(fit) {
      fit.block.centered_on(frame.center(fit.room), fit.is_upright)
    } else {
      Block { label: none }
    }

    Shape {
      owner: patches[at].owner,
      span: patches[at].span,
      outline: frame.outline(patches[at].strips),
      open_edge: open_edge(patches, at, record.options, frame),
      label,
      opens_into: if patches[at].owner is :field(index) { record.targets[index] } else { none },
      tag,
    }
  })
}

// Of a field's two patches, the first is open at the end of its row, and the second at the start.
// A thin one is left closed, since its dashes would seem to be its neighbor's.
fn open_edge(patches: [Patch], at: Size, options: Options, frame: Frame) -> Edge? {
  is_first = patches.get(at + 1)?.owner == patches[at].owner
  is_second = patches.get(at - 1)?.owner == patches[at].owner
  if not is_first and not is_second { return none }
  if is_thin(patches[at].span, options) { return none }

  strip = patches[at].strips[0]
  side = if is_first == (options.direction is :left_to_right) { strip.right } else { strip.left }
  Edge { from: frame.point(side, strip.line), to: frame.point(side, strip.line + 1) }
}
