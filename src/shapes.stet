// Gives each patch its outline, and puts its text in place.

import ./block { Block }
import ./diagram { Shape }
import ./frame { Frame }
import ./geometry { Edge }
import ./options { Options }
import ./part { Part }
import ./patch { Patch, Patchwork }
import ./room { Fit }
import ./thin { is_thin }

// `fits` has what's written in each patch.
pub fn lay_out_shapes(patchwork: Patchwork, fits: [Fit?], part: Part, frame: Frame) -> List<Shape> {
  claim are_shapes_of(result, patchwork.patches)

  var shapes = List<Shape>()
  shapes.reserve(patchwork.patches.size)
  for stretch in patchwork.stretches {
    for at in stretch.first..stretch.end {
      patch = patchwork.patches[at]
      Block { label, tag } = if fits[at] is some(fit) {
        fit.block.centered_on(frame.center(fit.room), fit.is_upright)
      } else {
        Block { label: none }
      }

      shapes.push(Shape {
        owner: patch.owner,
        span: patch.span,
        outline: frame.outline(patch.strips),
        open_edge: if stretch.is_split() {
          open_edge(patch, at == stretch.first, part.options, frame)
        } else {
          none
        },
        label,
        opens_into: if patch.owner is :field(index) { part.opens_into(index) } else { none },
        tag,
      })
    }
  }

  shapes
}

// Of a field's two patches, the first is open at the end of its row, and the second at the start.
// A thin one is left closed, since its dashes would seem to be its neighbor's.
fn open_edge(patch: Patch, is_first: Bool, options: Options, frame: Frame) -> Edge? {
  if is_thin(patch.span, options) { return none }

  strip = patch.strips[0]
  side = if is_first == (options.direction is :left_to_right) { strip.right } else { strip.left }
  Edge { from: frame.point(side, strip.line), to: frame.point(side, strip.line + 1) }
}

// There's a shape for each patch, with its owner and its span.
pub spec fn are_shapes_of(shapes: [Shape], patches: [Patch]) -> Bool {
  shapes.size == patches.size and every at, shape in shapes {
    shape.owner == patches[at].owner and shape.span == patches[at].span
  }
}
