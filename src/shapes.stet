// Gives each patch its outline, and puts its text in place.

import ./block { Block }
import ./diagram { Shape }
import ./frame { Frame }
import ./geometry { Edge }
import ./given { index_of }
import ./options { Options }
import ./part { Part }
import ./patch { Patch, Patchwork }
import ./room { Fit }
import ./thin { is_thin }

// `fits` has what's written in each patch.
pub fn lay_out_shapes(patchwork: Patchwork, fits: [Fit?], part: Part, frame: Frame) -> List<Shape> {
  claim are_shapes_of(result, patchwork.patches)
  claim every at, shape in result { carries_tag_and_link(shape, fits[at], part) }

  var shapes = List<Shape>()
  shapes.reserve(patchwork.patches.size)
  for done, stretch in patchwork.stretches {
    invariant shapes.size == patchwork.patches_before(done)
    invariant are_shapes_of(shapes, patchwork.patches[..shapes.size])
    invariant every i, shape in shapes { carries_tag_and_link(shape, fits[i], part) }

    for at in stretch.first..stretch.end {
      patch = patchwork.patches[at]
      edge = if stretch.is_split() {
        find_open_edge(patch, at == stretch.first, part.options, frame)
      } else {
        none
      }

      shapes.push(lay_out_shape(patch, fits[at], edge, part, frame))
    }
  }

  shapes
}

fn lay_out_shape(patch: Patch, fit: Fit?, open_edge: Edge?, part: Part, frame: Frame) -> Shape {
  claim result.owner == patch.owner and result.span == patch.span
  claim carries_tag_and_link(result, fit, part)

  Block { label, tag } = if fit is some(found) {
    found.block.centered_on(frame.center(found.room), found.is_upright)
  } else {
    Block { label: none }
  }

  Shape {
    owner: patch.owner,
    span: patch.span,
    outline: frame.outline(patch.strips),
    open_edge,
    label,
    opens_into: if patch.owner is :field(index) { part.opens_into(index) } else { none },
    tag,
  }
}

// Of a field's two patches, the first is open at the end of its row, and the second at the start.
// A thin one is left closed, since its dashes would seem to be its neighbor's.
fn find_open_edge(patch: Patch, is_first: Bool, options: Options, frame: Frame) -> Edge? {
  if is_thin(patch.span, options) { return none }

  strip = patch.strips[0]
  side = if is_first == (options.direction is :left_to_right) { strip.right } else { strip.left }
  Edge { from: frame.point(side, strip.line), to: frame.point(side, strip.line + 1) }
}

// There's a shape for each patch, with its owner and its span.
pub spec fn are_shapes_of(shapes: [Shape], patches: [Patch]) -> Bool {
  shapes.size == patches.size and every at, shape in shapes {
    shape.owner == patches[at].owner and shape.span == patches[at].span
  }
}

// The shape has any tag that was fitted into its patch, and points where its field does.
pub spec fn carries_tag_and_link(shape: Shape, fit: Fit?, part: Part) -> Bool {
  shape.tag?.text == fit?.block.tag?.text
    and if shape.owner is :field(index) {
      index < part.fields.size and shape.opens_into == index_of(part.targets[index])
    } else {
      shape.opens_into is none
    }
}
