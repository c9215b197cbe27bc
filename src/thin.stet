// Lists what's too thin to be seen, and has no name to put in the key.

import ./cursor { Cursor }
import ./diagram { Shape, ThinEntry }
import ./field { Field }
import ./grid { Owner }
import ./naming { held_text }
import ./options { Options }
import ./part { Part }
import ./patch { Patchwork }
import ./shapes { are_shapes_of }
import ./span { Span }

// Says whether the shape with this span is narrower than half a character. Pieces are only joined
// if together they're longer than a row, and then their outline is as wide as one.
pub fn is_thin(shape: Span, options: Options) -> Bool {
  columns = Int(min(shape.size(), options.row_length))
  options.column_width() * F64(columns) < options.style.char_width / 2.0
}

// There's a shape for each of the patches.
pub fn lay_out_thin_list(
  shapes: [Shape],
  patchwork: Patchwork,
  part: Part,
  edit cursor: Cursor,
) -> List<ThinEntry> {
  proved require are_shapes_of(shapes, patchwork.patches)
  claim lists_the_thin(result, shapes, part.fields, part.options)

  var entries = List<ThinEntry>()
  for done, stretch in patchwork.stretches {
    invariant every at in 0..patchwork.patches_before(done) {
      is_listed_if_unseen(shapes[at], entries, part.fields, part.options)
    }

    invariant every entry in entries {
      patchwork.patches_before(done) > 0
        and entry.span.end <= shapes[patchwork.patches_before(done) - 1].span.end
    }

    invariant every entry in entries { is_true_entry(entry, shapes, part.fields, part.options) }

    what = description(stretch.owner, part.fields) else continue
    own = shapes[stretch.first..stretch.end]
    if not own.any(shape => is_thin(shape.span, part.options)) { continue }

    span = Span { start: own[0].span.start, end: own[own.size - 1].span.end }
    label = cursor.write_line("{what} {part.notation().range_text(span)}", part.options.style)
    entries.push(ThinEntry { owner: stretch.owner, span, label })
  }

  entries
}

// A field with a name or a tag needs none, since it's in the key if that doesn't fit.
fn description(owner: Owner, fields: [Field]) -> Str? {
  match owner {
    :gap => "free"
    :held => held_text
    :field(index) if fields[index].name.text.is_empty() and fields[index].opens_into is none =>
      "unnamed"
    :field(_) => none
  }
}

// Each gap or unnamed field with a thin shape is listed once and whole, in order, and nothing else
// is.
pub spec fn lists_the_thin(
  list: [ThinEntry],
  shapes: [Shape],
  fields: [Field],
  options: Options,
) -> Bool {
  opaque

  (every shape in shapes { is_listed_if_unseen(shape, list, fields, options) })
    and (every i in 0..list.size {
      every j in 0..i { list[j].span.end <= list[i].span.start }
    })
    and every entry in list { is_true_entry(entry, shapes, fields, options) }
}

spec fn is_listed_if_unseen(
  shape: Shape,
  list: [ThinEntry],
  fields: [Field],
  options: Options,
) -> Bool {
  if is_unseen(shape, fields, options) {
    any entry in list {
      entry.owner == shape.owner and entry.span.contains(shape.span)
    }
  }
}

spec fn is_true_entry(
  entry: ThinEntry,
  shapes: [Shape],
  fields: [Field],
  options: Options,
) -> Bool {
  any first in 0..shapes.size {
    any last in first..shapes.size {
      is_whole(entry, shapes, first, last)
        and any at in first..last + 1 { is_unseen(shapes[at], fields, options) }
    }
  }
}

// The entry is just these shapes, and its gap or field doesn't go on at either side of them.
spec fn is_whole(entry: ThinEntry, shapes: [Shape], first: Int, last: Int) -> Bool {
  0 <= first <= last < shapes.size
    and entry.span.start == shapes[first].span.start
    and entry.span.end == shapes[last].span.end
    and (every at in first..last + 1 { shapes[at].owner == entry.owner })
    and (first == 0 or shapes[first - 1].owner != entry.owner)
    and (last == shapes.size - 1 or shapes[last + 1].owner != entry.owner)
}

spec fn is_unseen(shape: Shape, fields: [Field], options: Options) -> Bool {
  is_thin(shape.span, options)
    and if shape.owner is :field(index) {
      index < fields.size and fields[index].name.text == "" and fields[index].opens_into is none
    }
}
