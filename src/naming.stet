// Decides where each field's name goes: in its shape if there's room, and otherwise in the key.

import ./field { Field }
import ./label { name_label, small_label }
import ./options { Options }
import ./patch { Patch }
import ./room { Fit, find_fit }

// A held gap says this if it has room. It never goes in the key.
const held_text = "other alternatives"

pub data Naming {
  // What's written in each patch, which is a name, a marker, `held_text` or nothing.
  fits: List<Fit?> = [],

  // The fields whose names are in the key. Each one's marker comes from its place in this list.
  keyed: List<Size> = [],

  // For each line, the markers of the patches that were too small even for those.
  crowded_out: Map<Size, List<Text>> = Map(),
}

pub fn name_patches(
  patches: [Patch],
  fields: [Field],
  markers: [Text],
  options: Options,
) -> Naming {
  var naming = Naming {}
  for patch in patches {
    fit = match patch.owner {
      :field(index) => naming.name(patch, index, fields[index], markers, options)
      :held =>
        find_fit(small_label(held_text, options.style), options.style.padding, patch, options)
      :gap => none
    }

    naming.fits.push(fit)
  }

  naming
}

fn Naming.name(
  edit self,
  patch: Patch,
  index: Size,
  field: Field,
  markers: [Text],
  options: Options,
) -> Fit? {
  style = options.style
  if field.name.text.is_empty() { return none }
  if find_fit(name_label(field.name), style.padding, patch, options) is some(fit) { return fit }

  // A field's two patches share one entry.
  if @keyed.last() != index { @keyed.push(index) }
  text = markers[@keyed.size - 1]

  // A marker is the last thing that can go in the patch, so it makes do with less padding.
  fit = find_fit(small_label(text, style), style.padding / 2.0, patch, options)
  if fit is none {
    @crowded_out.get_or_insert(patch.strips[0].line, []).push(text)
  }

  fit
}
