// Decides where each field's name goes: in its shape if there's room, and otherwise in the key.

import ./block { Block, name_block }
import ./label { small_label }
import ./patch { Patch }
import ./record { Record }
import ./room { Fit, find_fit }

// A held gap says this if it has room. It never goes in the key.
const held_text = "other alternatives"

pub data Naming {
  // What's written in each patch, which is a name and any tag, a marker, `held_text` or nothing.
  fits: List<Fit?> = [],

  // The fields whose names are in the key. Each one's marker comes from its place in this list.
  keyed: List<Size> = [],

  // For each line, the markers of the patches that were too small even for those.
  crowded_out: Map<Size, List<Text>> = Map(),
}

pub fn name_patches(patches: [Patch], record: Record, markers: [Text]) -> Naming {
  options = record.options
  var naming = Naming {}
  for patch in patches {
    fit = match patch.owner {
      :field(index) => naming.name(patch, index, record, markers)
      :held => {
        block = Block { label: small_label(held_text, options.style) }
        find_fit(block, options.style.padding, patch, options)
      }
      :gap => none
    }

    naming.fits.push(fit)
  }

  naming
}

fn Naming.name(edit self, patch: Patch, index: Size, record: Record, markers: [Text]) -> Fit? {
  options = record.options
  style = options.style
  block = name_block(index, record)
  if block.label is none and block.tag is none { return none }
  if find_fit(block, style.padding, patch, options) is some(fit) { return fit }

  // A field's two patches share one entry.
  if @keyed.last() != index { @keyed.push(index) }
  text = markers[@keyed.size - 1]

  // A marker is the last thing that can go in the patch, so it makes do with less padding.
  fit = find_fit(Block { label: small_label(text, style) }, style.padding / 2.0, patch, options)
  if fit is none {
    @crowded_out.get_or_insert(patch.strips[0].line, []).push(text)
  }

  fit
}
