// Decides where each field's name goes: in its shape if there's room, and otherwise in the key.

import ./block { Block, name_block }
import ./diagram { is_tag }
import ./grid { Owner }
import ./label { small_label }
import ./patch { Patch }
import ./record { Record }
import ./room { Fit, find_fit }

// A held gap says this if it has room. It never goes in the key.
pub const held_text = "other alternatives"

pub data Naming {
  // What's written in each patch, which is a name and any tag, a marker, `held_text` or nothing.
  fits: List<Fit?> = [],

  // The fields whose names are in the key. Each one's marker comes from its place in this list.
  keyed: List<Size> = [],

  // For each line, the markers of the patches that were too small even for those.
  crowded_out: Map<Size, List<Text>> = Map(),
}

pub fn name_patches(patches: [Patch], record: Record, markers: [Text]) -> Naming {
  claim result.fits.size == patches.size and every at, patch in patches {
    is_tagged(patch.owner, result.fits[at], result.keyed, record)
  }

  options = record.options
  var naming = Naming {}
  for at, patch in patches {
    invariant naming.fits.size == at

    fit = match patch.owner {
      :field(index) => naming.name(patch, index, record, markers)
      :held => {
        block = Block { label: small_label(held_text, options.style) }
        find_fit(block, options.style.padding, patch, options)
      }
      :gap => none
    }

    naming.fits.push(fit)
  }

  naming
}

fn Naming.name(edit self, patch: Patch, index: Size, record: Record, markers: [Text]) -> Fit? {
  claim is_tagged(:field(index), result, @keyed, record)
  claim identical(@fits, old @fits) and every earlier in old @keyed { @keyed.has(earlier) }

  options = record.options
  style = options.style
  block = name_block(index, record)
  if block.label is none and block.tag is none { return none }
  if find_fit(block, style.padding, patch, options) is some(fit) { return fit }

  // A field's two patches share one entry.
  if @keyed.last() != index { @keyed.push(index) }
  text = markers[@keyed.size - 1]

  // A marker is the last thing that can go in the patch, so it makes do with less padding.
  fit = find_fit(Block { label: small_label(text, style) }, style.padding / 2.0, patch, options)
  if fit is none {
    @crowded_out.get_or_insert(patch.strips[0].line, []).push(text)
  }

  fit
}

// A field's tag is in its patch, or else the field is in the key. A gap has none.
pub spec fn is_tagged(owner: Owner, fit: Fit?, keyed: [Size], record: Record) -> Bool {
  tag = fit?.block.tag
  :field(index) = owner else return tag is none
  index < record.fields.size
    and (is_tag(tag, record.fields[index], record.targets[index])
      or (tag is none and keyed.has(index)))
}
