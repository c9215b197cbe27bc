// Decides where each field's name goes: in its shape if there's room, and otherwise in the key.

import ./block { Block, name_block }
import ./diagram { tag_reads_correctly }
import ./given { index_of }
import ./grid { Owner }
import ./label { small_label }
import ./options { Options }
import ./part { Part }
import ./patch { Patch, Patchwork }
import ./room { Fit, find_fit }

// A held gap says this if it has room. It never goes in the key.
pub const held_text = "other alternatives"

pub data Naming {
  // What's written in each patch, which is a name and any tag, a marker, `held_text` or nothing.
  fits: List<Fit?> = [],

  // The fields whose names are in the key. Each one's marker comes from its place in this list.
  keyed: List<Size> = [],

  // For each line, the markers of the patches that were too small even for those.
  crowded_out: Map<Size, List<Text>> = Map(),
}

pub fn name_patches(patchwork: Patchwork, part: Part, markers: [Text]) -> Naming {
  claim result.fits.size == patchwork.patches.size and every at, patch in patchwork.patches {
    tag_is_in_fit_or_keyed(patch.owner, result.fits[at], result.keyed, part)
  }

  var naming = Naming {}
  for done, stretch in patchwork.stretches {
    invariant naming.fits.size == patchwork.patches_before(done)
    invariant every at, fit in naming.fits {
      tag_is_in_fit_or_keyed(patchwork.patches[at].owner, fit, naming.keyed, part)
    }

    patches = patchwork.patches[stretch.first..stretch.end]
    match stretch.owner {
      :field(index) => naming.name_field(index, patches, part, markers)
      :held => naming.fits.append(patches.map(patch => fit_held_text(patch, part.options)))
      :gap => naming.fits.grow_by(patches.size, none)
    }
  }

  naming
}

// Each of a field's patches gets its name if that fits, and otherwise its marker. They share one
// entry in the key.
fn Naming.name_field(edit self, index: Size, patches: [Patch], part: Part, markers: [Text]) {
  spec before = old @fits
  claim @fits.size == before.size + patches.size
  claim every at in 0..before.size { identical(@fits[at], before[at]) }
  claim every at in before.size..@fits.size {
    tag_is_in_fit_or_keyed(:field(index), @fits[at], @keyed, part)
  }

  claim every earlier in old @keyed { @keyed.has(earlier) }

  options = part.options
  var is_keyed = false
  for done, patch in patches {
    invariant @fits.size == before.size + done and (not is_keyed or @keyed.has(index))

    block = name_block(index, part)
    if block.label is none and block.tag is none {
      @fits.push(none)
    } else if find_fit(block, options.style.padding, patch, options) is some(fit) {
      @fits.push(fit)
    } else {
      if not is_keyed { @keyed.push(index) }
      is_keyed = true
      @mark(patch, markers[@keyed.size - 1], options)
    }
  }
}

fn Naming.mark(edit self, patch: Patch, marker: Str, options: Options) {
  // A marker is the last thing that can go in the patch, so it makes do with less padding.
  style = options.style
  fit = find_fit(Block { label: small_label(marker, style) }, style.padding / 2.0, patch, options)
  if fit is none {
    @crowded_out.get_or_insert(patch.strips[0].line, []).push(marker)
  }

  @fits.push(fit)
}

fn fit_held_text(patch: Patch, options: Options) -> Fit? {
  claim result?.block.tag is none

  block = Block { label: small_label(held_text, options.style) }
  find_fit(block, options.style.padding, patch, options)
}

// A field's tag is in its patch, or else the field is in the key. A gap has none.
pub spec fn tag_is_in_fit_or_keyed(owner: Owner, fit: Fit?, keyed: [Size], part: Part) -> Bool {
  tag = fit?.block.tag
  :field(index) = owner else return tag is none
  index < part.fields.size
    and (tag_reads_correctly(tag, part.fields[index], index_of(part.targets[index]))
      or (tag is none and keyed.has(index)))
}
