// Chooses the letters that stand for the names in a key.

import ./field { is_a_name }
import ./options { is_a_number }
import ./part { Part }

// A reader can't see these at the ends of a name. `trim` would also drop a form feed, which is
// drawn.
const blanks = ascii_set(" \t\r\n")

// Returns the markers that each panel's key uses in turn. There's one for each field of the largest
// part, so no key runs out. One that's a field's name is skipped, since it would seem to stand
// for that field. So is one that would read as a number, if any part is in hexadecimal.
pub fn choose_markers(parts: [Part]) -> List<Text> {
  claim every part in parts { result.size >= part.fields.size }
  claim every marker in result {
    every part in parts { not is_a_name(marker, part.fields) }
  }

  claim every marker in result {
    every part in parts { not is_a_number(marker, part.options.radix) }
  }

  needed = parts.map(part => part.fields.size).max() else 0
  has_hexadecimal = parts.any(part => part.options.radix is :hexadecimal)
  var markers = List<Text>(), tried = 0, size = 1, names = names_of_size(1, parts)
  while markers.size < needed {
    invariant has_the_names(names, size, parts)
    invariant every marker in markers {
      every part in parts { not is_a_name(marker, part.fields) }
    }

    invariant every marker in markers {
      every part in parts { not is_a_number(marker, part.options.radix) }
    }

    marker = letters(tried)
    if marker.size != size {
      size = marker.size
      names = names_of_size(size, parts)
    }

    is_number = has_hexadecimal and marker.bytes.all(letter => letter is 'a'..='f')
    if not is_number and not names.has(marker) { markers.push(marker) }
    tried += 1
  }

  markers
}

// Most names are longer than any marker, so it's much quicker to gather only those that could
// match.
fn names_of_size(size: Int, parts: [Part]) -> Set<Text> {
  claim has_the_names(result, size, parts)

  var names = Set<Text>()
  for part in parts {
    for field in part.fields {
      name = field.name.text.trim_chars(blanks)
      if name.size == size { names.add(name.lower_ascii()) }
    }
  }

  names
}

spec fn has_the_names(names: Set<Text>, size: Int, parts: [Part]) -> Bool {
  every part in parts {
    every field in part.fields {
      name = field.name.text.trim_chars(blanks)
      name.size != size or names.has(name.lower_ascii())
    }
  }
}

// Markers run from a to z and then from aa, since digits could be mistaken for positions.
fn letters(index: Size) -> Text {
  claim result.size > 0 and every letter in result.bytes { letter is 'a'..='z' }

  var text = "", rest = index + 1
  while rest > 0 {
    decreases rest

    letter = (rest - 1) % 26
    text.insert(0, "abcdefghijklmnopqrstuvwxyz"[letter..letter + 1])
    rest = (rest - 1) / 26
  }

  text
}
