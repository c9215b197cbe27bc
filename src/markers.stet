// Chooses the letters that stand for the names in a key.

import ./field { Field, is_a_name }

// Returns the markers that each panel's key uses in turn. There's one for each field, so no key
// runs out. One that's a field's name is skipped, since it would seem to stand for that field.
pub fn choose_markers(fields: [Field]) -> List<Text> {
  claim result.size == fields.size
  claim every marker in result { not is_a_name(marker, fields) }

  var markers = List<Text>(), tried = 0, size = 1, names = names_of_size(1, fields)
  while markers.size < fields.size {
    invariant every field in fields {
      field.name.text.size != size or names.has(field.name.text.lower_ascii())
    }

    invariant every marker in markers { not is_a_name(marker, fields) }

    marker = letters(tried)
    if marker.size != size {
      size = marker.size
      names = names_of_size(size, fields)
    }

    if not names.has(marker) { markers.push(marker) }
    tried += 1
  }

  markers
}

// Most names are longer than any marker, so it's much quicker to gather only those that could
// match.
fn names_of_size(size: Int, fields: [Field]) -> Set<Text> {
  var names = Set<Text>()
  for field in fields {
    if field.name.text.size == size { names.add(field.name.text.lower_ascii()) }
  }

  names
}

// Markers run from a to z and then from aa, since digits could be mistaken for positions.
fn letters(index: Size) -> Text {
  var text = "", rest = index + 1
  while rest > 0 {
    decreases rest

    letter = (rest - 1) % 26
    text.insert(0, "abcdefghijklmnopqrstuvwxyz"[letter..letter + 1])
    rest = (rest - 1) / 26
  }

  text
}
