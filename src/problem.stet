// The ways in which a layout is refused.

import ./field { Field, clash }

// Says which field a problem is about. The index is its place in the caller's list.
pub data FieldId { index: Int, name: Text }

FieldId is Shown {
  fn text(self) -> Text { "field {@index} ({@name})" }
}

// Why a record can't be drawn.
pub type Problem =
  | no_size(FieldId)
  | outside(FieldId)
  | bad_name(FieldId)
  | overlap(FieldId, FieldId)
  | bad_option(name: Text, expected: Text)
  | too_large

Problem is Shown {
  fn text(self) -> Text {
    match self {
      :no_size(field) => "{field} needs a size of at least 1"
      :outside(field) => "{field} reaches outside the record"
      :bad_name(field) => "{field} needs a name whose width and height are finite and not negative"
      :overlap(first, second) => "{first} overlaps {second}, and they aren't alternatives"
      :bad_option(name, expected) => "the option {name} has to be {expected}"
      :too_large => "the diagram's width or height is too large for an F64"
    }
  }
}

// If the problem is an overlap, it names two different fields that really clash.
pub spec fn blames_fairly(problem: Problem, fields: [Field]) -> Bool {
  :overlap(a, b) = problem else return true
  0 <= a.index < fields.size
    and 0 <= b.index < fields.size
    and a.index != b.index
    and clash(fields[a.index], fields[b.index])
}
