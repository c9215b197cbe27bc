// Makes records out of generated values, for the tests that check a rule on any record.

import fieldrows { Alternative, Diagram, Direction, Field, Name, Options, Radix, Style, layout }

type Offset = Int where 0 <= it <= 120
type Extent = Int where 1 <= it <= 70
type Pick = Int where 0 <= it <= 2
type Length = Int where 0 <= it <= 90
type Columns = Int where 1 <= it <= 40

type Spelling = plain | two_lines | markup | empty | like_a_marker

// Group 0 stands for a field that isn't in an alternative.
pub data Draft {
  offset: Offset,
  size: Extent,
  group: Pick,
  member: Pick,
  spelling: Spelling,
  width: Length,
  height: Length,
}

pub data Setup {
  row_length: Columns,
  direction: Direction,
  radix: Radix,
  longest_run: Pick,
  base: Pick,
  spare_positions: Extent?,
  row_width: Pick,
  row_height: Length,
  max_row_height: Length,
  padding: Pick,
  char_width: Pick,
  char_height: Pick,
}

// The last of these leaves just enough room below the top of a 64-bit address space.
pub fn Setup.start(self) -> i128 { [i128(0), 13, 0x1_0000_0000_0000_0000 - 260][@base] }

pub fn Setup.options(self, fields: [Field]) -> Options {
  Options {
    row_length: @row_length,
    direction: @direction,
    radix: @radix,
    start: @start(),
    end: @spare_positions.map(spare => last_end(fields, @start()) + spare),
    longest_run: 2 + @longest_run,
    style: Style {
      row_width: [640.0, 200.0, 30.0][@row_width],
      row_height: F64(@row_height + 1),
      max_row_height: F64(@max_row_height + 1),
      padding: [3.0, 0.0, 0.7][@padding],
      char_width: [6.0, 2.5, 17.0][@char_width],
      char_height: [12.0, 3.0, 41.0][@char_height],
    },
  }
}

pub fn last_end(fields: [Field], start: i128) -> i128 {
  fields.map(field => field.offset + field.size).max() else start
}

pub fn Draft.field(self, index: Int, start: i128) -> Field {
  text = match @spelling {
    :plain => "name {index}"
    :two_lines => "name\n{index}"
    :markup => "<name n='{index}'> & \"more\""
    :empty => ""
    :like_a_marker => ["a", "A", "b", "C", "d", "e", "ab", "a b"][@width % 8]
  }

  Field {
    name: Name { text, width: F64(@width), height: F64(@height) / 3.0 },
    offset: start + @offset,
    size: @size,
    alternative: if @group == 0 {
      none
    } else {
      Alternative { group: "{@group}", name: "{@member}" }
    },
  }
}

pub fn covers(field: Field, position: i128) -> Bool {
  field.offset <= position < field.offset + field.size
}

pub fn must_be_refused(first: Field, second: Field) -> Bool {
  if not covers(first, second.offset) and not covers(second, first.offset) { return false }
  a = first.alternative else return true
  b = second.alternative else return true
  a.group != b.group or a.name == b.name
}

// Puts each field at its own offset, and leaves out those that would have to be refused.
pub fn scattered_fields(drafts: [Draft], setup: Setup) -> List<Field> {
  var fields = List<Field>()
  for draft in drafts {
    field = draft.field(fields.size, setup.start())
    if not fields.any(other => must_be_refused(other, field)) { fields.push(field) }
  }

  fields
}

// Random offsets leave few fields standing, so this packs them side by side.
pub fn crowded_fields(drafts: [Draft], setup: Setup) -> List<Field> {
  var fields = List<Field>(), offset = 0
  for index, draft in drafts.first_items(20) {
    packed = Draft { ..draft, offset, size: 1 + draft.size % 6 }
    fields.push(packed.field(index, setup.start()))
    offset += packed.size
  }

  fields
}

// Either kind of record, with its options.
pub data Sample { drafts: List<Draft>, setup: Setup, is_crowded: Bool }

pub fn Sample.fields(self) -> List<Field> {
  if @is_crowded { crowded_fields(@drafts, @setup) } else { scattered_fields(@drafts, @setup) }
}

pub fn Sample.options(self) -> Options { @setup.options(@fields()) }

pub fn Sample.diagram(self) -> Diagram {
  layout(@fields(), @options()) catch problem { panic("refused: {problem}") }
}
