// Makes records out of generated values, for the tests that check a rule on any record.

import fieldrows {
  Alternative, Detail, Diagram, Direction, Field, Name, Opening, Options, Panel, Radix, RulerKind,
  Style, layout,
}

type Offset = Int where 0 <= it <= 120
type Extent = Int where 1 <= it <= 70
type Pick = Int where 0 <= it <= 2
type Length = Int where 0 <= it <= 90
type Columns = Int where 1 <= it <= 40

type Spelling = plain | two_lines | markup | empty | like_a_marker

const marker_likes: List<Text> = [
  "a", "A", "b", "C", "d", "e", "ab", "a b", "g", "H", "i", "a\n", " B ", "\ng", "h\r\n",
]

// Group 0 stands for a field that isn't in an alternative.
pub data Draft {
  offset: Offset,
  size: Extent,
  group: Pick,
  member: Pick,
  spelling: Spelling,
  width: Length,
  height: Length,
}

pub data Setup {
  row_length: Columns,
  direction: Direction,
  radix: Radix,
  ruler: RulerKind,
  longest_run: Pick,
  base: Pick,
  spare_positions: Extent?,
  row_width: Pick,
  row_height: Length,
  max_row_height: Length,
  padding: Pick,
  char_width: Pick,
  char_height: Pick,
}

// The last of these leaves just enough room below the top of a 64-bit address space.
pub fn Setup.start(self) -> i128 { [i128(0), 13, 0x1_0000_0000_0000_0000 - 260][@base] }

pub fn Setup.options(self, fields: [Field]) -> Options {
  Options {
    row_length: @row_length,
    direction: @direction,
    radix: @radix,
    ruler: @ruler,
    start: @start(),
    end: @spare_positions.map(spare => last_end(fields, @start()) + spare),
    longest_run: 2 + @longest_run,
    style: Style {
      row_width: [640.0, 200.0, 30.0][@row_width],
      row_height: F64(@row_height + 1),
      max_row_height: F64(@max_row_height + 1),
      padding: [3.0, 0.0, 0.7][@padding],
      char_width: [6.0, 2.5, 17.0][@char_width],
      char_height: [12.0, 3.0, 41.0][@char_height],
    },
  }
}

pub fn last_end(fields: [Field], start: i128) -> i128 {
  fields.map(field => field.offset + field.size).max() else start
}

// Returns the position after the last of a record or a detail.
pub fn end_of(fields: [Field], options: Options) -> i128 {
  options.end else last_end(fields, options.start)
}

pub fn Draft.field(self, index: Int, start: i128) -> Field {
  text = match @spelling {
    :plain => "name {index}"
    :two_lines => "name\n{index}"
    :markup => "<name n='{index}'> & \"more\""
    :empty => ""
    :like_a_marker => marker_likes[@width % marker_likes.size]
  }

  Field {
    name: Name { text, width: F64(@width), height: F64(@height) / 3.0 },
    offset: start + @offset,
    size: @size,
    alternative: if @group == 0 {
      none
    } else {
      Alternative { group: "{@group}", name: "{@member}" }
    },
  }
}

pub fn covers(field: Field, position: i128) -> Bool {
  field.offset <= position < field.offset + field.size
}

pub fn must_be_refused(first: Field, second: Field) -> Bool {
  if not covers(first, second.offset) and not covers(second, first.offset) { return false }
  a = first.alternative else return true
  b = second.alternative else return true
  a.group != b.group or a.name == b.name
}

// Puts each field at its own offset, and leaves out those that would have to be refused.
pub fn scattered_fields(drafts: [Draft], setup: Setup) -> List<Field> {
  var fields = List<Field>()
  for draft in drafts {
    field = draft.field(fields.size, setup.start())
    if not fields.any(other => must_be_refused(other, field)) { fields.push(field) }
  }

  fields
}

// Random offsets leave few fields standing, so this packs them side by side.
pub fn crowded_fields(drafts: [Draft], setup: Setup) -> List<Field> {
  var fields = List<Field>(), offset = 0
  for index, draft in drafts.first_items(20) {
    packed = Draft { ..draft, offset, size: 1 + draft.size % 6 }
    fields.push(packed.field(index, setup.start()))
    offset += packed.size
  }

  fields
}

// Either kind of record, with its options.
pub data Sketch { drafts: List<Draft>, setup: Setup, is_crowded: Bool }

// The record or a detail, with the options that it's drawn by.
pub data Part { fields: List<Field>, options: Options }

fn Sketch.part(self) -> Part {
  fields = if @is_crowded {
    crowded_fields(@drafts, @setup)
  } else {
    scattered_fields(@drafts, @setup)
  }

  Part { fields, options: @setup.options(fields) }
}

fn Part.length(self) -> Int { Int(end_of(@fields, @options) - @options.start) }

// A record with up to three details. Each part's first field opens into the next part, so that all
// are reached, and some of its other fields open into any later one.
pub data Sample { record: Sketch, details: List<Sketch>, is_listed_backward: Bool }

// Returns the record and then its details, so that each detail's place is its number.
pub fn Sample.parts(self) -> List<Part> {
  var parts: List<Part> = [@record.part()]
  style = parts[0].options.style
  for sketch in @details.first_items(3) {
    part = sketch.part()
    if parts[0].fields.is_empty() or part.fields.is_empty() { continue }
    parts.push(Part { ..part, options: Options { ..part.options, style } })
  }

  lengths = parts.map(part => part.length())
  for at, edit part in parts {
    for index, edit field in part.fields {
      target = at + 1 + if index == 0 { 0 } else { Int(field.offset % 5) }
      length = lengths.get(target) else continue
      number = if @is_listed_backward { lengths.size - target } else { target }
      common = length.gcd(Int(field.size))
      field.opens_into = Opening {
        title: "part {number}",
        scale: length / common,
        count: field.size / common,
      }
    }
  }

  if @is_listed_backward { parts[1..].reverse() }
  parts
}

pub fn details_of(parts: [Part]) -> List<Detail> {
  List.filled_by(parts.size - 1, index => {
    Options { row_length, direction, radix, ruler, start, end, longest_run, .. } =
      parts[index + 1].options
    fields = parts[index + 1].fields
    Detail {
      title: "part {index + 1}",
      fields,
      row_length,
      direction,
      radix,
      ruler,
      start,
      end,
      longest_run,
    }
  })
}

pub fn diagram_of(parts: [Part]) -> Diagram {
  layout(parts[0].fields, parts[0].options, details_of(parts)) catch problem {
    panic("refused: {problem}")
  }
}

pub fn Sample.diagram(self) -> Diagram { diagram_of(@parts()) }

pub fn number_of(panel: Panel) -> Int { panel.detail.map(index => index + 1) else 0 }

// Returns each panel, with the fields and the options of the part that it belongs to.
pub fn Sample.panels(self) -> List<(Panel, List<Field>, Options)> {
  parts = @parts()
  diagram_of(parts).panels.map(panel => {
    (panel, parts[number_of(panel)].fields, parts[number_of(panel)].options)
  })
}

// Returns the index of the detail that a generated field opens into.
pub fn target_of(field: Field) -> Int? {
  (try (try field.opens_into).title.trim_prefix("part ").to_int()) - 1
}

pub fn tag_of(field: Field) -> Text? {
  opening = try field.opens_into
  detail = opening.title.replace("part", "detail")
  if opening.count == 1 { detail } else { "{opening.count} × {detail}" }
}
