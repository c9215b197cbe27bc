# fieldrows
fieldrows is a Stet package that draws a record's fields to scale, in rows of fixed width under a numbered
ruler, as in the documentation of a packet header, a register or a memory map. You give it each field's
name, offset and size. It gives you a finished SVG picture, or the outlines and text to draw as you like.

## Drawing a record
Add the package to your project with `stet add PATH_TO_THIS_FOLDER docs/fieldrows`. It needs no grants.
Save this program as src/main.stet, and run `stet run src/main.stet > record.svg`.

```stet
import docs/fieldrows { Field, Name, Options, layout, to_svg }

fn main() {
  fields = [
    Field { name: Name.monospace("Version"), offset: 0, size: 4 },
    Field { name: Name.monospace("ACK"), offset: 7, size: 1 },
    Field { name: Name.monospace("Session"), offset: 8, size: 48 },
    Field { name: Name.monospace("Payload"), offset: 56, size: 8192 },
  ]

  diagram = layout(fields, Options { row_length: 32 })
  Console.print(to_svg(diagram))
}
```

`layout` works out where everything goes, and `to_svg` draws it. In this picture, bits 4 to 6 are hatched
because no field uses them, ACK is turned upright to fit its one bit, Session has one outline over two
rows, and the middle of Payload says "253 rows hidden".

Offsets and sizes count *positions*, which may be bits, bytes or anything else. You can list the fields in
any order. `Name.monospace` estimates a name's size in a fixed-width font. For another font, measure the
name yourself, and write `Name { text, width, height }`.

demo/main.stet draws six more records. Build it with `stet build demo/main.stet -o tmp/demo`, and run
`tmp/demo tcp > tmp/tcp.svg`, or the same with `register`, `memory`, `icmp`, `boot` or `paging`.

## Reading the picture
A *panel* is a set of rows under a *ruler*, which numbers their columns. A simple record has one panel.

A *gap* is a stretch of positions where the panel shows no field. If no field of the record is there at
all, the gap is *free*, and the SVG hatches it. The rest of the last row isn't a gap unless you set `end`.

A *shape* is the outline of a field or a gap, with its pieces in different rows joined. If it wraps and its
two pieces don't touch, each is a shape, with a dashed *open edge* on the side where it carries on.

A field or a gap that fills many whole rows shows only the first and the last of them. Between those is a
*collapsed run*, which is a band that says how many rows it hides.

A name is written level if it fits in its shape, and otherwise upright. Its row may grow to hold it. A name
that still doesn't fit moves to the *key*, which is a list below the panel's rows, and the shape gets a
*marker*, such as "a", that leads to it. If there's no room even for the marker, a *margin note* such as
"← a" goes beside the row. No marker reads as a field's name or as a number, so the markers begin at g if
any panel is hexadecimal.

A shape is *thin* if its whole outline is narrower than half a character of the small font that numbers are
written in. A thin shape isn't widened, and has no open edge. Instead, below its rows and any key, a panel
has a *thin list*. That gives each gap that has a thin shape, and each field that has one, has an empty
name and doesn't open into a detail (see below). Each gets one line with its whole range, in order of
position, such as "free 404–407" or "unnamed 200–203", and needs no marker or margin note.

## Options
| Option | Default | Meaning |
|-|-|-|
| `row_length` | | This is how many positions are in a row. Rows begin at multiples of it. |
| `direction` | `:left_to_right` | With `:right_to_left`, column 0 is on the right. Rows always run downward. |
| `radix` | `:decimal` | Positions can also be written in `:hexadecimal`. |
| `ruler` | `:even` | The ruler numbers every column, or evenly spaced ones if they're crowded. `:edges` is described below. |
| `start`, `end` | 0, and the last field's end | These are the record's first position, and the one after its last. |
| `longest_run` | 4 | A field or a gap with more whole rows than this is collapsed. |
| `style` | `Style {}` | This has the lengths, in the names' unit: `row_width` (640), `row_height` (32), the `max_row_height` (80) that a row may grow to, `padding` (3), and the small font's `char_width` (6) and `char_height` (12). |

With `ruler: :edges`, a panel's ruler numbers just the first and last column of a row, and the columns
of the first and last position of each field that the panel shows, as processor manuals do. None is left
out. Numbers that are too close for one line are stacked, each over its own column, and then the ruler
is taller and what's below it moves down.

## Fields that overlap
To let fields overlap, as in a C union, give each an `alternative`, such as
`Alternative { group: "message", name: "echo" }`. Two fields may overlap only if they're in different
alternatives of the same group.

The first alternative that you list in a group is drawn in place. Each of the others gets a panel below,
which spans the whole group and repeats the first panel's other fields in that span. Above its ruler, a
panel has a *caption* for each alternative in it, with the positions where it shows that one's fields, as
in "message: echo (0–3, 8)".

A gap is *held*, and not free, if a field of some other alternative is there. The SVG dots a held gap, and
it's labeled "other alternatives" if that fits. The thin list uses those words too, as in
"other alternatives 1014".

## Details
A field can *open* into a *detail*, which shows what's inside it. A `Detail` is a record of its own, with a
`title`, `fields` and any of the options but `style`. It has the record's style, and inherits no other
option. Any field, in the record or in a detail, may open into one by its title.

```stet
import docs/fieldrows { Detail, Field, Name, Opening, Options, layout, to_svg }

fn main() {
  entry = Detail {
    title: "Entry",
    fields: [
      Field { name: Name.monospace("P"), offset: 0, size: 1 },
      Field { name: Name.monospace("address"), offset: 12, size: 40 },
    ],
    row_length: 32,
    end: 64,
  }

  page_table = Field {
    name: Name.monospace("Page table"),
    offset: 0,
    size: 4096,
    opens_into: Opening { title: "Entry", scale: 8, count: 512 },
  }

  Console.print(to_svg(layout([page_table], Options { row_length: 64 }, [entry])))
}
```

`scale` is how many of the detail's positions make one of the field's, and `count` is how many copies
of the detail fill the field. Both default to 1. The field's size × scale has to be its count × the
detail's length, which is the detail's end less its start.

Details are numbered from 1 as you list them. Each is drawn once, below the record, under a *heading*
such as "Detail 1: Entry". The field gets a *tag*, here "512 × detail 1", under its name or after it in
the key. Overlaps, groups and gaps are judged within each detail, so a union can be inside a union.

## Refusals
If a record can't be drawn, `layout` fails with a `Problem`, which prints as a sentence. A detail's fields
are refused as the record's are, and then the problem's `FieldId` has their `detail`.

| Problem | Meaning |
|-|-|
| `:overlap` | Two fields overlap, and they aren't alternatives of each other. |
| `:no_size` | A field's size is below 1. |
| `:outside` | A field reaches outside its record or detail, as it does if its offset is negative. |
| `:bad_name` | A name's width or height is negative or isn't finite. |
| `:bad_option`, `:bad_detail_option` | An option of the record, or of a detail, is out of range. |
| `:misfit` | A detail doesn't fill its field exactly. The problem has all four numbers. |
| `:bad_scale_or_count` | A scale or a count is below 1. |
| `:unknown_title`, `:same_title` | No detail has the title that a field gives, or two details have one title. |
| `:opens_into_itself` | A detail opens into itself, directly or through others. |
| `:unreachable` | A detail can't be reached from the record. |
| `:too_large` | The diagram is over one of the limits on size, below. |

## Drawing it yourself
`layout` returns a `Diagram`, which has a `width`, a `height` and `panels`, with y growing downward.
src/diagram.stet describes all of it, and src/svg.stet is a short renderer to start your own from.

| In a panel | What it is |
|-|-|
| `detail`, `heading` | These are the index of the panel's detail, which is its number less 1, and its heading. Both are none for the record. A field's index is among that detail's fields. |
| `shapes` | Each has its `owner` (`:field(index)`, `:held`, or `:gap` if it's free), its `outline`, and any `label` and `open_edge`. If the field opens, `opens_into` is its detail's index, and `tag` is there unless it's in the key. |
| `ruler`, `rows` | The ruler has the columns' numbers and ticks, and each row has its box and first position. |
| `collapsed_runs` | Each has its `owner`, `span` and `hidden_rows`. |
| `key` | Each entry has a name, its marker and positions, and any `opens_into` and `tag`. |
| `thin_list` | Each entry has its `owner`, whole `span` and `label`. |
| `captions` | There's one for each alternative that the panel shows. |
| `labels()` | This returns all of the text above, each with its `box`, its `font` and whether it `is_upright`. |
| `grid` | This says what each position belongs to, in exact numbers, with no geometry. It's a list of *pieces*, each of which is the part of a field or a gap that's in one row, or a collapsed run. |

## Limits
Size:
- Positions may be anywhere in a 64-bit address space.
- A diagram is too large if, counting all of its panels, it would have more than 1,000,000 pieces in its
  grids or more than 1,000,000 ruler numbers, or if its width or height overflows an F64. Every row that
  isn't collapsed is drawn, so a huge `longest_run` can make a diagram too large.
- Those limits don't count text, and each panel has its own copy of the names and the title that it shows.
  So a name of 1 MB that 30,000 panels repeat is within the limits, and needs 30 GB.
- If you make a `Grid` yourself, it checks at run time that your fields are in order and within its span. It
  has no limit on its pieces, and its gaps are all free unless you give it a `Coverage`.

Text:
- `to_svg` takes lengths to be pixels, and doesn't fit text to its box. So if you change the names' font or
  size, or the Style's `char_width` or `char_height`, give it `Fonts` that match. Even then, a real font may
  draw a character such as ⟹ wider than it was measured, and overflow the box.
- Characters that change the direction of writing are kept, so they can reorder the rest of their line, such
  as a caption's positions.
- A marker is skipped if it's the whole name of any field in the record or a detail, counting A–Z as a–z.
  Only spaces, tabs, carriage returns and line feeds are ignored around a name. So "a" after a byte order
  mark, or before a no-break space, looks like "a" but doesn't keep that marker from being used.
- A caption is one line, however many ranges it has, and the diagram is as wide as that needs.

Spacing:
- A ruler with hundreds of edges can take dozens of lines, unless you raise `row_width`.
- With `padding` 0, the ruler's ticks have no length and its numbers may touch.
- Where something fits exactly, such as a name in its shape or a number beside the next, rounding may decide
  either way.

## What's proved
The compiler proves these rules. They hold for every call of `layout` that doesn't panic, in each detail
just as in the record. They're about exact numbers, such as a shape's `span`, and the text of tags and of
the key's markers. The picture is only tested: its outlines, names and other text, where each of those
goes, and the SVG.

Refusals:
- An invalid option or field is refused. So are fields that overlap, unless they're alternatives of
  each other.
- A field that opens is refused unless a detail with that title fills it exactly, at a scale and a count
  of at least 1. Two details with one title are refused, and so is a detail that no field opens into.
- A diagram over the limit on pieces or on ruler numbers is refused.
- Anything else is accepted, unless it's refused as `:too_large` or, if it has details, as
  `:opens_into_itself`. That those two are given only when they should be, and that every loop of details
  is found, is only tested.
- In any other refusal, the fields and details that it names really have that fault.
- Input with one of the faults in the first two rules is never refused as `:too_large`.

Panels:
- The record's panels come first, and then each detail's, in order.
- The record and each detail have exactly one main panel, which comes first and spans the whole of it.
  Any other panel is for an alternative, and spans that alternative's group.
- Within its span, a panel has exactly these fields: those with no alternative, those of its own
  alternative, and those of each other group's first alternative. They don't overlap, and each has
  exactly the positions that you gave it.
- Every field is in some panel.

Positions:
- Every position of a panel is in exactly one piece of its `grid`, and in the `span` of exactly one of
  its `shapes`. Both belong to the panel's field at that position, or are a gap if it has none.
- A collapsed run is exactly as many whole rows as its `hidden_rows` says, and none of its panel's
  fields begins or ends in it. Every run that the grid collapses is in `collapsed_runs`.
- A gap is marked free only if no field of the record covers any of it, and held only if all of it is
  covered. So no collapsed run hides a change between the two.
- A gap that has a thin shape is in `thin_list` once, with the `span` of the whole gap. So is such a field
  that has an empty name and doesn't open. The list is in order of position, and has nothing else. That
  the shapes which count as thin are just those with narrow outlines is only tested.

Tags, markers and the ruler:
- A field that opens has a tag in each of its shapes, or else in that panel's key. Nothing else has one.
  The tag gives the right detail's number, and the count if that's above 1. `opens_into` is that detail.
- No marker in a key is any field's name put in lower case (A–Z only), in the record or in any detail,
  once the spaces, tabs, carriage returns and line feeds at both ends of the name are dropped.
  That the markers are themselves in lower case, and so never match a name in capitals, is only tested.
- No marker in a key has only the digits of a radix that the record or any detail uses.
- A ruler of edges has a number for a row's first and last column, and for each column where one of its
  panel's fields has its first or last position. It has no others, and has each once, from the lowest up.
  That's each number's `column`. That it's written correctly, over that column, is only tested.

## What's only tested
Besides examples, the tests generate records that vary the alternatives, names, direction, radix, ruler and
every length of the `Style`. Those have up to 260 positions, 40 columns and three details. Larger ones are
checked only for where each shape begins, the count of rows, that ruler numbers are over their columns,
what's thin, and text that covers other text or leaves the diagram. These rules are tested and not proved.

Refusals:
- `layout` doesn't panic.
- A refusal of an option names the right one. That's tested on examples.
- Details that fit are refused just if one is in a loop or out of reach. The tests generate links among up
  to five details.
- `:too_large` is given only for its three causes, and before a huge diagram fills memory. Generated records
  are tried against limits of just their own size, and examples against the real limits.

Panels and shapes:
- Each later alternative has just one panel, those panels are in order, and all panels share a left edge.
- The outlines, open edges, rows and bands are in the right places, and the right runs are collapsed. The
  tests check these one position at a time.
- Consecutive held positions are one gap.
- No open edge is within half a character of another shape's side in its row.
- The thin list has the gaps and fields whose outlines measure as thin, and each line has the right text and
  place.

Text:
- Each name with its tag, each marker and each held gap's label is in the best place, and its rows grow no
  more than it needs. The tests try every rectangle of its shape.
- The markers are in order, and the shapes and margin notes use those of the key.
- The ruler's numbers and ticks, the rows' numbers, the counts of hidden rows, the headings, the captions
  with their positions, the key and the margin notes have the right text and place.
- Each number of a crowded ruler is on the right line. Choosing edges changes nothing in a panel but its
  ruler, until one has to grow.
- No text covers other text or leaves the diagram, and `labels()` has all of it.

The SVG:
- When it's read back, the SVG has everything in the Diagram and nothing else.
- A caption or a `Name.monospace`, whatever its characters, has as many columns and lines in the SVG as were
  measured. No test renders it, so whether a real font fills that box isn't checked.
