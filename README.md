# fieldrows
A Stet package that draws a record's fields to scale, in rows of fixed width under a numbered ruler,
as in the documentation of a packet header, a register or a memory map. It joins the pieces of fields
that wrap, collapses long runs of rows, marks gaps, and turns narrow names upright or moves them to a
key. A field can open into a detail that shows its parts. You get outlines, label positions and ruler
numbers to draw as you like, or a finished SVG.

Add it to your project with `stet add PATH_TO_THIS_FOLDER docs/fieldrows`. It needs no grants.

```stet
import docs/fieldrows { Field, Name, Options, layout, to_svg }

fn main() {
  fields = [
    Field { name: Name.monospace("Version"), offset: 0, size: 4 },
    Field { name: Name.monospace("ACK"), offset: 7, size: 1 },
    Field { name: Name.monospace("Session"), offset: 8, size: 48 },
    Field { name: Name.monospace("Payload"), offset: 56, size: 8192 },
  ]

  diagram = layout(fields, Options { row_length: 32 })
  Console.print(to_svg(diagram))
}
```

That prints a picture in which bits 4 to 6 are hatched as a gap, ACK is upright, Session has one
outline over two rows, and the middle of Payload says "253 rows hidden". demo/main.stet has six more:
build it with `stet build demo/main.stet -o tmp/demo`, and run `tmp/demo tcp > tmp/tcp.svg`, or the
same with `register`, `memory`, `icmp`, `boot` or `paging`.

## What goes in
Positions may count bits, bytes or anything else, over a whole 64-bit address space. Fields may be in
any order. `Name.monospace` estimates a name's size in a fixed-width font. For another font, measure
it yourself, and write `Name { text, width, height }`.

`to_svg` takes lengths to be pixels, and doesn't fit text to its box. So if you change the names' font
or size, or the Style's `char_width` or `char_height`, give it `Fonts` that match. Even then, a real font
may draw a character such as ⟹ wider than it was measured, and overflow the box. Characters that change
the direction of writing are kept, so they can reorder the rest of their line, such as a caption's positions.

| Option | Default | Meaning |
|-|-|-|
| `row_length` | | The positions in a row. Rows begin at multiples of it. |
| `direction` | `:left_to_right` | Or `:right_to_left`, with 0 on the right. Rows always run downward. |
| `radix` | `:decimal` | Or `:hexadecimal`. |
| `ruler` | `:even` | Numbers every column, or evenly spaced ones if they're crowded. Or `:edges`, as below. |
| `start`, `end` | 0, and the last field's end | The record's first position, and the one after its last. |
| `longest_run` | 4 | A field or a gap with more whole rows than this shows only the first and last of them. Every other row is drawn, so a huge value can make a diagram `:too_large`. |
| `style` | `Style {}` | Lengths, in the names' unit: `row_width` (640), `row_height` (32), `max_row_height` (80), `padding` (3), and the `char_width` (6) and `char_height` (12) of the small font for numbers. |

With `padding` 0, the ruler's ticks have no length and its numbers may touch. Where something fits exactly,
such as a name in its shape or a number beside the next, rounding may decide either way.

With `ruler: :edges`, a panel's ruler numbers just the first and last column of a row, and the columns
of the first and last position of each field that the panel shows, as processor manuals do. None is left
out. Numbers that are too close for one line are stacked, each over its own column, and then the ruler
is taller and what's below it moves down. Hundreds of edges can take dozens of lines, unless you raise
`row_width`. The record and each detail choose for themselves.

To let fields overlap, as in a C union, give each an `alternative`, such as
`Alternative { group: "message", name: "echo" }`. Two fields may overlap only if they're in different
alternatives of the same group. The first alternative that you list in a group is drawn in place, and
each of the others gets a panel below. Where a panel shows no field, its gap is *held* if any field of
the record is there, and otherwise it's *free*. A held gap is labeled "other alternatives" if that
fits. The SVG dots a held gap, and hatches a free one. Above its ruler, a panel has a caption for each
alternative in it, with the positions where it shows that one's fields, as in "message: echo (0–3, 8)".

A shape is *thin* if its whole outline is narrower than half of `char_width`. Nothing is widened to be
seen. Instead, below its rows and any key, a panel lists each gap that has a thin shape, and each field
that has one, has an empty name and doesn't open. Each gets one line with its whole range, in order of
position, such as "free 404–407", "other alternatives 1014" or "unnamed 200–203".

`layout` fails with a `Problem`, which prints as a sentence: `:overlap`, `:no_size`, `:outside`,
`:bad_name`, `:bad_option`, `:too_large`, or one of those for details below. A diagram is too large if,
counting all of its panels, it would have more than 1,000,000 pieces in its grids or more than
1,000,000 ruler numbers, or if its width or height overflows an F64. A piece is the part of a field or
a gap that's in one row, or a collapsed run.

## Details
A `Detail` is a record of its own, with a `title`, `fields` and any of the options but `style`, which
is the record's. Any field, in the record or in a detail, may open into one by its title.

```stet
import docs/fieldrows { Detail, Field, Name, Opening, Options, layout, to_svg }

fn main() {
  entry = Detail {
    title: "Entry",
    fields: [
      Field { name: Name.monospace("P"), offset: 0, size: 1 },
      Field { name: Name.monospace("address"), offset: 12, size: 40 },
    ],
    row_length: 32,
    end: 64,
  }

  page_table = Field {
    name: Name.monospace("Page table"),
    offset: 0,
    size: 4096,
    opens_into: Opening { title: "Entry", scale: 8, count: 512 },
  }

  Console.print(to_svg(layout([page_table], Options { row_length: 64 }, [entry])))
}
```

`scale` is how many of the detail's positions make one of the field's, and `count` is how many copies
of the detail fill the field. Both default to 1. The field's size × scale has to be its count × the
detail's length, which is the detail's end less its start.

Details are numbered from 1 as you list them. Each is drawn once, below the record, under a heading
such as "Detail 1: Entry". The field gets a *tag*, here "512 × detail 1", under its name or after it in
the key. Overlaps, groups and gaps are judged within each detail, so a union can be inside a union.

| Problem | Meaning |
|-|-|
| `:misfit` | The detail doesn't fill the field exactly. It has all four numbers. |
| `:bad_scale_or_count` | One of those is below 1. |
| `:unknown_title`, `:same_title` | No detail has a field's title, or two details have one title. |
| `:opens_into_itself` | A detail does, directly or through others. |
| `:unreachable` | A detail can't be reached from the record. |
| `:bad_detail_option` | A `:bad_option` in a detail. |

A detail's fields are refused as the record's are, and then the `FieldId` has their `detail`.

## What comes out
A `Diagram` has a `width`, a `height` and `panels`, with y growing downward. src/diagram.stet
describes every part, and src/svg.stet is a short renderer to start your own from.

| In a panel | What it is |
|-|-|
| `detail`, `heading` | The index of the detail that the panel belongs to, which is its number less 1, and its heading. Both are none for the record. A field's index is among that detail's fields. |
| `shapes` | Each field and gap, with its `owner` (`:field(index)`, `:held`, or `:gap` if it's free), `outline` and `label`. If the field opens, `opens_into` is its detail's index, and `tag` is there unless it's in the key. Wrapped pieces that don't touch are two shapes, each with an `open_edge` unless it's thin. |
| `ruler`, `rows` | The columns' numbers and ticks, and each row's box and first position. |
| `collapsed_runs` | Each band that stands for hidden rows, with its `owner`, `span` and `hidden_rows`. |
| `key` | The names that had no room, each with its marker and positions, and any `opens_into` and `tag`. No marker reads as a field's name or as a number, so they begin at g if any panel is hexadecimal. |
| `thin_list` | The gaps and unnamed fields that are listed as thin, each with its `owner`, whole `span` and `label`. |
| `captions` | The alternatives that the panel shows, each with its positions there. |
| `labels()` | All of the text above, each with its `box`, its `font` and whether it `is_upright`. |
| `grid` | What each position belongs to, in exact numbers, with no geometry. |

## What's proved
These hold for every call of `layout` that doesn't panic, in each detail just as in the record. They're
about exact numbers, such as a shape's `span`, and the text of tags and of the key's markers. The picture
is only tested: its outlines, names and other text, where each of those goes, and the SVG.

Refusals:
- An invalid option or field is refused. So are fields that overlap, unless they're alternatives of
  each other.
- A field that opens is refused unless a detail with that title fills it exactly, at a scale and a count
  of at least 1. Two details with one title are refused, and so is a detail that no field opens into.
- A diagram over the limit on pieces or on ruler numbers is refused.
- Anything else is accepted, unless it's refused as `:too_large` or, if it has details, as
  `:opens_into_itself`. That those two are given only when they should be, and that every loop of details
  is found, is only tested.
- In any other refusal, the fields and details that it names really have that fault.
- Input with one of the faults in the first two rules is never refused as `:too_large`.

Panels:
- The record's panels come first, and then each detail's, in order.
- The record and each detail have exactly one main panel, which comes first and spans the whole of it.
  Any other panel is for an alternative, and spans that alternative's group.
- Within its span, a panel has exactly these fields: those with no alternative, those of its own
  alternative, and those of each other group's first alternative. They don't overlap, and each has
  exactly the positions that you gave it.
- Every field is in some panel.

Positions:
- Every position of a panel is in exactly one piece of its `grid`, and in the `span` of exactly one of
  its `shapes`. Both belong to the panel's field at that position, or are a gap if it has none.
- A collapsed run is exactly as many whole rows as its `hidden_rows` says, and none of its panel's
  fields begins or ends in it. Every run that the grid collapses is in `collapsed_runs`.
- A gap is marked free only if no field of the record covers any of it, and held only if all of it is
  covered. So no collapsed run hides a change between the two.
- A gap that has a thin shape is in `thin_list` once, with the `span` of the whole gap. So is such a field
  that has an empty name and doesn't open. The list is in order of position, and has nothing else. That
  the shapes which count as thin are just those with narrow outlines is only tested.

Tags, markers and the ruler:
- A field that opens has a tag in each of its shapes, or else in that panel's key. Nothing else has one.
  The tag gives the right detail's number, and the count if that's above 1. `opens_into` is that detail.
- No marker in a key is any field's name put in lower case (A–Z only), in the record or in any detail,
  once the spaces, tabs, carriage returns and line feeds at both ends of the name are dropped.
  That the markers are themselves in lower case, and so never match a name in capitals, is only tested.
- No marker in a key has only the digits of a radix that the record or any detail uses.
- A ruler of edges has a number for a row's first and last column, and for each column where one of its
  panel's fields has its first or last position. It has no others, and has each once, from the lowest up.
  That's each number's `column`. That it's written correctly, over that column, is only tested.

## What's only tested
Besides examples, generated records vary the alternatives, names, direction, radix, ruler and every
length of the `Style`. They have up to 260 positions, 40 columns and three details. Larger ones are checked
only for where each shape begins, the count of rows, that ruler numbers are over their columns, what's
thin, and text that covers other text or leaves the diagram.
- That details are refused just if one is in a loop or out of reach, with generated links among up
  to five of them.
- Position by position: the outlines, open edges, rows and bands, and which runs are collapsed.
- Against every rectangle of its shape: where each name with its tag, marker or held gap's label goes,
  and how far its rows grow.
- That consecutive held positions are one gap.
- That no open edge is within half a character of another shape's side in its row.
- Which gaps and fields are listed as thin, by measuring their outlines, and each line's text and place.
- The order of the markers, and that the shapes and margin notes use those of the key.
- That a diagram within the limits isn't refused for its counts. Generated records are tried against
  limits of just their own size, and examples against the real ones.
- The text and place of the ruler's numbers and ticks, the rows' numbers, the counts of hidden rows,
  the headings, the captions with their positions, the key and the margin notes.
- Which line each number of a crowded ruler is on, and that choosing edges changes nothing in a panel
  but its ruler, until one has to grow.
- That no text covers other text or leaves the diagram, and that `labels()` has all of it.
- That each later alternative has just one panel, their order, and that all panels share a left edge.
- That the SVG, when it's read back, has everything in the Diagram and nothing else.
- That a caption or a `Name.monospace`, whatever its characters, has as many columns and lines in the
  SVG as were measured. No test renders it, so whether a real font fills that box isn't checked.

That `layout` doesn't panic is only tested, and so is that `:too_large` is kept for its three causes,
and that a huge diagram is refused before it fills memory. The limits don't count text, and each panel
has its own copy of the names and the title that it shows. Which option a refusal names is tested on examples.
If you make a `Grid` yourself, it checks at run time that your fields are in order and within its
span. It has no limit on its pieces, and its gaps are all free unless you give it a `Coverage`.
