# Notes

## Open questions about the spec
- Should other unseen characters around a name be ignored, when markers are compared with it? Just
  spaces, tabs, carriage returns and line feeds are. So "a" after a byte order mark, or before a no-break
  space, is drawn like "a" and doesn't keep that marker from being used.

## Rules that must always hold
The rules about positions hold in each panel. Every rule that holds for a record holds in each detail,
whose overlaps, groups and gaps are judged within it.

1. Every position of a panel is in exactly one drawn field, marked gap or collapsed run, and it's
   the right one: none of the panel's fields is shown as a gap, or where it isn't.
2. A collapsed run says exactly how many rows it hides, and none of its panel's fields begins or
   ends in it.
3. Overlapping fields are refused, unless I declared them as alternatives of each other.
4. A field's outline encloses its own positions, to scale, under the right ruler numbers.
5. Every field is drawn, and its whole name is either inside its outline or in the key.
6. No text covers other text, or falls outside the diagram.
7. A position is marked free only if no field of the record covers it, and held only if one does.
8. No marker reads as a field's name, in the record or in any detail, or as a number in any radix that
   the diagram uses.
9. A diagram over the limits in README.md is refused, and one within them is never refused for its
   count of pieces or ruler numbers. Each detail's panels count once.
10. A field that opens is exactly filled by its count of its detail, at its scale.
11. Its tag, inside its outline or in the key, points to that detail, which is drawn exactly once.
12. Every ruler number is over the column that it names.
13. Every gap either has no thin shape, or is listed once with its exact positions.
14. A caption gives exactly the positions where its panel shows that alternative's fields.

## Other rules
- A collapsed run may pass over the boundary of a field that its panel doesn't show, but never
  over a change between held and free.
- The rest of the last row is a gap only if `end` says so.
- Fields of different groups may not overlap. To put one union inside another, open a field of the
  outer one into a detail that has the inner one.
- A field of size 0 is refused, since it can't be drawn to scale. So is a negative offset.
- A diagram over the limits is refused within a few seconds, as `:too_large` unless the record has
  another problem too. The sentence for `:too_large` lists all three of its causes.
- The limits don't count text, and each panel copies the names and the title that it shows. So a name
  of 1 MB that 30,000 panels repeat is within the limits, and needs 30 GB.
- A name is level if it can be, then upright, and only then in the key. Its row grows up to
  `max_row_height` to hold it, so rows may differ in height.
- `Name.monospace`, the captions and the SVG take a tab as one space. They take any other control
  character that doesn't end a line as "�", and so too U+2028, U+2029, U+FFFE and U+FFFF. A name's
  `Label` keeps the text that the caller gave.
- A field with an empty name gets no label and no entry in the key, unless it opens. Then its tag alone
  is placed as a name would be, whatever size the empty name was given.
- A name and its tag are placed as one block. Upright, the name is on the left and the tag on the right.
  In the key, the tag follows the name, and isn't in a column of its own.
- A name goes in the largest rectangle of its shape that holds it, of those that need the least growth.
  It's above the collapsed run, if there is one.
- If a field's two pieces don't touch, each gets the name, or the marker if the name doesn't fit.
- Each panel has its own key. Its markers are a to z and then aa, in order of position. A marker is
  skipped if it's the whole name of any field in the record or a detail, counting A–Z as a–z, and
  ignoring spaces, tabs, carriage returns and line feeds at both ends of the name.
- If the record or any detail is hexadecimal, every panel skips the markers that have only the letters
  a to f. So they run from g to z, and then from ag.
- A marker with no room in its shape is noted to the right of the row where the shape begins, as in
  "← c–f". The note gives the row's first and last such marker, even if some between them had room.
- A collapsed run's count is in the middle of its band, or to its right if it doesn't fit.
- A crowded even ruler numbers every 2nd, 4th, 8th (and so on) column, and the last if it fits.
- An edges ruler numbers a row's first and last columns, and those of the first and last position of each
  field that its panel shows, however crowded they are. Gaps add none. A detail doesn't inherit the choice.
- On an edges ruler, numbers on one line are at least `padding` apart. From left to right, each takes the
  lowest line where it has that room, and the ruler grows by as many lines as that needs.
- A row's first position is written at the end where its numbering begins.
- Consecutive held positions are one gap, however many fields cover them. Each gap, held or free, is
  joined, split and collapsed by itself, just as a field is.
- A held gap's shape says "other alternatives" in the small font, placed as a name would be. If that
  doesn't fit, it gets no label, marker or entry in the key.
- What's listed as thin uses no marker and adds no margin note. A name of just spaces isn't empty, so
  its field goes in the key and not in that list.
- The later panels go group by group, in the order in which the caller first lists each group and
  each alternative.
- An alternative's panel spans its whole group. It repeats the first panel's other fields that lie in
  that span, and marks what's left as gaps.
- A caption is one line, however many ranges it has, and the diagram is as wide as that needs.
- Titles match only if they're exactly the same, and one may be empty. A heading is one line, and takes
  odd characters as a caption does.
- A refusal gives a detail's number, from 1 as in its heading, and a field's index, from 0.
- If details open into each other in a loop, the refusal names one that's in the loop. If some can't be
  reached, it names one that no field opens into.
