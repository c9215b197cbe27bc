# Notes

## Rules that must always hold
The rules about positions hold in each panel. Every rule that holds for a record holds in each detail,
whose overlaps, groups and gaps are judged within it.

1. Every position of a panel is in exactly one drawn field, marked gap or collapsed run, and it's
   the right one: none of the panel's fields is shown as a gap, or where it isn't.
2. A collapsed run says exactly how many rows it hides, and none of its panel's fields begins or
   ends in it.
3. Overlapping fields are refused, unless the caller declared them as alternatives of each other.
4. A field's outline encloses its own positions, to scale, and every ruler number is over the column
   that it names.
5. Every field is drawn, and its whole name is either inside its outline or in the key.
6. No text covers other text, or falls outside the diagram.
7. A position is marked free only if no field of the record covers it, and held only if one does.
8. No marker reads as a field's name, in the record or in any detail, or as a number in any radix that
   the diagram uses.
9. A diagram over the limits in README.md is refused, and one within them is never refused for its
   count of pieces or ruler numbers. Each detail's panels count once.
10. A field that opens is exactly filled by its count of its detail, at its scale. Its tag, inside its
    outline or in the key, points to that detail, which is drawn exactly once.
11. Every gap either has no thin shape, or is listed once with its exact positions.
12. A caption gives exactly the positions where its panel shows that alternative's fields.

## Other rules
Rows and rulers:
- A row's first position is written at the end where its numbering begins.
- A collapsed run's count is in the middle of its band, or to its right if it doesn't fit.
- A crowded even ruler numbers every 2nd, 4th, 8th (and so on) column, and the last if it fits.
- On an edges ruler, numbers on one line are at least `padding` apart. From left to right, each takes the
  lowest line where it has that room.

Names and markers:
- A name goes in the largest rectangle of its shape that holds it, of those that need the least growth.
  It's above the collapsed run, if there is one. If a field has two shapes, each gets the name, or the
  marker if the name doesn't fit.
- A name and its tag are placed as one block. Upright, the name is on the left and the tag on the right.
- A field with an empty name gets no label and no entry in the key, unless it opens. Then its tag alone
  is placed as a name would be, whatever size the empty name was given. A name of just spaces isn't empty.
- Each panel's key takes its markers from a to z and then from aa, in order of position, and skips those
  that rule 8 forbids. So if anything is hexadecimal, they run from g to z, and then from ag.
- A margin note is to the right of the row where a shape with no room for its marker begins. It gives the
  row's first and last such marker, as in "← c–f", even if some between them had room.
- `Name.monospace`, the headings, the captions and the SVG take a tab as one space. They take any other
  control character that doesn't end a line as "�", and so too U+2028, U+2029, U+FFFE and U+FFFF. A name's
  `Label` has the caller's own characters.

Alternatives:
- The later panels go group by group, in the order in which the caller first lists each group and
  each alternative.
- Consecutive held positions are one gap, however many fields cover them, so its collapsed run may pass
  over their boundaries. Each gap, held or free, is joined, split and collapsed by itself, as a field is. A
  held gap's label is in the small font and placed as a name would be, but never gets a marker or goes in
  the key.

Details and refusals:
- Titles match only if they're exactly the same, and one may be empty. A heading is one line.
- A refusal gives a detail's number, from 1 as in its heading, and a field's index, from 0.
- If details open into each other in a loop, the refusal names one that's in the loop. If some can't be
  reached, it names one that no field opens into.
- A diagram over the limits is refused within a few seconds, as `:too_large` unless the record has
  another problem too. The sentence for `:too_large` lists all three of its causes.
