# Reviews

## 2027-01-09, after the ruler of edges (0921a79)
**No bug found.**

### What I tried
All of it was through a separate program that imports the package.
- 10,000 random diagrams, against a checker of my own: both rulers, directions and radixes, rows of 1 to
  2^40 + 7 positions, offsets near 2^64, alternatives, nested details, odd styles, and names with markup,
  control characters, several lines, emoji or nothing. It checked the outlines, row and ruler numbers,
  ticks, counts of hidden rows, names, tags and keys, that no text overlaps or leaves the diagram, and that
  the SVG parses. Its only complaint was the rounding in 6 below.
- The extremes of offsets, sizes, scales, counts and lengths, empty records, and loops of details. Each
  was drawn or rightly refused, with no panic.
- 1,000,000 edge numbers (drawn) and 1,000,001 (refused), 1,000,000 rows, 100,000 groups, and a chain and
  a loop of 200,000 details. Each took under 1 s to lay out or refuse, and about 3 s at most with its SVG.
- README.md's two programs and the demo's six samples. I read SVGs as text, and rendered none.

### For the owner to decide
None of these breaks a written rule, but each could mislead or hurt a user. Fields are name offset+size.
1. **A thin gap can't be seen.** Row length 4096, A 0+2048 and B 2049+2047. The free position is 0.16
   pixels wide, under lines of 1 pixel, with no note. So the map looks full, though the spec says that gaps
   are marked. An unnamed field vanishes in the same way. NOTES.md allows it. Should they get a margin note?
2. **An edges ruler can dwarf its rows.** Row length 4096, hexadecimal, filled by 256 fields of size 16. The
   ruler has 18 lines, and is 324 pixels high over a row of 32. With 1,024 fields of size 4 it has 68. Nothing
   leads from a high number down to its column, and the rows move down, though the ticket says that the
   option changes only the ruler. This is the open question in NOTES.md.
3. **A name can look just like a marker.** Row length 32, "a\n" 0+8 (as read from a file, with its line end)
   and "a long long long name" 8+1. Both shapes show "a", and the key's "a" is the second. A marker is only
   skipped if it's the whole name. Should white space around a name be ignored?
4. **With `padding` 0, ticks have no length and edge numbers can run together.** Row length 32, edges,
   `row_width` 384, and fields 10+1, 11+1 and 12+1. The ruler reads "101112", with no tick to part them.
5. **The limits don't count text.** Take a name of 100 KB at 1+1, between the fields 0+1 and 2+1 of each of
   2,000 alternatives. Its SVG is 206 MB, and grows with each alternative, so a caller that takes records
   from strangers needs a limit of its own. The ticket on details settled this, and README.md says so.
6. **Rounding decides an exact fit.** Row length 384, edges, x 20+10. The numbers 20 and 29 should be just
   `padding` apart, but come out 1e-14 closer, so they're stacked. With x 21+10, both are on one line.
   Likewise a name 634 wide, which just fills a row with its padding, goes to the key at row length 77.

## 2027-01-09, a second look at the same code (a3dc591)
**No bug found.**

### What I tried
I looked where the review above didn't, again through a separate program that imports the package.
- Real pictures. I rendered SVGs with librsvg and DejaVu, and looked at ten: both directions and
  radixes, unions, details, upright names, names of several lines, and Hebrew, Arabic, Cyrillic and
  Vietnamese. librsvg also accepted some hundreds of random ones. I had no browser and no CJK font.
- 4,000 random records, each changed in five ways: fields shuffled, direction mirrored, moved up near
  2^64, the other radix, and drawn as a detail. In what I compared (the whole SVG if shuffled, and else
  its outlines or text), only what should change did. Names included look-alikes of the package's own
  text, such as "detail 1" and "3 rows hidden".
- 5,000 random sets of links among 6 to 40 details, where the tests stop at five. Each was refused just
  if it had a loop or a detail out of reach, and the detail that was named had that fault.
- Times at 50,000 and 200,000, in 17 arrangements: sorted, reversed and shuffled fields, tied and nested
  alternatives, nested groups, names that use up the markers, and huge names. All grew about in step with
  the size. No layout or refusal took 1 s, and no SVG 3 s.
- The package in a page, in the simulated browser: a 64-bit map, and a chain of 20,000 details.
- A `Grid` and a `Coverage` made by hand. Fields that overlap, are out of order or lie outside a Grid's
  span stop the call, as README.md says.

### For the owner to decide
These follow the six above, which are still open. Each could mislead a reader of the picture.

7. **The picture doesn't say which fields are in an alternative.** Row length 16: kind 0+4, x 4+4 in
   "g: one", and y 8+4 in "h: one". Put kind in "g: one", x in "h: one" and y in none, and the SVG is the
   same, byte for byte. The captions are only a list above the ruler, and a later panel draws the fields
   that it repeats just like its own. Should a caption give its positions, or its fields be marked?
8. **A field that ends can look as if it carries on.** Row length 4096: A 0+4095 and B 5000+1000. The gap
   between them begins with a sliver 0.16 pixels wide, whose open edge is drawn over A's right side. So A
   has a dashed end, and the next row a dashed start, with no note. It's like 1, but here the hidden piece
   changes how its neighbour reads. Should a piece that thin have no dashes?
9. **A real font can put one name over another.** Row length 32: "⟹⟹⟹⟹⟹⟹⟹" 4+3 and next 7+2. The arrows
   are measured as one column each but drawn twice as wide, so they leave their outline and cross out
   "next". "Ⅷ" and "①" overflow too. README.md says that `Name.monospace` only estimates, and that
   `to_svg` doesn't fit text to its box. Should it? Also, a U+202E in a name is kept, so "a", U+202E, "bc"
   shows as "acb".
10. **In hexadecimal, the markers a to f are also digits,** in the same font and colour as the ruler's.
    Row length 0x1000, right to left: Timer 0x400+16 and Watchdog 0x440+8. The margin reads
    "0x000 ← a–b", which could be taken for the offsets a to b. Should such markers be skipped there?
