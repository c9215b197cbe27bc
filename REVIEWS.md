# Reviews

## 2027-01-09, after the ruler of edges (0921a79)
**No bug found.**

### What I tried
All of it was through a separate program that imports the package.
- 10,000 random diagrams, against a checker of my own: both rulers, directions and radixes, rows of 1 to
  2^40 + 7 positions, offsets near 2^64, alternatives, nested details, odd styles, and names with markup,
  control characters, several lines, emoji or nothing. It checked the outlines, row and ruler numbers,
  ticks, counts of hidden rows, names, tags and keys, that no text overlaps or leaves the diagram, and that
  the SVG parses. Its only complaint was the rounding in 6 below.
- The extremes of offsets, sizes, scales, counts and lengths, empty records, and loops of details. Each
  was drawn or rightly refused, with no panic.
- 1,000,000 edge numbers (drawn) and 1,000,001 (refused), 1,000,000 rows, 100,000 groups, and a chain and
  a loop of 200,000 details. Each took under 1 s to lay out or refuse, and about 3 s at most with its SVG.
- README.md's two programs and the demo's six samples. I read SVGs as text, and rendered none.

### For the owner to decide
None of these breaks a written rule, but each could mislead or hurt a user. Fields are name offset+size.
1. **A thin gap can't be seen.** Row length 4096, A 0+2048 and B 2049+2047. The free position is 0.16
   pixels wide, under lines of 1 pixel, with no note. So the map looks full, though the spec says that gaps
   are marked. An unnamed field vanishes in the same way. NOTES.md allows it. Should they get a margin note?
2. **An edges ruler can dwarf its rows.** Row length 4096, hexadecimal, filled by 256 fields of size 16. The
   ruler has 18 lines, and is 324 pixels high over a row of 32. With 1,024 fields of size 4 it has 68. Nothing
   leads from a high number down to its column, and the rows move down, though the ticket says that the
   option changes only the ruler. This is the open question in NOTES.md.
3. **A name can look just like a marker.** Row length 32, "a\n" 0+8 (as read from a file, with its line end)
   and "a long long long name" 8+1. Both shapes show "a", and the key's "a" is the second. A marker is only
   skipped if it's the whole name. Should white space around a name be ignored?
4. **With `padding` 0, ticks have no length and edge numbers can run together.** Row length 32, edges,
   `row_width` 384, and fields 10+1, 11+1 and 12+1. The ruler reads "101112", with no tick to part them.
5. **The limits don't count text.** Take a name of 100 KB at 1+1, between the fields 0+1 and 2+1 of each of
   2,000 alternatives. Its SVG is 206 MB, and grows with each alternative, so a caller that takes records
   from strangers needs a limit of its own. The ticket on details settled this, and README.md says so.
6. **Rounding decides an exact fit.** Row length 384, edges, x 20+10. The numbers 20 and 29 should be just
   `padding` apart, but come out 1e-14 closer, so they're stacked. With x 21+10, both are on one line.
   Likewise a name 634 wide, which just fills a row with its padding, goes to the key at row length 77.
