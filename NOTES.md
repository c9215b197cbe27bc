# Notes

## Open questions about the spec
- **How can a position belong to exactly one field when alternatives overlap?** We take the rule to
  hold in each panel. The first panel shows the whole record with the first alternative of each
  group, and every other alternative gets a panel of its own.
- **May a collapsed run pass over a boundary of an alternative that's drawn elsewhere?** We say yes,
  since that boundary is in plain view in its own panel. Otherwise a raw buffer couldn't be
  shortened if it had a detailed alternative.
- **Is the rest of the last row a gap?** We say no, unless the caller says that the record ends
  there. Marking it would show padding that the record may not have.

## Rules that must always hold
1. Every position of a panel is in exactly one drawn field, marked gap or collapsed run, and it's
   the right one: no field is shown as a gap, or where it isn't.
2. A collapsed run says exactly how many rows it hides, and no field begins or ends in it.
3. Overlapping fields are refused, unless I declared them as alternatives of each other.
4. A field's outline encloses its own positions, to scale, under the right ruler numbers.
5. Every field is drawn, and its whole name is either inside its outline or in the key.
6. No text covers other text, or falls outside the diagram.
