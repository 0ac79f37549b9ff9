# Notes

## Open questions about the spec
- **When does an alignment "meet" the minimum overlap?** Any two strips can be laid side by side, so
  we take it to mean that they share at least that many rings, and that every shared ring matches.
- **What matches, when each tree grows at its own rate?** A ring is judged against the widest ring on
  its own strip: wide from four fifths of it, narrow up to two fifths, and middling in between. Two
  rings match if they're of the same kind.

## Rules that must always hold
1. **A beam fits in only one place.** Wherever else I lay it against another strip, with at least the
   stated overlap, I can see that it's wrong: a wide ring meets a narrow one.
2. **The right place really fits.** Rings that grew in the same year are of the same kind on every strip.
3. **I can date every beam.** Each is joined to the living tree, directly or through other beams, by
   overlaps of at least the stated minimum.
4. **If I follow the instructions, I get the years in the key.** One ring is one year, with none
   skipped or doubled.
5. **The strips line up.** Every ring on every strip has a slot of the same size, and its bar shows
   its width.
6. **The children's pages don't give the answer away.** Only the living tree has years on it.
