# Notes

## Open questions about the spec
- **When does an alignment "meet" the minimum overlap?** Any two strips can be laid side by side, so
  we take it to mean that they share at least that many rings, and that every shared ring matches.
- **What matches, when each tree grows at its own rate?** A ring is judged against the widest ring on
  its own strip: wide from four fifths of it, narrow up to two fifths, and middling in between. Two
  rings match if they're of the same kind.
- **How many beams are "several", and what is the minimum overlap?** 6 and 10 unless the user says
  otherwise. More than 12 beams wouldn't be legible on the key's one page, and with an overlap below 8
  that many can't reliably be told apart. The defaults always span two centuries or more, but fewer
  beams or longer overlaps may span less, down to 78 years. Should such plans be refused, since the
  spec says "centuries"?
- **How long ago was the town lost?** The oak's strip is no longer than a beam's, so by default the last
  building is only 27 to 44 years older than the oak's newest ring, though the story says that nobody
  remembers it. `--year 1700` moves all the dates back. An older oak would need a strip in several pieces.
- **May a run replace an earlier puzzle without asking?** It does, and a run that then fails, as on a
  full disk, leaves neither puzzle whole. A printed strip's number is enough to make its rings again.
  The alternative is to refuse a folder that already has pages.

## Rules that must always hold
1. **A beam fits in only one place.** Wherever else I lay it against another strip, with at least the
   stated overlap, I can see that it's wrong: a wide ring meets a narrow one.
2. **The right place really fits.** Rings that grew in the same year are of the same kind on every strip.
3. **I can date every beam.** Each is joined to the living tree, directly or through other beams, by
   overlaps of at least the stated minimum.
4. **If I follow the instructions, I get the years in the key.** One ring is one year, with none
   skipped or doubled.
5. **The strips line up.** Every ring on every strip has a slot of the same size, and its bar shows
   its width.
6. **The children's pages don't give the answer away.** Only the living tree has years on it.
7. **I can tell which puzzle a piece is from.** Every page and strip has its puzzle's number, and
   puzzles with different rings have different numbers.

## Other rules
- A strip has 44 to 54 rings, each in a 4.5 mm slot. They're numbered back from the bark, from 0.
- Every beam still has its bark, so its last ring is its felling year. Its building dates from that year.
- Neighbours in the chain overlap by the minimum, or by up to 7 rings more. It's picked at random for
  each join, so that counting can't find them.
- The sheets have the living tree first, and then the beams in the order of their letters. Every strip
  is whole on one sheet.
- Nothing on any page is within 10 mm of the paper's edge.
- No more than three years in a row have the same weather.
- No two trees in a puzzle grow at the same rate, and the fastest is nearly twice the slowest.
- With three beams or more, their letters never run along the chain in either direction.
- The children's bars are one colour for each tree. Only the key colours rings by their kind.
- `--year` only moves the dates, and `--paper` only changes the margins. The rings stay the same.
- Saving first removes worksheet.svg, key.svg and strips-1.svg to strips-3.svg from the folder, so that
  no page of an earlier puzzle is left. It touches no other file. Two runs into one folder take turns.
  A run that's cut short may leave pages missing, but never a mixture of two puzzles.
