# Notes

## Open questions about the spec
None.

## Rules that must always hold
1. **A beam fits in only one place.** Wherever else I lay it against another strip, with at least the
   stated overlap, I can see that it's wrong: a wide ring meets a narrow one.
2. **The right place really fits.** Rings that grew in the same year are of the same kind on every strip.
3. **I can date every beam.** Each is joined to the living tree, directly or through other beams, by
   overlaps of at least the stated minimum.
4. **If I follow the instructions, I get the years in the key.** One ring is one year, with none
   skipped or doubled.
5. **The strips line up.** Every ring on every strip has a slot of the same size, and its bar shows
   its width.
6. **The children's pages don't give the answer away.** Only the living tree has years on it.
7. **I can tell which puzzle a piece is from.** Every page and strip has its puzzle's number, and
   puzzles with different rings have different numbers.
8. **Taped by their tabs, an ancient oak's pieces are one unbroken oak.** No year is lost or doubled,
   and the slots stay equal across every join.
9. **I can't be misled before I've taped the oak.** No beam fits in a wrong place on a loose piece or
   on the taped oak, and no piece fits under another. A ring is of the same kind on its piece as on
   the whole oak.
10. **With `--rings N`, every beam that I cut out has exactly N rings.**
11. **A run never removes or replaces anything that isn't a puzzle's page.**
12. **A puzzle that I've printed can always be made again.** Its number and its oak's year give the
    same answers and the same sheets of strips, whatever changes in the program.

## Other rules
- An alignment meets the minimum overlap if the strips share at least that many rings, and every shared
  ring matches. Two rings match if they're of the same kind.
- A ring is judged against the widest ring on its own strip: wide from four fifths of it, narrow up to
  two fifths, and middling in between.
- A plan may span under two centuries, for a short lesson. The defaults always span two or more.
- A beam has 44 to 54 rings, or exactly those of `--rings`, and so has the oak without `--oak`. Each
  ring is in a 4.5 mm slot, and they're numbered back from the bark, from 0.
- Every beam still has its bark, so its last ring is its felling year. Its building dates from that year.
- Neighbours in the chain overlap by the minimum, or by up to 7 rings more. It's picked at random for
  each join, so that counting can't find them.
- A beam fits under only one strip, so two that aren't neighbours share fewer rings than the minimum.
  To keep that so when `--rings` is less than 15 above `--overlap`, the extra overlap is at most half
  of (rings − overlap − 1). With 25 rings and an overlap of 20, neighbours share 20 to 22.
- The sheets have the living tree or its pieces first, and then the beams in the order of their letters.
  Every strip is whole on one sheet.
- An ancient oak is cut into the fewest pieces of at most 50 rings. Their lengths differ by one at most,
  longer ones first. Piece 1 has the bark, and only the last says "OLDEST RING".
- Each piece says which it is, and the year of the oak's ring 0, but no other year. Ring numbers run on
  from piece to piece, and those with three digits are set narrower, to stay inside their slots.
- Where two pieces meet, the older is cut at a slot's edge. The younger has a grey tab on its left,
  which goes under the older and names it.
- No words collide or leave their strip. Without `--rings`, a short piece's top line is set smaller if
  it needs to be. With it, any strip that's too short for one line has the puzzle's number above its
  title, in type of at least 2.5 mm. The year or its blank keeps its size, with nothing above the blank.
- With `--rings N`, the puzzle's number ends in `-r` and N, after any ancient oak's rings.
- The key marks every fifth year if it draws fewer than 50.
- The worksheet's step 3 ends "Count them: a match of fewer than N rings can be luck.", where N is the
  puzzle's minimum overlap.
- With an ancient oak, the worksheet has the children tape it first and start at its oldest end. It
  asks how many years before the oak's ring 0 the last building went up, and the key answers.
- The key draws only an ancient oak's oldest piece, ending in a break, and says how many rings follow,
  and up to which year. Its sums use the ring numbers on the pieces.
- Every seed gives a puzzle with any allowed options, and names the same town with all of them.
- A short chain's key is drawn narrower where it has to be, so that each tree has 81 mm beside it for
  its labels. They keep their size.
- No more than three years in a row have the same weather.
- No two trees in a puzzle grow at the same rate, and the fastest is nearly twice the slowest.
- With three beams or more, their letters never run along the chain in either direction.
- The children's bars are one colour for each tree. Only the key colours rings by their kind.
- `--year` only moves the dates, and `--paper` only changes the margins. The rings stay the same.
- Saving looks at all six names, and then removes every page of an earlier puzzle before it writes one.
  Two runs into one folder take turns. A run that's cut short may leave pages missing, but never a
  mixture of two puzzles.
- A file that can't be read stops the run like one that isn't a page. The message names just the first
  that's in the way: worksheet.svg, key.svg, and then the sheets in order.
- If another program takes a name that the puzzle needs during a run, its file stays, and the run stops
  there with 1.
