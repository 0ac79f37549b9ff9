# Notes

## Open questions about the spec
- **Should a puzzle with no wet year be refused?** With the very shortest chains, a few seeds in a
  billion give one, such as `--seed 170879486 --beams 2 --overlap 20 --rings 25`. It keeps every rule
  below, but its narrow and middling rings are hard to tell apart. It's allowed for now, since refusing
  it would change that puzzle's rings, against rule 11.

## Rules that must always hold
1. **A beam fits in only one place.** Wherever else I lay it, with at least the stated overlap, I can
   see that it's wrong: a wide ring meets a narrow one. That goes for another beam, the whole oak and
   a loose piece of it, and no piece fits under another. Two trees that aren't neighbours in the chain
   share fewer rings than the stated overlap.
2. **The right place really fits.** Rings that grew in the same year are of the same kind on every
   strip, whether the oak is loose or taped.
3. **I can date every beam.** Each is joined to the living tree, directly or through other beams, by
   overlaps of at least the stated minimum.
4. **If I follow the instructions, I get the years in the key.** One ring is one year, with none
   skipped or doubled.
5. **The strips line up.** Every ring on every strip has a 4.5 mm slot, and its bar shows its width.
6. **The children's pages don't give the answer away.** Only the living tree has years on it.
7. **I can tell which puzzle a piece is from.** Every page and strip has its puzzle's number, and
   puzzles with different rings have different numbers.
8. **Taped by their tabs, an ancient oak's pieces are one unbroken oak.** No year is lost or doubled,
   and the slots stay equal across every join.
9. **Every beam that I cut out has the rings that I asked for:** exactly those of `--rings`, or else
   44 to 54. So has the oak, without `--oak`.
10. **A run never removes or replaces anything that isn't a puzzle's page.**
11. **A puzzle that I've printed can always be made again.** Its number and its oak's year give the
    same answers and the same sheets of strips, whatever changes in the program.

## Other rules
The chain:
- An alignment meets the minimum overlap if the strips share at least that many rings, and every shared
  ring is of the same kind on both.
- Every beam still has its bark, so its last ring is its felling year. Its building dates from that year.
- Each join's overlap is picked at random, from the minimum to 7 rings more, so that counting can't
  find it. To keep rule 1 when `--rings` is less than 15 above `--overlap`, the extra is at most half
  of (rings − overlap − 1). With 25 rings and an overlap of 20, neighbours share 20 to 22.
- No more than three years in a row have the same weather.
- The fastest tree grows nearly twice as fast as the slowest.
- A seed names the same town with any options. `--year` only moves the dates, and `--paper` only
  changes the margins.

The children's pages:
- The sheets have the oak or its pieces first, and then the beams in the order of their letters.
- Rings are numbered back from the bark, from 0. The numbers run on from piece to piece of an ancient
  oak, and those with three digits are set narrower, to stay inside their slots.
- A tree's bars are all one colour. Only the key colours rings by their kind.
- Each piece of an oak says which it is, and the year of the oak's ring 0, but no other year. Piece 1
  has the bark, and only the last says "OLDEST RING". The pieces are as few as can be, and their
  lengths differ by one ring at most, longer ones first.
- Where two pieces meet, the older is cut at a slot's edge. The younger has a grey tab on its left,
  which goes under the older and names it.
- Without `--rings`, a short piece's top line is set smaller if it needs to be. With it, any strip
  that's too short for one line has the puzzle's number above its title, in type of at least 2.5 mm.
  The year or its blank is then at full size, with 20 by 5 mm clear to write in.
- The worksheet's step 3 ends "Count them: a match of fewer than N rings can be luck.", where N is the
  puzzle's minimum overlap.
- With an ancient oak, the worksheet has the children tape it first and start at its oldest end. It
  asks how many years before the oak's ring 0 the last building went up, and the key answers.

The key:
- It marks every fifth year if it draws fewer than 50.
- An ancient oak's oldest piece ends in a break, and the key says how many rings follow, and up to
  which year. Its sums use the ring numbers on the pieces.
- A short chain is drawn narrower where it has to be, so that each tree has 81 mm beside it for its
  labels, which are at full size.

Saving:
- It looks at all six names, and then removes every page of an earlier puzzle before it writes one.
  Two runs into one folder take turns.
- A file that can't be read stops the run like one that isn't a page. The message names just the first
  that's in the way: worksheet.svg, key.svg, and then the sheets in order.
- If another program takes a name that the puzzle needs during a run, its file stays, and the run stops
  there with 1.
