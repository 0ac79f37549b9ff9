# Reviews

## 2027-01-08, at 97ec9dc

**No bug found.**

What I tried, on the built program:
- Solved 23,500 random puzzles from their SVG files, with every option at its edges. Each beam was
  slid along the whole chain taped so far, and only a wide ring against a narrow one ruled a place
  out. There was always exactly one join, at the key's year. Beams had the rings that were asked for.
- Ran about 750,000 more, looking for a panic, a slow run or a search that gives up. Nothing
  panicked, and the slowest of the 92,000 that I timed took 1 s. Two gave up (see below).
- Measured 984 pages in Chromium, with the shortest strips and 19-digit seeds. In Liberation Sans,
  no words meet each other, a bar or the side margins. Each kind of page prints to one PDF page, of
  the right size, on A4 and on letter.
- Gave it wrong, repeated and oddly written options, and odd folder names. Saved through a link,
  over links and a pipe, and with a folder in a page's place. No file but its own pages changed.
- Ran six at once into one folder, killed 400 runs at random times, and made a write fail. The
  folder never held a torn page, or pages of two puzzles.

### For the owner to decide
1. **The search sometimes gives up on allowed options.** README.md names this gap, but it had not
   been seen. These two exit with 1, and say "found no fair puzzle for seed …, so try another":

       tmp/main puzzle --seed 67174 --beams 12 --overlap 8 --rings 54
       tmp/main puzzle --seed 498567 --beams 12 --overlap 8 --rings 25

   Both seeds work without `--rings`, so those towns can't be had at that length. The folder keeps
   its earlier puzzle. It was 2 in about 160,000 runs with 12 beams, an overlap of 8 and `--rings`.
   It never happened in 130,000 such runs without `--rings`, in 198,000 with the defaults or in
   266,000 with just `--rings 25`. Should every seed give a puzzle?
2. **A wrong join can match perfectly if it's one ring short of the minimum.** SPEC.md allows it, but
   a child who miscounts by one sees nothing wrong. With `--seed 1 --beams 12 --overlap 8`, beam C's
   newest 7 rings match beam E's oldest 7, though C was felled 298 years after E. Of seeds 1 to 300,
   51 have such a join with those options, one with just `--rings 25`, and none with the defaults.
   Is that acceptable in the hardest puzzles?
3. **In a wider font, a two-beam key can reach into the margin.** With `--seed 898160 --beams 2
   --overlap 17 --oak 150 --year 2026 --paper letter`, and DejaVu Sans forced in place of Helvetica
   or Arial, beam B's label comes within 7.5 mm of the paper's edge. NOTES.md promises 10 mm, and a
   printer with wide margins could clip it. Do computers without those fonts matter?
