# Reviews

## 2027-01-08, at 97ec9dc

**No bug found.**

What I tried, on the built program:
- Solved 23,500 random puzzles from their SVG files, with every option at its edges. Each beam was
  slid along the whole chain taped so far, and only a wide ring against a narrow one ruled a place
  out. There was always exactly one join, at the key's year. Beams had the rings that were asked for.
- Ran about 750,000 more, looking for a panic, a slow run or a search that gives up. Nothing
  panicked, and the slowest of the 92,000 that I timed took 1 s. Two gave up (see below).
- Measured 984 pages in Chromium, with the shortest strips and 19-digit seeds. In Liberation Sans,
  no words meet each other, a bar or the side margins. Each kind of page prints to one PDF page, of
  the right size, on A4 and on letter.
- Gave it wrong, repeated and oddly written options, and odd folder names. Saved through a link,
  over links and a pipe, and with a folder in a page's place. No file but its own pages changed.
- Ran six at once into one folder, killed 400 runs at random times, and made a write fail. The
  folder never held a torn page, or pages of two puzzles.

### For the owner to decide
1. **The search sometimes gives up on allowed options.** README.md names this gap, but it had not
   been seen. These two exit with 1, and say "found no fair puzzle for seed …, so try another":

       tmp/main puzzle --seed 67174 --beams 12 --overlap 8 --rings 54
       tmp/main puzzle --seed 498567 --beams 12 --overlap 8 --rings 25

   Both seeds work without `--rings`, so those towns can't be had at that length. The folder keeps
   its earlier puzzle. It was 2 in about 160,000 runs with 12 beams, an overlap of 8 and `--rings`.
   It never happened in 130,000 such runs without `--rings`, in 198,000 with the defaults or in
   266,000 with just `--rings 25`. Should every seed give a puzzle?
2. **A wrong join can match perfectly if it's one ring short of the minimum.** SPEC.md allows it, but
   a child who miscounts by one sees nothing wrong. With `--seed 1 --beams 12 --overlap 8`, beam C's
   newest 7 rings match beam E's oldest 7, though C was felled 298 years after E. Of seeds 1 to 300,
   51 have such a join with those options, one with just `--rings 25`, and none with the defaults.
   Is that acceptable in the hardest puzzles?
3. **In a wider font, a two-beam key can reach into the margin.** With `--seed 898160 --beams 2
   --overlap 17 --oak 150 --year 2026 --paper letter`, and DejaVu Sans forced in place of Helvetica
   or Arial, beam B's label comes within 7.5 mm of the paper's edge. NOTES.md promises 10 mm, and a
   printer with wide margins could clip it. Do computers without those fonts matter?

## 2027-01-08, at 893fcb0

**No bug found.** This second review looked where the one above didn't.

What I tried, on the built program:
- Built it as it was before `--rings` (32ef6b9) and before `--oak` (660fd60). 2,000 random puzzles
  without `--rings` were byte for byte as in the first, and the 954 without `--oak` as in the second.
- Made 1,000 random puzzles again from the options on their keys, and got the same files. `--year`
  only moved their dates, `--paper` changed nothing inside the margins, and each seed kept its town.
- Solved 1,382 puzzles with test/solve.py's checks, but judging rings by NOTES.md's fractions: every
  pair of `--rings` and `--overlap`, with and without `--oak 101`, and every `--oak` with the shortest
  and the longest beams. The keys' sums, summaries and year lines were right, and no strip had four
  rings of one kind in a row.
- Looked for a way to guess, in 3,000 seeds each of the defaults, `--rings 25` and `--rings 25
  --overlap 20`. The first beam's letter, the overlaps and the tallest beam's place were evenly spread.
- Looked at the pages of the smallest, the largest and the most tightly packed puzzles in Chromium.
- Saved one puzzle inside another's folder, over a hard-linked backup, beside files named almost like
  its pages, and into a folder that another program had locked, or renamed during the wait. Nothing
  was mixed or lost. The time zone, the locale and the number of cores changed no page.
- Ran it with standard output full or closed. It saves the puzzle, and then exits with 101, which
  README.md doesn't list. That's like a closed pipe, so I didn't count it.

### For the owner to decide
1. **One puzzle number can have two sets of answers.** The number leaves out the year, and the
   default year changes every January. Both of these are "Ravendale, puzzle no. 7-6-10":

       tmp/main december --seed 7 --year 2025    # the default during 2026
       tmp/main january --seed 7                 # run in 2027

   The first key has the town begin in 1800, and the second in 1801. So a teacher who keeps the strips,
   loses the key and makes it again from their number gets every felling year wrong by one. On the
   children's pages, only the oak's "Ring 0 grew in" differs. NOTES.md allows it, since the rings are
   the same. Should README.md, where it turns a number back into options, say to add the oak's `--year`?
2. **A key.svg or worksheet.svg that isn't a puzzle's is replaced too.** In a folder with my own
   drawings under those names, `tmp/main FOLDER --seed 1` replaced both without a warning, and exited
   with 0. NOTES.md says that it will, but the owner agreed only to replacing "an earlier puzzle", and
   that's all that `--help` and README.md mention. Another lesson could well have a worksheet.svg.
   Should it refuse to replace a file that it didn't make?
