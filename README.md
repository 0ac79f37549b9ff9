# Date the Buried Timbers

Makes tree-ring puzzles for an archaeology workshop. Children cut out paper strips from a living oak
and some buried beams, slide them together by their wide and narrow rings, and date a lost town.

    stet build
    tmp/main puzzle --oak 300
    tmp/main shorter
    tmp/main desk --rings 25
    tmp/main harder --seed 7 --beams 9 --overlap 8 --year 2026 --paper letter

With `--oak 300`, the living oak reaches back three centuries, and the town's last building is 283 to
290 years old. The oak comes in pieces of at most 50 rings, which the children first tape together by
their tabs. Those six make a strip about 1.4 m long.

With `--rings 25`, the oak and every beam have 25 rings, on strips 13 cm long. Six beams then make a
chain of about half a metre or less, which fits on a child's desk.

The folder gets these pages, in place of any earlier puzzle's. Open them in a browser to print them.

| File | For | What's on it |
|-|-|-|
| worksheet.svg | the children | the story, instructions, an example and a table for answers |
| strips-1.svg, … | the children | the strips to cut out, five to a sheet, on up to four sheets. Print them all at the same scale |
| key.svg | the teacher | the whole chain, each felling year, and the options that make this puzzle again. Of an ancient oak, it draws only the oldest piece |

Under those six names, it only replaces or removes a puzzle's page, and does so without asking. A page
is an ordinary file that contains `, puzzle no. ` and then three numbers joined by hyphens. Anything
else under one of the names, even an empty file, a link or a folder, stops the run with nothing
changed, whether or not the new puzzle needs that name. Move it, or choose another folder. **A page
that you've edited is still replaced if it keeps its number,** so save your copy under another name.

Nothing on any page is within 10 mm of the paper's edge. That promise covers Helvetica, Arial,
Liberation Sans and DejaVu Sans. The pages ask for Helvetica or Arial, and a computer that has neither
picks a font of its own. Any other may be wider, so look at the print preview.

| Option | Default | Meaning |
|-|-|-|
| `--seed N` | random | which puzzle to make |
| `--beams N` | 6 | how many beams to date, from 2 to 12. Six make a chain about a metre long |
| `--overlap N` | 10 | the fewest rings that two strips share in a match, from 8 to 20 |
| `--oak N` | a young oak | how many rings an ancient living oak has, from 100 to 400. Without it, the oak is one strip |
| `--rings N` | 44 to 54, varied | how many rings every beam has, from 25 to 54. The living oak has as many, unless `--oak` is given |
| `--year N` | last year | when the living oak's newest ring grew, from 1000 to 9999 |
| `--paper NAME` | a4 | a4 or letter |

Every page and strip has the puzzle's number, so that two sets can be sorted out. No. 7-9-8 was made
with `--seed 7 --beams 9 --overlap 8`, and no. 7-9-8-300 with `--oak 300` as well. `--rings 25` adds a
last part, as in no. 7-9-8-r25 or no. 7-9-8-300-r25.

**Making a puzzle again also needs `--year`, with the year that's printed on the living oak.** The
number leaves it out, and the default changes every January. If the strips are no. 7-6-10, and the oak
says "Ring 0 grew in 2025", this makes their key again, with a town that began in 1800:

    tmp/main again --seed 7 --beams 6 --overlap 10 --year 2025

It exits with 2 for a wrong option, and with 1 if it can't save the puzzle.

## How sure it is

**Checked on every run.** The program invents the weather, tests every alignment of every two strips,
and replaces the years that mislead. It draws nothing until the chain passes a final check, and starts
again with new weather as often as that takes, so it never gives up on a seed. That check is proved to
pass a chain if, and only if, these three rules hold (src/chain.stet). In the first two, an ancient
oak counts both as one taped strip and as its loose pieces.
- Wherever two strips are wrongly laid together, with at least the minimum overlap, three or more
  rings differ, and a wide ring meets a narrow one. A shorter wrong overlap may match perfectly, so the
  worksheet tells the children to count.
- Rings of the same year are of the same kind on every strip: wide, middling or narrow.
- The beams form one chain, back from the living oak, each ending in an earlier year than the tree
  before it. Neighbours share at least the minimum overlap, and any other two trees share less.

**Proved,** for every puzzle that's made. Reading the options and what's drawn on the pages are only
tested, and no proof says that a run finishes or can't panic.
- A run never writes over a file. It only removes one after seeing that it's an ordinary file, and
  finding a puzzle's number in it (src/main.stet). Recognising a number is only tested. If another
  program changes a page between that look and its removal, the change is lost. Saving also clears
  away the hidden, half-saved copy of a page that a killed run may have left.
- A ring is wide if it's at least four fifths of the widest on its strip, narrow if it's at most two
  fifths, and otherwise middling (src/strips.stet).
- Take a child who only joins two strips if they share the minimum overlap, with no wide ring against
  a narrow one. That child (src/solving.stet):
  - gives every beam its true years, starting from the living oak and going on in any order
  - can only join a beam to its neighbours in the chain, so it fits under just one younger tree
  - can't put a beam at the wrong years under a loose piece of oak, or fit one piece under another.
- The worksheet's sum is right: the year of the upper strip's ring 0, less the number of the ring
  above a beam's ring 0, is that beam's felling year (src/chain.stet).
- End to end, an ancient oak's pieces have each of its rings once, in its own year and of the same
  kind as on the whole oak. They're as few as can be, with at most 50 rings each. Their lengths differ
  by one at most, longer ones first (src/pieces.stet, src/solving.stet).
- The puzzle has the number of beams, the minimum overlap and the year that were asked for. An ancient
  oak has exactly the rings of `--oak`. Any other tree has exactly those of `--rings`, or without it
  44 to 54. Neighbours overlap by at most 7 more than the minimum (src/forest.stet).
- No two trees are given the same rate of growth (src/forest.stet).
- Each buried tree is exactly one beam. With three or more, their letters don't run along the chain
  in either direction (src/puzzle.stet).
- The strips to be drawn are the oak or its pieces in order, and then the beams by letter, each with
  its own rings. The oak's ring numbers start at 0 and run on from piece to piece (src/sheets.stet).
- Either paper has room for five of the longest strips, inside 10 mm margins (src/sheets.stet,
  src/page.stet).
- The key's timeline leaves 81 mm for labels beside each tree (src/key.stet). That they're put there,
  and fit, is only tested.

**Only tested:**
- That the search ends, and within a few seconds, even for two seeds whose first weather is a dead end.
  Those take up to a second. Of 60,000 other runs, half with 12 beams and an overlap of 8, every one
  gave its puzzle in less.
- That the default puzzle spans two centuries.
- That overlaps vary, that the finished strips show their different rates, that wet years give wide
  rings, that no ring is a close call between two kinds, and that no weather lasts over three years.
- Everything on the pages. The tests read each SVG back as marks on paper (src/printed.tests):
  - Each bar is as tall as its ring calls for, in its own slot and over its own number. Every strip
    is whole on its sheet, and no bar or word is painted over.
  - Taped by their tabs, the pieces are one oak, with equal slots across every join. No words collide
    or leave a piece, even the shortest with the longest seed.
  - With `--rings`, each beam is printed with that many bars. At every length, a strip's title, number
    and year are clear of each other and of the bars, and the blank has 20 by 5 mm to write in.
  - The children's pages have no beam's years, and no clue to the chain in their order, words or
    colours. Sorting three beams by building, length or tallest bar is no better than a guess.
  - Nothing is in the margins, in any of the four fonts. Every page and strip has its puzzle's number,
    and puzzles with different rings have different numbers.
  - The worksheet's example fits in only one place, and comes out right by its own instructions. Its
    step about matching warns that fewer rings than the puzzle's minimum can match by luck.
  - The key's legend, shading and year lines agree with its bars.
- For each number of beams and each overlap, with and without an ancient oak, and for each value of
  `--rings`, test/solve.py solves a puzzle from its SVG files alone, and compares its answers with the
  key. It also checks that no beam fits in a wrong place on an oak that's only partly taped.
- That a puzzle's number and its oak's year make the same pages again. test/remake.sh runs the example.
- That a puzzle's strips and answers stay as they were. test/run.sh pins three puzzles.
- That anything but a page under one of the six names stops the run with nothing changed, and that a
  file which is saved under a free name during a run is kept.
- That saving leaves whole pages from one puzzle, despite a crash, a failing disk or a second run.

For the side margins, the tests add up each letter's width in DejaVu Sans and in Liberation Sans, which
is made to have the widths of Helvetica and Arial. Elsewhere they only estimate how wide words are.
Nothing has been tried on real paper, or with children.
