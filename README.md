# Date the Buried Timbers

Makes tree-ring puzzles for an archaeology workshop. Children cut out paper strips from a living oak
and some buried beams, slide them together by their wide and narrow rings, and date a lost town.

    stet build
    tmp/main puzzle
    tmp/main harder --seed 7 --beams 9 --overlap 8 --year 2026 --paper letter

The folder gets these pages, in place of any earlier puzzle's. Open them in a browser to print them.

| File | For | What's on it |
|-|-|-|
| worksheet.svg | the children | the story, instructions, an example and a table for answers |
| strips-1.svg, … | the children | the strips to cut out, five to a sheet. Print them all at the same scale |
| key.svg | the teacher | the whole chain, each felling year, and the options that make this puzzle again |

| Option | Default | Meaning |
|-|-|-|
| `--seed N` | random | the puzzle's number |
| `--beams N` | 6 | how many beams to date, from 2 to 12. Six make a chain about a metre long |
| `--overlap N` | 10 | the fewest rings that two strips share in a match, from 8 to 20 |
| `--year N` | last year | when the living oak's newest ring grew, from 1000 to 9999 |
| `--paper NAME` | a4 | a4 or letter |

It exits with 2 for a wrong option, and with 1 if it can't make or save the puzzle.

## How sure it is

**Checked on every run.** The program invents the weather, tests every alignment of every two strips,
and replaces the years that mislead. It draws nothing until the result passes a final check, and it's
proved that any puzzle which passes has these properties (src/chain.stet):
- Every wrong alignment that's as long as the minimum overlap sets a wide ring against a narrow one.
- Rings of the same year are of the same kind on every strip: wide, middling or narrow.
- Each beam overlaps the next younger tree by at least the minimum, back to the living oak.

**Proved** from those:
- A child who starts from the living oak, and only makes joins that are long enough and have no wide
  ring against a narrow one, puts every beam at its true years, in whatever order (src/solving.stet).
- The number of the ring above a beam's bark, taken from the year of the next younger tree's ring 0,
  is the beam's felling year.

**Only tested:**
- That the search finds a puzzle, and that wrong alignments also differ in at least three rings.
- Everything about the pages: equal slots, the bars' heights, the years on the key, and that the
  children's pages don't give the answer away. For each number of beams and each overlap,
  test/solve.py solves a puzzle from its SVG files alone, and compares its answers with the key.
