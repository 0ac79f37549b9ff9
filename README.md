# Date the Buried Timbers

This program makes tree-ring puzzles for an archaeology workshop. Children cut out paper strips from a
living oak and some buried beams, slide them together by their wide and narrow rings, and work out
when a lost town was built.

## Make a puzzle

In this folder, build the program with Stet, and then run it:

    stet build
    tmp/main puzzle --seed 1 --year 2026

It saves four pages in a folder called `puzzle`, and prints:

    Saved Ravengate, puzzle no. 1-6-10: worksheet.svg, strips-1.svg, strips-2.svg, key.svg

Open each page in a browser to print it.

| Page | Print it for | What's on it |
|-|-|-|
| worksheet.svg | the children | It has the story, the instructions, an example and a table for answers. |
| strips-1.svg, strips-2.svg | the children | These have the strips to cut out, five to a sheet. Print every sheet at the same scale. |
| key.svg | the teacher | It shows the whole chain, each felling year, and the options that make this puzzle again. |

The children need scissors and tape. Their finished chain of six beams is about a metre long, and spans
at least two centuries.

Nothing is printed within 10 mm of the paper's edge, so long as the font is Helvetica, Arial,
Liberation Sans or DejaVu Sans. The pages ask for Helvetica or Arial, and a computer that has neither
picks a font of its own. That may be wider, so look at the print preview.

## Variations

Leave out `--seed` to get a new puzzle each time. The word after `tmp/main` is the folder to save in.

    tmp/main desk --rings 25
    tmp/main ancient --oak 300
    tmp/main harder --beams 9 --overlap 8 --paper letter

- **`--rings 25` fits on a child's desk.** Each strip is 13 cm long, and the chain is about half a metre
  or less. But with that option alone, the "lost" town's last building is only 8 to 15 years old.
  Adding `--oak 300` makes it centuries old, but the taped oak is then about 1.4 m long.
- **`--oak 300` gives an ancient oak,** and the town's last building is then 283 to 290 years old. The
  oak comes in pieces of at most 50 rings, which the children first tape together by their tabs. The
  key draws only its oldest piece.
- **More beams and a smaller overlap make it harder.** The largest puzzle has four sheets of strips.

| Option | Default | Meaning |
|-|-|-|
| `--seed N` | random | which puzzle to make |
| `--beams N` | 6 | how many beams to date, from 2 to 12 |
| `--overlap N` | 10 | the fewest rings that two strips share in a match, from 8 to 20 |
| `--oak N` | a young oak, on one strip | how many rings an ancient living oak has, from 100 to 400 |
| `--rings N` | 44 to 54, varied | how many rings each beam and a young oak have, from 25 to 54 |
| `--year N` | last year | when the living oak's newest ring grew, from 1000 to 9999 |
| `--paper NAME` | a4 | a4 or letter |

## Make the same puzzle again

Every page and strip has its puzzle's number, so that two sets can be sorted out. No. 7-9-8 was made
with `--seed 7 --beams 9 --overlap 8`, and no. 7-9-8-300 with `--oak 300` as well. `--rings 25` adds a
last part, as in no. 7-9-8-r25 or no. 7-9-8-300-r25.

**You also need `--year`, with the year that's printed on the living oak.** The number leaves it out,
and the default changes every January. If the strips are no. 7-6-10, and the oak says "Ring 0 grew in
2025", this makes their key again, with a town that began in 1800:

    tmp/main again --seed 7 --beams 6 --overlap 10 --year 2025

## What happens to the folder

A new puzzle replaces an earlier one's pages without asking. They can have six names: worksheet.svg,
key.svg, and strips-1.svg to strips-4.svg. A file counts as a page if it's an ordinary file that contains
`, puzzle no. ` and then three numbers joined by hyphens. **A page that you've edited is still replaced
if it keeps its number,** so save your copy under another name.

Anything else under one of the six names, even an empty file, a link or a folder, stops the run with
nothing changed, whether or not the new puzzle needs that name. Move it, or choose another folder.

The program exits with 2 for a wrong option, and with 1 if it can't save the puzzle. If it can't write
its standard output, the pages are still saved, and it exits with 101, or with 141 for a closed pipe.

## What you can rely on

Nothing has been tried on real paper, or with children.

### Checked on every run

No puzzle is drawn until its rings pass a check, which is proved to pass them just when these three
rules hold (src/chain.stet). The first two cover an ancient oak both taped and in loose pieces.

- **A wrong place looks wrong.** If two strips are wrongly laid together, with at least the minimum
  overlap, three or more rings differ, and a wide ring meets a narrow one. A shorter wrong overlap may
  match perfectly, so the worksheet tells the children to count.
- **The right place fits.** Rings of the same year are of the same kind on every strip. A ring is wide
  from four fifths of the widest on its strip, narrow up to two fifths, and middling in between.
- **The beams form one chain,** back in time from the living oak. Neighbours share at least the minimum
  overlap, and any other two trees share less.

### Proved

These hold for the puzzle that the program works out. Reading your options and drawing the pages are
only tested, and no proof says that a run finishes or can't crash.

- **A careful child gets the right years,** in any order, if they only join strips that share the
  minimum overlap with no wide ring against a narrow one (src/solving.stet). The sum that the worksheet
  teaches gives each felling year (src/chain.stet).
- **The puzzle is the one that you asked for,** with those beams, rings, overlap and year. Each tree is
  given its own rate of growth. With three beams or more, their letters don't run along the chain in
  either direction (src/forest.stet, src/puzzle.stet).
- **No ring is lost or doubled** when an ancient oak is cut into pieces, and every piece and beam gets
  a strip with its own rings (src/pieces.stet, src/sheets.stet).
- **There's room** for five strips on a sheet, and for the key's labels (src/sheets.stet, src/key.stet).
  That the words fit in that room is only tested.
- **A run never writes over a file,** and only removes an ordinary file in which it found a puzzle's
  number (src/main.stet). Recognising a number is only tested. If another program changes a page
  between that look and its removal, the change is lost. Saving also clears away the hidden, half-saved
  copy of a page that a killed run may have left.

### Only tested

- **Every seed gives a puzzle within a few seconds.** The search starts again as often as it has to.
  Two seeds that are known to be hard take up to a second, and 60,000 other runs each took less.
- **The rings are easy to read.** Wet years give wide rings, overlaps vary, the trees' rates show, and
  no ring is a close call between two kinds. But with the very shortest chains, a few seeds in a
  billion give no wet year at all, and then the narrow and middling rings are hard to tell apart.
- **The pages show the puzzle truly.** The tests read back every bar, number and tab, the worksheet's
  example and the key. test/solve.py solves hundreds of puzzles from their pages alone, and compares
  its answers with their keys.
- **The children's pages give no clue** to a beam's years or its place in the chain.
- **Every strip is whole on its sheet, and no words collide, leave their strip or reach the margins.**
  For the side margins, the tests add up each letter's width in DejaVu Sans and in Liberation Sans, which
  stands in for Helvetica and Arial. Elsewhere they only estimate how wide words are.
- **A puzzle's number and its oak's year make the same pages again,** and puzzles with different rings
  have different numbers. test/run.sh pins five puzzles, to notice if a later change alters them.
- **Saving is safe.** It stops at anything that isn't a page, and keeps a file that you save under a
  free name during a run. A crash, a failing disk or a second run may leave pages missing, but never a
  torn page or a mixture of two puzzles.

## For programmers

Run `stet prove` for the proofs, and `stet test --scripts` for the tests. `stet prove --list-claims`
gives the exact words of all that's proved, and NOTES.md has the rules that a change has to keep.
