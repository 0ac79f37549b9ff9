// The command: invents a puzzle, and saves its pages in a folder.
import cli
import io
import time
import ./forest {
  BeamCount, BeamRings, MinOverlap, OakRings, Plan, SampleYear, max_beams, max_oak_rings,
}
import ./key
import ./page { Paper }
import ./pieces { piece_count }
import ./puzzle { Puzzle, Seed }
import ./sheets
import ./solving
import ./worksheet

// Makes a tree-ring dating puzzle, and saves it in FOLDER as SVG pages to print.
// For a chain that fits on a desk, try: timbers desk --rings 25
data Options {
  folder: cli.File,          // where to save the pages, in place of any earlier puzzle's
  seed: Seed?,               // which puzzle to make (default: a random one)
  beams: BeamCount = 6,      // how many beams to date
  overlap: MinOverlap = 10,  // the fewest rings that two strips share in a match
  oak: OakRings?,            // how many rings an ancient living oak has (default: a young oak)
  rings: BeamRings?,         // how many rings each beam and a young oak have (default: varied)
  year: SampleYear?,         // the year of the living tree's newest ring (default: last year)
  paper: Paper = :a4,        // the size of the pages
}

Options is cli.Cli { folder as "FOLDER", paper as "--paper" }

// A random puzzle's number is short enough to type again.
const random_seeds = 1_000_000

data Page { name: Text, svg: Text }

const worksheet_name = "worksheet.svg"
const key_name = "key.svg"
const max_sheets = sheets.sheet_count(piece_count(max_oak_rings) + max_beams)

fn sheet_name(number: Int) -> Text { "strips-{number}.svg" }

fn pages_of(puzzle: Puzzle, plan: Plan, paper: Paper) -> List<Page> {
  var pages: List<Page> = [Page { name: worksheet_name, svg: worksheet.draw(puzzle, paper) }]
  for index, svg in sheets.draw(puzzle, paper) {
    pages.push(Page { name: sheet_name(index + 1), svg })
  }

  oak = if plan.oak_rings is some(rings) { " --oak {rings}" } else { "" }
  length = if plan.beam_rings is some(rings) { " --rings {rings}" } else { "" }
  remake = "--seed {puzzle.seed} --beams {plan.beams} --overlap {plan.min_overlap}{oak}{length} --year {plan.sample_year}"
  pages.push(Page { name: key_name, svg: key.draw(puzzle, paper, remake) })
  pages
}

// Nothing is ever written over, so a file can only be lost by being removed. That's only done to
// an ordinary file, after looking inside it.
claim never uses files except [files.read, io.make_folders, io.lock, io.remove, io.sync_parent, io.save_new]
claim before io.remove(removed, _) {
  (any io.stat_no_follow(path) returned some(stat) { path == removed and stat.kind == :file })
    and io.read(removed) returned _
}

// An earlier puzzle's pages go first, so that even a run that's cut short never leaves a mixture.
fn save(folder: Path, pages: [Page]) {
  io.make_folders(folder)
  _lock = io.lock("{folder}/")  // Two runs at once would mix their pages.
  for name in [worksheet_name, key_name] { io.remove("{folder}/{name}") }
  for number in 1..=max_sheets { io.remove("{folder}/{sheet_name(number)}") }
  for page in pages { io.save("{folder}/{page.name}", page.svg) }
}

// This year's ring may not have grown yet.
fn last_year() -> SampleYear? { SampleYear.of(time.date(Clock.now()).year - 1) }

fn main() -> u8 {
  options = cli.read<Options>("timbers") catch e { return cli.report(e) }
  sample_year = options.year
    else last_year()
    else return io.report(2, "timbers: the clock's year is out of range, so give one with --year")

  seed = options.seed else Random.below(random_seeds)
  plan = Plan {
    beams: options.beams,
    min_overlap: options.overlap,
    sample_year,
    oak_rings: options.oak,
    beam_rings: options.rings,
  }

  puzzle = Puzzle.invent(seed, plan)
    else return io.report(1, "timbers: found no fair puzzle for seed {seed}, so try another")

  pages = pages_of(puzzle, plan, options.paper)
  save(options.folder.path(), pages) catch e { return io.report(1, "timbers: {e}") }
  Console.print("Saved {puzzle.label()}: {pages.map(page => page.name).join(", ")}")
  0
}
