// The command: invents a puzzle, and saves its pages in a folder.
import cli
import io
import time
import ./forest {
  BeamCount, BeamRings, MinOverlap, OakRings, Plan, SampleYear, max_beams, max_oak_rings,
}
import ./key
import ./page { Paper }
import ./pieces { piece_count }
import ./puzzle { Puzzle, Seed, has_puzzle_number }
import ./sheets
import ./solving
import ./worksheet

// Makes a tree-ring dating puzzle, and saves it in FOLDER as SVG pages to print.
// For a chain that fits on a desk, try: timbers desk --rings 25
// Making a puzzle again from its number also needs --year, with the year printed on the living oak.
data Options {
  folder: cli.File,          // where to save the pages, in place of any earlier puzzle's
  seed: Seed?,               // which puzzle to make (default: a random one)
  beams: BeamCount = 6,      // how many beams to date
  overlap: MinOverlap = 10,  // the fewest rings that two strips share in a match
  oak: OakRings?,            // how many rings an ancient living oak has (default: a young oak)
  rings: BeamRings?,         // how many rings each beam and a young oak have (default: varied)
  year: SampleYear?,         // the year of the living tree's newest ring (default: last year)
  paper: Paper = :a4,        // the size of the pages
}

Options is cli.Cli { folder as "FOLDER", paper as "--paper" }

// A random puzzle's number is short enough to type again.
const random_seeds = 1_000_000

pub data Page { name: Text, svg: Text }

const worksheet_name = "worksheet.svg"
const key_name = "key.svg"
const max_sheets = sheets.sheet_count(piece_count(max_oak_rings) + max_beams)

fn sheet_name(number: Int) -> Text { "strips-{number}.svg" }

pub fn pages_of(puzzle: Puzzle, paper: Paper) -> List<Page> {
  var pages: List<Page> = [Page { name: worksheet_name, svg: worksheet.draw(puzzle, paper) }]
  for index, svg in sheets.draw(puzzle, paper) {
    pages.push(Page { name: sheet_name(index + 1), svg })
  }

  pages.push(Page { name: key_name, svg: key.draw(puzzle, paper) })
  pages
}

// What has a page's name, but mustn't be removed.
type InTheWay = not_a_page(path: Text) | unreadable(io.Error)

InTheWay is Shown {
  fn text(self) -> LogLine {
    match self {
      :not_a_page(path) => "{path} isn't a puzzle's page"
      :unreadable(cause) => "{cause}"
    }
  }
}

// Nothing is ever written over, so a file can only be lost by being removed. That's only done to
// an ordinary file in which a puzzle's number was found.
claim never uses files except [
  files.read,
  io.make_folders,
  io.lock,
  io.remove,
  io.sync_parent,
  io.save_new,
]

claim before io.remove(removed, _) { was_seen_to_be_page(removed) }

spec fn was_seen_to_be_page(file: Path) -> Bool {
  (any io.stat_no_follow(path) returned some(stat) { path == file and stat.kind == :file })
    and any io.read(path, _) returned contents { path == file and has_puzzle_number(contents) }
}

// Returns the pages that are in the folder. Fails if anything else has one of their names.
fn earlier_pages(folder: Path) -> List<Path> {
  claim if succeeds {
    every page in result { was_seen_to_be_page(page) }
  }

  names = [worksheet_name, key_name] + List.filled_by(max_sheets, index => sheet_name(index + 1))
  var found = List<Path>()
  for name in names {
    path: Path = "{folder}/{name}"
    stat = io.stat_no_follow(path) else continue
    if stat.kind != :file { fail InTheWay.not_a_page("{path}") }
    contents = io.read(path) catch e { fail InTheWay.unreadable(e) }
    if not has_puzzle_number(contents) { fail InTheWay.not_a_page("{path}") }
    found.push(path)
  }

  found
}

// An earlier puzzle's pages go first, so that even a run that's cut short never leaves a mixture.
fn save(folder: Path, pages: [Page]) {
  io.make_folders(folder)
  _lock = io.lock("{folder}/")  // Two runs at once would mix their pages.
  for path in earlier_pages(folder) { io.remove(path, durable: false) }
  io.sync_parent("{folder}/{key_name}")  // This also covers what a killed run had removed.
  for page in pages { io.save_new("{folder}/{page.name}", page.svg) }
}

// This year's ring may not have grown yet.
fn last_year() -> SampleYear? { SampleYear.of(time.date(Clock.now()).year - 1) }

fn main() -> u8 {
  options = cli.read<Options>("timbers") catch e { return cli.report(e) }
  sample_year = options.year
    else last_year()
    else return io.report(2, "timbers: the clock's year is out of range, so give one with --year")

  seed = options.seed else Random.below(random_seeds)
  plan = Plan {
    beams: options.beams,
    min_overlap: options.overlap,
    sample_year,
    oak_rings: options.oak,
    beam_rings: options.rings,
  }

  puzzle = Puzzle.invent(seed, plan)
  pages = pages_of(puzzle, options.paper)
  save(options.folder.path(), pages) catch e {
    return match e {
      InTheWay(other) => io.report(1, "timbers: {other}, so move it or choose another folder")
      io.Error(reason) => io.report(1, "timbers: {reason}")
    }
  }

  Console.print("Saved {puzzle.label()}: {pages.map(page => page.name).join(", ")}")
  0
}
