// The command's options, and the puzzle's number that records them. These tests run the real main
// on a simulated machine. saving.tests has what it does to a folder, and layout.tests has the rules
// that every page keeps.
import server/scenarios { CommandResult, move_clock, read_file, run_command }
import ./printed { Mark, groups, marks_of, text_starting }

pub fn with_tool(scene: fn()) {
  scenarios.run(main, autostart: false, files: [("kept/notes.txt", "mine"), ("file", "")], scene)
}

pub fn saved(path: Str) -> Text { read_file(path) else panic("a page is missing") }

test "saves a puzzle, and says which" with scenarios {
  with_tool(() => {
    expect run_command("out --seed 1 --year 2026") == CommandResult {
      stdout: "Saved Ravengate, puzzle no. 1-6-10: worksheet.svg, strips-1.svg, strips-2.svg, key.svg\n",
    }

    expect saved("out/strips-1.svg").contains("Ring 0 grew in 2026")
    expect saved("out/strips-1.svg").contains(`width="297mm" height="210mm"`)
    expect saved("out/strips-1.svg").contains("size: A4 landscape")
  })
}

test "the number has the options, and the sheets are as many as the strips need" with scenarios {
  (options, listed) = each(
    // An ancient oak's pieces take more sheets, and its rings are in the number.
    (
      "--seed 1 --oak 300 --year 2026",
      "Ravengate, puzzle no. 1-6-10-300: worksheet.svg, strips-1.svg, strips-2.svg, strips-3.svg, key.svg",
    ),
    (
      "--seed 7 --oak 400 --beams 12 --overlap 8 --year 1000 --paper letter",
      "Ravendale, puzzle no. 7-12-8-400: worksheet.svg, strips-1.svg, strips-2.svg, strips-3.svg, strips-4.svg, key.svg",
    ),
    (
      "--seed 7 --year 2026",
      "Ravendale, puzzle no. 7-6-10: worksheet.svg, strips-1.svg, strips-2.svg, key.svg",
    ),
    (
      "--seed 2 --oak 100 --beams 3 --overlap 20 --year 2026",
      "Bramblemere, puzzle no. 2-3-20-100: worksheet.svg, strips-1.svg, key.svg",
    ),
    (
      "--seed 2 --oak 101 --beams 3 --overlap 20 --year 2026",
      "Bramblemere, puzzle no. 2-3-20-101: worksheet.svg, strips-1.svg, strips-2.svg, key.svg",
    ),
    (
      "--seed 42 --oak 400 --beams 2 --overlap 20 --year 9999",
      "Brambleford, puzzle no. 42-2-20-400: worksheet.svg, strips-1.svg, strips-2.svg, key.svg",
    ),

    // --rings ends the number, and takes no more sheets.
    (
      "--seed 1 --rings 25 --year 2026",
      "Ravengate, puzzle no. 1-6-10-r25: worksheet.svg, strips-1.svg, strips-2.svg, key.svg",
    ),
    (
      "--seed 1 --oak 300 --rings 25 --year 2026",
      "Ravengate, puzzle no. 1-6-10-300-r25: worksheet.svg, strips-1.svg, strips-2.svg, strips-3.svg, key.svg",
    ),
    (
      "--seed 3 --rings 25 --beams 12 --overlap 8 --year 9999",
      "Ravenhaven, puzzle no. 3-12-8-r25: worksheet.svg, strips-1.svg, strips-2.svg, strips-3.svg, key.svg",
    ),
    (
      "--seed 2 --rings 30 --beams 4 --year 2026",
      "Bramblemere, puzzle no. 2-4-10-r30: worksheet.svg, strips-1.svg, key.svg",
    ),
    (
      "--seed 7 --rings 54 --oak 400 --beams 12 --overlap 8 --year 1000 --paper letter",
      "Ravendale, puzzle no. 7-12-8-400-r54: worksheet.svg, strips-1.svg, strips-2.svg, strips-3.svg, strips-4.svg, key.svg",
    ),
    (
      "--seed 42 --rings 50 --oak 101 --beams 2 --overlap 20 --year 2026",
      "Brambleford, puzzle no. 42-2-20-101-r50: worksheet.svg, strips-1.svg, key.svg",
    ),

    // A dead end in the search, and a beam with no middling ring.
    (
      "--seed 398 --beams 12 --overlap 8 --oak 352 --year 1000",
      "Marlgate, puzzle no. 398-12-8-352: worksheet.svg, strips-1.svg, strips-2.svg, strips-3.svg, strips-4.svg, key.svg",
    ),
    (
      "--seed 951358 --beams 12 --overlap 19 --rings 26 --year 2026",
      "Marlbury, puzzle no. 951358-12-19-r26: worksheet.svg, strips-1.svg, strips-2.svg, strips-3.svg, key.svg",
    ),
  )
  with_tool(() => {
    expect run_command("puzzle {options}") == CommandResult { stdout: "Saved {listed}\n" }
  })
}

test "each file holds its own page, for 6 beams and an overlap of 10 by default" with scenarios {
  puzzle = Puzzle.invent(1, Plan { beams: 6, min_overlap: 10, sample_year: 2026 })
  with_tool(() => {
    expect run_command("out --seed 1 --year 2026").exit_code == 0
    expect saved("out/worksheet.svg") == worksheet.draw(puzzle, :a4)
    expect [saved("out/strips-1.svg"), saved("out/strips-2.svg")] == sheets.draw(puzzle, :a4)
    expect saved("out/key.svg") == key.draw(puzzle, :a4)
    expect saved("out/key.svg").contains("again: --seed 1 --beams 6 --overlap 10 --year 2026<")
  })
}

test "without a seed, each run makes a new puzzle" with scenarios {
  with_tool(() => {
    expect run_command("out --beams 2").stdout != run_command("out --beams 2").stdout
  })
}

test "the options reach the pages" with scenarios {
  with_tool(() => {
    expect run_command("out --beams 2 --overlap 15 --paper letter").exit_code == 0
    sheet = saved("out/strips-1.svg")
    expect sheet.contains("Beam B") and not sheet.contains("Beam C")
    expect sheet.contains("at least 15 rings")
    expect sheet.contains(`width="279.4mm" height="215.9mm"`)
    expect sheet.contains("size: letter landscape")
  })
}

test "the living tree's newest ring is last year's, unless a year is given" with scenarios {
  with_tool(() => {
    expect run_command("out").exit_code == 0
    expect saved("out/strips-1.svg").contains("Ring 0 grew in {time.date(Clock.now()).year - 1}")
  })
}

test "the options on the key make the same puzzle again" with scenarios {
  lengths = each("", " --oak 123", " --rings 25", " --oak 123 --rings 50")
  with_tool(() => {
    expect run_command("first --beams 4 --overlap 12{lengths}").exit_code == 0
    (_, some(rest)) = saved("first/key.svg").cut_text("To make it again: ") else panic("no options")
    expect run_command("again {rest.cut('<').0}").exit_code == 0
    for name in ["worksheet.svg", "strips-1.svg", "key.svg"] {
      expect saved("again/{name}") == saved("first/{name}")
    }
  })
}

// Returns the name and number that a page or a strip gives its puzzle.
fn label_on(marks: [Mark]) -> Text {
  found = marks.first_where(mark => mark.words.contains("puzzle no.")) else panic("it has no label")
  found.words.cut_text(" · ").0
}

// This is README.md's recipe. If an answer came to depend on anything else, it would be incomplete.
test "years later, the number and the oak's year on the strips make the same key again" (
  seed: Seed,
  plan: Plan,
) with scenarios {
  pages = pages_of(Puzzle.invent(seed, plan), :a4)
  sheet = marks_of(pages[1].svg)
  (_, some(number)) = label_on(sheet).cut_text("puzzle no. ") else panic("it has a number")
  var options = ""
  for at, part in number.split('-').list() {
    options += if part.strip_prefix("r") is some(rings) {
      "--rings {rings} "
    } else {
      "{["--seed", "--beams", "--overlap", "--oak"][at]} {part} "
    }
  }

  oak = groups(sheet, "strip")[0]
  year = text_starting(oak, "Ring 0 grew in ").words.trim_prefix("Ring 0 grew in ")
  with_tool(() => {
    move_clock(3 * 366 * 24h)
    expect run_command("again {options}--year {year}").exit_code == 0
    for page in pages { expect saved("again/{page.name}") == page.svg }
  })
}

test "an easy and a hard puzzle from one seed have different labels" with scenarios {
  harder = each("--beams 9", "--overlap 8", "--oak 100", "--rings 50")
  with_tool(() => {
    expect run_command("easy --seed 7").exit_code == 0
    expect run_command("hard --seed 7 {harder}").exit_code == 0
    for name in ["worksheet.svg", "strips-1.svg", "key.svg"] {
      expect label_on(marks_of(saved("easy/{name}"))) != label_on(marks_of(saved("hard/{name}")))
    }
  })
}

test "every page and every strip has its puzzle's label" (seed: Seed, plan: Plan) {
  puzzle = Puzzle.invent(seed, plan)
  for page in pages_of(puzzle, :a4) {
    marks = marks_of(page.svg)
    uncut = marks.filter(mark => not mark.groups.has("strip"))
    for piece in [uncut] + groups(marks, "strip") { expect label_on(piece) == puzzle.label() }
  }
}

test "--help gives every option, with its range and its default" with scenarios {
  with_tool(() => {
    usage = """
      usage: timbers [options] FOLDER
      Makes a tree-ring dating puzzle, and saves it in FOLDER as SVG pages to print.
      For a chain that fits on a desk, try: timbers desk --rings 25
      Making a puzzle again from its number also needs --year, with the year printed on the living oak.
        FOLDER        where to save the pages, in place of any earlier puzzle's
        --seed N      which puzzle to make (default: a random one) (at least 0)
        --beams N     how many beams to date (2 to 12) (6 by default)
        --overlap N   the fewest rings that two strips share in a match (8 to 20) (10 by default)
        --oak N       how many rings an ancient living oak has (default: a young oak) (100 to 400)
        --rings N     how many rings each beam and a young oak have (default: varied) (25 to 54)
        --year N      the year of the living tree's newest ring (default: last year) (1000 to 9999)
        --paper NAME  the size of the pages (one of a4, letter) (a4 by default)
        -h, --help

      """
    expect run_command("--help") == CommandResult { stdout: usage }
  })
}

test "a number that's out of range is refused, and nothing is saved" with scenarios {
  option = each(
    "--beams 1",
    "--beams 13",
    "--overlap 7",
    "--overlap 21",
    "--oak 99",
    "--oak 401",
    "--oak old",
    "--rings 24",
    "--rings 55",
    "--rings 30.5",
    "--year 999",
    "--year 10000",
    "--seed=-1",
    "--paper a3",
  )
  with_tool(() => {
    refusal = run_command("out {option}")
    expect refusal.exit_code == 2 and refusal.stdout == ""
    expect refusal.stderr.contains(option.replace("=", " ").cut(' ').0)
    expect read_file("out/strips-1.svg") is none
  })
}
