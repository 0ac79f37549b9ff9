// These tests run the real main on a simulated machine.
import file_details
import sim
import server/scenarios {
  CommandResult, check_concurrent, main_host, move_clock, read_file, run_command, write_file,
}
import ./checks { expect_inside_margins, expect_no_collisions }
import ./fonts { Font }
import ./printed { Mark, groups, marks_of, text_starting }
import ./puzzle { Beam }
import ./samples { telling_plans }

fn with_tool(scene: fn()) {
  scenarios.run(main, autostart: false, files: [("kept/notes.txt", "mine"), ("file", "")], scene)
}

fn saved(path: Str) -> Text { read_file(path) else panic("a page is missing") }

test "saves a puzzle, and says which" with scenarios {
  with_tool(() => {
    expect run_command("out --seed 1 --year 2026") == CommandResult {
      stdout: "Saved Ravengate, puzzle no. 1-6-10: worksheet.svg, strips-1.svg, strips-2.svg, key.svg\n",
    }

    expect saved("out/strips-1.svg").contains("Ring 0 grew in 2026")
    expect saved("out/strips-1.svg").contains(`width="297mm" height="210mm"`)
    expect saved("out/strips-1.svg").contains("size: A4 landscape")
  })
}

test "an ancient oak's pieces take more sheets, and its rings are in the number" with scenarios {
  (options, listed) = each(
    (
      "--seed 1 --oak 300 --year 2026",
      "Ravengate, puzzle no. 1-6-10-300: worksheet.svg, strips-1.svg, strips-2.svg, strips-3.svg, key.svg",
    ),
    (
      "--seed 7 --oak 400 --beams 12 --overlap 8 --year 1000 --paper letter",
      "Ravendale, puzzle no. 7-12-8-400: worksheet.svg, strips-1.svg, strips-2.svg, strips-3.svg, strips-4.svg, key.svg",
    ),
    (
      "--seed 7 --year 2026",
      "Ravendale, puzzle no. 7-6-10: worksheet.svg, strips-1.svg, strips-2.svg, key.svg",
    ),
    (
      "--seed 2 --oak 100 --beams 3 --overlap 20 --year 2026",
      "Bramblemere, puzzle no. 2-3-20-100: worksheet.svg, strips-1.svg, key.svg",
    ),
    (
      "--seed 2 --oak 101 --beams 3 --overlap 20 --year 2026",
      "Bramblemere, puzzle no. 2-3-20-101: worksheet.svg, strips-1.svg, strips-2.svg, key.svg",
    ),
    (
      "--seed 42 --oak 400 --beams 2 --overlap 20 --year 9999",
      "Brambleford, puzzle no. 42-2-20-400: worksheet.svg, strips-1.svg, strips-2.svg, key.svg",
    ),
  )
  with_tool(() => {
    expect run_command("puzzle {options}") == CommandResult { stdout: "Saved {listed}\n" }
  })
}

test "--rings ends the puzzle's number, and takes no more sheets" with scenarios {
  (options, listed) = each(
    (
      "--seed 1 --rings 25 --year 2026",
      "Ravengate, puzzle no. 1-6-10-r25: worksheet.svg, strips-1.svg, strips-2.svg, key.svg",
    ),
    (
      "--seed 1 --oak 300 --rings 25 --year 2026",
      "Ravengate, puzzle no. 1-6-10-300-r25: worksheet.svg, strips-1.svg, strips-2.svg, strips-3.svg, key.svg",
    ),
    (
      "--seed 3 --rings 25 --beams 12 --overlap 8 --year 9999",
      "Ravenhaven, puzzle no. 3-12-8-r25: worksheet.svg, strips-1.svg, strips-2.svg, strips-3.svg, key.svg",
    ),
    (
      "--seed 2 --rings 30 --beams 4 --year 2026",
      "Bramblemere, puzzle no. 2-4-10-r30: worksheet.svg, strips-1.svg, key.svg",
    ),
    (
      "--seed 7 --rings 54 --oak 400 --beams 12 --overlap 8 --year 1000 --paper letter",
      "Ravendale, puzzle no. 7-12-8-400-r54: worksheet.svg, strips-1.svg, strips-2.svg, strips-3.svg, strips-4.svg, key.svg",
    ),
    (
      "--seed 42 --rings 50 --oak 101 --beams 2 --overlap 20 --year 2026",
      "Brambleford, puzzle no. 42-2-20-101-r50: worksheet.svg, strips-1.svg, key.svg",
    ),
  )
  with_tool(() => {
    expect run_command("puzzle {options}") == CommandResult { stdout: "Saved {listed}\n" }
  })
}

test "each file holds its own page, for 6 beams and an overlap of 10 by default" with scenarios {
  puzzle = Puzzle.invent(1, Plan { beams: 6, min_overlap: 10, sample_year: 2026 })
  with_tool(() => {
    expect run_command("out --seed 1 --year 2026").exit_code == 0
    expect saved("out/worksheet.svg") == worksheet.draw(puzzle, :a4)
    expect [saved("out/strips-1.svg"), saved("out/strips-2.svg")] == sheets.draw(puzzle, :a4)
    expect saved("out/key.svg") == key.draw(puzzle, :a4)
    expect saved("out/key.svg").contains("again: --seed 1 --beams 6 --overlap 10 --year 2026<")
  })
}

test "without a seed, each run makes a new puzzle" with scenarios {
  with_tool(() => {
    expect run_command("out --beams 2").stdout != run_command("out --beams 2").stdout
  })
}

test "the options reach the pages" with scenarios {
  with_tool(() => {
    expect run_command("out --beams 2 --overlap 15 --paper letter").exit_code == 0
    sheet = saved("out/strips-1.svg")
    expect sheet.contains("Beam B") and not sheet.contains("Beam C")
    expect sheet.contains("at least 15 rings")
    expect sheet.contains(`width="279.4mm" height="215.9mm"`)
    expect sheet.contains("size: letter landscape")
  })
}

test "the living tree's newest ring is last year's, unless a year is given" with scenarios {
  with_tool(() => {
    expect run_command("out").exit_code == 0
    expect saved("out/strips-1.svg").contains("Ring 0 grew in {time.date(Clock.now()).year - 1}")
  })
}

test "the options on the key make the same puzzle again" with scenarios {
  lengths = each("", " --oak 123", " --rings 25", " --oak 123 --rings 50")
  with_tool(() => {
    expect run_command("first --beams 4 --overlap 12{lengths}").exit_code == 0
    (_, some(rest)) = saved("first/key.svg").cut_text("To make it again: ") else panic("no options")
    expect run_command("again {rest.cut('<').0}").exit_code == 0
    for name in ["worksheet.svg", "strips-1.svg", "key.svg"] {
      expect saved("again/{name}") == saved("first/{name}")
    }
  })
}

// Returns the name and number that a page or a strip gives its puzzle.
fn label_on(marks: [Mark]) -> Text {
  found = marks.first_where(mark => mark.words.contains("puzzle no.")) else panic("it has no label")
  found.words.cut_text(" · ").0
}

// This is README.md's recipe. If an answer came to depend on anything else, it would be incomplete.
test "years later, the number and the oak's year on the strips make the same key again" (
  seed: Seed,
  plan: Plan,
) with scenarios {
  pages = pages_of(Puzzle.invent(seed, plan), :a4)
  sheet = marks_of(pages[1].svg)
  (_, some(number)) = label_on(sheet).cut_text("puzzle no. ") else panic("it has a number")
  var options = ""
  for at, part in number.split('-').list() {
    options += if part.strip_prefix("r") is some(rings) {
      "--rings {rings} "
    } else {
      "{["--seed", "--beams", "--overlap", "--oak"][at]} {part} "
    }
  }

  oak = groups(sheet, "strip")[0]
  year = text_starting(oak, "Ring 0 grew in ").words.trim_prefix("Ring 0 grew in ")
  with_tool(() => {
    move_clock(3 * 366 * 24h)
    expect run_command("again {options}--year {year}").exit_code == 0
    for page in pages { expect saved("again/{page.name}") == page.svg }
  })
}

test "an easy and a hard puzzle from one seed have different labels" with scenarios {
  harder = each("--beams 9", "--overlap 8", "--oak 100", "--rings 50")
  with_tool(() => {
    expect run_command("easy --seed 7").exit_code == 0
    expect run_command("hard --seed 7 {harder}").exit_code == 0
    for name in ["worksheet.svg", "strips-1.svg", "key.svg"] {
      expect label_on(marks_of(saved("easy/{name}"))) != label_on(marks_of(saved("hard/{name}")))
    }
  })
}

test "every page and every strip has its puzzle's label" (seed: Seed, plan: Plan) {
  puzzle = Puzzle.invent(seed, plan)
  for page in pages_of(puzzle, :a4) {
    marks = marks_of(page.svg)
    uncut = marks.filter(mark => not mark.groups.has("strip"))
    for piece in [uncut] + groups(marks, "strip") { expect label_on(piece) == puzzle.label() }
  }
}

test "a smaller puzzle leaves no sheet of the one before, and other files stay" with scenarios {
  (larger, last_sheet) = each(("--beams 12", 3), ("--beams 12 --oak 400", 4))
  smaller = each("--beams 2", "--beams 2 --oak 100")
  with_tool(() => {
    expect run_command("kept {larger}").exit_code == 0
    expect read_file("kept/strips-{last_sheet}.svg") is not none
    expect run_command("kept {smaller}").exit_code == 0
    for sheet in 2..=4 { expect read_file("kept/strips-{sheet}.svg") is none }
    expect saved("kept/notes.txt") == "mine"
  })
}

test "a file that's only named like a page stays" with scenarios {
  others = ["kept/strips-0.svg", "kept/strips-5.svg", "kept/my-key.svg", "kept/old/key.svg"]
  scenarios.run(main, autostart: false, files: others.map(path => (path, "mine")), () => {
    expect run_command("kept --beams 12").exit_code == 0
    expect others.all(path => read_file(path) == "mine")
  })
}

const six_names: List<Text> = [
  "worksheet.svg", "strips-1.svg", "strips-2.svg", "strips-3.svg", "strips-4.svg", "key.svg",
]

// Returns each of the six pages that a puzzle may have, or none for one that isn't there.
fn pages_in(folder: Str) -> List<Text?> { six_names.map(name => read_file("{folder}/{name}")) }

fn drawing(words: Str) -> Text {
  "<svg xmlns=\"http://www.w3.org/2000/svg\"><text x=\"10\" y=\"20\">{words}</text></svg>\n"
}

test "a file of my own under a page's name stops the run, and nothing changes" with scenarios {
  comic = ("puzzle/strips-4.svg", drawing("My comic strips"))
  files: List<(Text, Text)> = each(
    [("puzzle/worksheet.svg", drawing("Sums")), ("puzzle/key.svg", drawing("Answers")), comic],
    [("puzzle/worksheet.svg", drawing("Fractions, puzzle no. 3"))],
    [comic, ("puzzle/key.svg", drawing("Ravendale, puzzle no. 7-6-10"))],
    [("puzzle/key.svg", "")],
  )
  with_tool(() => {
    for (path, contents) in files { write_file(path, contents) }
    before = pages_in("puzzle")
    for options in ["--seed 1", "--seed 2", "--seed 1 --beams 2"] {
      expect run_command("puzzle {options} --year 2026") == CommandResult {
        exit_code: 1,
        stderr: "timbers: \"{files[0].0}\" isn't a puzzle's page, so move it or choose another folder\n",
      }

      expect pages_in("puzzle") == before
    }
  })
}

test "a page that keeps its number is replaced, however it's been edited" with scenarios {
  files: List<(Text, Text)> = [
    ("puzzle/worksheet.svg", drawing("Ravendale, puzzle no. 7-6-10 · Worksheet")),
    ("puzzle/strips-4.svg", drawing("Ravendale, puzzle no. 7-12-8-400-r54")),
    ("puzzle/strips-5.svg", drawing("My comic strips")),
  ]
  with_tool(() => {
    for (path, contents) in files { write_file(path, contents) }
    expect run_command("puzzle --seed 1 --year 2026") == CommandResult {
      stdout: "Saved Ravengate, puzzle no. 1-6-10: worksheet.svg, strips-1.svg, strips-2.svg, key.svg\n",
    }

    expect saved("puzzle/worksheet.svg").contains("Ravengate")
    expect read_file("puzzle/strips-4.svg") is none
    expect saved("puzzle/strips-5.svg") == drawing("My comic strips")
  })
}

// What a folder may hold under a page's name. The bytes around a page's number needn't be text.
type Occupant = page(before: List<u8>, number: (u64, u8, u8), after: List<u8>) | other(Other)

type Other =
  | bytes(Unnumbered)
  | near_miss(NearMiss)
  | link_to_page
  | link_to_nothing
  | empty_folder
  | folder_with_page
  | pipe

type Unnumbered = List<u8> where not it.contains("puzzle no.")

table NearMiss  | words: Str {
  two_numbers   | "Maze, puzzle no. 7-6"
  no_third      | "Maze, puzzle no. 7-6-"
  no_second     | "Maze, puzzle no. 7--10"
  no_first      | "Maze, puzzle no. -6-10"
  signed        | "Maze, puzzle no. +7-6-10"
  letter        | "Maze, puzzle no. 7-6b-10"
  stops         | "Maze, puzzle no. 7.6.10"
  no_comma      | "Maze puzzle no. 7-6-10"
  capital       | "Maze, Puzzle no. 7-6-10"
  extra_space   | "Maze, puzzle no.  7-6-10"
  date_later_on | "Maze, puzzle no. 3, of 2027-01-09"
}

fn put(path: Path, occupant: Occupant) {
  page = drawing("Ravendale, puzzle no. 7-6-10")
  match occupant {
    :page(before, (seed, beams, overlap), after) => {
      io.save(path, concat([before, ", puzzle no. {seed}-{beams}-{overlap}", after]))
    }
    :other(:bytes(bytes)) => io.save(path, bytes)
    :other(:near_miss(miss)) => io.save(path, miss.words)
    :other(:link_to_page) => {
      io.save("kept/copy.svg", page)
      file_details.make_symlink("copy.svg", path)
    }
    :other(:link_to_nothing) => file_details.make_symlink("gone.svg", path)
    :other(:empty_folder) => io.make_folders(path)
    :other(:folder_with_page) => {
      io.make_folders(path)
      io.save("{path}/key.svg", page)
    }
    :other(:pipe) => file_details.make_pipe(path, 0o644)
  }
}

// Returns all that's in the folder, with the identity and the bytes of each.
fn contents_of(folder: Path) -> List<(Text, io.Stat, List<u8>)> {
  io
    .walk(folder, _ => true)
    .map(
      entry => (
        entry.name,
        entry.stat,
        if entry.stat.kind == :file { io.read(entry.path) } else { List<u8>() },
      )
    )
}

type Place = Int where 0 <= it < 6

// Fills a folder, and checks that a small puzzle either takes the place of its pages, if that's all
// that the six names hold, or else changes nothing.
fn check_saving_over(occupants: Map<Place, Occupant>) {
  with_tool(() => {
    before = main_host().run_function(() => {
      for place, occupant in occupants { put("kept/{six_names[place]}", occupant) }
      contents_of("kept")
    })

    run = run_command("kept --seed 1 --beams 2 --year 2026")
    after = main_host().run_function(() => contents_of("kept"))
    if occupants.all((_, occupant) => occupant is :page(_, _, _)) {
      expect run.exit_code == 0
      expect after.map(entry => entry.0)
        == ["key.svg", "notes.txt", "strips-1.svg", "worksheet.svg"]
      expect pages_in("kept").count(page => page?.contains("no. 1-2-10") == true) == 3
    } else {
      expect after == before
      expect run.exit_code == 1 and run.stdout == ""
      expect run.stderr.ends_with("move it or choose another folder\n")
      expect occupants.any(
        (place, occupant) => occupant is :other(_) and run.stderr.contains(six_names[place])
      )
    }
  })
}

test "whatever the six names hold, only pages are ever removed or replaced" (
  occupants: List<(Place, Occupant)>,
) with scenarios {
  check_saving_over(Map.of_pairs(occupants))
}

test "each kind of thing that isn't a page stops a run, under each name" with scenarios {
  kinds: List<Other> = [
    :bytes([]),
    :bytes([0xff, 0xfe]),
    :link_to_page,
    :link_to_nothing,
    :empty_folder,
    :folder_with_page,
    :pipe,
  ]
  var occupants = Map<Place, Occupant>()
  for place in 0..6 { occupants[place] = :page([], (7, 6, 10), []) }
  occupants[each(0..6)] = :other(each(kinds + NearMiss.all.map(miss => Other.near_miss(miss))))
  check_saving_over(occupants)
}

test "a page's number counts wherever it is, even just after a near miss" with scenarios {
  before = concat([[0xe9], each(NearMiss.all).words])
  check_saving_over(Map.of_pairs([(Place(0), Occupant.page(before, (0, 2, 8), [0xff]))]))
}

test "a file that can't be read may not be a page, so it stops the run too" with scenarios {
  with_tool(() => {
    write_file("kept/key.svg", "mine")
    main_host().run_function(() => file_details.chmod("kept/key.svg", 0o200))
    expect run_command("kept") == CommandResult {
      exit_code: 1,
      stderr: "timbers: \"kept/key.svg\": access is denied, so move it or choose another folder\n",
    }

    expect pages_in("kept") == [none, none, none, none, none, "mine"]
  })
}

test "a file that I save under a free name during a run is kept" with scenarios {
  name = each("key.svg", "strips-4.svg")
  operation = each(1..=90)
  with_tool(() => {
    (_, mine) = sim.pause_at_file_operation(
      operation,
      1m,
      () => run_command("kept --seed 1 --beams 2"),
      _ => write_file("kept/{name}", "mine"),
    )

    if operation == 90 { expect mine is none }  // So no operation was left out.
    if mine is not none { expect saved("kept/{name}") == "mine" }
  })
}

fn is_part_of(found: [Text?], whole: [Text?]) -> Bool {
  List.filled_by(6, i => found[i] is none or found[i] == whole[i]).all(is_same => is_same)
}

test "a run that's cut short leaves whole pages, all from one puzzle" with scenarios {
  with_tool(() => {
    options = "--seed 2 --beams 2 --overlap 20 --year 2026"
    expect run_command("fresh {options}").exit_code == 0
    expect run_command("kept --seed 1 --beams 10 --overlap 20 --oak 300 --year 2026").exit_code == 0
    earlier = pages_in("kept")
    later = pages_in("fresh")

    var exit_code = -1
    simulate(() => { exit_code = run_command("kept {options}").exit_code })

    left = pages_in("kept")
    expect is_part_of(left, earlier) or is_part_of(left, later)
    if exit_code == 0 { expect left == later }
    expect saved("kept/notes.txt") == "mine"

    expect run_command("kept {options}").exit_code == 0
    expect pages_in("kept") == later
  })
}

test "a number that's out of range is refused, and nothing is saved" with scenarios {
  option = each(
    "--beams 1",
    "--beams 13",
    "--overlap 7",
    "--overlap 21",
    "--oak 99",
    "--oak 401",
    "--oak old",
    "--rings 24",
    "--rings 55",
    "--rings 30.5",
    "--year 999",
    "--year 10000",
    "--seed=-1",
    "--paper a3",
  )
  with_tool(() => {
    refusal = run_command("out {option}")
    expect refusal.exit_code == 2 and refusal.stdout == ""
    expect refusal.stderr.contains(option.replace("=", " ").cut(' ').0)
    expect read_file("out/strips-1.svg") is none
  })
}

test "a folder that can't be made is reported" with scenarios {
  with_tool(() => {
    expect run_command("file")
      == CommandResult { exit_code: 1, stderr: "timbers: \"file\": it isn't a folder\n" }
  })
}

test "two runs into one folder don't mix their puzzles" with scenarios {
  with_tool(
    () => check_concurrent(
      "kept --seed 1 --beams 2 --year 2026",
      "kept --seed 2 --beams 5 --year 2026",
    )
  )
}

test "every page prints at its true size, with nothing within 10 mm of an edge" (
  seed: Seed,
  plan: Plan,
  paper: Paper,
) {
  size = match paper {
    :a4 => `width="297mm" height="210mm" viewBox="0 0 2970 2100"`
    :letter => `width="279.4mm" height="215.9mm" viewBox="0 0 2794 2159"`
  }

  for page in pages_of(Puzzle.invent(seed, plan), paper) {
    expect page.svg.contains(size)
    marks = marks_of(page.svg)[1..].map(mark => mark.inked())  // The first is the paper.
    expect_inside_margins(marks, paper)
    for mark in marks { expect mark.colour != "white" or mark.words == "BARK" }
  }
}

fn expect_margins_in_each_font(puzzle: Puzzle) {
  for page in pages_of(puzzle, :letter) {  // It's the narrower paper.
    words = marks_of(page.svg).filter(mark => mark.shape == :text)
    for font in Font.all {
      expect_inside_margins(words.map(mark => mark.inked_in(font)), :letter)
    }
  }
}

test "in each font, every page's words keep 10 mm from the sides" (seed: Seed, plan: Plan) {
  expect_margins_in_each_font(Puzzle.invent(seed, plan))
}

test "in each font, the longest seed's words keep 10 mm from the sides" {
  plan = each(telling_plans)
  puzzle = Puzzle { ..Puzzle.invent(Int.max_value(), plan), town: "Bramblehaven" }
  expect_margins_in_each_font(puzzle)
}

// The fewer the beams, the wider each is drawn on the key, and the less room is left beside it.
test "in each font, the widest label keeps 10 mm from the sides of a short chain's key" (
  seed: Seed,
  plan: Plan,
) {
  for beams in 2..=4 {
    var puzzle = Puzzle.invent(seed, Plan { ..plan, beams })
    for edit beam in puzzle.beams {
      beam = Beam { ..beam, letter: 'H', building: "Weaver's Loft" }
    }

    expect_margins_in_each_font(puzzle)
  }
}

test "no bar or word is painted over" (seed: Seed, plan: Plan) {
  for page in pages_of(Puzzle.invent(seed, plan), :letter) {
    expect_no_collisions(marks_of(page.svg))
  }
}

test "the longest seed's words stay apart, on their strips and out of the margins" {
  plan = each(telling_plans)
  for page in pages_of(Puzzle.invent(Int.max_value(), plan), :letter) {
    expect_no_collisions(marks_of(page.svg))
    marks = marks_of(page.svg)[1..].map(mark => mark.inked())  // The first is the paper.
    expect_inside_margins(marks, :letter)
    for strip in groups(marks, "strip") {
      expect strip.all(mark => mark.is_inside(strip[strip.size - 1]))  // The last is the cut.
    }
  }
}

test "the paper only changes the margins" (seed: Seed, plan: Plan) {
  puzzle = Puzzle.invent(seed, plan)
  on_letter = pages_of(puzzle, :letter)
  for at, page in pages_of(puzzle, :a4) {
    a4 = marks_of(page.svg)[1..]
    letter = marks_of(on_letter[at].svg)[1..]
    expect letter.size == a4.size
    for index, mark in a4 {
      other = letter[index]
      expect (other.words, other.colour) == (mark.words, mark.colour)

      // Letter paper is 17.6 mm narrower and 5.9 mm higher.
      moves = [
        other.left - mark.left,
        other.right - mark.right,
        other.top - mark.top,
        other.bottom - mark.bottom,
      ]
      expect moves.map(move => move.round()) == [-88.0, -88.0, 29.0, 29.0]
    }
  }
}
