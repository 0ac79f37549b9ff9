// What a run does to its folder. These tests run the real main on a simulated machine.
import file_details
import io
import sim
import server/scenarios {
  CommandResult, check_concurrent, main_host, read_file, run_command, write_file,
}
import ./main { saved, with_tool }

test "a smaller puzzle leaves no sheet of the one before, and other files stay" with scenarios {
  (larger, last_sheet) = each(("--beams 12", 3), ("--beams 12 --oak 400", 4))
  smaller = each("--beams 2", "--beams 2 --oak 100")
  with_tool(() => {
    expect run_command("kept {larger}").exit_code == 0
    expect read_file("kept/strips-{last_sheet}.svg") is not none
    expect run_command("kept {smaller}").exit_code == 0
    for sheet in 2..=4 { expect read_file("kept/strips-{sheet}.svg") is none }
    expect saved("kept/notes.txt") == "mine"
  })
}

test "a file that's only named like a page stays" with scenarios {
  others = ["kept/strips-0.svg", "kept/strips-5.svg", "kept/my-key.svg", "kept/old/key.svg"]
  with_tool(() => {
    for path in others { write_file(path, "mine") }
    expect run_command("kept --beams 12").exit_code == 0
    expect others.all(path => read_file(path) == "mine")
  })
}

const six_names: List<Text> = [
  "worksheet.svg", "strips-1.svg", "strips-2.svg", "strips-3.svg", "strips-4.svg", "key.svg",
]

// Returns each of the six pages that a puzzle may have, or none for one that isn't there.
fn pages_in(folder: Str) -> List<Text?> { six_names.map(name => read_file("{folder}/{name}")) }

fn drawing(words: Str) -> Text {
  "<svg xmlns=\"http://www.w3.org/2000/svg\"><text x=\"10\" y=\"20\">{words}</text></svg>\n"
}

test "a file of my own under a page's name stops the run, and nothing changes" with scenarios {
  comic = ("puzzle/strips-4.svg", drawing("My comic strips"))
  files: List<(Text, Text)> = each(
    [("puzzle/worksheet.svg", drawing("Sums")), ("puzzle/key.svg", drawing("Answers")), comic],
    [("puzzle/worksheet.svg", drawing("Fractions, puzzle no. 3"))],
    [comic, ("puzzle/key.svg", drawing("Ravendale, puzzle no. 7-6-10"))],
    [("puzzle/key.svg", "")],
  )
  with_tool(() => {
    for (path, contents) in files { write_file(path, contents) }
    before = pages_in("puzzle")
    for options in ["--seed 1", "--seed 2", "--seed 1 --beams 2"] {
      expect run_command("puzzle {options} --year 2026") == CommandResult {
        exit_code: 1,
        stderr: "timbers: \"{files[0].0}\" isn't a puzzle's page, so move it or choose another folder\n",
      }

      expect pages_in("puzzle") == before
    }
  })
}

test "a page that keeps its number is replaced, however it's been edited" with scenarios {
  files: List<(Text, Text)> = [
    ("puzzle/worksheet.svg", drawing("Ravendale, puzzle no. 7-6-10 · Worksheet")),
    ("puzzle/strips-4.svg", drawing("Ravendale, puzzle no. 7-12-8-400-r54")),
    ("puzzle/strips-5.svg", drawing("My comic strips")),
  ]
  with_tool(() => {
    for (path, contents) in files { write_file(path, contents) }
    expect run_command("puzzle --seed 1 --year 2026") == CommandResult {
      stdout: "Saved Ravengate, puzzle no. 1-6-10: worksheet.svg, strips-1.svg, strips-2.svg, key.svg\n",
    }

    expect saved("puzzle/worksheet.svg").contains("Ravengate")
    expect read_file("puzzle/strips-4.svg") is none
    expect saved("puzzle/strips-5.svg") == drawing("My comic strips")
  })
}

// What a folder may hold under a page's name. The bytes around a page's number needn't be text.
type Occupant = page(before: List<u8>, number: (u64, u8, u8), after: List<u8>) | other(Other)

type Other =
  | bytes(Unnumbered)
  | near_miss(NearMiss)
  | link_to_page
  | link_to_nothing
  | empty_folder
  | folder_with_page
  | pipe

type Unnumbered = List<u8> where not it.contains("puzzle no.")

table NearMiss  | words: Str {
  two_numbers   | "Maze, puzzle no. 7-6"
  no_third      | "Maze, puzzle no. 7-6-"
  no_second     | "Maze, puzzle no. 7--10"
  no_first      | "Maze, puzzle no. -6-10"
  signed        | "Maze, puzzle no. +7-6-10"
  letter        | "Maze, puzzle no. 7-6b-10"
  stops         | "Maze, puzzle no. 7.6.10"
  no_comma      | "Maze puzzle no. 7-6-10"
  capital       | "Maze, Puzzle no. 7-6-10"
  extra_space   | "Maze, puzzle no.  7-6-10"
  date_later_on | "Maze, puzzle no. 3, of 2027-01-09"
}

fn put(path: Path, occupant: Occupant) {
  page = drawing("Ravendale, puzzle no. 7-6-10")
  match occupant {
    :page(before, (seed, beams, overlap), after) => {
      io.save(path, concat([before, ", puzzle no. {seed}-{beams}-{overlap}", after]))
    }
    :other(:bytes(bytes)) => io.save(path, bytes)
    :other(:near_miss(miss)) => io.save(path, miss.words)
    :other(:link_to_page) => {
      io.save("kept/copy.svg", page)
      file_details.make_symlink("copy.svg", path)
    }
    :other(:link_to_nothing) => file_details.make_symlink("gone.svg", path)
    :other(:empty_folder) => io.make_folders(path)
    :other(:folder_with_page) => {
      io.make_folders(path)
      io.save("{path}/key.svg", page)
    }
    :other(:pipe) => file_details.make_pipe(path, 0o644)
  }
}

// Returns all that's in the folder, with the identity and the bytes of each.
fn contents_of(folder: Path) -> List<(Text, io.Stat, List<u8>)> {
  io
    .walk(folder, _ => true)
    .map(
      entry => (
        entry.name,
        entry.stat,
        if entry.stat.kind == :file { io.read(entry.path) } else { List<u8>() },
      )
    )
}

type Place = Int where 0 <= it < 6

// Fills a folder, and checks that a small puzzle either takes the place of its pages, if that's all
// that the six names hold, or else changes nothing.
fn check_saving_over(occupants: Map<Place, Occupant>) {
  with_tool(() => {
    before = main_host().run_function(() => {
      for place, occupant in occupants { put("kept/{six_names[place]}", occupant) }
      contents_of("kept")
    })

    run = run_command("kept --seed 1 --beams 2 --year 2026")
    after = main_host().run_function(() => contents_of("kept"))
    if occupants.all((_, occupant) => occupant is :page(_, _, _)) {
      expect run.exit_code == 0
      expect after.map(entry => entry.0)
        == ["key.svg", "notes.txt", "strips-1.svg", "worksheet.svg"]
      expect pages_in("kept").count(page => page?.contains("no. 1-2-10") == true) == 3
    } else {
      expect after == before
      expect run.exit_code == 1 and run.stdout == ""
      expect run.stderr.ends_with("move it or choose another folder\n")
      expect occupants.any(
        (place, occupant) => occupant is :other(_) and run.stderr.contains(six_names[place])
      )
    }
  })
}

test "whatever the six names hold, only pages are ever removed or replaced" (
  occupants: List<(Place, Occupant)>,
) with scenarios {
  check_saving_over(Map.of_pairs(occupants))
}

test "each kind of thing that isn't a page stops a run, under each name" with scenarios {
  kinds: List<Other> = [
    :bytes([]),
    :bytes([0xff, 0xfe]),
    :link_to_page,
    :link_to_nothing,
    :empty_folder,
    :folder_with_page,
    :pipe,
  ]
  var occupants = Map<Place, Occupant>()
  for place in 0..6 { occupants[place] = :page([], (7, 6, 10), []) }
  occupants[each(0..6)] = :other(each(kinds + NearMiss.all.map(miss => Other.near_miss(miss))))
  check_saving_over(occupants)
}

test "a page's number counts wherever it is, even just after a near miss" with scenarios {
  before = concat([[0xe9], each(NearMiss.all).words])
  check_saving_over(Map.of_pairs([(Place(0), Occupant.page(before, (0, 2, 8), [0xff]))]))
}

test "a file that can't be read may not be a page, so it stops the run too" with scenarios {
  with_tool(() => {
    write_file("kept/key.svg", "mine")
    main_host().run_function(() => file_details.chmod("kept/key.svg", 0o200))
    expect run_command("kept") == CommandResult {
      exit_code: 1,
      stderr: "timbers: \"kept/key.svg\": access is denied, so move it or choose another folder\n",
    }

    expect pages_in("kept") == [none, none, none, none, none, "mine"]
  })
}

test "a file that I save under a free name during a run is kept" with scenarios {
  name = each("key.svg", "strips-4.svg")
  operation = each(1..=90)
  with_tool(() => {
    (_, mine) = sim.pause_at_file_operation(
      operation,
      1m,
      () => run_command("kept --seed 1 --beams 2"),
      _ => write_file("kept/{name}", "mine"),
    )

    if operation == 90 { expect mine is none }  // So no operation was left out.
    if mine is not none { expect saved("kept/{name}") == "mine" }
  })
}

fn is_part_of(found: [Text?], whole: [Text?]) -> Bool {
  List.filled_by(6, i => found[i] is none or found[i] == whole[i]).all(is_same => is_same)
}

test "a run that's cut short leaves whole pages, all from one puzzle" with scenarios {
  with_tool(() => {
    options = "--seed 2 --beams 2 --overlap 20 --year 2026"
    expect run_command("fresh {options}").exit_code == 0
    expect run_command("kept --seed 1 --beams 10 --overlap 20 --oak 300 --year 2026").exit_code == 0
    earlier = pages_in("kept")
    later = pages_in("fresh")

    var exit_code = -1
    simulate(() => { exit_code = run_command("kept {options}").exit_code })

    left = pages_in("kept")
    expect is_part_of(left, earlier) or is_part_of(left, later)
    if exit_code == 0 { expect left == later }
    expect saved("kept/notes.txt") == "mine"

    expect run_command("kept {options}").exit_code == 0
    expect pages_in("kept") == later
  })
}

test "a folder that can't be made is reported" with scenarios {
  with_tool(() => {
    expect run_command("file")
      == CommandResult { exit_code: 1, stderr: "timbers: \"file\": it isn't a folder\n" }
  })
}

test "two runs into one folder don't mix their puzzles" with scenarios {
  with_tool(
    () => check_concurrent(
      "kept --seed 1 --beams 2 --year 2026",
      "kept --seed 2 --beams 5 --year 2026",
    )
  )
}
