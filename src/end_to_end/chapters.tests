// Which file is the working chapter, and what happens if that's in doubt or empty.
import server/scenarios { CommandResult, remove_file, run_command, write_file }
import ../main { with_folder }
import ./fixtures {
  edited, expect_dry_run, fell, files, folders_with, original, rain, text_of, today, unseen,
  unwrapped, walked, with_book, working,
}

const authors_rain =
  "The rain fell all nite on the harbour.\n\nMara counted the lamps and went home.\n"

table Blank | text: Str {
  no_bytes  | ""
  spaces    | " \r\n\t\n"
  marked    | "\u{feff}\n"
}

table Holding   | text: Str {
  nothing       | "\n"
  current       | rain
  authors       | authors_rain
  other_chapter | unwrapped
  unrelated     | "A letter came by the early road."
}

type Holdings = List<Holding> where 1 <= it.size <= 4

test "a tie is reported until the editor settles it" with scenarios {
  with_book(() => {
    write_file("book/one.md", working)
    ran = run_command("book")
    expect ran.exit_code == 1
    expect ran.stdout.contains(
      "left one copy.txt: choose its chapter with --working: one.md or one.txt\n"
    )
    expect run_command("book --working one.txt").exit_code == 0
  })
}

test "only the variant is reported if two chapters fit it" with scenarios {
  text = text_of([fell, walked, unseen])
  expect_dry_run([("one.md", text), ("one.txt", text), ("one copy.txt", text)], CommandResult {
    exit_code: 1,
    stdout: """
      left one copy.txt: choose its chapter with --working: one.md or one.txt
      Dry run: 0 to sweep, 0 to gather, 1 left alone.

      """,
  })
}

test "a file that stands in as the working chapter stays, with its original, run after run"
    with scenarios {
  with_book(() => {
    remove_file("book/one.txt")
    remove_file("book/one copy.txt")
    write_file("book/one final copy.txt", edited)

    // No one name is extended by both of the others, and this has a paragraph of its own: a tie.
    write_file("book/one original (2).txt", working)
    before = files()
    expect run_command("book").exit_code == 1 and files() == before

    remove_file("book/one original (2).txt")
    expect run_command("book").stdout.starts_with("one final.txt (original: one original.txt)\n")
    expect folders_with("one final copy.txt", edited) == ["book/swept/{today}"]
    expect run_command("book").exit_code == 0
    expect folders_with("one final.txt", edited) == ["book"]
    expect folders_with("one original.txt", original) == ["book"]
  })
}

test "a second download of the original isn't a rival to the working chapter" with scenarios {
  held: List<(Str, Str)> = [
    ("one original.txt", authors_rain),
    ("one original (2).txt", authors_rain),
    ("one final.txt", rain),
  ]

  expect_dry_run(held, CommandResult {
    stdout: """
      one final.txt (original: one original.txt)
        would sweep one original (2).txt
      Dry run: 1 to sweep, 0 to gather, 0 left alone.

      """,
  })
}

test "a copy of the original that has a paragraph of its own still ties" with scenarios {
  held: List<(Str, Str)> = [
    ("one original.txt", authors_rain),
    ("one original (2).txt", authors_rain.replace("lamps", "lamps,")),
    ("one final.txt", rain),
  ]

  choice = "choose its chapter with --working: one final.txt or one original (2).txt"
  expect_dry_run(held, CommandResult {
    exit_code: 1,
    stdout: """
      left one final.txt: {choice}
      left one original (2).txt: {choice}
      Dry run: 0 to sweep, 0 to gather, 2 left alone.

      """,
  })
}

test "a wholly rewritten working chapter needs no attention" with scenarios {
  expect_dry_run(
    [("one.txt", "A letter came by the early road."), ("one copy.txt", rain)],
    CommandResult {
      stdout: """
        left one copy.txt: it isn't a variant of any chapter here
        Dry run: 0 to sweep, 0 to gather, 1 left alone.

        """,
    },
  )
}

test "an emptied working chapter needs attention" with scenarios {
  expect_dry_run([("one.txt", ""), ("one (conflicted copy 2027-01-03).txt", rain)], CommandResult {
    exit_code: 1,
    stdout: """
      one.txt (no original found)
        left one (conflicted copy 2027-01-03).txt: its working chapter is empty
      Dry run: 0 to sweep, 0 to gather, 1 left alone.

      """,
  })
}

test "an empty working chapter holds back only its own variants that have text" with scenarios {
  held: List<(Str, Str)> = [
    ("one.txt", "\n  \n"),
    ("one original.txt", authors_rain),
    ("one (2).txt", ""),
    ("one copy.txt", authors_rain),
    ("one final.txt", rain),
    ("two.txt", "A letter came by the early road.\n"),
    ("two copy.txt", "A letter came by the early road.\n"),
  ]

  expect_dry_run(held, CommandResult {
    exit_code: 1,
    stdout: """
      one.txt (original: one original.txt)
        would sweep one (2).txt
        left one copy.txt: its working chapter is empty
        left one final.txt: its working chapter is empty
      two.txt (no original found)
        would sweep two copy.txt
      Dry run: 2 to sweep, 0 to gather, 2 left alone.

      """,
  })
}

test "--working can name a file to go by in place of an empty one" with scenarios {
  named = each("one final.txt", "rescued.txt")
  expect_dry_run(
    [("one.txt", ""), (named, rain), ("one copy.txt", rain)],
    CommandResult {
      stdout: """
        {named} (no original found)
          would sweep one copy.txt
        Dry run: 1 to sweep, 0 to gather, 0 left alone.

        """,
    },
    options: "--working '{named}'",
  )
}

test "every copy of an empty working chapter stays if it has text, whatever that is" (
  blank: Blank,
  copies: Holdings,
  is_stand_in: Bool,
  has_original: Bool,
) with scenarios {
  chapter = if is_stand_in { "one final.txt" } else { "one.txt" }
  with_folder([(chapter, blank.text), ("two.txt", unwrapped)], () => {
    if has_original { write_file("book/one original.txt", authors_rain) }
    for at, held in copies { write_file("book/one final ({at}).txt", held.text) }

    ran = run_command("book")
    expect ran.exit_code == if copies.all(held => held is :nothing) { 0 } else { 1 }
    report = ran.stdout.lines()
    expect report.size == copies.size + 2 and report[0].starts_with("{chapter} (")
    for at, held in copies {
      name = "one final ({at}).txt"
      if held is :nothing {
        expect report[at + 1] == "  swept {name} to swept/{today}/"
      } else {
        expect report[at + 1] == "  left {name}: its working chapter is empty"
        expect folders_with(name, held.text) == ["book"]
      }
    }
  })
}
