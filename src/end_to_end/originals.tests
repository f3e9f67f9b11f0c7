// Which originals a chapter has, and what happens if a file can't be read.
import server/scenarios { CommandResult, read_file, remove_file, run_command, write_file }
import ../main { with_folder }
import ./fixtures {
  edited, edits_are_in, expect_dry_run, fell, files, original, sold, spring, take_final, text_of,
  today, unseen, walked, with_book, working,
}

test "the original may be in a folder below" with scenarios {
  with_book(() => {
    write_file("book/from author/first.txt", edited)
    ran = run_command("book --original 'from author/first.txt'")
    expect ran.stdout.starts_with("one.txt (original: from author/first.txt, one original.txt)\n")
    expect ran.stdout.contains("  swept one final.txt")
  })
}

test "a whole book's original in a folder below serves a stand-in" with scenarios {
  nite = "The rain fell all nite."
  expect_dry_run(
    [
      ("from author/book.txt", text_of([nite, walked, unseen, spring, sold])),
      ("one final.txt", text_of([fell, walked, unseen])),
      ("one final copy.txt", text_of([nite, walked, unseen])),
    ],
    CommandResult {
      stdout: """
        one final.txt (original: from author/book.txt)
          would sweep one final copy.txt
        Dry run: 1 to sweep, 0 to gather, 0 left alone.

        """,
    },
    options: "--original 'from author/book.txt'",
  )
}

test "an original of the whole book doesn't make one chapter a variant of another" with scenarios {
  (first, second) = each(("chapter.txt", "chapter (2).txt"), ("Notice.txt", "Final Notice.txt"))
  expect_dry_run(
    [
      (first, text_of([fell, walked])),
      (second, text_of([spring, sold])),
      ("book original.txt", text_of([fell, walked, spring, sold])),
    ],
    CommandResult {
      stdout: """
        left {second}: it isn't a variant of any chapter here
        Dry run: 0 to sweep, 0 to gather, 1 left alone.

        """,
    },
  )
}

test "two chapters with one title each keep their own original" with scenarios {
  (first, second) = (text_of([fell, walked]), text_of([spring, sold]))
  expect_dry_run(
    [
      ("Notice.txt", first),
      ("Notice original.txt", first),
      ("Final Notice.txt", second),
      ("Final Notice original.txt", second),
      ("Final Notice copy.txt", second),
    ],
    CommandResult {
      stdout: """
        Final Notice.txt (original: Final Notice original.txt)
          would sweep Final Notice copy.txt
        Dry run: 1 to sweep, 0 to gather, 0 left alone.

        """,
    },
  )
}

test "a second download of the manuscript doesn't turn --original off" with scenarios {
  manuscript = text_of(["The rain fell all nite.", walked, unseen, spring, sold])
  held: List<(Str, Str)> = [
    ("manuscript.txt", manuscript),
    ("manuscript (1).txt", manuscript),
    ("one.txt", text_of([fell, walked])),
    ("one final.txt", text_of(["The rain fell, all nite.", walked])),
  ]

  with_folder(held, () => {
    expect run_command("{take_final} --original manuscript.txt --and-sweep") == CommandResult {
      stdout: """
        one.txt (original: manuscript.txt)
          took line 1: The rain fell, all night.
          {edits_are_in}
        1 taken, 0 left alone. The earlier text is in earlier/1/one.txt.

        """,
    }

    expect read_file("book/one.txt") == text_of(["The rain fell, all night.", walked])
    expect run_command("book --original manuscript.txt").stdout
      .contains("left manuscript (1).txt: it isn't a variant of any chapter here\n")
  })
}

test "a variant that isn't UTF-8 is reported, and other kinds of file are ignored" with scenarios {
  with_book(() => {
    write_file("book/one (1).txt", each([0x93, 'a'], ['a', 0]))
    write_file("book/one (2).docx", working)
    ran = run_command("book")
    expect ran.exit_code == 1 and not ran.stdout.contains("docx")
    expect ran.stdout.contains("left one (1).txt: it isn't plain text in UTF-8\n")
  })
}

test "a variant isn't gathered while the original can't be read" with scenarios {
  with_book(() => {
    write_file("book/one original.txt", concat([original, [0x93]]))
    write_file("book/one final.txt", original)
    expect run_command("book") == CommandResult {
      exit_code: 1,
      stdout: """
        one.txt (no original found)
          swept one copy.txt to swept/{today}/
          left one final.txt: its original may be one original.txt, which wasn't read
        left one original.txt: it isn't plain text in UTF-8
        1 swept, 0 gathered for review, 2 left alone.

        """,
    }

    write_file("book/one original.txt", original)
    expect run_command("book").stdout.contains("  swept one final.txt")
  })
}

test "no one unreadable file makes a note blame a variant for the author's words" with scenarios {
  with_book(() => {
    remove_file("book/one original.txt")
    authors = each("one original.txt", "one.orig.md", "book original.txt", "original.txt")
    write_file("book/{authors}", original)
    write_file("book/one final.txt", original)
    write_file("book/{each(authors, "one.txt", "one copy.txt")}", each([0x93], ['a', 0]))
    expect run_command("book").exit_code == 1
    expect not files().keys().any(path => path.starts_with("book/review/"))
  })
}

test "an unreadable file that isn't its original doesn't hold a variant back" with scenarios {
  with_book(() => {
    unread = each("one original (2).txt", "two original.txt", "notes.txt")
    if unread != "one original (2).txt" { remove_file("book/one original.txt") }
    write_file("book/{unread}", [0x93])
    write_file("book/two.txt", each(['a'], [0x93]))
    expect run_command("book").stdout.contains("  gathered one final.txt")
  })
}
