// These tests run the real main on a simulated machine.
import server/scenarios { CommandResult, run_command, write_file }

const original =
  "The rain fell on the harbour all nite.\n\nMara counted the lamps along the quay.\n"

const working =
  "The rain fell on the harbour all night.\n\nMara counted the lamps along the quay.\n"

const rewrapped =
  "The rain fell on the\nharbour all night.\n\nMara counted the lamps\nalong the quay."

const edited =
  "The rain fell on the harbour all night.\n\nMara counted the lamps, along the quay.\n"

// Runs a scene on a machine with a folder, book, that has one chapter and two variants of it.
fn with_book(scene: fn()) {
  scenarios.run(
    main,
    autostart: false,
    files: [
      ("book/one.txt", working),
      ("book/one original.txt", original),
      ("book/one copy.txt", rewrapped),
      ("book/one final.txt", edited),
    ],
    scene,
  )
}

test "a dry run says what would become of each variant" with scenarios {
  with_book(() => {
    expect run_command("book") == CommandResult {
      stdout: """
        one.txt (original: one original.txt)
          would sweep one copy.txt
          would gather one final.txt
        Dry run: 1 to sweep, 1 to gather, 0 left alone.

        """,
    }
  })
}

test "a variant that isn't UTF-8 is reported, and other kinds of file are ignored" with scenarios {
  with_book(() => {
    write_file("book/one (1).txt", each([0x93, 'a'], ['a', 0]))
    write_file("book/one (2).docx", working)
    ran = run_command("book")
    expect ran.exit_code == 1 and not ran.stdout.contains("docx")
    expect ran.stdout.contains("left one (1).txt: it isn't plain text in UTF-8\n")
  })
}

test "a tie is reported until the editor settles it" with scenarios {
  with_book(() => {
    write_file("book/one.md", working)
    ran = run_command("book")
    expect ran.exit_code == 1
    expect ran.stdout.contains(
      "left one copy.txt: choose its chapter with --working: one.md or one.txt\n"
    )
    expect run_command("book --working one.txt").exit_code == 0
  })
}

test "the original may be in a folder below" with scenarios {
  with_book(() => {
    write_file("book/from author/first.txt", edited)
    ran = run_command("book --original 'from author/first.txt'")
    expect ran.stdout.starts_with("one.txt (original: from author/first.txt, one original.txt)\n")
    expect ran.stdout.contains(" one final.txt") and not ran.stdout.contains("gather one final.txt")
  })
}

test "a mistake in the command stops it" with scenarios {
  with_book(() => {
    ran = run_command(
      each("", "nowhere", "book -w two.txt", "book -o ../x", "book -w one.txt -o one.txt")
    )
    expect ran.exit_code == 2 and ran.stdout == "" and ran.stderr != ""
  })
}
