// When --and-sweep moves a variant after its take, and when it keeps one.
import server/scenarios { CommandResult, read_file, run_command, write_file }
import ../main { with_folder }
import ./fates { Fate, Versions }
import ./fixtures {
  Manuscript, Width, edited, fell, files, folders_with, gathered, original, stopped, take_and_sweep,
  take_final, today, unseen, unwrapped_text, walked, with_book, with_review, with_versions, working,
  wrap,
}

const gray_boat = """
  Chapter One

  Mara came down to the quay and counted the lamps, as she always did.

  The gray boat lay on its side in the mud, where the tide had left it.

  """

const grey_boat: Text = gray_boat.replace("gray", "grey")

test "a take moves just its variant, to a dated folder where it replaces nothing" with scenarios {
  is_name_taken = each(false, true)
  with_review(() => {
    if is_name_taken { write_file("book/swept/{today}/one final.txt", original) }
    to = if is_name_taken { "swept/{today}-2" } else { "swept/{today}" }
    var expected = files()
    expect run_command(take_and_sweep) == CommandResult {
      stdout: """
        one.txt (original: one original.txt)
          took line 3: Mara counted the lamps, along the quay.
          swept {gathered} to {to}/
        1 taken, 0 left alone. The earlier text is in earlier/1/one.txt.

        """,
    }

    _ = expected.swap_remove("book/{gathered}")
    expected["book/{to}/one final.txt"] = copy edited.bytes
    expected["book/one.txt"] = copy edited.bytes
    expected["book/earlier/1/one.txt"] = copy working.bytes
    expect files() == expected
  })
}

test "a variant is only swept with its take once all its edits are in" with scenarios {
  held: List<(Str, Str)> = [
    ("one original.txt", gray_boat),
    ("one.txt", grey_boat),
    (gathered, gray_boat.replace("always did.", "often did.\n\nOne of them was out.")),
  ]

  with_folder(held, () => {
    before = files()
    expect run_command("book --take '{gathered}' --and-sweep --dry-run") == CommandResult {
      stdout: """
        one.txt (original: one original.txt)
          would take line 3: Mara came down to the quay and counted the lamps, as she often did.
          would take line 5: One of them was out.
          would sweep {gathered}
        Dry run: 2 to take, 0 left alone.

        """,
    }

    expect files() == before
    expect run_command("book --take '{gathered}' --line 3 --and-sweep") == CommandResult {
      stdout: """
        one.txt (original: one original.txt)
          took line 3: Mara came down to the quay and counted the lamps, as she often did.
          kept {gathered}: it has edits that weren't taken
        1 taken, 0 left alone. The earlier text is in earlier/1/one.txt.

        """,
    }

    expect run_command("book --take '{gathered}' --line 5") == CommandResult {
      stdout: """
        one.txt (original: one original.txt)
          took line 5: One of them was out.
        1 taken, 0 left alone. The earlier text is in earlier/2/one.txt.

        """,
    }

    expect run_command("book --take '{gathered}' --and-sweep --dry-run") == CommandResult {
      stdout: """
        one.txt (original: one original.txt)
          would sweep {gathered}
        Dry run: 0 to take, 0 left alone.

        """,
    }
  })
}

test "a variant whose edits went in by hand is swept, and the chapter isn't written"
    with scenarios {
  with_review(() => {
    write_file("book/one.txt", edited)
    expect run_command(take_and_sweep) == CommandResult {
      stdout: """
        one.txt (original: one original.txt)
          swept {gathered} to swept/{today}/
        0 taken, 0 left alone.

        """,
    }

    expect folders_with("one.txt", edited) == ["book"]
  })
}

test "a sweep after a take points out a cut paragraph" with scenarios {
  bell = "{grey_boat}\nIn the morning the bell rang twice.\n"
  (mother, end) =
    ("\nHer mother was at the door with bread and a letter.\n", "\nShe did not open it.\n")
  held: List<(Str, Str)> = [
    ("one.txt", bell + mother + end),
    ("one copy.txt", bell.replace("always", "often") + end),
  ]

  with_folder(held, () => {
    expect run_command("book --take 'one copy.txt' --line 3 --and-sweep --dry-run")
      == CommandResult {
        stdout: """
          one.txt (no original found)
            would take line 3: Mara came down to the quay and counted the lamps, as she often did.
            would sweep one copy.txt (it cuts or moves paragraphs)
          Dry run: 1 to take, 0 left alone.

          """,
      }
  })
}

test "like lines that are edited in place don't count as moved" with scenarios {
  authors: List<Str> = [fell, `"Yes," she said.`, walked, `"No," she said.`, unseen]
  theirs: List<Str> = [fell, `"No, never," she said.`, walked, `"Yes, please," she said.`, unseen]
  with_versions(authors, authors, theirs, () => {
    expect run_command("{take_final} --and-sweep --dry-run") == CommandResult {
      stdout: """
        one.txt (original: one original.txt)
          would take line 3: "No, never," she said.
          would take line 7: "Yes, please," she said.
          would sweep one final.txt
        Dry run: 2 to take, 0 left alone.

        """,
    }
  })
}

test "a wrapped variant is swept with its take, however its chapter's paragraphs are marked" (
  parts: Manuscript,
  widths: [Width; 2],
  is_working_wrapped: Bool,
) with scenarios {
  text = unwrapped_text(parts)
  with_book(() => {
    write_file("book/two.txt", if is_working_wrapped { wrap(text, widths[0]) } else { text })
    if is_working_wrapped { write_file("book/two original.txt", text) }
    write_file(
      "book/two copy.txt",
      wrap(text.replace("lamp 0 of quay 0", "lump 0 of quay 0"), widths[1]),
    )
    expect run_command("book --take 'two copy.txt' --and-sweep").stdout.ends_with(
      "  swept two copy.txt to swept/{today}/\n1 taken, 0 left alone. The earlier text is in earlier/1/two.txt.\n"
    )
  })
}

test "a variant with a clash is kept" with scenarios {
  held: List<(Str, Str)> = [
    ("one original.txt", gray_boat),
    ("one.txt", grey_boat),
    ("one final.txt", gray_boat.replace("always", "often").replace("gray", "green")),
  ]

  with_folder(held, () => {
    expect run_command("{take_final} --and-sweep") == CommandResult {
      exit_code: 1,
      stdout: """
        one.txt (original: one original.txt)
          took line 3: Mara came down to the quay and counted the lamps, as she often did.
          left line 5: it clashes with the working chapter
          kept one final.txt: it has edits that weren't taken
        1 taken, 1 left alone. The earlier text is in earlier/1/one.txt.

        """,
    }
  })
}

test "a variant is kept if it edits a paragraph that the editor cut, though that has a twin"
    with scenarios {
  nod = "He nodded slowly."
  mine: List<Str> = [fell, walked, "He nodded, slowly.", unseen]
  theirs: List<Str> = [fell, "She nodded slowly.", walked, nod, unseen]
  with_versions([fell, nod, walked, nod, unseen], mine, theirs, () => {
    expect run_command("{take_final} --and-sweep") == CommandResult {
      exit_code: 1,
      stdout: """
        one.txt (original: one original.txt)
          left line 3: it clashes with the working chapter
          kept one final.txt: it has edits that weren't taken
        0 taken, 1 left alone.

        """,
    }
  })
}

test "a variant whose edit was merged with the editor's is kept, as no kept file has its paragraph"
    with scenarios {
  with_book(() => {
    variant = original.replace("fell", "fell,")
    write_file("book/one final.txt", variant)
    kept = "  kept one final.txt: its edits are in, but it has a paragraph found in no kept file"
    expect run_command("{take_final} --and-sweep") == CommandResult {
      stdout: """
        one.txt (original: one original.txt)
          took line 1: The rain fell, on the harbour all night.
        {kept}
        1 taken, 0 left alone. The earlier text is in earlier/1/one.txt.

        """,
    }

    expect run_command("{take_final} --and-sweep") == CommandResult {
      stdout: """
        one.txt (original: one original.txt)
          nothing to take at line 1
        {kept}
        0 taken, 0 left alone.

        """,
    }

    expect read_file("book/one final.txt") == variant
  })
}

test "a variant is swept after a take just when a simple model says" (fates: [Fate; 3])
    with scenarios {
  var options = "--line 1", has_untaken = false, has_merged = false
  for at, fate in fates {
    if fate.is_chosen { options.add(" --line {2 * at + 3}") }
    if fate.has_edit() {
      if fate.would_clash() or not fate.is_chosen { has_untaken = true }
      if fate.mine is :respells { has_merged = true }
    }
  }

  (planned, done) = if has_untaken or has_merged {
    reason = if has_untaken {
      "it has edits that weren't taken"
    } else {
      "its edits are in, but it has a paragraph found in no kept file"
    }

    ("  kept two copy.txt: {reason}", "  kept two copy.txt: {reason}")
  } else {
    ("  would sweep two copy.txt", "  swept two copy.txt to swept/{today}/")
  }

  versions = Versions(fates)
  with_folder([], () => {
    for folder in ["plain", "book"] { versions.save_in(folder) }

    // The report is that of a plain take, with one more line above the totals.
    for (dry, line) in [("--dry-run", planned), ("", done)] {
      usual = run_command("plain --take 'two copy.txt' {options} {dry}")
      var lines = usual.stdout.lines().map(row => Text(row))
      lines.insert(lines.size - 1, line)
      expect run_command("book --take 'two copy.txt' {options} {dry} --and-sweep")
        == CommandResult { ..usual, stdout: lines.join("\n") + "\n" }
    }

    expect read_file("book/two.txt") == read_file("plain/two.txt")
    home = if has_untaken or has_merged { "book" } else { "book/swept/{today}" }
    expect folders_with("two copy.txt", versions.theirs).sorted() == [home, "plain"]
  })
}

test "a take stands if its variant can't be moved" with scenarios {
  with_review(() => {
    write_file("book/swept", "")
    ran = run_command(take_and_sweep)
    expect ran.exit_code == 1
      and ran.stdout.lines() is [_, took, left, totals]
      and took.starts_with("  took line 3: ")
      and left.starts_with("  left {gathered}: it can't be moved (")
      and totals == "1 taken, 1 left alone. The earlier text is in earlier/1/one.txt."
    expect read_file("book/one.txt") == edited and read_file("book/{gathered}") == edited
  })
}

test "a variant isn't swept without --take, or while its chapter is open in an editor"
    with scenarios {
  with_folder([("one.txt", grey_boat), ("one copy.txt", grey_boat)], () => {
    ran = run_command("book --and-sweep")
    expect ran.exit_code == 2 and ran.stdout == "" and ran.stderr.contains("needs --take")

    write_file("book/.one.txt.swp", "swap\n")
    expect run_command("book --take 'one copy.txt' --and-sweep") == CommandResult {
      exit_code: 1,
      stdout: """
        one.txt (no original found)
          left one copy.txt: one.txt is open in an editor, going by .one.txt.swp
        0 taken, 1 left alone.

        """,
    }

    expect read_file("book/one copy.txt") == grey_boat
  })
}

test "a variant that adds nothing still stays if its take is stopped" with scenarios {
  (name, text) = each(("one.txt", ""), ("one original.txt", "\0"), (".one copy.txt.swp", ""))
  with_book(() => {
    write_file("book/one original.txt", working)
    write_file("book/{name}", text)
    before = files()
    usual = run_command("book --take 'one copy.txt'")
    expect usual.stdout.ends_with(stopped)
    expect run_command("book --take 'one copy.txt' --and-sweep") == usual and files() == before
  })
}

test "a variant isn't swept if its chapter can't be replaced" with scenarios {
  with_review(() => {
    write_file("book/earlier", "")
    before = files()
    usual = run_command("book --take '{gathered}'")
    expect usual.stdout.ends_with(stopped)
    expect run_command(take_and_sweep) == usual and files() == before
  })
}
