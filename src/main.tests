// These tests, and those in end_to_end/, run the real main on a simulated machine.
import sim
import server/scenarios {
  CommandResult, check_concurrent, power_loss, read_file, run_command, write_file,
}
import ./end_to_end/fates { Fate, Versions }
import ./end_to_end/fixtures {
  Manuscript, Width, edited, files, folders_with, gathered, original, rewrapped, stopped,
  take_and_sweep, take_final, today, unwrapped_text, with_book, with_review, working, wrap,
}

// Runs a scene on a machine whose folder, book, has just these files.
pub fn with_folder(held: [(Str, Str)], scene: fn()) {
  paths = held.map(((name, _)) => "book/{name}")
  contents = List.filled_by(held.size, at => (paths[at][..], held[at].1.bytes))
  scenarios.run(main, autostart: false, files: contents, scene)
}

test "a mistake in the command stops it" with scenarios {
  with_book(() => {
    ran = run_command(
      each("", "nowhere", "book -w two.txt", "book -o ../x", "book -w one.txt -o one.txt")
    )
    expect ran.exit_code == 2 and ran.stdout == "" and ran.stderr != ""
  })
}

// Runs the command, and `meanwhile` just before its nth file operation, for each n up to `last`. It
// also returns whether the command got that far.
fn run_interrupted(
  command: Str,
  last: Int = 200,
  meanwhile: concurrent fn(),
) -> (CommandResult, Bool) {
  operation = each(1..=last)
  (ran, interrupted) =
    sim.pause_at_file_operation(operation, 1m, () => run_command(command), _ => meanwhile())
  if operation == last { expect interrupted is none }  // So no operation was left out.
  (ran, interrupted is not none)
}

test "wording that's saved to a variant during the run is never swept" with scenarios {
  with_book(() => {
    fresh = working + "\nThe end."
    _ = run_interrupted("book", () => write_file("book/one copy.txt", fresh))
    expect read_file("book/swept/{today}/one copy.txt") != fresh
  })
}

test "a variant that's saved during the run is only gathered if its note shows what was saved"
    with scenarios {
  with_book(() => {
    fresh = edited + "\nThe end."
    _ = run_interrupted("book", () => write_file("book/one final.txt", fresh))
    if read_file("book/review/{today}/one/one final.txt") == fresh {
      expect read_file("book/review/{today}/one/NOTE.txt") is some(text)
        and text.contains("The end.")
    }
  })
}

test "a variant stays if any kept file loses its wording before the move" with scenarios {
  set_time_limit(120s)
  kept = each("book/one.txt", "book/one original.txt", "book/one.orig.txt")
  with_book(() => {
    ending = working + "\nThe end."
    write_file(kept, ending)
    write_file("book/one copy.txt", ending)
    _ = run_interrupted("book", () => {
      if read_file("book/one copy.txt") is not none { write_file(kept, working) }
    })

    is_swept = read_file("book/swept/{today}/one copy.txt") is not none
    expect is_swept == (read_file(kept) == ending)
  })
}

test "a variant stays if it's opened in an editor before the move" with scenarios {
  set_time_limit(120s)
  name = each("one copy.txt", "one final.txt")
  with_book(() => {
    _ = run_interrupted("book", () => {
      if read_file("book/{name}") is not none { write_file("book/.{name}.swp", "") }
    })

    expect (read_file("book/{name}") is none) == (read_file("book/.{name}.swp") is none)
  })
}

table Concurrent | arguments: Str {
  plain          | "book"
  dry            | "book --dry-run"
  reversed       | "book --working 'one copy.txt'"
}

test "two runs at once act as if one ran after the other" with scenarios {
  set_time_limit(120s)
  with_book(() => check_concurrent(each(Concurrent.all).arguments, each(Concurrent.all).arguments))
}

fn expect_nothing_lost() {
  expect read_file("book/one.txt") == working and read_file("book/one original.txt") == original
  expect not folders_with("one copy.txt", rewrapped).is_empty()
  homes = folders_with("one final.txt", edited)
  expect not homes.is_empty()
  for home in homes.filter(home => home != "book") {
    expect home.starts_with("book/review/")
    expect read_file("{home}/NOTE.txt") is some(text) and text.contains(`lamps{+,+} along`)
  }
}

test "a crash or a failing disk loses nothing, and a later run finishes the work" with scenarios {
  with_book(() => {
    _ = simulate(() => run_command("book"))
    expect_nothing_lost()

    expect run_command("book").exit_code == 0
    power_loss()
    expect_nothing_lost()

    // The power cut may undo a move whose sync had failed, and the report said as much.
    expect run_command("book").exit_code == 0
    expect_nothing_lost()
    expect read_file("book/one copy.txt") is none and read_file("book/one final.txt") is none
  })
}

test "a chapter that's saved during a take keeps what was saved" with scenarios {
  set_time_limit(120s)
  with_book(() => {
    fresh = working + "\nThe end."
    (ran, was_saved) = run_interrupted(take_final, () => write_file("book/one.txt", fresh))
    (chapter, earlier) = (read_file("book/one.txt"), read_file("book/earlier/1/one.txt"))
    if not was_saved {
      expect ran.exit_code == 0 and chapter == edited and earlier == working
    } else if ran.exit_code == 0 {
      // The save came before the chapter was read, or after it was replaced.
      expect (chapter == edited + "\nThe end." and earlier == fresh)
        or (chapter == fresh and earlier == working)
    } else {
      expect ran.stdout.ends_with(
        "  left one final.txt: one.txt changed during this run\n{stopped}"
      )
      expect ran.exit_code == 1 and chapter == fresh and earlier is none
    }
  })
}

test "a take and another run at once act as if one ran after the other" with scenarios {
  set_time_limit(120s)
  with_book(() => {
    write_file("book/one copy.txt", working + "\nThe end.")
    check_concurrent(take_final, each(take_final, "book --take 'one copy.txt'", "book"))
  })
}

fn expect_chapter_kept() {
  chapter = read_file("book/one.txt")
  expect chapter == working or chapter == edited
  expect not folders_with("one.txt", working).is_empty()
  expect read_file("book/one final.txt") == edited
    and read_file("book/one original.txt") == original
}

test "a crash or a failing disk in a take loses nothing, and a later take finishes it"
    with scenarios {
  set_time_limit(120s)
  with_book(() => {
    _ = simulate(() => run_command(take_final))
    expect_chapter_kept()

    expect run_command(take_final).exit_code == 0
    power_loss()
    expect_chapter_kept()

    // The power cut may undo a take that was killed before it had synced, or reported anything.
    expect run_command(take_final).exit_code == 0 and read_file("book/one.txt") == edited
    expect_chapter_kept()
  })
}

const gray_boat = """
  Chapter One

  Mara came down to the quay and counted the lamps, as she always did.

  The gray boat lay on its side in the mud, where the tide had left it.

  """

const grey_boat: Text = gray_boat.replace("gray", "grey")

test "a variant is only swept with its take once all its edits are in" with scenarios {
  held: List<(Str, Str)> = [
    ("one original.txt", gray_boat),
    ("one.txt", grey_boat),
    (gathered, gray_boat.replace("always did.", "often did.\n\nOne of them was out.")),
  ]

  with_folder(held, () => {
    before = files()
    expect run_command("book --take '{gathered}' --and-sweep --dry-run") == CommandResult {
      stdout: """
        one.txt (original: one original.txt)
          would take line 3: Mara came down to the quay and counted the lamps, as she often did.
          would take line 5: One of them was out.
          would sweep {gathered}
        Dry run: 2 to take, 0 left alone.

        """,
    }

    expect files() == before
    expect run_command("book --take '{gathered}' --line 3 --and-sweep") == CommandResult {
      stdout: """
        one.txt (original: one original.txt)
          took line 3: Mara came down to the quay and counted the lamps, as she often did.
          kept {gathered}: it has edits that weren't taken
        1 taken, 0 left alone. The earlier text is in earlier/1/one.txt.

        """,
    }

    expect run_command("book --take '{gathered}' --line 5") == CommandResult {
      stdout: """
        one.txt (original: one original.txt)
          took line 5: One of them was out.
        1 taken, 0 left alone. The earlier text is in earlier/2/one.txt.

        """,
    }

    expect run_command("book --take '{gathered}' --and-sweep --dry-run") == CommandResult {
      stdout: """
        one.txt (original: one original.txt)
          would sweep {gathered}
        Dry run: 0 to take, 0 left alone.

        """,
    }
  })
}

test "a variant with a clash is kept" with scenarios {
  held: List<(Str, Str)> = [
    ("one original.txt", gray_boat),
    ("one.txt", grey_boat),
    ("one final.txt", gray_boat.replace("always", "often").replace("gray", "green")),
  ]

  with_folder(held, () => {
    expect run_command("{take_final} --and-sweep") == CommandResult {
      exit_code: 1,
      stdout: """
        one.txt (original: one original.txt)
          took line 3: Mara came down to the quay and counted the lamps, as she often did.
          left line 5: it clashes with the working chapter
          kept one final.txt: it has edits that weren't taken
        1 taken, 1 left alone. The earlier text is in earlier/1/one.txt.

        """,
    }
  })
}

test "a variant whose edit was merged with the editor's is kept, as no kept file has its paragraph"
    with scenarios {
  with_book(() => {
    variant = original.replace("fell", "fell,")
    write_file("book/one final.txt", variant)
    kept = "  kept one final.txt: its edits are in, but it has a paragraph found in no kept file"
    expect run_command("{take_final} --and-sweep") == CommandResult {
      stdout: """
        one.txt (original: one original.txt)
          took line 1: The rain fell, on the harbour all night.
        {kept}
        1 taken, 0 left alone. The earlier text is in earlier/1/one.txt.

        """,
    }

    expect run_command("{take_final} --and-sweep") == CommandResult {
      stdout: """
        one.txt (original: one original.txt)
          nothing to take at line 1
        {kept}
        0 taken, 0 left alone.

        """,
    }

    expect read_file("book/one final.txt") == variant
  })
}

test "a sweep after a take points out a cut paragraph" with scenarios {
  bell = "{grey_boat}\nIn the morning the bell rang twice.\n"
  (mother, end) =
    ("\nHer mother was at the door with bread and a letter.\n", "\nShe did not open it.\n")
  held: List<(Str, Str)> = [
    ("one.txt", bell + mother + end),
    ("one copy.txt", bell.replace("always", "often") + end),
  ]

  with_folder(held, () => {
    expect run_command("book --take 'one copy.txt' --line 3 --and-sweep --dry-run")
      == CommandResult {
        stdout: """
          one.txt (no original found)
            would take line 3: Mara came down to the quay and counted the lamps, as she often did.
            would sweep one copy.txt (it cuts or moves paragraphs)
          Dry run: 1 to take, 0 left alone.

          """,
      }
  })
}

test "a variant isn't swept without --take, or while its chapter is open in an editor"
    with scenarios {
  with_folder([("one.txt", grey_boat), ("one copy.txt", grey_boat)], () => {
    ran = run_command("book --and-sweep")
    expect ran.exit_code == 2 and ran.stdout == "" and ran.stderr.contains("needs --take")

    write_file("book/.one.txt.swp", "swap\n")
    expect run_command("book --take 'one copy.txt' --and-sweep") == CommandResult {
      exit_code: 1,
      stdout: """
        one.txt (no original found)
          left one copy.txt: one.txt is open in an editor, going by .one.txt.swp
        0 taken, 1 left alone.

        """,
    }

    expect read_file("book/one copy.txt") == grey_boat
  })
}

test "a take moves just its variant, to a dated folder where it replaces nothing" with scenarios {
  is_name_taken = each(false, true)
  with_review(() => {
    if is_name_taken { write_file("book/swept/{today}/one final.txt", original) }
    to = if is_name_taken { "swept/{today}-2" } else { "swept/{today}" }
    var expected = files()
    expect run_command(take_and_sweep) == CommandResult {
      stdout: """
        one.txt (original: one original.txt)
          took line 3: Mara counted the lamps, along the quay.
          swept {gathered} to {to}/
        1 taken, 0 left alone. The earlier text is in earlier/1/one.txt.

        """,
    }

    _ = expected.swap_remove("book/{gathered}")
    expected["book/{to}/one final.txt"] = copy edited.bytes
    expected["book/one.txt"] = copy edited.bytes
    expected["book/earlier/1/one.txt"] = copy working.bytes
    expect files() == expected
  })
}

test "a variant whose edits went in by hand is swept, and the chapter isn't written"
    with scenarios {
  with_review(() => {
    write_file("book/one.txt", edited)
    expect run_command(take_and_sweep) == CommandResult {
      stdout: """
        one.txt (original: one original.txt)
          swept {gathered} to swept/{today}/
        0 taken, 0 left alone.

        """,
    }

    expect folders_with("one.txt", edited) == ["book"]
  })
}

test "a take stands if its variant can't be moved" with scenarios {
  with_review(() => {
    write_file("book/swept", "")
    ran = run_command(take_and_sweep)
    expect ran.exit_code == 1
      and ran.stdout.lines() is [_, took, left, totals]
      and took.starts_with("  took line 3: ")
      and left.starts_with("  left {gathered}: it can't be moved (")
      and totals == "1 taken, 1 left alone. The earlier text is in earlier/1/one.txt."
    expect read_file("book/one.txt") == edited and read_file("book/{gathered}") == edited
  })
}

test "a variant that adds nothing still stays if its take is stopped" with scenarios {
  (name, text) = each(("one.txt", ""), ("one original.txt", "\0"), (".one copy.txt.swp", ""))
  with_book(() => {
    write_file("book/one original.txt", working)
    write_file("book/{name}", text)
    before = files()
    usual = run_command("book --take 'one copy.txt'")
    expect usual.stdout.ends_with(stopped)
    expect run_command("book --take 'one copy.txt' --and-sweep") == usual and files() == before
  })
}

test "a variant isn't swept if its chapter can't be replaced" with scenarios {
  with_review(() => {
    write_file("book/earlier", "")
    before = files()
    usual = run_command("book --take '{gathered}'")
    expect usual.stdout.ends_with(stopped)
    expect run_command(take_and_sweep) == usual and files() == before
  })
}

test "a variant is swept after a take just when a simple model says" (fates: [Fate; 3])
    with scenarios {
  var options = "--line 1", has_untaken = false, has_merged = false
  for at, fate in fates {
    if fate.is_chosen { options.add(" --line {2 * at + 3}") }
    if fate.has_edit() {
      if fate.would_clash() or not fate.is_chosen { has_untaken = true }
      if fate.mine is :respells { has_merged = true }
    }
  }

  (planned, done) = if has_untaken or has_merged {
    reason = if has_untaken {
      "it has edits that weren't taken"
    } else {
      "its edits are in, but it has a paragraph found in no kept file"
    }

    ("  kept two copy.txt: {reason}", "  kept two copy.txt: {reason}")
  } else {
    ("  would sweep two copy.txt", "  swept two copy.txt to swept/{today}/")
  }

  versions = Versions(fates)
  with_folder([], () => {
    for folder in ["plain", "book"] { versions.save_in(folder) }

    // The report is that of a plain take, with one more line above the totals.
    for (dry, line) in [("--dry-run", planned), ("", done)] {
      usual = run_command("plain --take 'two copy.txt' {options} {dry}")
      var lines = usual.stdout.lines().map(row => Text(row))
      lines.insert(lines.size - 1, line)
      expect run_command("book --take 'two copy.txt' {options} {dry} --and-sweep")
        == CommandResult { ..usual, stdout: lines.join("\n") + "\n" }
    }

    expect read_file("book/two.txt") == read_file("plain/two.txt")
    home = if has_untaken or has_merged { "book" } else { "book/swept/{today}" }
    expect folders_with("two copy.txt", versions.theirs).sorted() == [home, "plain"]
  })
}

test "a wrapped variant is swept with its take, however its chapter's paragraphs are marked" (
  parts: Manuscript,
  widths: [Width; 2],
  is_working_wrapped: Bool,
) with scenarios {
  text = unwrapped_text(parts)
  with_book(() => {
    write_file("book/two.txt", if is_working_wrapped { wrap(text, widths[0]) } else { text })
    if is_working_wrapped { write_file("book/two original.txt", text) }
    write_file(
      "book/two copy.txt",
      wrap(text.replace("lamp 0 of quay 0", "lump 0 of quay 0"), widths[1]),
    )
    expect run_command("book --take 'two copy.txt' --and-sweep").stdout.ends_with(
      "  swept two copy.txt to swept/{today}/\n1 taken, 0 left alone. The earlier text is in earlier/1/two.txt.\n"
    )
  })
}

test "a variant stays if it or its chapter is saved at any point before its sweep" with scenarios {
  set_time_limit(120s)
  (path, fresh) =
    each(("book/{gathered}", edited + "\nThe end.\n"), ("book/one.txt", Text(original)))
  with_review(() => {
    _ = run_interrupted(take_and_sweep, last: 400, () => {
      if read_file("book/{gathered}") is not none { write_file(path, fresh) }
    })

    if read_file("book/swept/{today}/one final.txt") is some(swept) {
      expect swept == read_file("book/one.txt") and read_file("book/{gathered}") is none
    } else {
      expect read_file("book/{gathered}") is not none and read_file(path) == fresh
    }
  })
}

test "a take with a sweep and another run at once act as if one ran after the other"
    with scenarios {
  set_time_limit(120s)
  with_review(() => {
    write_file("book/one copy.txt", working.replace("quay", "wall"))
    check_concurrent(
      take_and_sweep,
      each(take_and_sweep, "book --take 'one copy.txt' --and-sweep", "book"),
    )
  })
}

fn expect_swept_only_with_its_edit() {
  expect_chapter_kept()
  expect read_file("book/{gathered}") == edited
    or (read_file("book/swept/{today}/one final.txt") == edited
      and read_file("book/one.txt") == edited)
}

test "no crash or failing disk sweeps a variant before its edit is safely in the chapter"
    with scenarios {
  set_time_limit(120s)
  with_review(() => {
    // If the take is a run of its own, it may be killed before it has synced the chapter.
    is_taken_first = each(false, true)
    _ = simulate(
      () => run_command(if is_taken_first { "book --take '{gathered}'" } else { take_and_sweep })
    )
    expect_swept_only_with_its_edit()

    if read_file("book/{gathered}") is not none {
      expect run_command(take_and_sweep).exit_code == 0
    }

    expect read_file("book/{gathered}") is none
    power_loss()
    expect_swept_only_with_its_edit()
  })
}
