// Files that are saved during a run, two runs at once, crashes and failing disks.
import sim
import server/scenarios {
  CommandResult, check_concurrent, power_loss, read_file, run_command, write_file,
}
import ./fixtures {
  edited, folders_with, gathered, original, rewrapped, stopped, take_and_sweep, take_final, today,
  with_book, with_review, working,
}

// Runs the command, and `meanwhile` just before its nth file operation, for each n up to `last`. It
// also returns whether the command got that far.
fn run_interrupted(
  command: Str,
  last: Int = 200,
  meanwhile: concurrent fn(),
) -> (CommandResult, Bool) {
  operation = each(1..=last)
  (ran, interrupted) =
    sim.pause_at_file_operation(operation, 1m, () => run_command(command), _ => meanwhile())
  if operation == last { expect interrupted is none }  // So no operation was left out.
  (ran, interrupted is not none)
}

table Concurrent | arguments: Str {
  plain          | "book"
  dry            | "book --dry-run"
  reversed       | "book --working 'one copy.txt'"
}

fn expect_nothing_lost() {
  expect read_file("book/one.txt") == working and read_file("book/one original.txt") == original
  expect not folders_with("one copy.txt", rewrapped).is_empty()
  homes = folders_with("one final.txt", edited)
  expect not homes.is_empty()
  for home in homes.filter(home => home != "book") {
    expect home.starts_with("book/review/")
    expect read_file("{home}/NOTE.txt") is some(text) and text.contains(`lamps{+,+} along`)
  }
}

fn expect_chapter_kept() {
  chapter = read_file("book/one.txt")
  expect chapter == working or chapter == edited
  expect not folders_with("one.txt", working).is_empty()
  expect read_file("book/one final.txt") == edited
    and read_file("book/one original.txt") == original
}

fn expect_swept_only_with_its_edit() {
  expect_chapter_kept()
  expect read_file("book/{gathered}") == edited
    or (read_file("book/swept/{today}/one final.txt") == edited
      and read_file("book/one.txt") == edited)
}

test "wording that's saved to a variant during the run is never swept" with scenarios {
  with_book(() => {
    fresh = working + "\nThe end."
    _ = run_interrupted("book", () => write_file("book/one copy.txt", fresh))
    expect read_file("book/swept/{today}/one copy.txt") != fresh
  })
}

test "a variant that's saved during the run is only gathered if its note shows what was saved"
    with scenarios {
  with_book(() => {
    fresh = edited + "\nThe end."
    _ = run_interrupted("book", () => write_file("book/one final.txt", fresh))
    if read_file("book/review/{today}/one/one final.txt") == fresh {
      expect read_file("book/review/{today}/one/NOTE.txt") is some(text)
        and text.contains("The end.")
    }
  })
}

test "a variant stays if any kept file loses its wording before the move" with scenarios {
  set_time_limit(120s)
  kept = each("book/one.txt", "book/one original.txt", "book/one.orig.txt")
  with_book(() => {
    ending = working + "\nThe end."
    write_file(kept, ending)
    write_file("book/one copy.txt", ending)
    _ = run_interrupted("book", () => {
      if read_file("book/one copy.txt") is not none { write_file(kept, working) }
    })

    is_swept = read_file("book/swept/{today}/one copy.txt") is not none
    expect is_swept == (read_file(kept) == ending)
  })
}

test "a variant stays if it's opened in an editor before the move" with scenarios {
  set_time_limit(120s)
  name = each("one copy.txt", "one final.txt")
  with_book(() => {
    _ = run_interrupted("book", () => {
      if read_file("book/{name}") is not none { write_file("book/.{name}.swp", "") }
    })

    expect (read_file("book/{name}") is none) == (read_file("book/.{name}.swp") is none)
  })
}

test "a chapter that's saved during a take keeps what was saved" with scenarios {
  set_time_limit(120s)
  with_book(() => {
    fresh = working + "\nThe end."
    (ran, was_saved) = run_interrupted(take_final, () => write_file("book/one.txt", fresh))
    (chapter, earlier) = (read_file("book/one.txt"), read_file("book/earlier/1/one.txt"))
    if not was_saved {
      expect ran.exit_code == 0 and chapter == edited and earlier == working
    } else if ran.exit_code == 0 {
      // The save came before the chapter was read, or after it was replaced.
      expect (chapter == edited + "\nThe end." and earlier == fresh)
        or (chapter == fresh and earlier == working)
    } else {
      expect ran.stdout.ends_with(
        "  left one final.txt: one.txt changed during this run\n{stopped}"
      )
      expect ran.exit_code == 1 and chapter == fresh and earlier is none
    }
  })
}

test "a variant stays if it or its chapter is saved at any point before its sweep" with scenarios {
  set_time_limit(120s)
  (path, fresh) =
    each(("book/{gathered}", edited + "\nThe end.\n"), ("book/one.txt", Text(original)))
  with_review(() => {
    _ = run_interrupted(take_and_sweep, last: 400, () => {
      if read_file("book/{gathered}") is not none { write_file(path, fresh) }
    })

    if read_file("book/swept/{today}/one final.txt") is some(swept) {
      expect swept == read_file("book/one.txt") and read_file("book/{gathered}") is none
    } else {
      expect read_file("book/{gathered}") is not none and read_file(path) == fresh
    }
  })
}

test "two runs at once act as if one ran after the other" with scenarios {
  set_time_limit(120s)
  with_book(() => check_concurrent(each(Concurrent.all).arguments, each(Concurrent.all).arguments))
}

test "a take and another run at once act as if one ran after the other" with scenarios {
  set_time_limit(120s)
  with_book(() => {
    write_file("book/one copy.txt", working + "\nThe end.")
    check_concurrent(take_final, each(take_final, "book --take 'one copy.txt'", "book"))
  })
}

test "a take with a sweep and another run at once act as if one ran after the other"
    with scenarios {
  set_time_limit(120s)
  with_review(() => {
    write_file("book/one copy.txt", working.replace("quay", "wall"))
    check_concurrent(
      take_and_sweep,
      each(take_and_sweep, "book --take 'one copy.txt' --and-sweep", "book"),
    )
  })
}

test "a crash or a failing disk loses nothing, and a later run finishes the work" with scenarios {
  with_book(() => {
    _ = simulate(() => run_command("book"))
    expect_nothing_lost()

    expect run_command("book").exit_code == 0
    power_loss()
    expect_nothing_lost()

    // The power cut may undo a move whose sync had failed, and the report said as much.
    expect run_command("book").exit_code == 0
    expect_nothing_lost()
    expect read_file("book/one copy.txt") is none and read_file("book/one final.txt") is none
  })
}

test "a crash or a failing disk in a take loses nothing, and a later take finishes it"
    with scenarios {
  set_time_limit(120s)
  with_book(() => {
    _ = simulate(() => run_command(take_final))
    expect_chapter_kept()

    expect run_command(take_final).exit_code == 0
    power_loss()
    expect_chapter_kept()

    // The power cut may undo a take that was killed before it had synced, or reported anything.
    expect run_command(take_final).exit_code == 0 and read_file("book/one.txt") == edited
    expect_chapter_kept()
  })
}

test "no crash or failing disk sweeps a variant before its edit is safely in the chapter"
    with scenarios {
  set_time_limit(120s)
  with_review(() => {
    // If the take is a run of its own, it may be killed before it has synced the chapter.
    is_taken_first = each(false, true)
    _ = simulate(
      () => run_command(if is_taken_first { "book --take '{gathered}'" } else { take_and_sweep })
    )
    expect_swept_only_with_its_edit()

    if read_file("book/{gathered}") is not none {
      expect run_command(take_and_sweep).exit_code == 0
    }

    expect read_file("book/{gathered}") is none
    power_loss()
    expect_swept_only_with_its_edit()
  })
}
