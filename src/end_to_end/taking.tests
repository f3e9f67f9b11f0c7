// What a take writes, and what stops one.
import server/scenarios { CommandResult, main_host, read_file, run_command, write_file }
import ../main { with_folder }
import ./fates { Fate, Versions, passage }
import ./fixtures {
  edited, fell, files, spring, stopped, take_final, text_of, today, unseen, walked, with_book,
  with_versions, working,
}

const tom_said = """
  “Who put the lamp out?” she asked.

  “Nobody,” Tom said.

  She went down the steps to see for herself.

  """

const said_tom: Text = tom_said.replace("Tom said", "said Tom").replace("\n", "\r\n")

// The variant is the original with one more paragraph, which a note shows as new and a take adds.
fn expect_new_ending(authors: [Str], mine: [Str], ending: Str) {
  with_versions(authors, mine, authors + [ending], () => {
    line = 2 * authors.size + 1
    expect run_command("{take_final} --and-sweep --dry-run") == CommandResult {
      stdout: """
        one.txt (original: one original.txt)
          would take line {line}: {ending}
          would sweep one final.txt
        Dry run: 1 to take, 0 left alone.

        """,
    }

    expect run_command("book").exit_code == 0
    expect read_file("book/review/{today}/one/NOTE.txt") is some(text)
      and text.count("\n== ") == 1
      and text.contains("one final.txt, line {line}: new paragraph\n")
    expect run_command("book --take 'review/{today}/one/one final.txt'").exit_code == 0
    expect read_file("book/one.txt") == text_of(mine + [ending])
  })
}

test "a gathered variant's edits can be taken one at a time" with scenarios {
  held: List<(Str, Str)> = [
    (
      "one original.txt",
      """
        Chapter One

        Mara came down to the harbor and counted the lamps, as she always did.

        The boat lay on its side in the mud.

        """,
    ),
    (
      "one.txt",
      """
        Chapter One

        Mara came down to the harbour and counted
        the lamps, as she always did.

        The boat lay on its side in the mud.

        """,
    ),
    (
      "review/2027-01-05/one/one final.txt",
      """
        Chapter One

        Mara came down to the harbor, and counted the lamps, as she often did.

        One of them was out.

        The boat lay on its side in the mud.

        """,
    ),
  ]

  with_folder(held, () => {
    before = files()
    expect run_command("book --take 'review/2027-01-05/one/one final.txt' --dry-run")
      == CommandResult {
        stdout: """
          one.txt (original: one original.txt)
            would take line 3: Mara came down to the harbour, and counted the lamps, as she often did.
            would take line 5: One of them was out.
          Dry run: 2 to take, 0 left alone.

          """,
      }

    expect files() == before
    expect run_command("book --take 'review/2027-01-05/one/one final.txt' --line 3")
      == CommandResult {
        stdout: """
          one.txt (original: one original.txt)
            took line 3: Mara came down to the harbour, and counted the lamps, as she often did.
          1 taken, 0 left alone. The earlier text is in earlier/1/one.txt.

          """,
      }

    expect run_command("book --take 'review/2027-01-05/one/one final.txt'") == CommandResult {
      stdout: """
        one.txt (original: one original.txt)
          nothing to take at line 3
          took line 5: One of them was out.
        1 taken, 0 left alone. The earlier text is in earlier/2/one.txt.

        """,
    }

    expect files()["book/earlier/1/one.txt"] == before["book/one.txt"]
    expect read_file("book/one.txt") == """
      Chapter One

      Mara came down to the harbour, and counted
      the lamps, as she often did.

      One of them was out.

      The boat lay on its side in the mud.

      """
  })
}

test "a take leaves a clash and a join" with scenarios {
  held: List<(Str, Str)> = [
    (
      "one original.txt",
      """
        The rain fell all nite on the roofs of the town.

        Nobody come to the door until the bell had rung twice.

        The tide went out at six.

        She put the letter on the table by the window.

        It stayed there for a week, and then for another.

        """,
    ),
    (
      "one.txt",
      """
        The rain fell all night on the roofs of the town.

        Nobody came to the door until the bell had rung twice.

        The tide went out at six.

        She put the letter on the table by the window.

        It stayed there for a week, and then for another.

        """,
    ),
    (
      "one final.txt",
      """
        The rain fell all evening on the roofs of the town.

        Nobody came to the door until the bell had rung three times.

        The tide went out at six.

        She put the letter on the table by the window. It stayed there for a week, and then for another.

        """,
    ),
  ]

  with_folder(held, () => {
    expect run_command("book --take 'one final.txt' --dry-run") == CommandResult {
      exit_code: 1,
      stdout: """
        one.txt (original: one original.txt)
          left line 1: it clashes with the working chapter
          would take line 3: Nobody came to the door until the bell had rung three times.
          left line 7: it splits, joins or cuts paragraphs
        Dry run: 1 to take, 2 left alone.

        """,
    }
  })
}

test "an unlike paragraph is taken in its place, and its variant can then be swept" with scenarios {
  with_folder([("one.txt", said_tom), ("one copy.txt", tom_said)], () => {
    expect run_command("book --take 'one copy.txt'") == CommandResult {
      stdout: """
        one.txt (no original found)
          took line 3: “Nobody,” Tom said.
        1 taken, 0 left alone. The earlier text is in earlier/1/one.txt.

        """,
    }

    expect read_file("book/one.txt") == tom_said.replace("\n", "\r\n")
    expect run_command("book --dry-run") == CommandResult {
      stdout: """
        one.txt (no original found)
          would sweep one copy.txt
        Dry run: 1 to sweep, 0 to gather, 0 left alone.

        """,
    }
  })
}

test "a new line of dialogue doesn't replace a like one that the editor reworded" with scenarios {
  expect_new_ending(
    [fell, `"Yes," said Tom.`, walked, unseen],
    [fell, `"Yes," Tom said.`, walked, unseen],
    `"No," Tom said.`,
  )
}

test "a new line of dialogue doesn't replace a like one that the editor added" with scenarios {
  expect_new_ending(
    [fell, walked, unseen],
    [fell, `"I know," she said.`, walked, unseen],
    `"Go home," she said.`,
  )
}

test "a take gives the chapter and the report that a simple model says" (fates: [Fate; 4])
    with scenarios {
  var expected = "Two", options = "--line 1", results = "  nothing to take at line 1\n"
  for at, fate in fates {
    var word = Text(fate.my_word())
    if fate.is_chosen {
      line = 2 * at + 3
      options = "--line {line} {options}"
      if not fate.has_edit() {
        results.add("  nothing to take at line {line}\n")
      } else if fate.would_clash() {
        results.add("  left line {line}: it clashes with the working chapter\n")
      } else {
        word = if fate.theirs is :adds_comma {
          "{fate.my_word()},"
        } else {
          Text(fate.their_word())
        }

        results.add("  took line {line}: {passage(at, word)}\n")
      }
    }

    expected.add(fate.in_chapter(at, word))
  }

  with_book(() => {
    Versions(fates).save_in("book")
    ran = run_command("book --take 'two copy.txt' {options}")
    (taken, left) = (results.count("  took"), results.count("  left"))
    expect ran.stdout.starts_with(
      "two.txt (original: two original.txt)\n{results}{taken} taken, {left} left alone."
    )
    expect ran.exit_code == min(left, 1) and read_file("book/two.txt") == expected
  })
}

test "if nothing is taken, nothing is written" with scenarios {
  with_book(() => {
    before = main_host().edit_disk(disk => disk.changes_tried)
    (heading, totals) = ("one.txt (original: one original.txt)\n", "0 taken, 0 left alone.\n")
    expect run_command("book --take 'one copy.txt'") == CommandResult { stdout: heading + totals }
    expect run_command("{take_final} --line 1 --line 1")
      == CommandResult { stdout: "{heading}  nothing to take at line 1\n{totals}" }
    expect main_host().edit_disk(disk => disk.changes_tried) == before
  })
}

test "a name that's no variant, or a line that starts no paragraph, stops a take" with scenarios {
  (options, message) = each(
    ("--take 'one final.txt' --line 3 --line 2", "starts at line 2"),
    ("--take 'one copy.txt' --line 2", "starts at line 2"),
    ("--take 'one final.txt' --line 0", "starts at line 0"),
    ("--line 3", "--line needs --take"),
    ("--take one.txt", "isn't a variant"),
    ("--take 'one original.txt'", "isn't a variant"),
    ("--take 'one final.txt' --working 'one final.txt'", "isn't a variant"),
    ("--take 'one (2).txt'", "isn't a variant"),
    ("--take 'two copy.txt'", "isn't a variant"),
    ("--take 'swept/one final.txt'", "isn't a variant"),
    ("--take 'review/one final.txt'", "isn't a variant"),
    ("--take 'review/NOTE.txt'", "isn't a variant"),
    ("--take 'review/../one final.txt'", "one final.txt"),
  )

  with_book(() => {
    write_file("book/two copy.txt", "A letter came by the early road.")
    for path in ["swept/one final.txt", "review/NOTE.txt"] { write_file("book/{path}", edited) }
    before = files()
    ran = run_command("book {options}{each("", " --and-sweep")}")
    expect ran.exit_code == 2 and ran.stdout == "" and ran.stderr.contains(message)
    expect files() == before
  })
}

test "the original is no variant, even if it has a variant's text" with scenarios {
  same: List<Str> = [fell, walked, unseen]
  with_versions(same, same, same, () => {
    ran = run_command("book --take 'one original.txt'")
    expect ran.exit_code == 2 and ran.stdout == "" and ran.stderr.contains("isn't a variant")
  })
}

test "whatever would stop a variant being gathered stops its take, with the same line"
    with scenarios {
  (name, text) = each(
    ("one.txt", ""),
    ("one.txt", "\0"),
    ("one.md", working),
    ("one original.txt", "\0"),
    ("one final.txt", "\0"),
    (".one final.txt.swp", ""),
  )

  with_book(() => {
    write_file("book/{name}", text)
    before = files()
    usual = run_command("book --dry-run").stdout
    line = usual.lines().first_where(row => row.contains("left one final.txt: "))
      else panic("it was gathered")
    ran = run_command(take_final + each("", " --and-sweep"))
    expect ran.exit_code == 1 and ran.stdout.ends_with("{line}\n{stopped}") and files() == before
  })
}

test "not even a new paragraph is taken into an empty chapter" with scenarios {
  with_versions([fell, walked, unseen], [], [fell, walked, unseen, spring], () => {
    write_file("book/one.txt", "")
    expect run_command(take_final) == CommandResult {
      exit_code: 1,
      stdout: """
        one.txt (original: one original.txt)
          left one final.txt: its working chapter is empty
        0 taken, 1 left alone.

        """,
    }

    expect read_file("book/one.txt") == ""
  })
}

test "nothing is taken into a chapter that's open in an editor" with scenarios {
  held: List<(Str, Str)> = [
    ("one.txt", said_tom),
    ("one copy.txt", tom_said),
    (".one.txt.swp", "swap\n"),
  ]

  with_folder(held, () => {
    before = files()
    expect run_command("book --take 'one copy.txt'") == CommandResult {
      exit_code: 1,
      stdout: """
        one.txt (no original found)
          left one copy.txt: one.txt is open in an editor, going by .one.txt.swp
        0 taken, 1 left alone.

        """,
    }

    expect files() == before
  })
}

test "a take looks for an editor's marker beside each file, in its own folder" with scenarios {
  (marker, exit_code) = each(
    ("review/a/.one final.txt.swp", 1),
    ("drafts/.one.txt.swp", 1),
    (".one final.txt.swp", 0),
    (".one.txt.swp", 0),
  )

  with_book(() => {
    write_file("book/drafts/one.txt", working)
    write_file("book/review/a/one final.txt", edited)
    write_file("book/{marker}", "")
    expect run_command("book --take 'review/a/one final.txt' -w drafts/one.txt").exit_code
      == exit_code
    expect read_file("book/drafts/one.txt") == if exit_code == 0 { edited } else { working }
    expect read_file("book/one.txt") == working
  })
}
