// Where variants go when a folder is tidied, and what keeps one in place.
import server/scenarios { CommandResult, read_file, run_command, write_file }
import ../helpers { with_edits_made }
import ../main { with_folder }
import ./fixtures {
  edited, expect_dry_run, fell, files, folders_with, original, rain, rewrapped, sold, spring,
  text_of, today, unseen, walked, with_book, working,
}

// A variant in the model is a list of these. No kept file has those that are its own.
table Line    | text: Str                                 | is_own: Bool {
  as_working  | "The rain fell on the harbour all night." | false
  as_original | "The rain fell on the harbour all nite."  | false
  lamps       | "Mara counted the lamps along the quay."  | false
  comma       | "Mara counted the lamps, along the quay." | true
  joined      | "The rainfell on the harbour all night."  | true
  added       | "Nobody slept."                           | true
}

table Variant | file_name: Str {
  copied      | "one copy.txt"
  final       | "one final.txt"
  conflicted  | "one (Ann's conflicted copy).txt"
}

data Draft { lines: List<Line>, is_wrapped: Bool }

// Each starts with a paragraph of the chapter, so that it's plainly a variant of it.
fn Draft.text(self) -> Text {
  text = ([Line.lamps] + @lines).map(line => line.text).join("\n\n")
  if @is_wrapped { text.replace(" the ", " the\n") } else { text }
}

test "a dry run says what would become of each variant" with scenarios {
  with_book(() => {
    before = files()
    expect run_command("book --dry-run") == CommandResult {
      stdout: """
        one.txt (original: one original.txt)
          would sweep one copy.txt
          would gather one final.txt (1 paragraph of its own)
        Dry run: 1 to sweep, 1 to gather, 0 left alone.

        """,
    }

    expect files() == before
  })
}

test "a variant that adds nothing is moved to a dated folder, where it replaces nothing"
    with scenarios {
  with_book(() => {
    expect run_command("book").stdout.contains("  swept one copy.txt to swept/{today}/\n")
    write_file("book/one copy.txt", original)
    expect run_command("book").exit_code == 0
    expect read_file("book/one copy.txt") is none
    expect read_file("book/swept/{today}/one copy.txt") == rewrapped
    expect read_file("book/swept/{today}-2/one copy.txt") == original
    expect run_command("book --original 'swept/{today}/one copy.txt'").exit_code == 2
  })
}

test "the report points out a swept variant that cuts a paragraph" with scenarios {
  with_book(() => {
    write_file("book/one copy.txt", "Mara counted the lamps along the quay.")
    expect run_command("book").stdout
      .contains("  swept one copy.txt to swept/{today}/ (it cuts or moves paragraphs)\n")
  })
}

test "a variant needs a mark and a plain text extension, but not its chapter's title"
    with scenarios {
  conflicted = "one.sync-conflict-20270105-101500-ABCDEF7.txt"
  expect_dry_run(
    [
      ("one.txt", text_of([fell, walked, unseen])),
      ("final.txt", text_of([fell, "Mara walked, to the quay.", unseen])),
      (conflicted, text_of([fell, unseen])),
      ("one v2.txt", text_of([spring, sold])),
      ("one copy.docx", text_of([fell, walked, unseen])),
    ],
    CommandResult {
      stdout: """
        one.txt (no original found)
          would sweep {conflicted} (it cuts or moves paragraphs)
          would gather final.txt (1 paragraph of its own)
        Dry run: 1 to sweep, 1 to gather, 0 left alone.

        """,
    },
  )
}

test "a variant with wording of its own is gathered beside a note" with scenarios {
  with_book(() => {
    expect run_command("book") == CommandResult {
      stdout: """
        one.txt (original: one original.txt)
          swept one copy.txt to swept/{today}/
          gathered one final.txt to review/{today}/one/ (1 paragraph of its own)
        1 swept, 1 gathered for review, 0 left alone.

        """,
    }

    expect read_file("book/review/{today}/one/one final.txt") == edited
    first_note = read_file("book/review/{today}/one/NOTE.txt") else panic("there's no note")
    expect first_note.contains(`Mara counted the lamps{+,+} along the quay.`)
    expect run_command("book").stdout == "0 swept, 0 gathered for review, 0 left alone.\n"

    // A later variant gets a folder and a note of its own.
    write_file("book/one (2).txt", working + "\nThe end.")
    expect run_command("book").stdout.contains("gathered one (2).txt to review/{today}-2/one/")
    expect read_file("book/review/{today}/one/NOTE.txt") == first_note
    expect run_command("book --working 'review/{today}/one/one final.txt'").exit_code == 2
  })
}

test "an accent that's encoded another way is an edit, which the note spells out" with scenarios {
  with_book(() => {
    write_file("book/two.txt", "{rain}\nThe caf\u{e9} shut.\n")
    write_file("book/two copy.txt", "{rain}\nThe cafe\u{301} shut.\n")
    expect run_command("book").stdout
      .contains("  gathered two copy.txt to review/{today}/two/ (1 paragraph of its own)\n")
    expect read_file("book/review/{today}/two/NOTE.txt") is some(text)
      and text.contains("The [-caf\u{e9}-]\{+cafe<U+0301>+} shut.")
  })
}

test "each variant ends up where a simple model says" (drafts: [Draft; 3]) with scenarios {
  with_book(() => {
    for at, variant in Variant.all { write_file("book/{variant.file_name}", drafts[at].text()) }
    expect run_command("book").exit_code == 0
    expect read_file("book/one.txt") == working and read_file("book/one original.txt") == original

    note = with_edits_made(read_file("book/review/{today}/one/NOTE.txt") else "")
    for at, variant in Variant.all {
      own = drafts[at].lines.filter(line => line.is_own)
      home = if own.is_empty() { "book/swept/{today}" } else { "book/review/{today}/one" }
      expect folders_with(variant.file_name, drafts[at].text()) == [home]
      for position, line in drafts[at].lines {
        if line.is_own and not drafts[at].is_wrapped {
          expect note.contains("{variant.file_name}, line {2 * position + 3}")
        }
      }

      expect own.all(line => note.contains("\n    {line.text}\n"))
    }
  })
}

test "a variant that can't be moved is reported" with scenarios {
  with_book(() => {
    write_file("book/swept", "A file is in the holding folder's place.")
    ran = run_command("book")
    expect ran.exit_code == 1 and ran.stdout.contains("  left one copy.txt: it can't be moved (")
    expect read_file("book/one copy.txt") == rewrapped
  })
}

test "a variant stays if its note can't be saved" with scenarios {
  with_book(() => {
    write_file("book/review", "A file is in the review folder's place.")
    ran = run_command("book")
    expect ran.exit_code == 1 and ran.stdout.contains("  left one final.txt: it can't be moved (")
    expect read_file("book/one final.txt") == edited
  })
}

test "a variant that's open in an editor stays" with scenarios {
  with_book(() => {
    name = each("one copy.txt", "one final.txt")
    marker = each(".{name}.swp", ".#{name}", ".~lock.{name}#", ".{name}.kate-swp")
    write_file("book/{marker}", "")
    ran = run_command("book")
    expect ran.exit_code == 1 and read_file("book/{name}") is not none
    expect ran.stdout.contains("  left {name}: it's open in an editor, going by {marker}\n")
  })
}

test "a variant that's open in an editor counts as left alone" with scenarios {
  (text, marker) = (text_of([fell, walked, unseen]), ".~lock.one copy.txt#")
  with_folder([("one.txt", text), ("one copy.txt", text), (marker, "lock\n")], () => {
    expect run_command("book") == CommandResult {
      exit_code: 1,
      stdout: """
        one.txt (no original found)
          left one copy.txt: it's open in an editor, going by {marker}
        0 swept, 0 gathered for review, 1 left alone.

        """,
    }
  })
}

test "a variant stays for any of its Vim swap files, and not for another file's" with scenarios {
  with_book(() => {
    write_file("book/.one copy.txt.sw{Char(u8(each(97..=112)))}", "")  // From .swa to .swp
    write_file("book/.one final.md.swp", "")
    expect run_command("book").exit_code == 1 and read_file("book/one copy.txt") == rewrapped
    expect read_file("book/one final.txt") is none
  })
}
