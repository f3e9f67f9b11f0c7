// Some of the limits that README.md gives. These aren't answers that anyone wants, so if you mend
// one, turn its test around and take it out of README.md.
import server/scenarios { read_file, run_command, write_file }
import ../main { with_folder }
import ./fixtures { fell, sold, take_final, text_of, unseen, walked, with_book, with_versions }

test "a line can be overwritten if each side adds a like one beside it" with scenarios {
  (yes, of_course) = (`"Yes," said Mara.`, `"Of course," said Mara.`)
  authors: List<Str> = [fell, yes, unseen]
  theirs: List<Str> = [fell, `"Yes, dear," said Mara.`, of_course, unseen]
  with_versions(authors, [fell, `"Perhaps," said Mara.`, yes, unseen], theirs, () => {
    expect run_command(take_final).exit_code == 0
    expect read_file("book/one.txt")
      == text_of([fell, `"Perhaps, dear," said Mara.`, of_course, unseen])

    write_file("book/one.txt", text_of(authors))
    expect run_command(take_final).stdout.count("it splits, joins or cuts paragraphs") == 2
  })
}

test "if --take is given twice, only the last counts" with scenarios {
  with_book(() => {
    expect run_command("book --take 'one copy.txt' --take 'one final.txt' --dry-run")
      == run_command("{take_final} --dry-run")
  })
}

test "an edit can clash with the editor's split of its paragraph" with scenarios {
  (whole, changed) = ("{walked} {sold}", "{walked} Tom sold his horse.")
  with_versions(
    [fell, whole, unseen],
    [fell, walked, sold, unseen],
    [fell, changed, unseen],
    () => {
      expect run_command(take_final).stdout.contains("  left line 3: it clashes")
    },
  )
}

test "a copy that fmt wrapped can be gathered" with scenarios {
  first = """
    "I waited up," she said. "I waited until two, and then I rang
    Mrs. MacLeod, and she said she hadn't seen you since Tuesday."
    """
  second = """
    The clock on the mantel—her mother's clock, the one with the cracked
    face—struck four. Neither of them looked at it. Outside, the rain
    had thinned to a drizzle, and the gulls were beginning to shift and
    mutter on the ridge of the chapel roof.
    """
  chapter = [first, second].map(text => text.replace("\n", " ")).join("\n")
  with_folder([("one.txt", chapter), ("one copy.txt", "{first}\n{second}")], () => {
    expect run_command("book").stdout.contains("  gathered one copy.txt")
  })
}
