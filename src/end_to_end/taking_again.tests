// A take knows which edits are already in, so repeating it changes nothing more.
import server/scenarios { CommandResult, read_file, run_command }
import ./fixtures {
  edits_are_in, fell, files, four_sentences, harbour, sold, spring, take_final, unseen, walked,
  with_versions,
}

// Takes the variant twice, and returns the chapter.
fn expect_settled_take() -> Text {
  _ = run_command(take_final)
  before = files()
  expect not run_command(take_final).stdout.contains("took line") and files() == before
  read_file("book/one.txt") else panic("the chapter stays")
}

// What the editor or the variant does with one of the author's paragraphs.
type Treatment = keeps | edits | rewrites | cuts | adds_after

fn treated(treatments: [Treatment], edit_with: fn(Str) -> Text, name: Str) -> List<Text> {
  var texts: List<Text> = [harbour]
  for at, treatment in treatments {
    (text, other) = (four_sentences[at], "{name}{at} sang{name}{at} loudly{name}{at}.")
    match treatment {
      :keeps => texts.push(text)
      :edits => texts.push(edit_with(text))
      :rewrites => texts.push(other)
      :cuts => {}
      :adds_after => texts.extend([text, other])
    }
  }

  texts
}

test "a word that was added beside one that the editor cut is only taken once" with scenarios {
  (authors, mine, theirs, both) = each(
    ("the well-known author", "the author", "the well-known Irish author", "the Irish author"),
    ("the old boat", "the boat", "the old red boat", "the red boat"),
  )
  met = [authors, mine, theirs, both].map(phrase => "She met {phrase} there.")
  with_versions([fell, met[0], unseen], [fell, met[1], unseen], [fell, met[2], unseen], () => {
    expect run_command("{take_final} --and-sweep") == CommandResult {
      stdout: """
        one.txt (original: one original.txt)
          took line 3: {met[3]}
          {edits_are_in}
        1 taken, 0 left alone. The earlier text is in earlier/1/one.txt.

        """,
    }

    before = files()
    expect run_command("{take_final} --and-sweep") == CommandResult {
      stdout: """
        one.txt (original: one original.txt)
          nothing to take at line 3
          {edits_are_in}
        0 taken, 0 left alone.

        """,
    }

    expect files() == before
  })
}

test "a cut that's taken beside the editor's addition is reported as in" with scenarios {
  (authors, mine, theirs) = ("It was the old boat.", "It was the old red boat.", "It was the boat.")
  with_versions([fell, authors], [fell, mine], [fell, theirs], () => {
    expect run_command("{take_final} --and-sweep").stdout
      .contains("  took line 3: It was the red boat.\n  {edits_are_in}\n")
  })
}

test "a second take doesn't undo the editor's change to a paragraph that the first rewrote"
    with scenarios {
  with_versions(
    [fell, spring, sold],
    ["Spring came late!", sold],
    [walked, "Tom sold his cow!"],
    () => {
      chapter = expect_settled_take()
      expect chapter.ends_with("!\n\nTom sold his cow!\n")
    },
  )
}

test "a second take doesn't bring back a paragraph that the editor cut" with scenarios {
  with_versions(
    [fell, "{spring} It rang.", sold],
    [fell, sold],
    [fell, "Spring came late!", unseen, "It rang.", sold],
    () => { expect not expect_settled_take().contains("Spring") },
  )
}

test "whatever each side edits, rewrites, cuts or adds, a second take writes nothing" (
  mine: [Treatment; 4],
  theirs: [Treatment; 4],
) with scenarios {
  versions = [
    [harbour] + four_sentences,
    treated(mine, text => text.replace(".", "!"), "Ann"),
    treated(theirs, text => "So {text}", "Bob"),
  ]

  texts = versions.map(version => version.map(text => text[..]))
  with_versions(texts[0], texts[1], texts[2], () => { _ = expect_settled_take() })
}
