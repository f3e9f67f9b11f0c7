import ./helpers { with_edits_made }

const original = """
  The rain fell on the harbour all nite, and the boats stayed in, and the men who owned them stayed in too.

  Mara counted the lamps along the quay.

  By morning a ferry had gone.
  """

const expected: [u8] = embed "../test/expected/NOTE.txt"

fn file(name: Str, text: Str) -> Frozen<Document> { Frozen.of(Document(name, text)) }

test "edits are set out in the chapter's order, and one that variants share is shown once" {
  working = original.replace("nite", "night").replace("owned", "sailed")
  kept = Kept { working: file("one.txt", working), originals: [file("one original.txt", original)] }
  with_comma = working.replace("morning", "morning,")
  variants = [
    file("one final.txt", with_comma + "\n\nNobody would say who paid its crew."),
    file("one copy.txt", "ONE\n\n" + with_comma.replace("night", "nite").replace("boats", "ships")),
    file(
      "one (2).txt",
      original.replace("nite", "night").replace("Mara counted the lamps along the quay.", ""),
    ),
  ]
  expect write(kept, variants) == expected.utf8_lossy()
}

test "a note can be written for any texts" (working: Text, authors: Text, variant: Text) {
  kept = Kept { working: file("a", working), originals: [file("a original", authors)] }
  copied = file("a copy", variant)
  expect copied.adds_nothing_to(kept) or write(kept, [copied]).contains("\na copy, line ")
}

test "a paragraph that can't be seen is spelled out" {
  kept = Kept { working: file("a", "Rain."), originals: [] }
  expect write(kept, [file("a copy", "Rain.\n\n\u{b}")]).ends_with(`    {+<U+000B>+}` + "\n")
}

test "wrapping isn't marked as an edit, even between two that are" {
  (wrapped, whole) = each(
    ("the pre-\nand post-war years", "the pre- and post-war years"),
    ("the well-\nknown years", "the well-known years"),
    ("the years\n—and the days", "the years —and the days"),
    ("the 雨\nyears", "the 雨 years"),
  )

  (ours, theirs) = each((wrapped, whole), (whole, wrapped))
  chapter = file("a", "In all of {ours} it rained.")
  kept = each(
    Kept { working: chapter, originals: [] },
    Kept { working: chapter, originals: [chapter] },
    Kept { working: file("a", "Gone."), originals: [chapter] },
  )

  quoted = write(kept, [file("a copy", "In {theirs} it rained!")]).cut_text(": edited\n").1 else ""
  marked = quoted.lines()[0]
  expect marked.contains("[-all of -]") and marked.ends_with(`rained[-.-]{+!+}`)
  expect marked.count("[-") + marked.count(`{+`) == 3
}

test "a space that isn't at a line break is marked" {
  kept = Kept { working: file("a", "It was a well-\nknown, half- mad plan."), originals: [] }
  expect write(kept, [file("a copy", "It was a well-known, half-mad plan.")])
    .ends_with("    It was a well-known, half-[- -]mad plan.\n")
}

table Phrase | text: Str {
  rain       | "the rain fell on the harbour all night"
  snow       | "the snow fell on the harbor, all night"
  lamps      | "Mara counted the lamps along the quay."
  accented   | "“Café?”"
  unbroken   | "春眠不觉晓，处处闻啼鸟。夜来风雨声，花落知多少。春眠不觉晓，处处闻啼鸟。夜来风雨声，花落知多少。"
}

type Phrases = List<Phrase> where 1 <= it.size <= 5
type Draft = List<Phrases> where it.size <= 5

fn paragraphs_of(draft: Draft) -> List<Text> {
  draft.map(phrases => phrases.map(phrase => phrase.text).join(" "))
}

// What a reader finds under this place in the note, on one line and with the marked edits made.
fn quoted_at(note: Str, place: Str) -> Text? {
  blocks = note.split_text("\n\n").map(block => block.lines())
  lines = try blocks.first_where(block => {
    block.any(line => line == "{place} and" or line.starts_with("{place}: "))
  })

  with_edits_made(lines.filter_map(line => line.strip_prefix("    ")).join(" "))
}

test "each paragraph of a variant's own can be read back from under its name and line" (
  working: Draft,
  authors: Draft,
  drafts: [Draft; 2],
) {
  (ours, theirs) = (paragraphs_of(working), paragraphs_of(authors))
  kept = Kept {
    working: file("a", ours.join("\n\n")),
    originals: [file("a original", theirs.join("\n\n"))],
  }

  note = write(kept, [0, 1].map(n => file("a ({n})", paragraphs_of(drafts[n]).join("\n\n"))))
  for n, draft in drafts {
    for at, paragraph in paragraphs_of(draft) {
      if ours.has(paragraph) or theirs.has(paragraph) { continue }
      expect quoted_at(note, "a ({n}), line {2 * at + 1}") == paragraph
    }
  }
}

test "taking out a doubled word is marked, whatever else the original has" {
  chapter = "That night she saw the the lamps go out."
  kept = Kept {
    working: file("a", chapter),
    originals: [file("a original", chapter.replace("night", "nite"))],
  }

  expect write(kept, [file("a copy", "That night she saw the lamps go out.")])
    .ends_with(": edited\n    That night she saw the [-the -]lamps go out.\n")
}

test "words that change places are shown as an edit, and not as a new paragraph and a cut" {
  chapter = "Rain.\n\n“Nobody,” said Tom.\n\nShe left."
  note = write(Kept { working: file("a", chapter), originals: [] }, [
    file("a copy", chapter.replace("said Tom", "Tom said")),
  ])
  expect note.contains("    “Nobody,” said Tom.\n\na copy, line 3: edited\n")
    and note.count("\n== ") == 1
}
