const original = """
  The rain fell on the harbour all nite, and the boats stayed in, and the men who owned them stayed in too.

  Mara counted the lamps along the quay.

  By morning a ferry had gone.
  """

const expected: [u8] = embed "../test/expected/NOTE.txt"

fn file(name: Str, text: Str) -> Frozen<Document> { Frozen.of(Document(name, text)) }

test "edits are set out in the chapter's order, and one that variants share is shown once" {
  working = original.replace("nite", "night").replace("owned", "sailed")
  kept = Kept { working: file("one.txt", working), originals: [file("one original.txt", original)] }
  with_comma = working.replace("morning", "morning,")
  variants = [
    file("one final.txt", with_comma + "\n\nNobody would say who paid its crew."),
    file("one copy.txt", "ONE\n\n" + with_comma.replace("night", "nite").replace("boats", "ships")),
    file(
      "one (2).txt",
      original.replace("nite", "night").replace("Mara counted the lamps along the quay.", ""),
    ),
  ]
  expect write(kept, variants) == expected.utf8_lossy()
}

test "a note can be written for any texts" (working: Text, authors: Text, variant: Text) {
  kept = Kept { working: file("a", working), originals: [file("a original", authors)] }
  copied = file("a copy", variant)
  expect copied.adds_nothing_to(kept) or write(kept, [copied]).contains("\na copy, line ")
}

test "a paragraph that can't be seen is spelled out" {
  kept = Kept { working: file("a", "Rain."), originals: [] }
  expect write(kept, [file("a copy", "Rain.\n\n\u{b}")]).ends_with(`    {+<U+000B>+}` + "\n")
}
