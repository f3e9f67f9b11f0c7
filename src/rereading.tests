// Each is too long to be a wrapped line.
fn long_paragraphs(place: Str) -> List<Text> {
  List.filled_by(
    2,
    at => List.filled_by(9, n => "Then lamp {n} of {place} {at} went out.").join(" "),
  )
}

fn on_own_lines(texts: [Text]) -> Text { texts.join("\n") }

fn wrapped(texts: [Text]) -> Text { on_own_lines(texts).replace(". ", ".\n") }

// How many paragraphs the variant and each kept file have, once a take has left `text`.
fn sizes_after_take(text: Str, working: Str, variant: Str, original: Str) -> List<Int> {
  var files = [("1", working), ("1 copy", variant), ("1 original", original)].map(
    ((name, contents)) => Frozen.of(Document(name, contents))
  )
  at_sure_seams(edit files, Choices {})
  kept = Kept { working: files[0], originals: [files[2]] }
  (again, revised) = after_take(text, files[1], kept, files, Choices {})
  ([again] + revised.all()).map(file => file.paragraphs.size)
}

test "after a take, wrapped files are split at the seams that the kept files then have" {
  (quay, pier) = (long_paragraphs("quay"), long_paragraphs("pier"))

  // The chapter gains a seam, loses one, or relies on the original's.
  expect sizes_after_take(on_own_lines(pier), on_own_lines(quay), wrapped(pier), wrapped(pier))
    == [2, 2, 2]
  expect sizes_after_take(on_own_lines(pier), on_own_lines(quay), wrapped(quay), wrapped(quay))
    == [1, 2, 1]
  expect sizes_after_take(wrapped(pier), wrapped(quay), wrapped(pier), on_own_lines(pier))
    == [2, 2, 2]
}
