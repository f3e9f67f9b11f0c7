import ./documents { Kept }

const rain = "The rain fell on the harbour all night."
const lamps = "Mara counted the lamps along the quay."
const hush = "Nobody slept."

// The chapter once all of the variant's own paragraphs are taken.
fn revised(chapter: Str, copied: Str) -> Text {
  (working, variant) = (Frozen.of(Document("a", chapter)), Document("a copy", copied))
  revise(working, variant, proposing.propose(variant, Kept { working, originals: [] }, []))
}

test "an edited paragraph keeps the editor's line breaks and spaces" {
  (chapter, copied, expected) = each(
    (
      "\tShe counted \r\n  the lamps.  So.\r\n",
      "She counted, the\nlamps. So.",
      "\tShe counted, \r\n  the lamps.  So.\r\n",
    ),
    ("She counted\nthe lamps.", "She counted “the lamps.”", "She counted\n“the lamps.”"),
    ("She counted\nthe lamps.", "She counted lamps.", "She counted\nlamps."),
    ("She counted\nthe lamps.", "She lit all lamps.", "She lit\nall lamps."),
    ("She counted\nthem, and left.", "She counted, and left.", "She counted,\nand left."),
    ("So\nshe counted\nall\nthe lamps\nthere", "she counted the lamps", "she counted\nthe lamps"),
    ("A well-\nknown lamp--\nlit.", "A well-known lamp--out.", "A well-\nknown lamp--\nout."),
    ("春眠不觉\n晓处处", "春眠不觉，晓处处", "春眠不觉，\n晓处处"),
    ("\u{feff}She counted.", "He counted.", "\u{feff}He counted."),
  )

  expect revised(chapter, copied) == expected
}

test "a new paragraph is set off like most, and leaves a heading its gap" {
  chapter = "One\n\n\n{rain}\n\n{lamps}\n"
  expect revised(chapter, "One\n\n{hush}\n\n{rain}\n\n{lamps}")
    == "One\n\n\n{hush}\n\n{rain}\n\n{lamps}\n"
  expect revised(rain, "{rain}\n\t{hush}") == "{rain}\n\n{hush}"
}

test "a new first paragraph doesn't run into one that has no indent" {
  expect revised("{rain}\n\t{lamps}", "{hush}\n\n{rain}\n\n{lamps}")
    == "\t{hush}\n\n{rain}\n\t{lamps}"
}

test "a new paragraph keeps its line breaks, with the chapter's endings, unless that's unwrapped" {
  expect revised("{rain}\r\n", "{rain}\n\n  No\n  sleep.") == "{rain}\r\n\r\nNo\r\nsleep.\r\n"
  long = rain.repeat(6)
  expect revised("{long}\n{lamps}", "{long}\n\nNo\nsleep.\n\n{lamps}")
    == "{long}\nNo sleep.\n{lamps}"
}

test "a very long line is only broken if it would change how a wrapped chapter is read" {
  long = hush + " {hush}".repeat(15)
  chapter = "\tIt fell.\n{rain}\n\t{lamps}"
  text = revised(chapter, "{chapter}\n\n{long}")
  expect text.starts_with("{chapter}\n\t{hush}") and paragraphs.split(text).size == 3
  expect revised("It fell.\n{rain}", "It fell. {rain}\n\n{long}") == "It fell.\n{rain}\n\n{long}"
}

table Layout  | breaks: Str | indent: Str | wrap: Str {
  blank_lines | "\n\n"      | ""          | "\n"
  wide        | "\n\n\n"    | "  "        | " \n  "
  indented    | "\n"        | "\t"        | "\n"
  unwrapped   | "\n"        | ""          | "  "
}

table Ending | text: Str {
  unix       | "\n"
  windows    | "\r\n"
  mac        | "\r"
}

// What the variant does at one of the chapter's paragraphs.
data Step { adds_before: Bool, edits: Bool, adds_after: Bool }

fn Layout.written(self, texts: [Text], ending: Ending) -> Text {
  texts.map(text => "{@indent}{text.replace("|", @wrap)}").join(@breaks).replace("\n", ending.text)
}

test "a take gives the bytes that the editor would have typed, in any layout" (
  steps: [Step; 3],
  layout: Layout,
  ending: Ending,
  has_mark: Bool,
  has_last_break: Bool,
) {
  var mine = List<Text>(), theirs = List<Text>()
  for at, step in steps {
    text =
      "Part{at} was{at} nite{at}|and{" on{at}".repeat(if layout is :unwrapped { 60 } else { 9 })}."
    mine.push(text)
    if step.adds_before { theirs.push("Before{at}.") }
    theirs.push(if step.edits { text.replace("nite", "night") } else { text })
    if step.adds_after { theirs.push("After{at}.") }
  }

  (start, end) =
    (if has_mark { "\u{feff}" } else { "" }, if has_last_break { ending.text } else { "" })
  expect revised(
    "{start}{layout.written(mine, ending)}{end}",
    theirs.join("\n\n").replace("|", " "),
  ) == "{start}{layout.written(theirs, ending)}{end}"
}

table Bit | text: Str {
  no      | "no"
  so      | "So "
  rained  | "it rained all day"
  stop    | "."
  dash    | "—"
  quote   | "“"
  han     | "雨"
  space   | " "
  wrap    | "\n"
  windows | "\r\n"
  blank   | "\n\n"
  indent  | "\n\t"
  page    | "\u{c}"
}

fn document_of(bits: [Bit]) -> Frozen<Document> {
  Frozen.of(Document("a", bits.map(bit => bit.text).join("") + "."))
}

test "whatever the texts, a take has the reported letters, and each other paragraph as it was" (
  versions: [List<Bit>; 3],
) {
  (working, variant) = (document_of(versions[0]), document_of(versions[1]))
  decisions =
    proposing.propose(variant, Kept { working, originals: [document_of(versions[2])] }, [])
  text = revise(working, variant, decisions)
  var rest = text.bytes
  for at in 0..=working.paragraphs.size {
    var taken =
      decisions.filter(found => found.outcome == :added(at)).map(found => found.paragraph.text())
    merged = decisions.filter_map(
      found => if found.outcome is :edited(source, pieces) and source == at {
        some(merging.text_of(pieces))
      } else {
        none
      }
    )
    taken.extend(merged)
    for letter in taken.join("").replace(" ", "").bytes {
      rest = rest.trim_start().strip_prefix([letter]) else panic("a taken letter is missing")
    }

    if at < working.paragraphs.size and merged.is_empty() {
      rest = rest.trim_start().strip_prefix(Spacing(working).body(at))
        else panic("a paragraph has changed")
    }
  }

  expect rest.is_empty()
}
