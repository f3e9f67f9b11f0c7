const rain = "The rain fell on the harbour all night.\n\nMara counted the lamps along the quay."
const edited_rain = "The rain fell on the harbor all night.\n\nMara counted lamps along the quay."
const ferry = "By morning a ferry had gone.\n\nNobody would say who paid its crew."

// Describes each chapter as "working [originals] <- variants", and then each unplaced file.
fn outline(files: [(Str, Str)], choices: Choices = Choices {}, unread: [Text] = []) -> List<Text> {
  plan = group(files.map(((name, text)) => Frozen.of(Document(name, text))), unread, choices)
  placed = plan.chapters.map(chapter => {
    (originals, variants) = (listed(chapter.kept.originals), listed(chapter.variants))
    "{chapter.kept.working.file_name} [{originals}] <- {variants}"
  })

  placed + plan.unplaced.map(file => match file.doubt {
    :no_chapter => "{file.file_name}: no chapter"
    :several(working) => "{file.file_name}: {working.join(" or ")}"
    :unread(source) => "{file.file_name}: unread {source}"
  })
}

fn listed(files: [Frozen<Document>]) -> Text { files.map(file => file.file_name).join(", ") }

test "variants join the plainly named chapter of their title" {
  expect outline([
    ("1", rain),
    ("1 copy", ""),
    ("1 final", edited_rain),
    ("1 original", rain),
    ("1 original copy", rain),
    ("2", ferry),
    ("2 copy", ferry),
  ]) == ["1 [1 original] <- 1 copy, 1 final, 1 original copy", "2 [] <- 2 copy"]
}

test "paragraphs place a variant whose name says nothing, or the wrong thing" {
  stray = each("final", "one final", "2 copy")
  expect outline([("1", rain), ("2", ferry), (stray, edited_rain)]) == ["1 [] <- {stray}"]
}

test "a variant may resemble only the original" {
  expect outline([("1", ferry), ("1 copy", rain), ("1 original", rain)])
    == ["1 [1 original] <- 1 copy"]
}

test "a shared title or a place in the book doesn't make a variant" {
  expect outline([("part", rain), ("part (2)", ferry)]) == ["part (2): no chapter"]
  expect outline([("book", "{rain}\n\n{ferry}"), ("2 final", ferry)]) == ["2 final: no chapter"]
}

test "an empty chapter has every copy of its title, and takes no other's" {
  expect outline([("1", ""), ("1 copy", rain)]) == ["1 [] <- 1 copy"]
  expect outline([("1", ""), ("2 copy", rain)]) == ["2 copy: no chapter"]
  expect outline([("1.md", rain), ("1.txt", ""), ("1 copy", rain)]) == ["1 copy: 1.md or 1.txt"]
}

test "an empty file that isn't a working chapter holds no copy back" {
  expect outline([("1", rain), ("final", rain), ("final copy", "")])
    == ["1 [] <- final", "final copy: no chapter"]
  expect outline([("1", rain), ("2", ferry), ("2 final", ""), ("2 final copy", rain)])
    == ["1 [] <- 2 final copy", "2 [] <- 2 final"]
}

// A text with 20 letters that are the same in each, and then this many of its own.
fn sharing(own: Str, count: Int) -> Text { "{"s".repeat(20)}\n\n{own.repeat(count)}" }

test "a variant shares a quarter with the chapter of its title, or over half with another" {
  expect outline([("1", sharing("a", 99)), ("1 copy", sharing("b", 60))]) == ["1 [] <- 1 copy"]
  expect outline([("1", sharing("a", 99)), ("1 copy", sharing("b", 61))]) == ["1 copy: no chapter"]
  expect outline([("1", sharing("a", 19)), ("final", sharing("b", 1))]) == ["1 [] <- final"]
  expect outline([("1", sharing("a", 20)), ("final", sharing("b", 1))]) == ["final: no chapter"]
}

test "a file with no mark is never a variant" {
  expect outline([("1", rain), ("1 for Ann", rain)]).is_empty()
}

test "an original of the whole book serves each chapter" {
  expect outline([("1", rain), ("1 copy", rain), ("book original", "{rain}\n\n{ferry}")])
    == ["1 [book original] <- 1 copy"]
}

test "an original serves no other chapter if one has its title" {
  both = "{rain}\n\n{ferry}\n\n{ferry}"
  expect outline([
    ("1", rain),
    ("1 copy", rain),
    (each("2", "2 final"), ferry),
    ("2 original", both),
  ])[0] == "1 [] <- 1 copy"
  expect outline([("1 final", rain), ("1 final copy", rain), ("2", ferry), ("2 original", both)])
    == ["1 final [] <- 1 final copy"]
  expect outline([("1", rain), ("1 copy", rain), ("2", ferry), ("2 original", rain)])
    == ["1 [] <- 1 copy"]
}

test "an original that has no chapter of its title serves only those that it overlaps" {
  expect outline([
    ("1", rain),
    ("1 copy", rain),
    ("2", ferry),
    ("2 copy", ferry),
    ("original", ferry),
  ]) == ["1 [] <- 1 copy", "2 [original] <- 2 copy"]
}

test "a variant that shares an original's title doesn't keep it from its chapters" {
  expect outline([("1", rain), ("final", edited_rain), ("original", rain)])
    == ["1 [original] <- final"]

  book = "{rain}\n\n{ferry}\n\nThe end."
  expect outline([
    ("1", rain),
    ("1 copy", rain),
    ("book original", book),
    ("book original (2)", book),
  ])[0].starts_with("1 [book original] <- 1 copy")
}

test "an original isn't a copy of another for being called the author's" {
  expect outline([
    ("1", rain),
    ("1 author's original", rain),
    ("1 copy", rain),
    ("1 original", rain),
  ]) == ["1 [1 author's original, 1 original] <- 1 copy"]
}

test "with no plain name, the file that the others were copied from is the working chapter" {
  expect outline([("1 final copy", rain), ("1 final", rain)]) == ["1 final [] <- 1 final copy"]
}

test "a tie is left for the editor to settle" {
  rivals: List<(Str, Str)> = [("1 copy", rain), ("1 final", rain)]
  expect outline(rivals) == ["1 copy: 1 copy or 1 final", "1 final: 1 copy or 1 final"]
  expect outline(rivals, Choices { working: ["1 final"] }) == ["1 final [] <- 1 copy"]

  twins: List<(Str, Str)> = [("1.md", rain), ("1.txt", rain), ("1 copy.txt", rain)]
  expect outline(twins) == ["1 copy.txt: 1.md or 1.txt"]
  expect outline(twins, Choices { working: ["1.txt"] }) == ["1.txt [] <- 1 copy.txt"]
}

table Download | file_name: Str {
  second       | "1 original (2)"
  third        | "1 original (3)"
  of_second    | "1 original (2) copy"
  copied       | "Copy of 1 original"
  conflicted   | "1 original (Ann's conflicted copy)"
}

table Wording | text: Str                       | is_own: Bool {
  same        | rain                            | false
  rewrapped   | rain.replace(" the ", " the\n") | false
  cut         | rain.cut_text("\n\n").0         | false
  blank       | ""                              | false
  longer      | rain + "\n\nThe end."           | true
  as_final    | edited_rain                     | true
}

type Downloads = List<(Download, Wording)> where it.size > 0

test "copies of the original tie with a marked file just if one has a paragraph of its own" (
  drawn: Downloads,
) {
  downloads = Map.of_pairs(drawn)
  var files: List<(Str, Str)> = [("1 final", edited_rain), ("1 original", rain)]
  for download, wording in downloads { files.push((download.file_name, wording.text)) }

  found = outline(files)
  if downloads.any((_, wording) => wording.is_own) {
    expect found.size == downloads.size + 1 and found.all(line => line.contains(": 1 final or "))
  } else {
    variants = downloads.map((download, _) => download.file_name).join(", ")
    expect found == ["1 final [1 original] <- {variants}"]
  }
}

test "a copy of the original loses to any rival of its title, and to nothing else" {
  pair: List<(Str, Str)> = [("1 original", rain), ("1 original (2)", rain)]
  expect outline(pair + [("1 original (3)", edited_rain)])
    == ["1 original (3) [1 original] <- 1 original (2)"]
  expect outline(pair + [("1 copy", rain), ("1 final", rain)])
    .all(line => line.ends_with(": 1 copy or 1 final"))
  expect outline(pair + [("1 final", ""), ("1 original (3)", ferry + rain), ("2", ferry + rain)])
    .all(line => line.ends_with(": 1 final or 1 original (3)"))
  expect outline(pair + [("1 original (2) copy", edited_rain), ("2 final", ferry)])
    == ["1 original (2) [1 original] <- 1 original (2) copy", "2 final: no chapter"]
  expect outline([("1", rain), ("1 (2)", rain), ("1 final", edited_rain)], Choices {
    originals: ["1"],
  }) == ["1 final [1] <- 1 (2)"]
}

test "the editor may say that the plain name is the original" {
  choices = Choices { working: ["1 final"], originals: ["1"] }
  expect outline([("1", rain), ("1 copy", rain), ("1 final", edited_rain)], choices)
    == ["1 final [1] <- 1 copy"]
}

test "no copy stands in for a chapter that couldn't be read" {
  expect outline([("1 copy", rain), ("1 copy 2", rain)], unread: ["1"])
    == ["1 copy: unread 1", "1 copy 2: unread 1"]
}

table FileName  | text: Str {
  plain         | "1"
  other_plain   | "2"
  copied        | "1 copy"
  final         | "1 final"
  final_copy    | "1 final copy"
  final_copy_2  | "1 final copy 2"
  authors       | "1 original"
  authors_copy  | "1 original copy"
  nameless      | "final"
  nameless_copy | "final copy"
}

table Contents | text: Str {
  first        | rain
  edited       | edited_rain
  second       | ferry
  empty        | ""
}

test "no file is both kept and moved, or moved twice, in any order of the files" (
  drawn: List<(FileName, Contents)>,
  chosen: FileName?,
) {
  files = Map.of_pairs(drawn).map((name, contents) => Frozen.of(Document(name.text, contents.text)))
  choices = Choices { working: if chosen is some(name) { [name.text] } else { [] } }
  plan = group(files, [], choices)

  kept = plan.chapters.flat_map(chapter => chapter.kept.all()).map(file => file.file_name)
  moved = moves(plan).keys()
  expect moved.size == plan.chapters.sum(chapter => chapter.variants.size)
  expect not moved.any(name => kept.has(name) or name == "1 original")
  expect moves(group(files.reversed(), [], choices)) == moves(plan)
}

// Each variant's working chapter.
fn moves(plan: Plan) -> Map<Text, Text> {
  Map.of_pairs(plan.chapters.flat_map(chapter => {
    chapter.variants.map(variant => (variant.file_name, chapter.kept.working.file_name))
  }))
}

// A second chapter whose name reads as the first's with a mark.
table Sequel | chapter: Str | original: Str {
  counted    | "one (2)"    | "one (2) original"
  downloaded | "one (2)"    | "one original (2)"
  leading    | "Final one"  | "Final one original"
  trailing   | "one final"  | "one final orig"
}

type Authors = missing | one_book(has_their_title: Bool) | first_only | second_only | both

// Two chapters with no paragraph in common, of which either may be most of the book.
data Book {
  sequel: Sequel,
  authors: Authors,
  is_longer: (Bool, Bool),
  is_edited: Bool,
  has_copy: (Bool, Bool),
}

const bells = "Somewhere inland a bell rang twice, and gulls cried over the chapel roof until dark."

const letter =
  "Her letter came by the early road, with two stamps on it and no address for a reply."

test "two chapters that share nothing each have just their own originals and copies" (book: Book) {
  chapters: List<Text> = ["one", book.sequel.chapter]
  texts: List<Text> = [
    if book.is_longer.0 { "{rain}\n\n{bells}" } else { rain },
    if book.is_longer.1 { "{ferry}\n\n{letter}" } else { ferry },
  ]

  originals: List<Text> = match book.authors {
    :missing => ["", ""]
    :one_book(true) => ["one original", "one original"]
    :one_book(false) => ["book original", "book original"]
    :first_only => ["one original", ""]
    :second_only => ["", book.sequel.original]
    :both => ["one original", book.sequel.original]
  }

  var files = Map<Text, Text>(), expected = List<Text>()
  for at, has_copy in [book.has_copy.0, book.has_copy.1] {
    files[chapters[at]] = if book.is_edited { texts[at].replace(".", "!") } else { texts[at] }
    if not originals[at].is_empty() {
      files.get_or_insert(originals[at], "").add("{texts[at]}\n\n")
    }

    if has_copy {
      files["{chapters[at]} copy"] = texts[at]
      expected.push("{chapters[at]} [{originals[at]}] <- {chapters[at]} copy")
    }
  }

  if not book.has_copy.1 { expected.push("{chapters[1]}: no chapter") }
  entries = files.entry_list()
  expect outline(entries.map(entry => (entry.key[..], entry.value[..]))) == expected
}

test "a copy of a chapter's own original is its variant, though it has nothing of the chapter" {
  stray = each("one copy", "one (Ann's conflicted copy)", "one original (2)")
  expect outline([("one", rain), ("one original", "{rain}\n\n{ferry}"), (stray, ferry)])
    == ["one [one original] <- {stray}"]
  expect outline([("one", rain), ("one (2)", ferry), ("one final", ferry), ("one original", ferry)])
    == ["one [one original] <- one (2), one final"]
}

test "a second download of a chapter and of its original are both copies" {
  expect outline([
    ("one", edited_rain),
    ("one (2)", edited_rain),
    ("one original", rain),
    ("one original (2)", each(rain, "")),
  ]) == ["one [one original] <- one (2), one original (2)"]
}

test "a second chapter keeps its original if a file is empty, or the first original has both" {
  (second, first_original, second_original) = each(
    ("", rain, ferry),
    (ferry, "", ferry),
    (ferry, rain, ""),
    (ferry, rain + "\n\n" + ferry, ferry),
  )
  expect outline([
    ("one", rain),
    ("one original", first_original),
    ("Final one", second),
    ("Final one copy", ferry),
    ("Final one original", second_original),
  ]) is [only]
    and only.starts_with("Final one [")
    and only.ends_with("Final one original] <- Final one copy")
}

table Duplicate | mark: Str {
  second        | "(1)"
  third         | "(2)"
  of_second     | "(1) copy"
  copied        | "copy"
  conflicted    | "(Ann's conflicted copy)"
}

table Manuscript | file_name: Str {
  plain          | "book"
  marked         | "book final"
  authors        | "book original"
}

table Fidelity | text: Str {
  same         | whole_book
  rewrapped    | whole_book.replace(" the ", " the\n")
  revised      | whole_book.replace("ferry", "barge")
  blank        | ""
}

const whole_book: Text = [rain, ferry, bells, letter].join("\n\n")

test "a book's original serves a chapter in the same way, whatever copies of it there are" (
  manuscript: Manuscript,
  copies: List<(Duplicate, Fidelity)>,
  is_stand_in: Bool,
) {
  chapter = if is_stand_in { "one final" } else { "one" }
  var files: List<(Text, Text)> = [
    (chapter, edited_rain),
    ("{chapter} copy", rain),
    (manuscript.file_name, whole_book),
  ]
  for duplicate, fidelity in Map.of_pairs(copies) {
    files.push(("{manuscript.file_name} {duplicate.mark}", fidelity.text))
  }

  found = outline(files.map(file => (file.0[..], file.1[..])), Choices {
    originals: [manuscript.file_name],
  })

  expect found[0] == "{chapter} [{manuscript.file_name}] <- {chapter} copy"
}

test "an edited book keeps its named original to itself, but a mere repeat of it doesn't" {
  (text, serving) = each((Fidelity.revised.text, ""), (Fidelity.same.text, "book"))
  files: List<(Str, Str)> = [
    ("one", rain),
    ("one copy", rain),
    ("book", whole_book),
    ("book final", text),
  ]
  expect outline(files, Choices { originals: ["book"] })
    == ["one [{serving}] <- one copy", "book final: no chapter"]
}
