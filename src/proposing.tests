import ./helpers { document, kept_files }

const rain = "The rain fell on the harbour all night."
const lamps = "Mara counted the lamps along the quay."
const comma = "Mara counted the lamps, along the quay."
const ferry = "By morning a ferry had gone."
const crew = "Nobody would say who paid its crew."
const short = "It rang."

fn outline_against(variant: [Str], kept: Kept) -> List<Text> {
  copied = document(variant)
  propose(copied, kept, []).map(decision => match decision.outcome {
    :edited(at, pieces) => "{at}: {merging.text_of(pieces)}"
    :added(before) => "before {before}"
    :clashes => "clashes"
    :reshapes => "reshapes"
    :nothing => "nothing"
  })
}

fn outline(variant: [Str], working: [Str], original: [Str] = []) -> List<Text> {
  outline_against(variant, kept_files(working, original))
}

test "a new paragraph goes where a note would put it, even beside one of the editor's" {
  expect outline([ferry, rain, crew, short], [rain]) == ["before 0", "before 1", "before 1"]
  expect outline([rain, short, crew], [rain, ferry, crew], original: [rain, crew]) == ["before 1"]
}

test "only the variant's own changes are carried over, unless no original has the passage" {
  mine = lamps.replace("Mara", "She")
  expect outline([comma], [mine], original: [lamps]) == ["0: {comma.replace("Mara", "She")}"]
  expect outline([comma], [mine], original: each(List<Str>(), [rain, crew])) == ["0: {comma}"]
  expect outline([comma], [comma.replace("Mara", "She")], original: [lamps]) == ["nothing"]
}

test "a paragraph in the place of just one is merged with it, however unlike" {
  expect outline([rain, "“Nobody,” Tom said."], [rain, "“Nobody!” said Tom."], original: [
    rain,
    "“Nobody,” said Tom.",
  ]) == ["1: “Nobody!” Tom said."]
  expect outline([rain, ferry], [rain, crew], original: [rain, lamps]) == ["clashes"]
}

test "a paragraph that the editor cut stays cut" {
  expect outline([rain, each(comma, short), crew], [rain, crew], original: [rain, lamps, crew])
    == ["clashes"]
  expect outline([rain, comma, crew], [rain, ferry, crew], original: [rain, lamps, ferry, crew])
    == ["clashes"]
}

test "an edit to a paragraph that the editor cut isn't made in one that looks like it" {
  boats = lamps.replace("lamps", "boats")
  mine = boats.replace("Mara", "She")
  expect outline([comma, boats], [mine], original: [lamps, boats]) == ["clashes"]
  expect outline([comma, boats.replace(".", "!")], [mine], original: [lamps, boats])
    == ["clashes", "0: {mine.replace(".", "!")}"]
}

test "a paragraph beside a cut is left, but one further from it isn't" {
  expect outline([comma, ferry], [rain, lamps, ferry]) == ["reshapes"]
  expect outline([rain, comma], [rain, lamps, ferry]) == ["reshapes"]
  expect outline([rain, short], [rain, lamps, ferry]) == ["reshapes"]
  expect outline([comma, ferry], [lamps, ferry, crew]) == ["0: {comma}"]
}

test "an edit is taken without its paragraph's move" {
  expect outline([rain, ferry, crew, comma], [rain, lamps, ferry, crew]) == ["1: {comma}"]
}

test "a split or a join is left, however short a part is" {
  part = each(ferry, short)
  (first, second) = each((lamps, part), (part, lamps))
  (joined, apart): (List<Text>, List<Text>) = ([rain, "{first} {second}"], [rain, first, second])
  (one, two) = (joined.map(text => text[..]), apart.map(text => text[..]))
  original = each(List<Str>(), one, two, [rain, lamps])
  expect outline(two, one, original).all(outcome => outcome == "reshapes")
  expect outline(one, two, original) == if original == one { List<Text>() } else { ["reshapes"] }
}

test "the editor's own split or join is kept" {
  expect outline([comma, ferry], ["{lamps} {ferry}"], original: [lamps, ferry])
    == ["0: {comma} {ferry}"]
  part = each(ferry, short)
  expect outline(["{comma} {part}"], [lamps, part], original: ["{lamps} {part}"]) == ["0: {comma}"]
  expect outline(["{lamps} {part} Hush."], [lamps, part], original: ["{lamps} {part}"])
    == ["reshapes"]
}

test "a short part that both split off still has its original" {
  expect outline([lamps, "It rang!"], [lamps, "It rang out."], original: ["{lamps} {short}"])
    == ["1: It rang out!"]
}

test "a second original's wording isn't taken for the variant's" {
  (first, second) = (document([lamps]), document([lamps.replace("quay", "key")]))
  kept = Kept { working: first, originals: each([first, second], [second, first]) }
  expect outline_against([comma.replace("quay", "key")], kept) == ["0: {comma}"]
}

test "text that the editor cut doesn't come back by a join or a split" {
  expect outline([rain, "{lamps} {short}"], [rain, lamps], original: [rain, lamps, short])
    == ["reshapes"]
  expect outline([rain, lamps, short], [rain, lamps], original: [rain, "{lamps} {short}"])
    == ["clashes"]
  expect outline([rain, short, "Hush."], [rain], original: [rain, "{short} {lamps} {ferry} Hush."])
    == ["clashes", "clashes"]
}

test "an original that marks no paragraphs still has their passages" {
  filler = List.filled_by(60, at => "é{at}").join(" ")
  original = "{rain} {filler} {lamps} {ferry} {crew} {filler}"
  mine = lamps.replace("Mara", "She").replace("quay", "wall")
  expect outline([rain, comma, ferry, crew, short], [rain, mine, crew], original: [original])
    == ["1: {mine.replace("lamps", "lamps,")}", "clashes", "before 3"]
  expect outline(["“A bell rang out twice.”"], ["“The bell rang out, twice.”"], original: [
    "{filler} “The bell rang out twice.” {filler}",
  ]) == ["0: “A bell rang out, twice.”"]
}

// The chapter's paragraphs once the variant's are taken, or none if any is left.
fn after_taking(variant: [Text], working: [Text], original: [Text]) -> List<Text>? {
  files = [variant, working, original].map(texts => document(texts.map(text => text[..])))
  var texts = copy working
  decisions = propose(files[0], Kept { working: files[1], originals: [files[2]] }, [])
  for decision in decisions {
    if decision.outcome is :clashes | :reshapes { return none }
    if decision.outcome is :edited(at, pieces) { texts[at] = merging.text_of(pieces) }
  }

  for _, decision in reverse decisions {
    if decision.outcome is :added(before) { texts.insert(before, decision.paragraph.text()) }
  }

  texts
}

// Lines that end in the same way look like edits of each other, and the others don't.
table Tag  | text: Str {
  said_tom | `," said Tom.`
  tom_said | `," Tom said.`
  shouted  | `!" said Tom.`
}

// What the variant does with a line that the author wrote.
type Reply = keeps_authors(adds: Tag?) | keeps_editors(adds: Tag?) | edits

// A line of dialogue between two paragraphs of narration. The editor and the variant may each add
// another line, but not in the same place.
data Scene {
  authors: Tag,
  editors: Tag,
  reply: Reply,
  editor_adds: Tag?,
  variant_adds_first: Tag?,
  edits_narration: (Bool, Bool),
}

fn line(speech: Str, tag: Tag?) -> List<Text> {
  if tag is some(found) { ["\"{speech}{found.text}"] } else { [] }
}

fn narration(name: Str, edits: (Bool, Bool)) -> List<Text> {
  (first, last) = (if edits.0 { "Then" } else { "So" }, if edits.1 { "!" } else { "." })
  ["{first} {name}a {name}b {name}c {name}d {name}e {name}f{last}"]
}

test "however alike its lines are, a take makes each edit and addition where the variant did" (
  scenes: [Scene; 3],
) {
  var original = List<Text>(), working = List<Text>()
  var variant = List<Text>(), expected = List<Text>()
  for at, scene in scenes {
    (mine, theirs) = scene.edits_narration
    (said, first) = ("Yes{at}", line("Hush{at}", scene.variant_adds_first))
    (their_lines, merged) = match scene.reply {
      :keeps_authors(adds) => (
        line(said, scene.authors) + line("No{at}", adds),
        line(said, scene.editors) + line("No{at}", adds),
      )
      :keeps_editors(adds) => (
        line(said, scene.editors) + line("No{at}", adds),
        line(said, scene.editors) + line("No{at}", adds),
      )
      :edits => (line("Oh {said}", scene.authors), line("Oh {said}", scene.editors))
    }

    parts = [(false, false), (mine, false), (false, theirs), (mine, theirs)].map(
      edits => ["Rain", "Mara", "Boat"].map(name => narration("{name}{at}", edits))
    )
    added = line("Well{at}", scene.editor_adds)
    original += parts[0][0] + parts[0][1] + line(said, scene.authors) + parts[0][2]
    working += parts[1][0] + parts[1][1] + line(said, scene.editors) + parts[1][2] + added
    variant += parts[2][0] + first + parts[2][1] + their_lines + parts[2][2]
    expected += parts[3][0] + first + parts[3][1] + merged + parts[3][2] + added
  }

  expect after_taking(variant, working, original) == expected
}

const yes = `"Yes," said Tom.`
const knows = `"I know," she said.`
const goes = `"Go home," she said.`

test "a line that the variant still has in either wording isn't the source of a like one beside it" {
  mine = each(`"Yes," Tom said.`, `"Yes, of course," Tom said.`, `"Yes," Tom said, and he left.`)
  (held, added) = (each(yes, mine), each(`"No," said Tom.`, mine.replace("Yes", "No")))
  expect outline([rain, held, added, crew], [rain, mine, crew], original: [rain, yes, crew])
    == ["before 2"]
}

test "an edit goes to the line that the editor reworded, and not to a like one that they added" {
  (mine, added) = (each(`"Yes," Tom said.`, `"Yes," she said.`), `"Look," said Tom.`)
  expect outline([rain, `"Yes!" said Tom.`], [rain, added, mine], original: [rain, yes])
    == ["2: {mine.replace(",", "!")}"]
}

test "a like line in another chapter of the original is the source of nothing here" {
  (chapter, other): (List<Str>, List<Str>) = ([rain, lamps], [ferry, `"Yes," she said.`, crew])
  book = each(chapter + other, other + chapter)
  expect outline([rain, lamps, goes], [rain, knows, lamps], book) == ["before 3"]
}

test "a line that the editor added isn't a like one that they cut elsewhere" {
  (original, working): (List<Str>, List<Str>) = ([rain, lamps, goes], [rain, knows, lamps])
  expect outline([rain, lamps, `"Go home!" she said.`], working, original) == ["clashes"]
  expect outline([rain, lamps, goes, crew], working, original) == ["before 3"]
}

test "an edit follows a paragraph that the editor moved and reworded" {
  expect outline(["Spring came late!", rain, crew], [rain, crew, "Spring came early."], original: [
    "Spring came late.",
    rain,
    crew,
  ]) == ["2: Spring came early!"]
}

test "like lines that are edited in place don't trade places" {
  (refuses, please) = (`"No, never," she said.`, `"Yes, please," she said.`)
  working: List<Str> = [rain, `"Yes," she said.`, lamps, `"No," she said.`, crew]
  expect outline(
    [rain, refuses, lamps, please, crew],
    working,
    original: each(List<Str>(), working),
  ) == ["1: {refuses}", "3: {please}"]
}

test "an edit to a paragraph that the editor cut isn't made to its twin" {
  nod = "He nodded slowly."
  expect outline(
    [rain, "She nodded slowly.", lamps, nod, crew],
    [rain, lamps, "He nodded, slowly.", crew],
    original: [rain, nod, lamps, nod, crew],
  ) == ["clashes"]
}

test "a new paragraph follows the editor's wording of the one above it" {
  expect outline(["Chapter 1", crew, rain], ["ONE", rain], original: ["Chapter 1", rain])
    == ["before 1"]
  (first, second) = each((lamps, ferry), (lamps, short), (short, lamps))
  whole = "{first} {second}"
  expect outline([whole, crew, rain], [first, second, rain], original: [whole, rain])
    == ["before 2"]
}
