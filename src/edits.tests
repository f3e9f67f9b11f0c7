import ./helpers { document, kept_files }

const rain = "The rain fell on the harbour all night."
const lamps = "Mara counted the lamps along the quay."
const ferry = "By morning a ferry had gone."
const crew = "Nobody would say who paid its crew."

fn outline(variant: [Str], working: [Str], original: [Str] = []) -> List<Text> {
  find(document(variant), kept_files(working, original)).map(found => {
    change = match found.change {
      :wording(at, some(source)) => "wording {at} from {source.at}"
      :wording(at, none) => "wording {at}"
      :moved(at) => "moved {at}"
      :cut(count) => "cut {count}"
    }

    match found.passage {
      :at(at) => "at {at}: {change}"
      :before(at) => "before {at}: {change}"
    }
  })
}

test "an edit belongs to the passage that it changes" {
  expect outline([rain, "Mara counted the lamps."], [rain, lamps], original: [lamps])
    == ["at 1: wording 1 from 0"]
}

test "a new paragraph belongs after the one that it follows" {
  expect outline([ferry, rain, crew], [rain]) == ["before 0: wording 0", "before 1: wording 2"]
  expect outline(["“No,” he said.", "“Yes,” he said."], ["“Yes,” he said."])
    == ["before 0: wording 0"]
}

test "an edit to a paragraph that the working chapter dropped is traced to the original" {
  expect outline([rain, "Mara counted the lamps."], [rain], original: [rain, lamps])
    == ["before 1: wording 1 from 1"]
}

test "cuts and moves are edits" {
  expect outline([rain, crew], [rain, lamps, ferry, crew]) == ["at 1: cut 2"]
  expect outline([rain, ferry, crew, lamps], [rain, lamps, ferry, crew]) == ["before 4: moved 3"]
}

test "the working chapter's own changes aren't a variant's edits" {
  original: List<Str> = [rain, lamps, ferry]
  working: List<Str> = [ferry, "The rain fell on the harbor", "all night.", crew]
  expect outline(original, working, original).is_empty()
  expect outline(working, working, original).is_empty()
}

const said = "“Nobody,” said Tom."
const turned = "“Nobody,” Tom said."

test "one paragraph in the place of just one is an edit of it, however unlike" {
  before = each(List<Str>(), [rain])
  after = each(List<Str>(), [crew])
  (working, variant, at) = (before + [said] + after, before + [turned] + after, before.size)
  expect outline(variant, working) == ["at {at}: wording {at}"]
  expect outline(variant, working, original: working) == ["at {at}: wording {at} from {at}"]
}

test "it's an edit of that one even if the editor rewrote it, or added a paragraph beside it" {
  original: List<Str> = [rain, said, crew]
  expect outline([rain, each("“Nobody!” said Tom.", "Hush."), crew], [rain, turned, crew], original)
    == ["at 1: wording 1 from 1"]
  expect outline([rain, turned, crew], [rain, ferry, said, crew], original)
    == ["at 2: wording 1 from 1"]
}

test "its place counts for more than its likeness to a paragraph that's edited elsewhere" {
  expect outline(
    [rain, "“No,” he said.", crew, "“Yes!” he said."],
    [rain, said, crew, "“Yes,” he said."],
  ) == ["at 1: wording 1", "at 3: wording 3"]
}

test "one in the place of two, or two in the place of one, are new paragraphs and a cut" {
  expect outline([rain, turned, crew], [rain, said, ferry, crew])
    == ["before 1: wording 1", "at 1: cut 2"]
  expect outline([rain, turned, ferry, crew], [rain, said, crew])
    == ["before 1: wording 1", "before 1: wording 2", "at 1: cut 1"]
}

test "a new paragraph isn't an edit of one that the editor added in the same place" {
  expect outline([rain, said, crew], [rain, ferry, crew], original: [rain, crew])
    == ["before 1: wording 1"]
}
