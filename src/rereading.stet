// Splits files into paragraphs again, where another file shows what a single line break means. A
// run does that twice: `at_sure_seams` before the files are grouped, and `against` once it's known
// which are kept for a variant. `after_take` does both for a chapter's new text.
import ./documents { Document, Kept, have_own_names }
import ./layout { Break, Known, Seams }
import ./paragraphs { Paragraph }
import ./plans { Choices }
import ./roles
import ./spots { Spots }

// Splits each file again, where a file that's sure to stay has a paragraph on each line. A
// variant's own breaks aren't used, or they could be read into the files that it's compared with.
pub fn at_sure_seams(edit files: List<Frozen<Document>>, choices: Choices) {
  proved require have_own_names(files)
  claim have_own_names(files)

  seams = sure_seams(files, choices)
  if seams.is_empty() { return }
  known = Known.seams(seams)
  for edit file in files {
    file = Frozen.of(Document(file.file_name, file.contents, known))
  }
}

fn sure_seams(files: [Frozen<Document>], choices: Choices) -> Seams {
  documents.seams_of(files.filter(file => roles.is_sure_to_stay(file, files, choices)))
}

// Reads a variant and its kept files as a later run would, once the working chapter holds `text`.
// They're all split again, since the chapter's seams may have changed.
pub fn after_take(
  text: Str,
  variant: Document,
  kept: Kept,
  files: [Frozen<Document>],
  choices: Choices,
) -> (Frozen<Document>, Kept) {
  claim documents.is_same_file(result.0, variant)
  claim documents.is_revision_of(result.1, kept) and result.1.working.contents == text

  working = Frozen.of(Document(kept.working.file_name, text))
  later = files.map(file => if file.file_name == working.file_name { working } else { file })
  known = Known.seams(sure_seams(later, choices))
  revised = Kept {
    working: Frozen.of(working.split_again(known)),
    originals: kept.originals.map(original => Frozen.of(original.split_again(known))),
  }

  (against(Frozen.of(variant.split_again(known)), revised), revised)
}

// A variant's break is no edit where a kept file has a line that ends early, as under a heading.
pub fn against(variant: Frozen<Document>, kept: Kept) -> Frozen<Document> {
  claim documents.is_same_file(result, variant)

  if variant.adds_nothing_to(kept) { return variant }

  // When the files were first split, a stand-in wasn't sure to stay, so its seams weren't used.
  if kept.working.name.is_marked() {
    seams = documents.seams_of(kept.all())
    if not seams.is_empty() {
      return rejoined(Frozen.of(variant.split_again(:seams(seams))), kept)
    }
  }

  rejoined(variant, kept)
}

// Neighboring paragraphs of a variant that are read as one.
type Group = [Paragraph]

fn rejoined(variant: Frozen<Document>, kept: Kept) -> Frozen<Document> {
  claim documents.is_same_file(result, variant)

  breaks = Map.of(variant.single_breaks(), found => (found.line, found))
  if not variant.paragraphs.any(paragraph => breaks.has(paragraph.line)) { return variant }

  guides = kept.all().map(file => EarlyEnds(file))
  var starts = Set<Int>()
  for run in groups(variant.paragraphs, line => guides.any(ends => ends.are_at(breaks, line))) {
    // The kept files may not agree on these breaks, so it goes by the one that explains the most.
    readings =
      [groups(run, _ => false)] + guides.map(ends => groups(run, line => ends.are_at(breaks, line)))
    best = readings
        .filter(reading => reading.all(group => not hides_split(group, kept, guides)))
        .min_by(reading => own_wording(reading, kept))
      else panic("joining nothing hides no split")
    starts.extend(best.map(group => group[0].line))
  }

  if starts.size == variant.paragraphs.size { return variant }
  Frozen.of(variant.split_again(:starts(starts)))
}

// `goes_on` says whether the paragraph that starts at a line is part of the one above.
fn groups(found: [Paragraph], goes_on: fn(Int) -> Bool) -> List<Group> {
  var all = List<Group>(), first = 0
  for next in 1..=found.size {
    if next == found.size or not goes_on(found[next].line) {
      all.push(found[first..next])
      first = next
    }
  }

  all
}

fn letters_of(group: Group) -> List<u8> { group.flat_map(paragraph => paragraph.letters) }

// How many letters, and then how many paragraphs, the kept files lack.
fn own_wording(reading: [Group], kept: Kept) -> (Int, Int) {
  own = reading.map(group => letters_of(group)).filter(letters => not kept.has_letters(letters))
  (own.sum(letters => letters.size), own.size)
}

// The letters beside a break may be repeated elsewhere. So a group only passes for a kept paragraph
// if that paragraph's own lines end early at just those places.
fn hides_split(group: Group, kept: Kept, guides: [EarlyEnds]) -> Bool {
  letters = letters_of(group)
  if not kept.has_letters(letters) { return false }
  allowed = guides.filter_map(ends => ends.offsets.get(letters))
  var offset = 0
  for paragraph in group[..group.size - 1] {
    offset += paragraph.letters.size
    if not allowed.any(offsets => offsets.has(offset)) { return true }
  }

  false
}

// The places inside a file's paragraphs where a line ends early. `offsets` has them by the letters
// of each paragraph, as the number of those that come first.
type EarlyEnds { spots: Spots = Spots(), offsets: Map<List<u8>, Set<Int>> = Map() }

fn EarlyEnds.new(file: Document) -> EarlyEnds {
  early = file.single_breaks().filter(found => found.is_early)
  var ends = EarlyEnds {}, start = 0
  for paragraph in file.paragraphs {
    end = start + paragraph.letters.size
    first = early.partition_point(found => found.offset <= start)
    inside = early[first..early.partition_point(found => found.offset < end)]
    if not inside.is_empty() {
      for found in inside { ends.spots.add(found.spot) }
      ends.offsets.get_or_insert(paragraph.letters, Set())
        .extend(inside.map(found => found.offset - start))
    }

    start = end
  }

  ends
}

// Whether one of them is at the break above this line.
fn EarlyEnds.are_at(self, breaks: Map<Int, Break>, line: Int) -> Bool {
  breaks.get(line) is some(found) and @spots.has(found.spot)
}
