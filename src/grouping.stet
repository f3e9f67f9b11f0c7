// Sorts a folder's files into chapters, each with its working file, its originals and its variants.
import ./documents { Document, Kept }
import ./names

// The files that the editor has named, whatever their names would suggest.
pub data Choices { working: List<Text> = [], originals: List<Text> = [] }

pub data Chapter { kept: Kept, variants: List<Frozen<Document>> = [] }

// Why a file that's named like a variant isn't in any chapter.
pub type Doubt =
  | no_chapter
  | several(working: List<Text>)  // any of these could be its working chapter
  | unread(source: Text)          // it's named as a copy of a file that couldn't be read

pub data Unplaced { file_name: Text, doubt: Doubt }

// Only chapters that have variants are listed.
pub data Plan { chapters: List<Chapter>, unplaced: List<Unplaced> }

// Only a file whose name has a mark can be a variant, and never one that the editor has named.
spec fn may_move(file: Document, choices: Choices) -> Bool {
  file.name.marks.size > 0
    and not choices.working.has(file.file_name)
    and not choices.originals.has(file.file_name)
}

spec fn all_may_move(chapters: [Chapter], choices: Choices) -> Bool {
  every chapter in chapters {
    every variant in chapter.variants { may_move(variant, choices) }
  }
}

pub fn group(files: [Frozen<Document>], unread: [Text], choices: Choices) -> Plan {
  claim all_may_move(result.chapters, choices)

  var originals = List<Frozen<Document>>(), working = List<Frozen<Document>>()
  var strays = List<Frozen<Document>>(), unplaced = List<Unplaced>()
  for file in files {
    invariant every stray in strays { may_move(stray, choices) }

    if choices.working.has(file.file_name) {
      working.push(file)
    } else if choices.originals.has(file.file_name) or is_named_original(file, files) {
      originals.push(file)
    } else if not file.name.is_marked() {
      working.push(file)
    } else if unread.first_where(name => file.name.derives_from(names.parse(name)))
        is some(source) {
      unplaced.push(Unplaced { file_name: file.file_name, doubt: :unread(source) })
    } else {
      strays.push(file)
    }
  }

  // Any stray may yet stand in for a chapter, so for now its title counts as one's.
  titles = Set.of((working + strays).map(file => file.name.title))
  var chapters = working.map(file => chapter_of(file, originals, titles))
  homeless = place(strays, edit chapters, edit unplaced, choices)

  // With no plainly named chapter, the file that the others were copied from stands in for one.
  sources = homeless.filter(file => not is_copy(file, homeless))
  var stand_ins = sources.map(file => chapter_of(file, originals, titles))
  copies = homeless.filter(file => is_copy(file, homeless))
  for file in place(copies, edit stand_ins, edit unplaced, choices) {
    unplaced.push(Unplaced { file_name: file.file_name, doubt: :no_chapter })
  }

  for chapter in stand_ins {
    if chapter.variants.is_empty() { unplaced.push(without_variants(chapter, stand_ins)) }
  }

  // A copy of the original that's all by itself isn't a chapter.
  stand_ins.retain(
    chapter => not chapter.variants.is_empty() or not chapter.kept.working.name.says_original()
  )
  chapters.append(stand_ins)
  taken = Set.of(chapters.map(chapter => chapter.kept.working.name.title))
  freed = originals.filter(file => titles.has(file.name.title) and not taken.has(file.name.title))
  chapters.retain(chapter => not chapter.variants.is_empty())
  for edit chapter in chapters {
    chapter.kept.originals.append(freed.filter(file => overlaps(chapter.kept.working, file)))
  }

  unplaced.sort_by(file => file.file_name[..])
  Plan { chapters, unplaced }
}

// A copy of the original is a variant like any other.
fn is_named_original(file: Document, files: [Frozen<Document>]) -> Bool {
  file.name.says_original()
    and not files.any(other => file.name.derives_from(other.name) and other.name.says_original())
}

fn is_copy(file: Document, files: [Frozen<Document>]) -> Bool {
  files.any(other => file.name.derives_from(other.name))
}

// An original goes with the chapter of its own title. If there's none, as for a whole book in one
// file, it goes with each chapter that it shares paragraphs with.
fn chapter_of(
  working: Frozen<Document>,
  originals: [Frozen<Document>],
  titles: Set<Text>,
) -> Chapter {
  own = originals.filter(original => if titles.has(original.name.title) {
    original.name.title == working.name.title
  } else {
    overlaps(working, original)
  })

  Chapter { kept: Kept { working, originals: own } }
}

// Adds each stray to the one chapter that it fits, and returns those that fit none.
fn place(
  strays: [Frozen<Document>],
  edit chapters: List<Chapter>,
  edit unplaced: List<Unplaced>,
  choices: Choices,
) -> List<Frozen<Document>> {
  proved require all_may_move(chapters, choices)
    and every stray in strays { may_move(stray, choices) }
  claim all_may_move(chapters, choices) and every stray in result { may_move(stray, choices) }

  var homeless = List<Frozen<Document>>()
  for stray in strays {
    homes = homes_of(stray, chapters, choices)
    match homes {
      [] => homeless.push(stray)
      [home] => chapters[home].variants.push(stray)
      else => {
        working = homes.map(home => chapters[home].kept.working.file_name)
        unplaced.push(Unplaced { file_name: stray.file_name, doubt: :several(working) })
      }
    }
  }

  homeless
}

fn homes_of(stray: Document, chapters: [Chapter], choices: Choices) -> List<Int> {
  positions = List.filled_by(chapters.size, at => at)
  var homes = positions.filter(at => fits_by_name(stray, chapters[at].kept))
  if homes.is_empty() {
    homes = positions.filter(at => chapters[at].kept.all().any(file => is_mostly(stray, file)))
  }

  chosen = homes.filter(at => choices.working.has(chapters[at].kept.working.file_name))
  if chosen.is_empty() { homes } else { chosen }
}

fn without_variants(chapter: Chapter, stand_ins: [Chapter]) -> Unplaced {
  file = chapter.kept.working
  rivals = stand_ins
    .filter(other => fits_by_name(file, other.kept))
    .map(other => other.kept.working.file_name)
  doubt: Doubt = if rivals.size > 1 { :several(rivals) } else { :no_chapter }
  Unplaced { file_name: file.file_name, doubt }
}

// The title isn't enough, since "chapter (2).txt" may be the second chapter.
fn fits_by_name(stray: Document, kept: Kept) -> Bool {
  stray.name.title == kept.working.name.title
    and (stray.paragraphs.is_empty() or kept.all().any(file => overlaps(stray, file)))
}

// Whether shared paragraphs make up a quarter of the shorter file.
fn overlaps(one: Document, other: Document) -> Bool {
  shared = shared_length(one, other)
  shared > 0 and 4 * shared >= min(length(one), length(other))
}

// Whether shared paragraphs make up most of both files. So a chapter isn't a variant of its book.
fn is_mostly(one: Document, other: Document) -> Bool {
  longer = max(length(one), length(other))
  2 * min(length(one), length(other)) > longer and 2 * shared_length(one, other) > longer
}

// How much of `one` is in paragraphs that `other` has too, with or without edits.
fn shared_length(one: Document, other: Document) -> Int {
  var shared = 0
  for at, paragraph in one.paragraphs {
    if other.has(paragraph) or one.counterpart(at, other, near: at) is not none {
      shared += paragraph.letters.size
    }
  }

  shared
}

fn length(file: Document) -> Int { file.paragraphs.sum(paragraph => paragraph.letters.size) }
