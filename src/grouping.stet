// Sorts a folder's files into chapters, each with its working file, its originals and its variants.
part proofs/grouping

import ./documents { Document, Kept, have_own_names, is_among }
import ./layout { Known, Seams }
import ./names { Name }
import ./rereading

// The files that the editor has named, whatever their names would suggest.
pub data Choices { working: List<Text> = [], originals: List<Text> = [] }

pub fn Choices.all(self) -> List<Text> { @working + @originals }

pub data Chapter { kept: Kept, variants: List<Frozen<Document>> = [] }

// Why a file that's named like a variant isn't in any chapter.
pub type Doubt =
  | no_chapter
  | several(working: List<Text>)  // any of these could be its working chapter
  | unread(source: Text)          // it's named as a copy of a file that couldn't be read

pub data Unplaced { file_name: Text, doubt: Doubt }

// Only chapters that have variants are listed.
pub data Plan { chapters: List<Chapter>, unplaced: List<Unplaced> }

// Its name says that it's an original, and not that it's a copy of another.
spec fn is_original_by_name(file: Document, files: [Frozen<Document>]) -> Bool {
  file.name.is_original and every other in files {
    not (other.name.is_original and file.name.derives_from(other.name))
  }
}

// Only a file whose name has a mark can be a variant, and never an original or one that the editor
// has named.
pub spec fn may_move(file: Document, files: [Frozen<Document>], choices: Choices) -> Bool {
  file.name.marks.size > 0
    and not choices.working.has(file.file_name)
    and not choices.originals.has(file.file_name)
    and not is_original_by_name(file, files)
}

// No chapter relies on the file of this name, as its working file or as an original.
pub spec fn is_spare(file_name: Str, chapters: [Chapter]) -> Bool {
  every chapter in chapters {
    chapter.kept.working.file_name != file_name
      and every original in chapter.kept.originals { original.file_name != file_name }
  }
}

// An original serves another title's chapter only if no chapter has its own title. That's one that
// the plan lists and that isn't named as its copy, or a plainly named one.
spec fn keeps_to_its_title(
  original: Document,
  working: Document,
  files: [Frozen<Document>],
  choices: Choices,
  chapters: [Chapter],
) -> Bool {
  original.name.title == working.name.title
    or (is_unclaimed(original, chapters) and every file in files {
      if is_plainly_working(file, choices) { file.name.title != original.name.title }
    })
}

spec fn is_unclaimed(original: Document, chapters: [Chapter]) -> Bool {
  every chapter in chapters {
    chapter.kept.working.name.title != original.name.title
      or chapter.kept.working.name.derives_from(original.name)
  }
}

spec fn is_plainly_working(file: Document, choices: Choices) -> Bool {
  choices.working.has(file.file_name)
    or (file.name.marks.size == 0
      and not file.name.is_original
      and not choices.originals.has(file.file_name))
}

// It uses no port, so it can't look up a timestamp.
pub fn group(files: [Frozen<Document>], unread: [Text], choices: Choices) -> Plan uses nothing {
  proved require have_own_names(files)
  claim every chapter in result.chapters {
    every variant in chapter.variants {
      may_move(variant, files, choices) and is_spare(variant.file_name, result.chapters)
    }
  }

  claim every chapter in result.chapters {
    every original in chapter.kept.originals {
      keeps_to_its_title(original, chapter.kept.working, files, choices, result.chapters)
    }
  }

  var unplaced = List<Unplaced>()
  Roles { working, originals, strays } = take roles_of(files, unread, choices, edit unplaced)

  // Any stray may yet stand in for a chapter, so for now its title counts as one's.
  titles = Set.of((working + strays).map(file => file.name.title))
  named = (working + strays).map(file => file.name)
  var chapters = chapters_of(working, originals, titles, named)
  homeless = place(strays, originals, edit chapters, edit unplaced, choices)
  prove every chapter in chapters { is_among(chapter.kept.working, working) }
  stand_ins = stand_in_chapters(homeless, originals, titles, named, edit unplaced, choices)
  prove are_from(chapters, strays, originals)
  prove are_from(stand_ins, strays, originals)
  prove are_apart_from(chapters, chapters)
  prove are_apart_from(chapters, stand_ins)
  prove are_apart_from(stand_ins, chapters)
  chapters.append(stand_ins)

  // An original whose title turned out to be no chapter's can now serve those that it overlaps.
  prove every file in working { titles.has(file.name.title) }
  prove every file in strays { titles.has(file.name.title) }
  prove every chapter in chapters { titles.has(chapter.kept.working.name.title) }
  prove respect_titles(chapters, titles)
  freed = originals.filter(file => titles.has(file.name.title) and is_free(file, working, chapters))
  chapters.retain(chapter => not chapter.variants.is_empty())
  prove are_from(chapters, strays, originals)
  prove respect_titles(chapters, titles)
  prove every file in freed { is_unclaimed(file, chapters) }
  share(freed, edit chapters)
  prove every file in freed { is_unclaimed(file, chapters) }
  prove are_from(chapters, strays, originals)
  prove are_apart_from(chapters, chapters)

  unplaced.sort_by(file => file.file_name[..])
  Plan { chapters, unplaced }
}

// Whether no chapter has this original's title. Its own copies don't count, even as stand-ins.
fn is_free(original: Frozen<Document>, working: [Frozen<Document>], chapters: [Chapter]) -> Bool {
  claim if result {
    is_unclaimed(original, chapters)
      and every file in working { file.name.title != original.name.title }
  }

  working.all(file => file.name.title != original.name.title) and chapters.all(chapter => {
    file = chapter.kept.working
    file.name.title != original.name.title
      or (file.name.derives_from(original.name) and not is_edited_book(file, original))
  })
}

// "manuscript final" is the editor's work on "manuscript", unless it only repeats that.
fn is_edited_book(file: Frozen<Document>, original: Frozen<Document>) -> Bool {
  file.name.is_final()
    and not original.name.is_final()
    and not file.name.is_original
    and not repeats_original(file, [original])
}

// Splits each file again, where a file that's sure to stay has a paragraph on each line. A
// variant's own breaks aren't used, or they could be read into the files that it's compared with.
pub fn align(edit files: List<Frozen<Document>>, choices: Choices) {
  proved require have_own_names(files)
  claim have_own_names(files)

  seams = sure_seams(files, choices)
  if seams.is_empty() { return }
  known = Known.seams(seams)
  for edit file in files {
    file = Frozen.of(Document(file.file_name, file.contents, known))
  }
}

fn sure_seams(files: [Frozen<Document>], choices: Choices) -> Seams {
  chosen = choices.all()
  documents.seams_of(files.filter(file => {
    not file.name.is_marked() or chosen.has(file.file_name) or is_original(file, files)
  }))
}

// Reads a variant and its kept files as a later run would, once the working chapter holds `text`.
// They're all split again, since the chapter's seams may have changed.
pub fn after_take(
  text: Str,
  variant: Document,
  kept: Kept,
  files: [Frozen<Document>],
  choices: Choices,
) -> (Frozen<Document>, Kept) {
  claim documents.is_same_file(result.0, variant)
  claim documents.is_revision_of(result.1, kept) and result.1.working.contents == text

  working = Frozen.of(Document(kept.working.file_name, text))
  later = files.map(file => if file.file_name == working.file_name { working } else { file })
  known = Known.seams(sure_seams(later, choices))
  revised = Kept {
    working: Frozen.of(working.split_again(known)),
    originals: kept.originals.map(original => Frozen.of(original.split_again(known))),
  }

  (rereading.against(Frozen.of(variant.split_again(known)), revised), revised)
}

// If a chapter has no original, this finds a file that may be it, but couldn't be read.
pub fn unread_original(kept: Kept, files: [Frozen<Document>], unread: [Text]) -> Text? {
  if not kept.originals.is_empty() { return none }
  all_names = files.map(file => file.name) + unread.map(file_name => names.parse(file_name))
  unread.first_where(file_name => {
    name = names.parse(file_name)
    name.is_original
      and (name.title == kept.working.name.title
        or not all_names.any(other => other.title == name.title and not other.is_marked()))
  })
}

// Whether a file that couldn't be read is named like a variant.
pub fn may_be_variant(file_name: Str, files: [Frozen<Document>]) -> Bool {
  name = names.parse(file_name)
  name.is_marked() and (not name.is_original or copies_an_original(name, files))
}

// A stray is named like a variant, and has yet to be placed.
data Roles {
  working: List<Frozen<Document>> = [],
  originals: List<Frozen<Document>> = [],
  strays: List<Frozen<Document>> = [],
}

fn roles_of(
  files: [Frozen<Document>],
  unread: [Text],
  choices: Choices,
  edit unplaced: List<Unplaced>,
) -> Roles {
  proved require have_own_names(files)
  claim are_apart(result) and every stray in result.strays { may_move(stray, files, choices) }
  claim every file in files {
    if is_plainly_working(file, choices) { is_among(file, result.working) }
  }

  var roles = Roles {}
  for at, file in files {
    invariant every later in at..files.size {
      not has_name(roles.working, files[later].file_name)
        and not has_name(roles.originals, files[later].file_name)
        and not has_name(roles.strays, files[later].file_name)
    }

    if choices.working.has(file.file_name) {
      roles.working.push(file)
    } else if choices.originals.has(file.file_name) or is_original(file, files) {
      roles.originals.push(file)
    } else if not file.name.is_marked() {
      roles.working.push(file)
    } else if unread.first_where(name => file.name.derives_from(names.parse(name)))
        is some(source) {
      unplaced.push(Unplaced { file_name: file.file_name, doubt: :unread(source) })
    } else {
      roles.strays.push(file)
    }
  }

  roles
}

// A copy of the original is a variant like any other.
fn is_original(file: Frozen<Document>, files: [Frozen<Document>]) -> Bool {
  is_first_original(file, files) or (file.name.is_original and is_no_mere_copy(file, files))
}

fn is_first_original(file: Document, files: [Frozen<Document>]) -> Bool {
  claim result == is_original_by_name(file, files)

  file.name.is_original and not copies_an_original(file.name, files)
}

// The originals that this name says it's a copy of, as "one original (2)" does of "one original".
fn copied_originals(name: Name, files: [Frozen<Document>]) -> List<Frozen<Document>> {
  files.filter(other => other.name.is_original and name.derives_from(other.name))
}

fn copies_an_original(name: Name, files: [Frozen<Document>]) -> Bool {
  not copied_originals(name, files).is_empty()
}

// "Final Notice original" is named as a copy of "Notice original", but its text may show that it's
// an original in its own right. If there's a "Final Notice", only a nearly whole copy counts as
// one.
fn is_no_mere_copy(file: Frozen<Document>, files: [Frozen<Document>]) -> Bool {
  sources = copied_originals(file.name, files)
  if files.first_where(other => file.name.is_original_of(other.name)) is some(chapter) {
    text = if file.is_empty() { chapter } else { file }
    return not text.is_empty()
      and not sources.any(
        source => resembles(text, source) and 4 * length(text) > 3 * length(source)
      )
  }

  not sources.any(source => source.is_empty() or resembles(file, source))
    and files.any(other => not other.name.is_original and overlaps(file, other))
}

// With no plainly named chapter, the file that the others were copied from stands in for one.
fn stand_in_chapters(
  homeless: [Frozen<Document>],
  originals: [Frozen<Document>],
  titles: Set<Text>,
  named: [Name],
  edit unplaced: List<Unplaced>,
  choices: Choices,
) -> List<Chapter> {
  proved require have_own_names(homeless)
  claim respect_titles(result, titles)
  claim every chapter in result {
    is_among(chapter.kept.working, homeless)
      and (every original in chapter.kept.originals { is_among(original, originals) })
      and every variant in chapter.variants {
        is_among(variant, homeless)
          and every other in result { other.kept.working.file_name != variant.file_name }
      }
  }

  sources = names_of_sources(homeless, originals)
  var stand_ins =
    chapters_of(homeless.filter(file => sources.has(file.file_name)), originals, titles, named)
  copies = homeless.filter(file => not sources.has(file.file_name))
  for file in place(copies, originals, edit stand_ins, edit unplaced, choices) {
    unplaced.push(Unplaced { file_name: file.file_name, doubt: :no_chapter })
  }

  for chapter in stand_ins {
    if chapter.variants.is_empty() { unplaced.push(without_variants(chapter, stand_ins)) }
  }

  // A copy of the original that's all by itself isn't a chapter.
  stand_ins.retain(
    chapter => not chapter.variants.is_empty() or not chapter.kept.working.name.is_original
  )
  stand_ins
}

// The files that aren't copies of the others. One that only repeats the original gives way to any
// other of its title, and then doesn't count as the source of its own copies.
fn names_of_sources(homeless: [Frozen<Document>], originals: [Frozen<Document>]) -> Set<Text> {
  contested = Set.of(
    homeless
      .filter(file => not is_copy(file, homeless) and not repeats_original(file, originals))
      .map(file => file.name.title)
  )

  left = homeless.filter(
    file => not (contested.has(file.name.title) and repeats_original(file, originals))
  )
  Set.of(left.filter(file => not is_copy(file, left)).map(file => file.file_name))
}

// Whether it's named as a copy of an original, and has no paragraph beyond the original's.
fn repeats_original(file: Frozen<Document>, originals: [Frozen<Document>]) -> Bool {
  sources = originals.filter(original => file.name.derives_from(original.name))
  if sources.is_empty() { return false }
  kept = Kept { working: sources[0], originals: sources[1..] }
  rereading.against(file, kept).adds_nothing_to(kept)
}

fn is_copy(file: Document, files: [Frozen<Document>]) -> Bool {
  files.any(other => file.name.derives_from(other.name))
}

// An original goes with the chapter of its own title. If there's none, as for a whole book in one
// file, it goes with each chapter that it shares paragraphs with. `named` has the names of all the
// files that may be chapters.
fn chapters_of(
  working: [Frozen<Document>],
  originals: [Frozen<Document>],
  titles: Set<Text>,
  named: [Name],
) -> List<Chapter> {
  claim result.size == working.size and respect_titles(result, titles)
  claim every at, chapter in result {
    identical(chapter.kept.working, working[at])
      and chapter.variants.size == 0
      and every original in chapter.kept.originals { is_among(original, originals) }
  }

  working.map(file => {
    own = originals.filter(original => if titles.has(original.name.title) {
      original.name.title == file.name.title
        and not is_for_another(original, file, originals, named)
    } else {
      overlaps(file, original)
    })

    Chapter { kept: Kept { working: file, originals: own } }
  })
}

// Whether this original of the chapter's title shares nothing with it, and is named for another
// file or was told from another original by its text.
fn is_for_another(
  original: Frozen<Document>,
  working: Frozen<Document>,
  originals: [Frozen<Document>],
  named: [Name],
) -> Bool {
  if original.name.is_original_of(working.name) { return false }
  is_spoken_for = named.any(name => original.name.is_original_of(name))
    or copies_an_original(original.name, originals)
  if not is_spoken_for { return false }
  if working.is_empty() {
    return originals.any(other => other.name.is_original_of(working.name))
  }

  not resembles(working, original)
}

// Adds each of these originals to the chapters of other titles that it overlaps.
fn share(originals: [Frozen<Document>], edit chapters: List<Chapter>) {
  claim chapters.size == old chapters.size
  claim every at, chapter in chapters {
    identical(chapter.kept.working, (old chapters)[at].kept.working)
      and identical(chapter.variants, (old chapters)[at].variants)
      and every original in chapter.kept.originals {
        is_among(original, (old chapters)[at].kept.originals) or is_among(original, originals)
      }
  }

  for edit chapter in chapters {
    working = chapter.kept.working
    chapter.kept.originals.append(
      originals.filter(file => file.name.title != working.name.title and overlaps(working, file))
    )
  }
}

// Adds each stray to the one chapter that it fits, and returns those that fit none.
fn place(
  strays: [Frozen<Document>],
  originals: [Frozen<Document>],
  edit chapters: List<Chapter>,
  edit unplaced: List<Unplaced>,
  choices: Choices,
) -> List<Frozen<Document>> {
  proved require have_own_names(strays) and every chapter in chapters { chapter.variants.size == 0 }
  claim chapters.size == old chapters.size
  claim every at, chapter in chapters { identical(chapter.kept, (old chapters)[at].kept) }
  claim are_parted(strays, chapters, result)

  var homeless = List<Frozen<Document>>()
  for at, stray in strays {
    invariant are_parted(strays[..at], chapters, homeless)

    homes: List<Int> = if is_emptied_chapter(stray, originals, chapters) {
      []
    } else {
      homes_of(stray, strays, chapters, choices)
    }

    match homes {
      [] => homeless.push(stray)
      [home] => chapters[home].variants.push(stray)
      else => {
        working = homes.map(home => chapters[home].kept.working.file_name)
        unplaced.push(Unplaced { file_name: stray.file_name, doubt: :several(working) })
      }
    }
  }

  homeless
}

// Whether an empty file has an original to itself, so that it's no copy of any of these chapters.
fn is_emptied_chapter(stray: Document, originals: [Frozen<Document>], chapters: [Chapter]) -> Bool {
  stray.is_empty() and originals.any(original => {
    original.name.is_original_of(stray.name)
      and not chapters.any(
        chapter => chapter.kept.originals.any(used => used.file_name == original.file_name)
      )
  })
}

fn homes_of(
  stray: Frozen<Document>,
  strays: [Frozen<Document>],
  chapters: [Chapter],
  choices: Choices,
) -> List<Int> {
  positions = List.filled_by(chapters.size, at => at)
  chosen = positions.filter(at => choices.working.has(chapters[at].kept.working.file_name))
  var homes = positions.filter(at => fits_by_name(stray, chapters[at].kept))
  if homes.all(at => chapters[at].kept.working.is_empty()) {
    // An empty chapter keeps the copies of its title, unless the editor names another to go by.
    is_held = not homes.is_empty() or awaits_empty_stand_in(stray.name.title, strays, chapters)
    for at in if is_held { chosen } else { positions } {
      if fits(stray, chapters[at].kept, file => is_mostly(stray, file)) { homes.push_unique(at) }
    }
  }

  preferred = homes.filter(at => chosen.has(at))
  if preferred.is_empty() { homes } else { preferred }
}

// Whether no chapter has this title yet, and an empty file may stand in for one: for its own
// copies, or for those of the original.
fn awaits_empty_stand_in(title: Str, strays: [Frozen<Document>], chapters: [Chapter]) -> Bool {
  if chapters.any(chapter => chapter.kept.working.name.title == title) { return false }
  titled = strays.filter(file => file.name.title == title)
  titled.any(
    file => file.is_empty() and titled.any(other => {
      other.name.derives_from(file.name) or (other.name.is_original and not file.name.is_original)
    })
  )
}

fn without_variants(chapter: Chapter, stand_ins: [Chapter]) -> Unplaced {
  file = chapter.kept.working
  rivals = stand_ins
    .filter(other => fits_by_name(file, other.kept))
    .map(other => other.kept.working.file_name)
  doubt: Doubt = if rivals.size > 1 { :several(rivals) } else { :no_chapter }
  Unplaced { file_name: file.file_name, doubt }
}

// The title isn't enough, since "chapter (2).txt" may be the second chapter. But an empty file
// has nothing else to go by.
fn fits_by_name(stray: Frozen<Document>, kept: Kept) -> Bool {
  stray.name.title == kept.working.name.title
    and (stray.is_empty()
      or kept.working.is_empty()
      or overlaps_kept(stray, kept)
      or overlaps_kept(rereading.against(stray, kept), kept))
}

fn overlaps_kept(stray: Document, kept: Kept) -> Bool {
  fits(stray, kept, file => overlaps(stray, file))
}

// Whether the stray `is_like` the working chapter, or an original that ties it to this chapter.
fn fits(stray: Document, kept: Kept, is_like: fn(Document) -> Bool) -> Bool {
  is_like(kept.working)
    or kept.originals.any(original => is_like(original) and ties(original, stray, kept))
}

// An original may hold other chapters too. So a stray that's unlike the working chapter needs one
// of that chapter's own, and either a name that says it's a copy or a chapter that's wholly
// rewritten.
fn ties(original: Document, stray: Document, kept: Kept) -> Bool {
  if overlaps(kept.working, stray) { return true }
  original.name.title == kept.working.name.title
    and (stray.name.derives_from(original.name)
      or not stray.name.may_be_own_title()
      or not kept.originals.any(file => overlaps(kept.working, file)))
}

// Whether the two overlap, however `file` is wrapped.
fn resembles(file: Frozen<Document>, other: Frozen<Document>) -> Bool {
  overlaps(file, other)
    or overlaps(rereading.against(file, Kept { working: other, originals: [] }), other)
}

// Whether shared paragraphs make up a quarter of the shorter file.
fn overlaps(one: Document, other: Document) -> Bool {
  shared = shared_length(one, other)
  shared > 0 and 4 * shared >= min(length(one), length(other))
}

// Whether shared paragraphs make up most of both files. So a chapter isn't a variant of its book.
fn is_mostly(one: Document, other: Document) -> Bool {
  longer = max(length(one), length(other))
  2 * min(length(one), length(other)) > longer and 2 * shared_length(one, other) > longer
}

// How much of `one` is in paragraphs that `other` has too, with or without edits.
fn shared_length(one: Document, other: Document) -> Int {
  var shared = 0
  for at, paragraph in one.paragraphs {
    if other.has(paragraph) or one.counterpart(at, other, near: at) is not none {
      shared += paragraph.letters.size
    }
  }

  shared
}

fn length(file: Document) -> Int { file.paragraphs.sum(paragraph => paragraph.letters.size) }
