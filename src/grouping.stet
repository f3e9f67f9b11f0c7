// Sorts a folder's files into chapters, each with its working file, its originals and its variants.
part proofs/grouping

import ./documents { Document, Kept, has_name, have_own_names, is_among }
import ./overlapping { is_mostly, overlaps, resembles }
import ./plans { Chapter, Choices, Doubt, Plan, Unplaced }
import ./rereading
import ./roles { Roles, is_plainly_working, may_move, repeats_original }
import ./serving { Pool, is_unclaimed, respect_titles }

// No chapter relies on the file of this name, as its working file or as an original.
pub spec fn is_spare(file_name: Str, chapters: [Chapter]) -> Bool {
  every chapter in chapters {
    chapter.kept.working.file_name != file_name
      and every original in chapter.kept.originals { original.file_name != file_name }
  }
}

// An original serves another title's chapter only if no chapter has its own title. That's one that
// the plan lists and that isn't named as its copy, or a plainly named one.
spec fn keeps_to_its_title(
  original: Document,
  working: Document,
  files: [Frozen<Document>],
  choices: Choices,
  chapters: [Chapter],
) -> Bool {
  original.name.title == working.name.title
    or (is_unclaimed(original, chapters) and every file in files {
      if is_plainly_working(file, choices) { file.name.title != original.name.title }
    })
}

// It uses no port, so it can't look up a timestamp.
pub fn group(files: [Frozen<Document>], unread: [Text], choices: Choices) -> Plan uses nothing {
  proved require have_own_names(files)
  claim every chapter in result.chapters {
    every variant in chapter.variants {
      may_move(variant, files, choices) and is_spare(variant.file_name, result.chapters)
    }
  }

  claim every chapter in result.chapters {
    every original in chapter.kept.originals {
      keeps_to_its_title(original, chapter.kept.working, files, choices, result.chapters)
    }
  }

  var unplaced = List<Unplaced>()
  Roles { working, originals, strays } = take roles.assign(files, unread, choices, edit unplaced)

  // Any stray may yet stand in for a chapter.
  pool = Pool(originals, contenders: working + strays)
  var chapters = pool.chapters_of(working)
  homeless = place(strays, originals, edit chapters, edit unplaced, choices)
  prove every chapter in chapters { is_among(chapter.kept.working, working) }
  stand_ins = stand_in_chapters(homeless, pool, edit unplaced, choices)
  prove are_from(chapters, strays, originals)
  prove are_from(stand_ins, strays, originals)
  prove are_apart_from(chapters, chapters)
  prove are_apart_from(chapters, stand_ins)
  prove are_apart_from(stand_ins, chapters)
  chapters.append(stand_ins)

  // An original whose title turned out to be no chapter's can now serve those that it overlaps.
  prove every file in working { pool.titles.has(file.name.title) }
  prove every file in strays { pool.titles.has(file.name.title) }
  prove every chapter in chapters { pool.titles.has(chapter.kept.working.name.title) }
  prove respect_titles(chapters, pool.titles)
  freed = pool.freed(working, chapters)
  chapters.retain(chapter => not chapter.variants.is_empty())
  prove are_from(chapters, strays, originals)
  prove respect_titles(chapters, pool.titles)
  prove every file in freed { is_unclaimed(file, chapters) }
  serving.lend(freed, edit chapters)
  prove every file in freed { is_unclaimed(file, chapters) }
  prove are_from(chapters, strays, originals)
  prove are_apart_from(chapters, chapters)

  unplaced.sort_by(file => file.file_name[..])
  Plan { chapters, unplaced }
}

// With no plainly named chapter, the file that the others were copied from stands in for one.
fn stand_in_chapters(
  homeless: [Frozen<Document>],
  pool: Pool,
  edit unplaced: List<Unplaced>,
  choices: Choices,
) -> List<Chapter> {
  proved require have_own_names(homeless)
  claim respect_titles(result, pool.titles)
  claim every chapter in result {
    is_among(chapter.kept.working, homeless)
      and (every original in chapter.kept.originals { is_among(original, pool.originals) })
      and every variant in chapter.variants {
        is_among(variant, homeless)
          and every other in result { other.kept.working.file_name != variant.file_name }
      }
  }

  sources = names_of_sources(homeless, pool.originals)
  var stand_ins = pool.chapters_of(homeless.filter(file => sources.has(file.file_name)))
  copies = homeless.filter(file => not sources.has(file.file_name))
  for file in place(copies, pool.originals, edit stand_ins, edit unplaced, choices) {
    unplaced.push(Unplaced { file_name: file.file_name, doubt: :no_chapter })
  }

  for chapter in stand_ins {
    if chapter.variants.is_empty() { unplaced.push(without_variants(chapter, stand_ins)) }
  }

  // A copy of the original that's all by itself isn't a chapter.
  stand_ins.retain(
    chapter => not chapter.variants.is_empty() or not chapter.kept.working.name.is_original
  )
  stand_ins
}

// The files that aren't copies of the others. One that only repeats the original gives way to any
// other of its title, and then doesn't count as the source of its own copies.
fn names_of_sources(homeless: [Frozen<Document>], originals: [Frozen<Document>]) -> Set<Text> {
  contested = Set.of(
    homeless
      .filter(file => not is_copy(file, homeless) and not repeats_original(file, originals))
      .map(file => file.name.title)
  )

  left = homeless.filter(
    file => not (contested.has(file.name.title) and repeats_original(file, originals))
  )
  Set.of(left.filter(file => not is_copy(file, left)).map(file => file.file_name))
}

fn is_copy(file: Document, files: [Frozen<Document>]) -> Bool {
  files.any(other => file.name.derives_from(other.name))
}

// Adds each stray to the one chapter that it fits, and returns those that fit none.
fn place(
  strays: [Frozen<Document>],
  originals: [Frozen<Document>],
  edit chapters: List<Chapter>,
  edit unplaced: List<Unplaced>,
  choices: Choices,
) -> List<Frozen<Document>> {
  proved require have_own_names(strays) and every chapter in chapters { chapter.variants.size == 0 }
  claim chapters.size == old chapters.size
  claim every at, chapter in chapters { identical(chapter.kept, (old chapters)[at].kept) }
  claim are_parted(strays, chapters, result)

  var homeless = List<Frozen<Document>>()
  for at, stray in strays {
    invariant are_parted(strays[..at], chapters, homeless)

    homes: List<Int> = if is_emptied_chapter(stray, originals, chapters) {
      []
    } else {
      homes_of(stray, strays, chapters, choices)
    }

    match homes {
      [] => homeless.push(stray)
      [home] => chapters[home].variants.push(stray)
      else => {
        working = homes.map(home => chapters[home].kept.working.file_name)
        unplaced.push(Unplaced { file_name: stray.file_name, doubt: :several(working) })
      }
    }
  }

  homeless
}

// Whether an empty file has an original to itself, so that it's no copy of any of these chapters.
fn is_emptied_chapter(stray: Document, originals: [Frozen<Document>], chapters: [Chapter]) -> Bool {
  stray.is_empty() and originals.any(original => {
    original.name.is_original_of(stray.name)
      and not chapters.any(
        chapter => chapter.kept.originals.any(used => used.file_name == original.file_name)
      )
  })
}

fn homes_of(
  stray: Frozen<Document>,
  strays: [Frozen<Document>],
  chapters: [Chapter],
  choices: Choices,
) -> List<Int> {
  positions = List.filled_by(chapters.size, at => at)
  chosen = positions.filter(at => choices.working.has(chapters[at].kept.working.file_name))
  var homes = positions.filter(at => fits_by_name(stray, chapters[at].kept))
  if homes.all(at => chapters[at].kept.working.is_empty()) {
    // An empty chapter keeps the copies of its title, unless the editor names another to go by.
    is_held = not homes.is_empty() or awaits_empty_stand_in(stray.name.title, strays, chapters)
    for at in if is_held { chosen } else { positions } {
      if fits(stray, chapters[at].kept, file => is_mostly(stray, file)) { homes.push_unique(at) }
    }
  }

  preferred = homes.filter(at => chosen.has(at))
  if preferred.is_empty() { homes } else { preferred }
}

// Whether no chapter has this title yet, and an empty file may stand in for one: for its own
// copies, or for those of the original.
fn awaits_empty_stand_in(title: Str, strays: [Frozen<Document>], chapters: [Chapter]) -> Bool {
  if chapters.any(chapter => chapter.kept.working.name.title == title) { return false }
  titled = strays.filter(file => file.name.title == title)
  titled.any(
    file => file.is_empty() and titled.any(other => {
      other.name.derives_from(file.name) or (other.name.is_original and not file.name.is_original)
    })
  )
}

fn without_variants(chapter: Chapter, stand_ins: [Chapter]) -> Unplaced {
  file = chapter.kept.working
  rivals = stand_ins
    .filter(other => fits_by_name(file, other.kept))
    .map(other => other.kept.working.file_name)
  doubt: Doubt = if rivals.size > 1 { :several(rivals) } else { :no_chapter }
  Unplaced { file_name: file.file_name, doubt }
}

// The title isn't enough, since "chapter (2).txt" may be the second chapter. But an empty file
// has nothing else to go by.
fn fits_by_name(stray: Frozen<Document>, kept: Kept) -> Bool {
  stray.name.title == kept.working.name.title
    and (stray.is_empty()
      or kept.working.is_empty()
      or overlaps_kept(stray, kept)
      or overlaps_kept(rereading.against(stray, kept), kept))
}

fn overlaps_kept(stray: Document, kept: Kept) -> Bool {
  fits(stray, kept, file => overlaps(stray, file))
}

// Whether the stray `is_like` the working chapter, or an original that ties it to this chapter.
fn fits(stray: Document, kept: Kept, is_like: fn(Document) -> Bool) -> Bool {
  is_like(kept.working)
    or kept.originals.any(original => is_like(original) and ties(original, stray, kept))
}

// An original may hold other chapters too. So a stray that's unlike the working chapter needs one
// of that chapter's own, and either a name that says it's a copy or a chapter that's wholly
// rewritten.
fn ties(original: Document, stray: Document, kept: Kept) -> Bool {
  if overlaps(kept.working, stray) { return true }
  original.name.title == kept.working.name.title
    and (stray.name.derives_from(original.name)
      or not stray.name.may_be_own_title()
      or not kept.originals.any(file => overlaps(kept.working, file)))
}
