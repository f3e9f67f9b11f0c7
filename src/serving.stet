// Decides which originals serve which chapter. An original goes with the chapter of its own title.
// If there's none, as for a whole book in one file, it goes with each chapter that it overlaps.
//
// That takes two rounds, since originals help to place the strays, and a stray that's left over may
// stand in for a chapter. So `Pool.chapters_of` counts every stray's title as a chapter's, and
// `lend` then hands out the originals whose titles turned out to be free.
import ./documents { Document, Kept, is_among }
import ./names { Name }
import ./overlapping { overlaps, resembles }
import ./plans { Chapter }
import ./roles

// `contenders` has the names of the files that may be chapters, and `titles` has their titles.
pub data Pool { originals: List<Frozen<Document>>, contenders: List<Name>, titles: Set<Text> }

pub fn Pool.new(originals: [Frozen<Document>], contenders: [Frozen<Document>]) -> Pool {
  Pool {
    originals,
    contenders: contenders.map(file => file.name),
    titles: Set.of(contenders.map(file => file.name.title)),
  }
}

// No chapter has an original of another title that's one of these.
pub spec fn respect_titles(chapters: [Chapter], titles: Set<Text>) -> Bool {
  every chapter in chapters {
    every original in chapter.kept.originals {
      original.name.title == chapter.kept.working.name.title or not titles.has(original.name.title)
    }
  }
}

pub spec fn is_unclaimed(original: Document, chapters: [Chapter]) -> Bool {
  every chapter in chapters {
    chapter.kept.working.name.title != original.name.title
      or chapter.kept.working.name.derives_from(original.name)
  }
}

// The first round, which makes a chapter of each of these files.
pub fn Pool.chapters_of(self, working: [Frozen<Document>]) -> List<Chapter> {
  claim result.size == working.size and respect_titles(result, @titles)
  claim every at, chapter in result {
    identical(chapter.kept.working, working[at])
      and chapter.variants.size == 0
      and every original in chapter.kept.originals { is_among(original, @originals) }
  }

  working.map(file => {
    originals = @originals.filter(original => if @titles.has(original.name.title) {
      original.name.title == file.name.title and @serves_namesake(original, file)
    } else {
      serves_other_title(original, file)
    })

    Chapter { kept: Kept { working: file, originals } }
  })
}

// Two chapters may have one title, as "Notice" and "Final Notice" do. If the original may be the
// other's, its text decides.
fn Pool.serves_namesake(self, original: Frozen<Document>, working: Frozen<Document>) -> Bool {
  if original.name.is_original_of(working.name) { return true }
  may_be_anothers = @contenders.any(name => original.name.is_original_of(name))
    or roles.copies_an_original(original.name, @originals)
  if not may_be_anothers { return true }

  // An empty chapter has no text to go by, so it gets this one unless another is named for it.
  if working.is_empty() {
    return not @originals.any(other => other.name.is_original_of(working.name))
  }

  resembles(working, original)
}

fn serves_other_title(original: Document, working: Document) -> Bool {
  original.name.title != working.name.title and overlaps(working, original)
}

// The originals that the first round kept to their titles, though no chapter reserves them.
// `working` has the chapters' files that aren't stand-ins.
pub fn Pool.freed(
  self,
  working: [Frozen<Document>],
  chapters: [Chapter],
) -> List<Frozen<Document>> {
  claim every original in result {
    is_among(original, @originals)
      and is_unclaimed(original, chapters)
      and every file in working { file.name.title != original.name.title }
  }

  @originals.filter(original => {
    @titles.has(original.name.title)
      and working.all(file => file.name.title != original.name.title)
      and not chapters.any(chapter => reserves(chapter.kept.working, original))
  })
}

// Whether a chapter keeps this original from other titles. A stand-in that's named as a copy of it
// only does if it's the editor's work on it, as "manuscript final" may be.
fn reserves(working: Frozen<Document>, original: Frozen<Document>) -> Bool {
  if working.name.title != original.name.title { return false }
  if not working.name.derives_from(original.name) { return true }
  working.name.is_final()
    and not original.name.is_final()
    and not working.name.is_original
    and not roles.repeats_original(working, [original])
}

// The second round, which adds to each chapter's originals.
pub fn lend(freed: [Frozen<Document>], edit chapters: List<Chapter>) {
  claim chapters.size == old chapters.size
  claim every at, chapter in chapters {
    identical(chapter.kept.working, (old chapters)[at].kept.working)
      and identical(chapter.variants, (old chapters)[at].variants)
      and every original in chapter.kept.originals {
        is_among(original, (old chapters)[at].kept.originals) or is_among(original, freed)
      }
  }

  for edit chapter in chapters {
    working = chapter.kept.working
    chapter.kept.originals.append(freed.filter(original => serves_other_title(original, working)))
  }
}

// If a chapter has no original, this finds a file that may be it, but couldn't be read.
pub fn unread_original(kept: Kept, files: [Frozen<Document>], unread: [Text]) -> Text? {
  if not kept.originals.is_empty() { return none }
  all_names = files.map(file => file.name) + unread.map(file_name => names.parse(file_name))
  unread.first_where(file_name => {
    name = names.parse(file_name)
    name.is_original
      and (name.title == kept.working.name.title
        or not all_names.any(other => other.title == name.title and not other.is_marked()))
  })
}
