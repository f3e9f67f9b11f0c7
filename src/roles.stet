// Tells the working chapters and the originals from the files that may be variants.
import ./documents { Document, Kept, has_name, have_own_names, is_among }
import ./names { Name }
import ./overlapping { length, overlaps, resembles }
import ./plans { Choices, Unplaced }
import ./rereading

// A stray is named like a variant, and has yet to be placed.
pub data Roles {
  working: List<Frozen<Document>> = [],
  originals: List<Frozen<Document>> = [],
  strays: List<Frozen<Document>> = [],
}

// Its name says that it's an original, and not that it's a copy of another.
spec fn is_original_by_name(file: Document, files: [Frozen<Document>]) -> Bool {
  file.name.is_original and every other in files {
    not (other.name.is_original and file.name.derives_from(other.name))
  }
}

// Only a file whose name has a mark can be a variant, and never an original or one that the editor
// has named.
pub spec fn may_move(file: Document, files: [Frozen<Document>], choices: Choices) -> Bool {
  file.name.marks.size > 0
    and not choices.working.has(file.file_name)
    and not choices.originals.has(file.file_name)
    and not is_original_by_name(file, files)
}

pub spec fn is_plainly_working(file: Document, choices: Choices) -> Bool {
  choices.working.has(file.file_name)
    or (file.name.marks.size == 0
      and not file.name.is_original
      and not choices.originals.has(file.file_name))
}

pub spec fn are_apart(roles: Roles) -> Bool {
  have_own_names(roles.strays) and every stray in roles.strays {
    not has_name(roles.working, stray.file_name) and not has_name(roles.originals, stray.file_name)
  }
}

pub fn assign(
  files: [Frozen<Document>],
  unread: [Text],
  choices: Choices,
  edit unplaced: List<Unplaced>,
) -> Roles {
  proved require have_own_names(files)
  claim are_apart(result) and every stray in result.strays { may_move(stray, files, choices) }
  claim every file in files {
    if is_plainly_working(file, choices) { is_among(file, result.working) }
  }

  var roles = Roles {}
  for at, file in files {
    invariant every later in at..files.size {
      not has_name(roles.working, files[later].file_name)
        and not has_name(roles.originals, files[later].file_name)
        and not has_name(roles.strays, files[later].file_name)
    }

    if choices.working.has(file.file_name) {
      roles.working.push(file)
    } else if choices.originals.has(file.file_name) or is_original(file, files) {
      roles.originals.push(file)
    } else if not file.name.is_marked() {
      roles.working.push(file)
    } else if unread.first_where(name => file.name.derives_from(names.parse(name)))
        is some(source) {
      unplaced.push(Unplaced { file_name: file.file_name, doubt: :unread(source) })
    } else {
      roles.strays.push(file)
    }
  }

  roles
}

// A stand-in isn't, since that's only chosen later.
pub fn is_sure_to_stay(
  file: Frozen<Document>,
  files: [Frozen<Document>],
  choices: Choices,
) -> Bool {
  not file.name.is_marked() or choices.has(file.file_name) or is_original(file, files)
}

// Whether a file that couldn't be read is named like a variant.
pub fn may_be_variant(file_name: Str, files: [Frozen<Document>]) -> Bool {
  name = names.parse(file_name)
  name.is_marked() and (not name.is_original or copies_an_original(name, files))
}

// A copy of the original is a variant like any other.
fn is_original(file: Frozen<Document>, files: [Frozen<Document>]) -> Bool {
  is_first_original(file, files) or (file.name.is_original and is_no_mere_copy(file, files))
}

fn is_first_original(file: Document, files: [Frozen<Document>]) -> Bool {
  claim result == is_original_by_name(file, files)

  file.name.is_original and not copies_an_original(file.name, files)
}

// "Final Notice original" is named as a copy of "Notice original", but its text may show that it's
// an original in its own right. If there's a "Final Notice", only a nearly whole copy counts as
// one.
fn is_no_mere_copy(file: Frozen<Document>, files: [Frozen<Document>]) -> Bool {
  sources = copied_originals(file.name, files)
  if files.first_where(other => file.name.is_original_of(other.name)) is some(chapter) {
    text = if file.is_empty() { chapter } else { file }
    return not text.is_empty()
      and not sources.any(
        source => resembles(text, source) and 4 * length(text) > 3 * length(source)
      )
  }

  not sources.any(source => source.is_empty() or resembles(file, source))
    and files.any(other => not other.name.is_original and overlaps(file, other))
}

// The originals that this name says it's a copy of, as "one original (2)" does of "one original".
fn copied_originals(name: Name, files: [Frozen<Document>]) -> List<Frozen<Document>> {
  files.filter(other => other.name.is_original and name.derives_from(other.name))
}

pub fn copies_an_original(name: Name, files: [Frozen<Document>]) -> Bool {
  not copied_originals(name, files).is_empty()
}

// Whether it's named as a copy of one of these, and has no paragraph beyond that one's. Unlike
// those above, it counts an original that the editor chose, whatever its name.
pub fn repeats_original(file: Frozen<Document>, originals: [Frozen<Document>]) -> Bool {
  sources = originals.filter(original => file.name.derives_from(original.name))
  if sources.is_empty() { return false }
  kept = Kept { working: sources[0], originals: sources[1..] }
  rereading.against(file, kept).adds_nothing_to(kept)
}
