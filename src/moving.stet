// Moves variants out of the chapter folder. This is the only module that changes the disk.
part replacing

import big
import file_details
import io
import system
import time
import ./documents { Document, Kept }
import ./names
import ./note
import ./privacy

const holding_folder = "swept"
const review_folder = "review"

// Why a variant wasn't moved, or was moved when it shouldn't have been. The last four only stop a
// take.
pub type Obstacle =
  | being_written(file_name: Text)  // the variant, or a kept file
  | changed(file_name: Text)        // the same
  | in_editor(marker: Text)
  | linked
  | failed(io.Error)
  | unconfirmed(to: Text, io.Error)  // the disk failed during the move, so it may have been made
  | stranded(to: Text)               // a file changed during the move, which couldn't be undone
  | chapter_in_editor(file_name: Text, marker: Text)
  | not_replaced(io.Error)
  | cannot_swap
  | maybe_replaced(other: Text)  // another version of the working chapter may be at this path

// `linked` has the names that symbolic links in the folder point to.
pub type Mover { folder: read io.Folder, today: time.Date, linked: Set<Text> }

// A folder that holds a note on some variants. It comes first, so that no crash can leave a variant
// there without its note.
pub type Review { pub readonly path: Text, file_names: List<Text> }

// What's been set aside may be thrown away, so it can't serve as a kept file.
pub fn is_set_aside(path: Str) -> Bool {
  path.cut('/') is (top, some(_)) and (top == holding_folder or top == review_folder)
}

pub fn is_gathered(path: Str) -> Bool { path.starts_with("{review_folder}/") }

pub fn Mover.new(folder: io.Folder, today: time.Date) -> Mover {
  var linked = Set<Text>()
  for entry in folder.list() {
    if entry.stat.kind is not :link { continue }
    target = file_details.link_target_in(folder, entry.name)
    linked.add(system.decode_file_name(target.cut_last('/').1 else target))
  }

  Mover { folder, today, linked }
}

// Fails unless the variant can be moved now, on the strength of what was read earlier.
pub fn Mover.check(self, variant: Document, kept: Kept) {
  @check_at(variant.file_name, variant, kept)
}

// The file at `path` was found not to be open for writing, and to hold the bytes that were
// compared.
spec fn was_intact(path: Str, file: Document) -> Bool {
  (any io.Folder.is_open_for_writing(_, asked) returned is_open {
    asked == path and is_open != true
  })
    and any io.Folder.read(_, asked, _) returned contents {
      asked == path and contents == file.contents.bytes
    }
}

spec fn were_all_intact(path: Str, variant: Document, kept: Kept) -> Bool {
  was_intact(path, variant)
    and was_intact(kept.working.file_name, kept.working)
    and every original in kept.originals { was_intact(original.file_name, original) }
}

// `path` is where the variant is now.
fn Mover.check_at(self, path: Str, variant: Document, kept: Kept) {
  claim if succeeds { were_all_intact(path, variant, kept) }

  if @linked.has(names.without_folder(variant.file_name)) { fail Obstacle.linked }
  if @editor_marker(variant.file_name) is some(marker) { fail Obstacle.in_editor(marker) }

  @check_holds(path, variant)
  @check_holds(kept.working.file_name, kept.working)
  for original in kept.originals { @check_holds(original.file_name, original) }
}

fn Mover.editor_marker(self, path: Str) -> Text? {
  beside = @folder.list_names(folders_above(path).last() else "") catch e {
    fail Obstacle.failed(e)
  }

  beside.first_where(name => is_editor_marker(name, names.without_folder(path)))
}

// Editors seldom keep a file open. Vim, Emacs, LibreOffice and Kate leave these beside it instead.
// Vim counts down from .swp when that name is taken.
fn is_editor_marker(name: Str, file_name: Str) -> Bool {
  name.starts_with(".")
    and ([".#{file_name}", ".~lock.{file_name}#", ".{file_name}.kate-swp"].has(name)
      or name.strip_prefix(".{file_name}.sw")?.bytes is some(['a'..='p']))
}

// Compares the bytes, since a sync service may change a file and put its timestamp back.
fn Mover.check_holds(self, path: Str, file: Document) {
  claim if succeeds { was_intact(path, file) }

  (is_open, contents) = (@folder.is_open_for_writing(path), @folder.read(path)) catch e {
    fail if e.reason is :missing | :changed {
      Obstacle.changed(file.file_name)
    } else {
      Obstacle.failed(e)
    }
  }

  if is_open == true { fail Obstacle.being_written(file.file_name) }
  if contents != file.contents.bytes { fail Obstacle.changed(file.file_name) }
}

// Moves a variant that adds nothing to today's holding folder, and returns that folder.
pub fn Mover.sweep(self, variant: Document, kept: Kept) -> Text {
  proved require documents.is_all_kept(variant, kept)

  // Otherwise a power cut could keep the move, and lose the wording that it relied on.
  claim before io.Folder.rename_new(_, _, _, _, _) {
    was_synced(kept.working) and every original in kept.originals { was_synced(original) }
  }

  to = {
    @sync(kept.working)
    for at, original in kept.originals {
      invariant every done in kept.originals[..at] { was_synced(done) }

      @sync(original)
    }

    own_name: Text = names.without_folder(variant.file_name)
    @make_room([own_name], batch => "{holding_folder}/{@today}{batch}")
  } catch e {
    fail Obstacle.failed(e)
  }

  @move(variant, kept, to)
  to
}

spec fn was_synced(file: Document) -> Bool { io.Folder.sync(path: file.file_name) returned _ }

// A file that was just saved is only safe once its name is too, and those of the folders above it.
fn Mover.sync(self, file: Document) {
  claim if succeeds { was_synced(file) }

  @folder.sync(file.file_name)
  for path in folders_above(file.file_name) { @folder.sync(path) }
  @folder.sync()
}

// For "a/b/c.txt", these are "a" and "a/b".
fn folders_above(path: Str) -> List<Str> {
  var folders = List<Str>()
  for at, byte in path.bytes {
    if byte == '/' { folders.push(path[..at]) }
  }

  folders
}

// A note was saved in this folder, which shows each paragraph of the variant's own.
pub spec fn was_noted(variant: Document, kept: Kept, folder: Str) -> Bool {
  any io.Folder.save_new(_, path, text, _, _) returned _ {
    path == "{folder}/{note.file_name}" and note.shows_own_paragraphs(text, variant, kept)
  }
}

pub fn Mover.start_review(self, variants: [Frozen<Document>], kept: Kept) -> Review {
  claim if succeeds {
    every variant in variants { was_noted(variant, kept, result.path) }
  }

  @save_note(variants, kept) catch e { fail Obstacle.failed(e) }
}

fn Mover.save_note(self, variants: [Frozen<Document>], kept: Kept) -> Review {
  // The note gets the mode that's proved to keep its quotes private.
  claim before io.Folder.save_new(_, _, _, mode, _) {
    any privacy.mode_behind(_, _) returned chosen { mode == Int(chosen) }
  }

  file_names = variants.map(variant => variant.file_name)
  chapter = names.stem(kept.working.file_name)
  path =
    @make_room(file_names + [note.file_name], batch => "{review_folder}/{@today}{batch}/{chapter}")
  mode = @note_mode(path, kept.all() + variants)
  @folder.save_new("{path}/{note.file_name}", note.write(kept, variants), mode: mode)
  Review { path, file_names }
}

pub fn Mover.gather(self, variant: Document, kept: Kept, review: Review) {
  require review.file_names.has(variant.file_name)

  @move(variant, kept, review.path)
}

// The note quotes these files, so it's no more open to others than any of them, or than the folders
// that they're in. `path` is the note's folder.
fn Mover.note_mode(self, path: Str, quoted: [Frozen<Document>]) -> Int {
  home = @folder.subfolder(path)
  var barriers: List<privacy.Access> = [privacy.access_to(home)]
  for file in quoted {
    barriers.push(privacy.access_to(@folder.open(file.file_name)))
    for above in folders_above(file.file_name) {
      barriers.push(privacy.access_to(@folder.subfolder(above)))
    }
  }

  privacy.mode_behind(barriers, privacy.group_of_new_file(home))
}

// Makes the first of today's folders in which none of these names is taken. Files keep their names,
// so a second one of the same name goes to 2027-01-07-2.
fn Mover.make_room(self, file_names: [Text], path_of: fn(Str) -> Text) -> Text {
  var path = path_of(""), batch = 1
  while file_names.any(name => @folder.exists("{path}/{name}")) {
    batch += 1
    path = path_of("-{batch}")
  }

  @folder.make_folders(path)
  path
}

// Other programs ignore our lock, and can save a file between any check and the rename. So this
// checks again afterward, when nothing can be saved to the variant by its name, and undoes the
// move.
fn Mover.move(self, variant: Document, kept: Kept, to: Str) {
  require variant.file_name != "{to}/{names.without_folder(variant.file_name)}"

  // Only the variant is renamed: directly into `to`, once the files have been checked, or else back
  // again.
  claim before io.Folder.rename_new(_, from, onto, _, _) {
    if from == variant.file_name {
      onto == "{to}/{names.without_folder(from)}" and were_all_intact(from, variant, kept)
    } else {
      from == "{to}/{names.without_folder(onto)}" and onto == variant.file_name
    }
  }

  // Unless they pass again afterward, it tries to undo the move.
  claim if succeeds { io.Folder.rename_new returned _ }
  claim after io.Folder.rename_new(_, from, onto, _, _) returned _ {
    from != variant.file_name
      or (succeeds and were_all_intact(onto, variant, kept))
      or (fails and io.Folder.rename_new(from: onto, to: from) called)
  }

  @check(variant, kept)
  moved = "{to}/{names.without_folder(variant.file_name)}"
  @folder.rename_new(variant.file_name, moved) catch e {
    fail if e.reason is :other | :full { Obstacle.unconfirmed(to, e) } else { Obstacle.failed(e) }
  }

  @check_at(moved, variant, kept) catch obstacle {
    @folder.rename_new(moved, variant.file_name) catch _ { fail Obstacle.stranded(to) }
    fail obstacle
  }
}
