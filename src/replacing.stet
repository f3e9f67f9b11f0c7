// Replaces the working chapter in a take, and keeps the file that it was.
part of moving

const earlier_folder = "earlier"

// Fails unless the variant's edits can be taken now, on the strength of what was read earlier.
pub fn Mover.check_take(self, variant: Document, kept: Kept) {
  @check(variant, kept)
  if @editor_marker(kept.working.file_name) is some(marker) {
    fail Obstacle.chapter_in_editor(kept.working.file_name, marker)
  }
}

// Returns where the earlier text is. The new text is saved there, and then the two files trade
// places in one step. So the chapter is never missing, and even a save at the last instant is kept.
pub fn Mover.replace_chapter(self, text: Str, variant: Document, kept: Kept) -> Text {
  // The chapter is only swapped once the files have been checked, and the new text is all saved.
  claim before io.Folder.swap(_, from, onto, _) {
    onto == kept.working.file_name
      and were_all_intact(variant.file_name, variant, kept)
      and was_prepared(from, text)
  }

  // It only succeeds if the file that was put aside is the chapter as it was compared.
  claim if succeeds {
    io.Folder.swap(from: result) returned true and was_intact(result, kept.working)
  }

  // It renames and removes nothing but its own draft.
  claim before io.Folder.rename_new(_, from, _, _, _) { io.Folder.stage(at: from) returned _ }
  claim before io.Folder.remove(_, path, _) {
    was_prepared(path, text) and any io.Folder.read(_, asked, _) returned contents {
      asked == path and contents == text.bytes
    }
  }

  aside = @prepare(text, kept.working) catch e { fail Obstacle.not_replaced(e) }
  {
    @check_take(variant, kept)
    @check_permissions(aside, kept.working.file_name) catch e { fail Obstacle.not_replaced(e) }
    @swap_in(aside, text, kept.working)
  } catch obstacle {
    // A draft that can't be removed does no harm, and the obstacle is what the editor needs to
    // hear.
    if obstacle is not :maybe_replaced(_) {
      @discard(aside, text) catch _ {}
    }

    fail obstacle
  }

  aside
}

spec fn was_prepared(path: Str, text: Str) -> Bool {
  any io.Folder.stage(_, _, saved, draft, _, _, _) returned _ {
    saved == text.bytes and io.Folder.rename_new(from: draft, to: path) returned _
  }
}

// Saves the new text in the next numbered folder, with the chapter's name and permissions.
fn Mover.prepare(self, text: Str, working: Document) -> Text {
  claim if succeeds { was_prepared(result, text) }

  @sync(working)
  @folder.make_folders(earlier_folder)
  home = "{earlier_folder}/{next_number(@folder.list_names(earlier_folder))}"

  // A chapter in a folder below may rely on that folder to keep others out.
  @folder.make_folders(home, mode: if working.file_name.has('/') { 0o700 } else { none })
  (draft, aside) = ("{home}/.unfinished", "{home}/{names.without_folder(working.file_name)}")
  @folder.stage(working.file_name, text, at: draft) catch e {
    @remove_empty_folders(draft) catch _ {}
    fail e
  }

  @folder.rename_new(draft, aside)
  aside
}

fn next_number(taken: [Text]) -> Text {
  var highest = big.Nat.zero()
  for name in taken {
    if big.Nat.parse_decimal(name) is some(number) and number.compare(highest) > 0 {
      highest = number
    }
  }

  highest.add(big.Nat.from_u64(1)).decimal()
}

// A draft's are narrower if this user can't give it the chapter's group.
fn Mover.check_permissions(self, draft: Str, chapter: Str) {
  given = file_details.metadata_of(@folder.open(draft))
  wanted = file_details.metadata_of(@folder.open(chapter))
  if given.mode != wanted.mode { fail @folder.error(chapter, :denied) }
}

// Other programs ignore our lock. If one saved the chapter just before the swap, it's put back. If
// it was then saved again, both versions stay, and the editor is told where.
fn Mover.swap_in(self, aside: Str, text: Str, working: Document) {
  @swap(aside, working.file_name)
  @check_holds(aside, working) catch obstacle {
    {
      if not @holds(working.file_name, text) { fail obstacle }
      @swap(aside, working.file_name)
      if not @holds(aside, text) { fail obstacle }
    } catch _ {
      fail Obstacle.maybe_replaced(aside)
    }

    fail obstacle
  }
}

fn Mover.swap(self, aside: Str, chapter: Str) {
  is_swapped = @folder.swap(aside, chapter) catch e {
    fail match e.reason {
      :busy => Obstacle.being_written(chapter)
      :missing => Obstacle.changed(chapter)
      :other | :full => Obstacle.maybe_replaced(aside)
      else => Obstacle.not_replaced(e)
    }
  }

  if not is_swapped { fail Obstacle.cannot_swap }
}

fn Mover.holds(self, path: Str, text: Str) -> Bool {
  @folder.is_open_for_writing(path) != true and @folder.read(path) == text.bytes
}

// An unused draft would pass for an earlier text. But it stays if anything was saved to it.
fn Mover.discard(self, draft: Str, text: Str) {
  if not @holds(draft, text) { return }
  @folder.remove(draft)
  @remove_empty_folders(draft)
}

fn Mover.remove_empty_folders(self, below: Str) {
  for path in reverse folders_above(below) { _ = @folder.remove_folder_if_empty(path) }
}
