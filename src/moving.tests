// These tests move one variant on a fake disk, where the test decides what's been synced.
import system { FakeDisk }
import unix { FakeProcess, Process }

with Fs, Disk, FileInfo, FileControl = FakeDisk.new(), Process = FakeProcess.new()

const rain = "The rain fell."
const holding = "swept/1970-01-01"

fn mover_in(folder: io.Folder) -> Mover { Mover(folder, time.date(Moment.epoch())) }

// Saves a file, and any folder above it, as most editors do: without waiting for the disk.
fn save_unsynced(folder: io.Folder, path: Str, text: Str) -> Frozen<Document> {
  if path.cut_last('/') is (above, some(_)) { folder.make_folders(above, durable: false) }
  folder.save(path, text, durable: false)
  Frozen.of(Document(path, text))
}

fn holds(path: Str, text: Str) -> Bool { Fs.files.get("book/{path}") == text.bytes }

const last_change = 20

test "no power cut keeps a sweep but loses a kept file that was just saved" {
  folder = io.Folder.open_or_create("book")
  if each(false, true) { folder.make_folders(holding) }
  folder.save("one copy.txt", rain)
  kept = Kept {
    working: save_unsynced(folder, "one.txt", rain),
    originals: [
      save_unsynced(folder, "one original.txt", rain),
      save_unsynced(folder, "from author/2026/one.txt", rain),
    ],
  }

  change = each(0..=last_change)
  Disk.power_loss_after = change
  _ = mover_in(folder).sweep(Document("one copy.txt", rain), kept) catch _ {
    expect change < last_change  // So no change was left out.
    ""
  }

  Disk.restart(each(0..20))
  is_swept = holds("{holding}/one copy.txt", rain)
  expect is_swept or holds("one copy.txt", rain)
  if is_swept { expect kept.all().all(file => holds(file.file_name, rain)) }
}

test "a variant stays if a kept file can't be synced" {
  folder = io.Folder.open_or_create("book")
  folder.save("one copy.txt", rain)
  kept = Kept { working: save_unsynced(folder, "one.txt", rain), originals: [] }
  Fs.failing_syncs = 1
  expect mover_in(folder).sweep(Document("one copy.txt", rain), kept) fails :failed(_)
  expect holds("one copy.txt", rain)
}

test "a disk that can't sync folders can still be swept" {
  Fs.can_sync_folders = false
  folder = io.Folder.open_or_create("book")
  folder.save("one copy.txt", rain)
  kept = Kept { working: save_unsynced(folder, "drafts/one.txt", rain), originals: [] }
  expect mover_in(folder).sweep(Document("one copy.txt", rain), kept) == holding
}

test "a gathered variant is swept under its own name, where it replaces nothing" {
  folder = io.Folder.open_or_create("book")
  kept = Kept { working: save_unsynced(folder, "one.txt", rain), originals: [] }
  for (path, to) in [("review/a/one copy.txt", holding), ("review/b/one copy.txt", "{holding}-2")] {
    expect mover_in(folder).sweep(save_unsynced(folder, path, rain), kept) == to
    expect holds("{to}/one copy.txt", rain) and not folder.exists(path)
  }
}

const quoted: List<Text> = [
  "one.txt",
  "one original.txt",
  "from author/2026/one.txt",
  "one copy.txt",
  "one final.txt",
]

// The mode of a note on files that everyone can read, until `change` is made to them.
fn mode_of_note(change: fn(io.Folder) fails io.Error) -> Int {
  folder = io.Folder.open_or_create("book")
  files = quoted.map(path => save_unsynced(folder, path, "It's {path}."))
  change(folder)
  review =
    mover_in(folder).start_review(files[3..], Kept { working: files[0], originals: files[1..3] })
  file_details.metadata_of(folder.open("{review.path}/NOTE.txt")).mode
}

test "a note is as private as the most private file that it quotes" {
  (path, mode) = (each(quoted), each(0o600, 0o640, 0o604, 0o644))
  expect mode_of_note(folder => file_details.set_metadata(folder, path, mode: mode)) == mode
}

test "a note is as private as a folder that an original is in" {
  path = each("from author", "from author/2026")
  (mode, expected) = each((0o700, 0o600), (0o744, 0o600), (0o750, 0o640), (0o711, 0o644))
  expect mode_of_note(folder => file_details.set_metadata(folder, path, mode: mode)) == expected
}

test "what's shared with one group isn't quoted to another" {
  path = each(quoted)
  (mode, expected) = each((0o640, 0o600), (0o604, 0o600), (0o644, 0o644))
  expect mode_of_note(folder => file_details.set_metadata(folder, path, mode: mode, group: 7))
    == expected
}

test "a group can read the note if that's sure to be the note's group" {
  (review_mode, expected) = each((0o2755, 0o640), (0o755, 0o600))
  mode = mode_of_note(folder => {
    for path in quoted {
      file_details.set_metadata(folder, path, mode: 0o640, group: 7)
    }

    folder.make_folders("review/1970-01-01/one")
    file_details.set_metadata(folder, "review/1970-01-01/one", mode: review_mode, group: 7)
  })

  expect mode == expected
}

const snow = "The snow fell."

fn book_to_revise(folder: io.Folder, chapter: Str = "one.txt") -> Kept {
  folder.save("one copy.txt", snow)
  Kept { working: save_unsynced(folder, chapter, rain), originals: [] }
}

fn take_snow(folder: io.Folder, kept: Kept) -> Text {
  mover_in(folder).replace_chapter(snow, Document("one copy.txt", snow), kept)
}

test next_number {
  []                       => "1"
  ["9", "010", "2", "notes", "-30", "40.txt", "+50", "6_0"] => "11"
  ["99999999999999999999"] => "100000000000000000000"
}

test "a replaced chapter keeps its permissions, and so does its earlier text" {
  folder = io.Folder.open_or_create("book")
  (kept, mode) = (book_to_revise(folder), each(0o600, 0o664, 0o444))
  file_details.set_metadata(folder, "one.txt", mode: mode, group: 7)
  expect take_snow(folder, kept) == "earlier/1/one.txt"
  for (path, text) in [("one.txt", snow), ("earlier/1/one.txt", rain)] {
    found = file_details.metadata_of(folder.open(path))
    expect holds(path, text) and (found.mode, found.group) == (mode, 7)
  }
}

test "the earlier text of a chapter in a folder below is private" {
  folder = io.Folder.open_or_create("book")
  expect take_snow(folder, book_to_revise(folder, "drafts/one.txt")) == "earlier/1/one.txt"
  expect file_details.metadata_of(folder.subfolder("earlier/1")).mode == 0o700
}

test "a disk that's full, or can't swap two files, is left as it was" {
  folder = io.Folder.open_or_create("book")
  (kept, is_full) = (book_to_revise(folder), each(false, true))
  if is_full {
    Fs.free_bytes = 0
    expect take_snow(folder, kept) fails :not_replaced(_)
  } else {
    Fs.supports_swaps = false
    expect take_snow(folder, kept) fails :cannot_swap
  }

  expect holds("one.txt", rain) and folder.list_names() == ["one copy.txt", "one.txt"]
}

test "no power cut keeps a take but loses the chapter as it was" {
  folder = io.Folder.open_or_create("book")
  kept = book_to_revise(folder)
  folder.sync_tree()
  change = each(0..=2 * last_change)
  Disk.power_loss_after = change
  is_done = {
    _ = take_snow(folder, kept)
    true
  } catch _ {
    false
  }

  expect is_done or change < 2 * last_change  // So no change was left out.

  Disk.restart(each(0..20))
  expect (holds("one.txt", snow) and holds("earlier/1/one.txt", rain))
    or (holds("one.txt", rain) and not is_done)
}
