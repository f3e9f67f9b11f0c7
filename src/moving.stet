// Moves variants out of the chapter folder. This is the only module that changes the disk.
import file_details
import io
import time
import ./documents { Document, Kept }
import ./names
import ./note

const holding_folder = "swept"
const review_folder = "review"

// Why a variant wasn't moved.
pub type Obstacle =
  | failed(io.Error)
  | unconfirmed(to: Text, io.Error)  // the disk failed during the move, so it may have been made

// What's been set aside may be thrown away, so it can't serve as a kept file.
pub fn is_set_aside(path: Str) -> Bool {
  path.cut('/') is (top, some(_)) and (top == holding_folder or top == review_folder)
}

// Moves a variant that adds nothing to today's holding folder, and returns that folder.
pub fn sweep(folder: io.Folder, variant: Document, kept: Kept, today: time.Date) -> Text {
  proved require variant.adds_nothing_to(kept)

  to = make_room(folder, [variant.file_name], batch => "{holding_folder}/{today}{batch}") catch e {
    fail Obstacle.failed(e)
  }

  move(folder, variant, to)
  to
}

// A folder that holds a note on some variants. It comes first, so that no crash can leave a variant
// there without its note.
pub type Review { pub readonly path: Text, file_names: List<Text> }

pub fn start_review(
  folder: io.Folder,
  variants: [Frozen<Document>],
  kept: Kept,
  today: time.Date,
) -> Review {
  file_names = variants.map(variant => variant.file_name)
  chapter = names.stem(kept.working.file_name)
  {
    path = make_room(
      folder,
      file_names + [note.file_name],
      batch => "{review_folder}/{today}{batch}/{chapter}",
    )
    mode = note_mode(folder, kept.all() + variants)
    folder.save_new("{path}/{note.file_name}", note.write(kept, variants), mode: mode)
    Review { path, file_names }
  } catch e {
    fail Obstacle.failed(e)
  }
}

pub fn gather(folder: io.Folder, variant: Document, review: Review) {
  require review.file_names.has(variant.file_name)

  move(folder, variant, review.path)
}

// The note quotes these files, so it's no more open to others than any of them.
fn note_mode(folder: io.Folder, quoted: [Frozen<Document>]) -> Int {
  var mode = 0o066
  for file in quoted {
    found = file_details.metadata_in(folder, file.file_name)
      else fail folder.error(file.file_name, :missing)
    mode &= found.mode
  }

  0o600 | mode
}

// Makes the first of today's folders in which none of these names is taken. Files keep their names,
// so a second one of the same name goes to 2027-01-07-2.
fn make_room(folder: io.Folder, file_names: [Text], path_of: fn(Str) -> Text) -> Text {
  var path = path_of(""), batch = 1
  while file_names.any(name => folder.exists("{path}/{name}")) {
    batch += 1
    path = path_of("-{batch}")
  }

  folder.make_folders(path)
  path
}

fn move(folder: io.Folder, variant: Document, to: Str) {
  folder.rename_new(variant.file_name, "{to}/{variant.file_name}") catch e {
    fail if e.reason is :other | :full { Obstacle.unconfirmed(to, e) } else { Obstacle.failed(e) }
  }
}
