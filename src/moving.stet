// Moves variants out of the chapter folder. This is the only module that changes the disk.
import io
import time
import ./documents { Document, Kept }

const holding_folder = "swept"

// Why a variant wasn't moved.
pub type Obstacle =
  | failed(io.Error)
  | unconfirmed(to: Text, io.Error)  // the disk failed during the move, so it may have been made

// What's been set aside may be thrown away, so it can't serve as a kept file.
pub fn is_set_aside(path: Str) -> Bool { path.cut('/') is (top, some(_)) and top == holding_folder }

// Moves a variant that adds nothing to today's holding folder, and returns that folder.
pub fn sweep(folder: io.Folder, variant: Document, kept: Kept, today: time.Date) -> Text {
  proved require variant.adds_nothing_to(kept)

  to = make_room(folder, [variant.file_name], batch => "{holding_folder}/{today}{batch}") catch e {
    fail Obstacle.failed(e)
  }

  move(folder, variant, to)
  to
}

// Makes the first of today's folders in which none of these names is taken. Files keep their names,
// so a second one of the same name goes to 2027-01-07-2.
fn make_room(folder: io.Folder, file_names: [Text], path_of: fn(Str) -> Text) -> Text {
  var path = path_of(""), batch = 1
  while file_names.any(name => folder.exists("{path}/{name}")) {
    batch += 1
    path = path_of("-{batch}")
  }

  folder.make_folders(path)
  path
}

fn move(folder: io.Folder, variant: Document, to: Str) {
  folder.rename_new(variant.file_name, "{to}/{variant.file_name}") catch e {
    fail if e.reason is :other | :full { Obstacle.unconfirmed(to, e) } else { Obstacle.failed(e) }
  }
}
