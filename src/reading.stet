// Reads the manuscript files in a chapter folder.
import io
import system
import ./documents { Document }
import ./names

pub data Unread { file_name: Text, reason: Text }
pub data Found { files: List<Frozen<Document>> = [], unread: List<Unread> = [] }

// Reads the plain text files that are directly in the folder, and the `chosen` ones. It fails if
// one of those can't be read, since the editor is relying on it. `gathered` is a path to read as if
// it were in the folder.
pub fn read_all(folder: io.Folder, chosen: [Text], gathered: Str?) -> Found {
  claim if succeeds { documents.have_own_names(result.files) }

  var file_names = Set.of(chosen)
  for entry in folder.list() {
    if is_looked_at(entry.name, entry.stat) { file_names.add(entry.name) }
  }

  if gathered is some(path) and folder.stat(path) is some(stat) and is_looked_at(path, stat) {
    file_names.add(path)
  }

  var found = Found {}
  for file_name in file_names {
    invariant documents.have_own_names(found.files)
      and every file in found.files { not _rest.has(file.file_name) }

    file = read_document(folder, file_name) catch e {
      if chosen.has(file_name) { fail e }
      found.unread.push(Unread { file_name, reason: describe(e) })
      continue
    }

    found.files.push(file)
  }

  found
}

fn is_looked_at(path: Str, stat: system.Stat) -> Bool {
  stat.kind is not :folder and names.is_manuscript(names.without_folder(path))
}

fn read_document(folder: io.Folder, file_name: Str) -> Frozen<Document> {
  claim if succeeds {
    result.file_name == file_name and any io.Folder.read_text(_, path, _) returned text {
      path == file_name and text == result.contents
    }
  }

  contents = folder.read_text(file_name)

  // Zero bytes are valid UTF-8, but they mean UTF-16, a damaged file or no text at all.
  if contents.has(0) { fail folder.error(file_name, :not_utf8) }
  Frozen.of(Document(file_name, contents))
}

fn describe(failure: io.Error) -> Text {
  match failure.reason {
    :not_utf8 => "it isn't plain text in UTF-8"
    :link => "it's a symbolic link"
    :not_file => "it isn't a regular file"
    else => "it can't be read ({failure.unquoted()})"
  }
}
