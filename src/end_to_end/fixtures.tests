// The texts, folders and checks that several of this folder's files use.
import server/scenarios { CommandResult, main_host, run_command, write_file }
import unicode/wrapping
import ../main { with_folder }

// ---- Looking at the folder

pub const today = "2027-03-01"  // The simulated clock starts on this day.

pub fn files() -> Map<Text, List<u8>> { main_host().edit_disk(disk => disk.files) }

// The folders that hold a file of this name and contents.
pub fn folders_with(name: Str, contents: Str) -> List<Text> {
  files().filter_map((path, bytes) => {
    if bytes == contents.bytes { Text(try path.strip_suffix("/{name}")) } else { none }
  })
}

// Does a dry run on a folder that has just these files.
pub fn expect_dry_run(held: [(Str, Str)], expected: CommandResult, options: Str = "") {
  with_folder(held, () => { expect run_command("book --dry-run {options}") == expected })
}

// ---- The usual book

pub const original =
  "The rain fell on the harbour all nite.\n\nMara counted the lamps along the quay.\n"

pub const working =
  "The rain fell on the harbour all night.\n\nMara counted the lamps along the quay.\n"

pub const rewrapped =
  "The rain fell on the\nharbour all night.\n\nMara counted the lamps\nalong the quay."

pub const edited =
  "The rain fell on the harbour all night.\n\nMara counted the lamps, along the quay.\n"

// The folder has one chapter, with its original and two variants.
pub fn with_book(scene: fn()) {
  held: List<(Str, Str)> = [
    ("one.txt", working),
    ("one original.txt", original),
    ("one copy.txt", rewrapped),
    ("one final.txt", edited),
  ]

  with_folder(held, scene)
}

pub const gathered = "review/2027-01-05/one/one final.txt"
const note_path = "book/review/2027-01-05/one/NOTE.txt"

// As `with_book`, with the edited variant gathered too.
pub fn with_review(scene: fn()) {
  with_book(() => {
    write_file("book/{gathered}", edited)
    write_file(note_path, "A note.")
    scene()
  })
}

// ---- Takes, and lines of their reports

pub const take_final = "book --take 'one final.txt'"
pub const take_and_sweep: Text = "book --take '{gathered}' --and-sweep"
pub const stopped = "0 taken, 1 left alone.\n"

pub const edits_are_in =
  "kept one final.txt: its edits are in, but it has a paragraph found in no kept file"

// ---- Chapters of short paragraphs

pub const fell = "The rain fell all night."
pub const walked = "Mara walked to the quay."
pub const unseen = "Nobody had seen the boat."
pub const spring = "Spring came late."
pub const sold = "Tom sold his cow."
pub const four_sentences: List<Text> = [fell, walked, unseen, sold]

pub fn text_of(texts: [Str]) -> Text { texts.join("\n\n") + "\n" }

// Runs a scene on a folder that has an original, its chapter and one variant.
pub fn with_versions(authors: [Str], mine: [Str], theirs: [Str], scene: fn()) {
  held: List<(Str, Str)> = [
    ("one original.txt", text_of(authors)),
    ("one.txt", text_of(mine)),
    ("one final.txt", text_of(theirs)),
  ]

  with_folder(held, scene)
}

// ---- Longer texts, and their wrapping

pub const rain =
  "The rain fell all night on the harbour.\n\nMara counted the lamps and went home.\n"

pub const harbour = """
  It was late when Mara came down to the harbour, and the lamps along the
  quay had already been lit. She counted them, as she always did, and
  found one missing, and stood for a long time under it in the rain.
  """

// As a word processor saves it, with a paragraph on each line and no blank lines.
pub const unwrapped = """
  The rain fell on the harbour all night, and the boats stayed in, and the men who owned them stayed in too, and nobody on the wall had seen the ferry leave, though all of them had heard its bell ring out at dawn.
  “Stop!” said Mara, who had been counting the lamps along the quay since midnight.
  By morning the crew had been paid, and nobody would say by whom.
  """

pub fn wrap(text: Str, width: Int) -> Text {
  wrapping.at_spaces(text, F64(width), word => F64(word.size)).join("\n")
}

pub type SentenceCount = Int where 1 <= it <= 9
pub type Width = Int where 20 <= it <= 120
pub data Part { sentences: SentenceCount, has_blank_line: Bool }
pub type Manuscript = List<Part> where 1 <= it.size <= 8

pub fn unwrapped_text(parts: Manuscript) -> Text {
  var text = ""
  for at, part in parts {
    sentences = List.filled_by(part.sentences, n => "Then lamp {n} of quay {at} went out.")
    text.add(sentences.join(" ") + if part.has_blank_line { "\n\n" } else { "\n" })
  }

  text
}
