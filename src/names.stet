// Reads what a file's name says about it: which chapter it belongs to, and how it came to be.
import unicode

// "Chapter 3 final (2).txt" has the title "chapter 3", and the marks "final" and "(2)".
pub data Name { title: Text, marks: List<Text>, is_original: Bool }

const extensions: List<Text> = ["txt", "text", "md", "markdown"]

// Hidden files, and the "#name#" and "name~" that editors keep, belong to other programs.
pub fn is_manuscript(file_name: Str) -> Bool {
  is_autosave = file_name.starts_with("#") and file_name.ends_with("#")
  if file_name.starts_with(".") or is_autosave or file_name.ends_with("~") { return false }

  // The dot in "Ch. 1" doesn't start an extension.
  not file_name.replace(". ", " ").has('.') or stem(file_name) != file_name
}

// The name without its extension, if that's one for plain text.
pub fn stem(file_name: Str) -> Str {
  (before, some(extension)) = file_name.cut_last('.') else return file_name
  if extensions.has(extension.lower_ascii()) { before } else { file_name }
}

pub fn without_folder(path: Str) -> Str { path.cut_last('/').1 else path }

pub fn parse(path: Str) -> Name {
  words = words_of(unicode.name_key(stem(without_folder(path))))
  var end = 0
  while end < words.size and not are_marks(words[end..]) { end += 1 }

  var start = 0
  while start < end and leading_marks(words[start..end]) is some(count) { start += count }

  // "Author's original" is one mark, or it would look like a copy of "original".
  marks = (words[..start] + words[end..]).filter(mark => not is_authors_word(mark))
  is_original = marks.any(mark => says_original(words_in(mark)))
  Name { title: words[start..end].join(" "), marks, is_original }
}

// A sync service's mark has the name of a person or a device in it, which may be anything.
fn says_original(mark: [Text]) -> Bool {
  mark.any(word => is_original_word(word))
    and not mark.any(word => word is "conflicted" | "sfconflict")
}

pub fn Name.is_marked(self) -> Bool { not @marks.is_empty() }

pub fn Name.is_final(self) -> Bool { @marks.has("final") }

// Whether this name is `other` with more marks added, as happens each time a file is copied.
pub fn Name.derives_from(self, other: Name) -> Bool {
  @title == other.title
    and @marks.size > other.marks.size
    and other.marks.all(mark => @marks.has(mark))
}

// Whether this is the name `chapter`, with nothing added but that it's an original.
pub fn Name.is_original_of(self, chapter: Name) -> Bool {
  @is_original
    and @title == chapter.title
    and @marks.filter(mark => not says_original(words_in(mark))).sorted() == chapter.marks.sorted()
}

// Whether a mark may really be part of the title, as in "Final Notice" or "chapter (2)".
pub fn Name.may_be_own_title(self) -> Bool {
  @is_final()
    or @marks.any(mark => mark.starts_with("(") and words_in(mark).all(word => is_number(word)))
}

// Splits a name into runs of letters and runs of digits. A mark in parentheses is one word.
fn words_of(name: Str) -> List<Text> {
  var words = List<Text>(), rest = name
  while rest.cut('(') is (before, some(opened)) and find_closing(opened) is some(end) {
    words.append(words_in(before))
    inner = words_in(opened[..end])
    is_counter = inner is [number] and number.size <= 3 and is_number(number)
    if is_counter or inner.any(word => is_mark_word(word) or word == "sfconflict") {
      words.push("({inner.join(" ")})")
    } else {
      words.append(inner)
    }

    rest = opened[end + 1..]
  }

  words + words_in(rest)
}

// Finds the parenthesis that closes one opened just before `text`.
fn find_closing(text: Str) -> Size? {
  var depth = 1
  for at, byte in text.bytes {
    if byte == '(' { depth += 1 }
    if byte == ')' { depth -= 1 }
    if depth == 0 { return at }
  }

  none
}

fn words_in(text: Str) -> List<Text> {
  var words = List<Text>()
  for run in unicode.split_where(text, is_separator) {
    for part in run.bytes.chunks_by(byte => byte.is_digit()) { words.push(part.utf8_lossy()) }
  }

  words
}

fn is_separator(c: Char) -> Bool { c.is_space() or unicode.is_punctuation_or_symbol(c) }

// Whether all these words, which end a name, are marks. A bare number isn't one, as in "chapter 2",
// unless it follows one, as in "copy 2". Sync services put dates and devices after theirs.
fn are_marks(words: [Text]) -> Bool {
  for at, word in words {
    if starts_conflict(words[at..]) { return true }
    is_mark = is_mark_word(word) or word.starts_with("(") or starts_authors_original(words[at..])
    is_version = at > 0 and (is_number(word) or word is "v" | "version")
    if not is_mark and not is_version { return false }
  }

  true
}

fn starts_conflict(words: [Text]) -> Bool {
  match words {
    ["conflicted", "copy", ..] | ["sync", "conflict", ..] => true
    ["conflict", date, ..] => date.size == 8 and is_number(date)
    else => false
  }
}

// The apostrophe in "author's original" splits the word in two.
fn starts_authors_original(words: [Text]) -> Bool {
  words is ["author" | "authors" | "s", "original", ..] | ["author", "s", "original", ..]
}

// How many words at the start of a name make a mark, if any do.
fn leading_marks(words: [Text]) -> Size? {
  match words {
    ["final", ..] => 1
    ["copy", "of", ..] => 2
    ["copy", counter, "of", ..] if counter.starts_with("(") => 3
    else => none
  }
}

fn is_mark_word(word: Str) -> Bool { word is "final" | "copy" or is_original_word(word) }

fn is_original_word(word: Str) -> Bool { word is "original" | "orig" }

fn is_authors_word(word: Str) -> Bool { word is "author" | "authors" | "s" }

fn is_number(word: Str) -> Bool { word.bytes.all(byte => byte.is_digit()) }
