// A manuscript file's contents, and the rule that says whether it has wording of its own. A
// Document holds no timestamp, so no decision can depend on one.
import ./layout { Break, Known, Seams }
import ./likeness
import ./names
import ./paragraphs { Paragraph }

// `contents` is the file as it was read. `by_letters` lists the paragraphs that have given letters.
pub type Document {
  pub readonly file_name: Text,
  pub readonly name: names.Name,
  pub readonly contents: Text,
  pub readonly paragraphs: List<Paragraph>,
  by_letters: Map<List<u8>, List<Size>>,
  index: likeness.Index,
}
  claim is_indexed(@paragraphs, @by_letters)
  claim paragraphs.all_letters(@paragraphs)
    == paragraphs.without_white_space(text_in(@contents).bytes)

// All that a file says. The claims use this, so that they share no helper with the code.
spec fn text_in(contents: Str) -> Str { contents.trim_prefix("\u{feff}") }

spec fn is_indexed(found: [Paragraph], by_letters: Map<List<u8>, List<Size>>) -> Bool {
  every at in 0..found.size {
    by_letters.get(found[at].letters) is some(positions) and positions.has(at)
  }
}

pub fn Document.new(file_name: Str, contents: Str, known: Known = :seams(Seams())) -> Document {
  claim result.file_name == file_name and result.contents == contents
  claim identical(result.paragraphs, paragraphs.split(text_in(contents), known))

  found = paragraphs.split(without_byte_order_mark(contents), known)
  var by_letters = Map<List<u8>, List<Size>>()
  for at, paragraph in found { by_letters.get_or_insert(paragraph.letters, []).push(at) }

  name = names.parse(file_name)
  Document {
    file_name,
    name,
    contents,
    index: likeness.Index(found),
    paragraphs: found,
    by_letters,
  }
}

pub fn Document.text(self) -> Str { without_byte_order_mark(@contents) }

fn without_byte_order_mark(contents: Str) -> Str { contents.trim_prefix("\u{feff}") }

pub spec fn is_same_file(one: Document, other: Document) -> Bool {
  one.file_name == other.file_name and one.name == other.name and one.contents == other.contents
}

pub fn Document.split_again(self, known: Known) -> Document {
  claim is_same_file(result, self)
  claim identical(result.paragraphs, paragraphs.split(text_in(@contents), known))

  Document { ..Document(@file_name, @contents, known), name: @name }
}

pub fn Document.single_breaks(self) -> List<Break> { paragraphs.single_breaks(@text()) }

pub fn Document.is_empty(self) -> Bool { @paragraphs.is_empty() }

pub fn seams_of(files: [Frozen<Document>]) -> Seams {
  var seams = Seams()
  for file in files { paragraphs.add_seams(file.text(), edit seams) }

  seams
}

spec fn is_found_in(paragraph: Paragraph, file: Document) -> Bool {
  any other in file.paragraphs { paragraphs.same_wording(paragraph, other) }
}

pub fn Document.has(self, paragraph: Paragraph) -> Bool {
  claim result == is_found_in(paragraph, self)

  positions = @by_letters.get(paragraph.letters) else return false
  positions.any(at => paragraph.reads_as(@paragraphs[at]))
}

// Finds the paragraph of `other` that's most like this one's paragraph `at`.
pub fn Document.counterpart(self, at: Size, other: Document, near: Int) -> Size? {
  @index.counterpart(at, other.index, near)
}

pub fn Document.sample(self, at: Size) -> likeness.Sample {
  @index.sample(at, @paragraphs[at].letters)
}

pub spec fn have_own_names(files: [Frozen<Document>]) -> Bool {
  files.all_distinct(file => file.file_name)
}

pub spec fn has_name(files: [Frozen<Document>], file_name: Str) -> Bool {
  any file in files { file.file_name == file_name }
}

pub spec fn is_among(file: Document, files: [Frozen<Document>]) -> Bool {
  any other in files { identical(other, file) }
}

// The files that stay in the chapter folder, and so keep their wording safe.
pub data Kept { working: Frozen<Document>, originals: List<Frozen<Document>> }

pub fn Kept.all(self) -> List<Frozen<Document>> { [@working] + @originals }

// While the working chapter is empty, any text in a variant may be the only current one.
pub fn Kept.holds_back(self, variant: Document) -> Bool {
  @working.is_empty() and not variant.is_empty()
}

// They're the same files, though the working chapter may hold another text.
pub spec fn is_revision_of(kept: Kept, earlier: Kept) -> Bool {
  kept.working.file_name == earlier.working.file_name
    and kept.originals.size == earlier.originals.size
    and every at, original in kept.originals { is_same_file(original, earlier.originals[at]) }
}

pub spec fn is_kept(paragraph: Paragraph, kept: Kept) -> Bool {
  is_found_in(paragraph, kept.working)
    or any original in kept.originals { is_found_in(paragraph, original) }
}

pub spec fn is_all_kept(variant: Document, kept: Kept) -> Bool {
  every paragraph in variant.paragraphs { is_kept(paragraph, kept) }
}

pub fn Kept.has(self, paragraph: Paragraph) -> Bool {
  claim result == is_kept(paragraph, self)

  @working.has(paragraph) or @originals.any(original => original.has(paragraph))
}

// Whether a kept paragraph has just these letters, wherever its spaces are.
pub fn Kept.has_letters(self, letters: [u8]) -> Bool {
  @all().any(file => file.by_letters.has(letters))
}

pub fn Document.adds_nothing_to(self, kept: Kept) -> Bool {
  claim result == is_all_kept(self, kept)

  @paragraphs.all(paragraph => kept.has(paragraph))
}
