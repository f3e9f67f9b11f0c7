// Writes the note that sets the gathered variants' edits beside the passages at stake.
import printf
import unicode
import unicode/wrapping
import ./documents { Document, Kept }
import ./edits { Change, Passage, Source }
import ./marking { Span }
import ./paragraphs { Paragraph }

pub const file_name = "NOTE.txt"
const width = 76.0

// One edit as it's shown. Variants that make the same one share an Entry.
data Entry { original: Text, what: Text, quoted: List<Span> }

pub fn write(kept: Kept, variants: [Frozen<Document>]) -> Text {
  var by_passage = Map<Passage, Map<Entry, List<Text>>>()
  for variant in variants {
    for found in edits.find(variant, kept) {
      entry = entry_for(variant, found.change, paragraph_at(kept.working, found.passage))
      by_passage
        .get_or_insert(found.passage, Map())
        .get_or_insert(entry, [])
        .push(place_in(variant, found.change))
    }
  }

  var note = heading(kept, variants)
  for passage in by_passage.keys().sorted_by(reading_order) {
    note.add(context(kept.working, passage))
    for original in Set.of(by_passage[passage].keys().map(entry => entry.original)) {
      note.add(original)
    }

    for entry, places in by_passage[passage] { note.add(entry_text(entry, places)) }
  }

  note
}

fn entry_text(entry: Entry, places: [Text]) -> Text {
  quoted = if entry.quoted.is_empty() { "" } else { quote(marking.show(entry.quoted)) }
  "\n{places.join(" and\n")}: {entry.what}\n{quoted}"
}

fn heading(kept: Kept, variants: [Frozen<Document>]) -> Text {
  var text = "Edits that are in neither the working chapter nor the author's original\n\n"
  text.add("Working chapter:    {name_of(kept.working)}\n")
  for original in kept.originals { text.add("Author's original:  {name_of(original)}\n") }
  if kept.originals.is_empty() { text.add("Author's original:  none found\n") }
  for variant in variants { text.add("To review:          {name_of(variant)}\n") }
  text + "\nEdits are marked [-taken out-] and \{+put in+}.\n"
}

fn reading_order(passage: Passage) -> (Size, Bool) {
  match passage {
    :before(at) => (at, false)
    :at(at) => (at, true)
  }
}

fn paragraph_at(working: Document, passage: Passage) -> Text? {
  if passage is :at(at) { working.paragraphs[at].text() } else { none }
}

fn context(working: Document, passage: Passage) -> Text {
  (place, at) = match passage {
    :before(0) => return "\n\n== At the start ==\n"
    :before(next) => ("After", next - 1)
    :at(at) => ("At", at)
  }

  paragraph = working.paragraphs[at]
  "\n\n== {place} line {paragraph.line} ==\n\nThe working chapter:\n{quote(paragraph.text())}"
}

fn place_in(variant: Document, change: Change) -> Text {
  match change {
    :wording(at, _) | :moved(at) => "{name_of(variant)}, line {variant.paragraphs[at].line}"
    :cut(_) => name_of(variant)
  }
}

// `working` is the working chapter's paragraph that the change was made to, if there is one.
fn entry_for(variant: Document, change: Change, working: Text?) -> Entry {
  match change {
    :wording(at, original) => wording_entry(variant.paragraphs[at], working, original)
    :moved(at) => Entry {
      original: "",
      what: "moved or repeated here",
      quoted: [:same(variant.paragraphs[at].text())],
    }
    :cut(1) => Entry { original: "", what: "lacks this paragraph", quoted: [] }
    :cut(count) => Entry {
      original: "",
      what: "lacks {count} paragraphs, from this one on",
      quoted: [],
    }
  }
}

fn wording_entry(paragraph: Paragraph, working: Text?, source: Source?) -> Entry {
  text = paragraph.text()
  authors = source.map(found => found.file.paragraphs[found.at].text())
  base = working
    else authors
    else return Entry { original: "", what: "new paragraph", quoted: [:put_in(text)] }

  marked = marking.compare(text, base, authors)
  what = if marked.all(span => span is :same(_)) {
    "a mix of the two, with no new words"
  } else {
    "edited"
  }

  original = if authors is some(shown) and authors != working {
    "\nThe author's original:\n{quote(shown)}"
  } else {
    ""
  }

  Entry { original, what, quoted: marked }
}

fn name_of(file: Document) -> Text { printf.replace_control_chars(file.file_name) }

fn quote(text: Str) -> Text {
  rows = wrapping.at_spaces(
    printf.replace_control_chars(text),
    width,
    word => F64(unicode.display_width(word)),
  )
  rows.map(row => "    {row}\n").join("")
}
