// Writes the note that sets the gathered variants' edits beside the passages at stake.
part proofs/note

import printf
import unicode
import unicode/wrapping
import ./documents { Document, Kept }
import ./edits { Change, Edit, Passage }
import ./marking { Line, Span }
import ./paragraphs { Paragraph }
import ./tracing { Source }

pub const file_name = "NOTE.txt"
const width = 76.0

// One edit as it's shown. Variants that make the same one share an Entry.
data Entry { original: Text, what: Text, quoted: List<Span> }

// The entries for one passage, each with the places in the variants that make that edit.
type Entries = Map<Entry, List<Text>>

spec fn reads_as(spans: [Span], paragraph: Paragraph) -> Bool {
  marking.wording_of(spans) == paragraphs.spelled(paragraph, paragraph.letters.size)
}

spec fn has_quote(note: [u8], spans: [Span]) -> Bool {
  quote_marked(spans) returns _ and note.contains(quote_marked(spans))
}

// Each paragraph that no kept file has is quoted in full, with or without marks.
pub spec fn shows_own_paragraphs(note: [u8], variant: Document, kept: Kept) -> Bool {
  every paragraph in variant.paragraphs {
    documents.is_kept(paragraph, kept)
      or any spans: List<Span> { reads_as(spans, paragraph) and has_quote(note, spans) }
  }
}

pub fn write(kept: Kept, variants: [Frozen<Document>]) -> Text {
  claim every variant in variants { shows_own_paragraphs(result.bytes, variant, kept) }

  by_passage = entries_by_passage(kept, variants)
  passages = by_passage.keys().sorted_by(reading_order)
  var note = heading(kept, variants)
  for at, passage in passages {
    invariant every done in passages[..at] {
      by_passage.get(done) is some(entries) and has_quotes(note.bytes, entries)
    }

    extend(edit note, section(kept.working, passage, by_passage[passage]))
  }

  prove every passage, entries in by_passage {
    passages.has(passage) and has_quotes(note.bytes, entries)
  }

  note
}

fn entries_by_passage(kept: Kept, variants: [Frozen<Document>]) -> Map<Passage, Entries> {
  claim every variant in variants { are_listed(variant, kept, result) }

  var by_passage = Map<Passage, Entries>()
  for at, variant in variants {
    invariant every done in variants[..at] { are_listed(done, kept, by_passage) }

    add_entries(variant, kept, edit by_passage)
  }

  by_passage
}

fn add_entries(variant: Document, kept: Kept, edit by_passage: Map<Passage, Entries>) {
  claim are_listed(variant, kept, by_passage) and keeps_entries(old by_passage, by_passage)

  all_found = edits.find(variant, kept)
  for index, found in all_found {
    // Adding an entry never drops one, so the variants before this one stay listed.
    invariant keeps_entries(old by_passage, by_passage)
    invariant every done in all_found[..index] {
      if done.change is :wording(at, _) {
        at < variant.paragraphs.size and is_listed(variant.paragraphs[at], by_passage)
      }
    }

    entry = entry_for(variant, found.change, marked_against(kept.working, variant, found))
    spec before = by_passage
    by_passage
      .get_or_insert(found.passage, Map())
      .get_or_insert(entry, [])
      .push(place_in(variant, found.change))
    prove keeps_entries(before, by_passage)
    prove by_passage.get(found.passage) is some(entries) and entries.has(entry)
  }
}

fn section(working: Document, passage: Passage, entries: Entries) -> Text {
  claim has_quotes(result.bytes, entries)

  var text = context(working, passage)
  for original in Set.of(entries.keys().map(entry => entry.original)) { text.add(original) }
  for entry, places in entries {
    invariant every done: Entry {
      if entries.has(done) and not _rest.has(done) and done.quoted.size > 0 {
        has_quote(text.bytes, done.quoted)
      }
    }

    extend(edit text, "\n{places.join(" and\n")}: {entry.what}\n")
    if not entry.quoted.is_empty() {
      quoted = quote_marked(entry.quoted)
      prove appears_at(quoted, quoted, 0) and has_quote(quoted, entry.quoted)
      extend(edit text, quoted)
    }
  }

  text
}

// Adds to a note, which keeps the quotes of both.
fn extend(edit note: Text, more: Str) {
  claim every spans: List<Span> {
    if has_quote(old note.bytes, spans) or has_quote(more, spans) { has_quote(note.bytes, spans) }
  }

  note.add(more)
}

fn heading(kept: Kept, variants: [Frozen<Document>]) -> Text {
  var text = "Edits that are in neither the working chapter nor the author's original\n\n"
  text.add("Working chapter:    {name_of(kept.working)}\n")
  for original in kept.originals { text.add("Author's original:  {name_of(original)}\n") }
  if kept.originals.is_empty() { text.add("Author's original:  none found\n") }
  for variant in variants { text.add("To review:          {name_of(variant)}\n") }
  text + "\nEdits are marked [-taken out-] and \{+put in+}.\n"
}

fn reading_order(passage: Passage) -> (Size, Bool) {
  match passage {
    :before(at) => (at, false)
    :at(at) => (at, true)
  }
}

// It's none if the editor rewrote the paragraph and the variant kept close to the original, since
// the variant's own edits then only show against that.
fn marked_against(working: Document, variant: Document, found: Edit) -> Line? {
  :at(place) = found.passage else return none
  if found.change is :wording(at, some(source))
      and not variant.sample(at).is_like(working.sample(place))
      and variant.sample(at).is_like(source.file.sample(source.at)) {
    return none
  }

  Line(working.paragraphs[place])
}

fn context(working: Document, passage: Passage) -> Text {
  (place, at) = match passage {
    :before(0) => return "\n\n== At the start ==\n"
    :before(next) => ("After", next - 1)
    :at(at) => ("At", at)
  }

  paragraph = working.paragraphs[at]
  "\n\n== {place} line {paragraph.line} ==\n\nThe working chapter:\n{quote(paragraph.text())}"
}

fn place_in(variant: Document, change: Change) -> Text {
  match change {
    :wording(at, _) | :moved(at) => "{name_of(variant)}, line {variant.paragraphs[at].line}"
    :cut(_) => name_of(variant)
  }
}

// `working` is the working chapter's paragraph to mark the change against, if there is one.
fn entry_for(variant: Document, change: Change, working: Line?) -> Entry {
  claim if change is :wording(at, _) {
    at < variant.paragraphs.size and reads_as(result.quoted, variant.paragraphs[at])
  }

  match change {
    :wording(at, original) => wording_entry(variant.paragraphs[at], working, original)
    :moved(at) => Entry {
      original: "",
      what: "moved or repeated here",
      quoted: [:same(variant.paragraphs[at].text())],
    }
    :cut(1) => Entry { original: "", what: "lacks this paragraph", quoted: [] }
    :cut(count) => Entry {
      original: "",
      what: "lacks {count} paragraphs, from this one on",
      quoted: [],
    }
  }
}

fn wording_entry(paragraph: Paragraph, working: Line?, source: Source?) -> Entry {
  line = Line(paragraph)
  authors = source.map(found => Line(found.file.paragraphs[found.at]))
  base = working
    else authors
    else return Entry { original: "", what: "new paragraph", quoted: [:put_in(line.text)] }

  marked = marking.compare(line, base, authors)
  what = if marked.all(span => span is :same(_)) {
    "a mix of the two, with no new words"
  } else {
    "edited"
  }

  original = if authors is some(shown) and working?.text != shown.text {
    "\nThe author's original:\n{quote(shown.text)}"
  } else {
    ""
  }

  Entry { original, what, quoted: marked }
}

fn name_of(file: Document) -> Text { printf.replace_control_chars(file.file_name) }

fn quote_marked(spans: [Span]) -> Text { quote(marking.show(spans)) }

fn quote(text: Str) -> Text {
  rows = wrapping.at_spaces(
    printf.replace_control_chars(text),
    width,
    word => F64(unicode.display_width(word)),
  )
  rows.map(row => "    {row}\n").join("")
}
