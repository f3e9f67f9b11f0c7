// The facts that follow a paragraph through the entries and into the note.
part of note

spec fn is_listed(paragraph: Paragraph, by_passage: Map<Passage, Entries>) -> Bool {
  any passage: Passage, entry: Entry {
    by_passage.get(passage) is some(entries)
      and entries.has(entry)
      and reads_as(entry.quoted, paragraph)
  }
}

spec fn are_listed(variant: Document, kept: Kept, by_passage: Map<Passage, Entries>) -> Bool {
  every paragraph in variant.paragraphs {
    documents.is_kept(paragraph, kept) or is_listed(paragraph, by_passage)
  }
}

spec fn keeps_entries(before: Map<Passage, Entries>, after: Map<Passage, Entries>) -> Bool {
  every passage: Passage, entry: Entry {
    if before.get(passage) is some(entries) and entries.has(entry) {
      after.get(passage) is some(later) and later.has(entry)
    }
  }
}

spec fn has_quotes(note: [u8], entries: Entries) -> Bool {
  every entry: Entry {
    if entries.has(entry) and entry.quoted.size > 0 { has_quote(note, entry.quoted) }
  }
}
