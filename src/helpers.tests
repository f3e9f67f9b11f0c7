// What several modules' tests share.
import ./documents { Document, Kept }

pub fn document(paragraphs: [Str]) -> Frozen<Document> {
  Frozen.of(Document("a", paragraphs.join("\n\n")))
}

// If `original` has no paragraphs, there's no original.
pub fn kept_files(working: [Str], original: [Str]) -> Kept {
  originals: List<Frozen<Document>> = if original.is_empty() { [] } else { [document(original)] }
  Kept { working: document(working), originals }
}

// A note, or a quote from one, as it reads with all its marked edits made.
pub fn with_edits_made(marked: Str) -> Text {
  without(marked, "[-", "-]").replace(`{+`, "").replace(`+}`, "")
}

pub fn with_edits_undone(marked: Str) -> Text {
  without(marked, `{+`, `+}`).replace("[-", "").replace("-]", "")
}

// Drops what's between each `open` and `close`, along with them.
fn without(marked: Str, open: Str, close: Str) -> Text {
  marked.split_text(open).map(part => Text(part.cut_text(close).1 else part)).join("")
}
