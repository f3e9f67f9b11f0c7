// Finds the edits that a variant has and the kept files don't, and the passage that each belongs
// to.
import ./documents { Document, Kept }
import ./tracing { Source, Traces }

// A place in the working chapter, by the position of a paragraph. `before` may be its end.
pub type Passage = before(Size) | at(Size)

// `at` is the position of a paragraph in the variant.
pub type Change =
  | wording(at: Size, original: Source?)  // no kept file has this paragraph
  | moved(at: Size)                       // a kept file has it, but not here
  | cut(count: Int)                       // the variant lacks this many paragraphs in a row

pub data Edit { passage: Passage, change: Change }

pub spec fn has_wording(edits: [Edit], at: Int) -> Bool {
  any found in edits { found.change is :wording(position, _) and position == at }
}

pub fn find(variant: Document, kept: Kept) -> List<Edit> {
  claim every at, paragraph in variant.paragraphs {
    documents.is_kept(paragraph, kept) or has_wording(result, at)
  }

  along(Traces(variant, kept), variant, kept)
}

pub fn along(traces: Traces, variant: Document, kept: Kept) -> List<Edit> {
  // However the paragraphs are traced, each of the variant's own is listed.
  claim every at, paragraph in variant.paragraphs {
    documents.is_kept(paragraph, kept) or has_wording(result, at)
  }

  Traces { working, originals, .. } = traces
  var edits = List<Edit>(), next: Size = 0
  for at, paragraph in variant.paragraphs {
    source = working.sources[at]
    if not kept.has(paragraph) {
      passage: Passage = if source is some(from) { :at(from) } else { :before(next) }
      original = originals.filter_map(traced => traced.source_of(at)).first()
      edits.push(Edit { passage, change: :wording(at, original) })
    } else if not working.in_place[at] and not originals.any(traced => traced.in_place[at]) {
      edits.push(Edit { passage: :before(next), change: :moved(at) })
      continue
    }

    if source is some(from) { next = from + 1 }
  }

  edits + cuts(traces)
}

fn cuts(traces: Traces) -> List<Edit> {
  var edits = List<Edit>(), at: Size = 0
  are_cut = List.filled_by(traces.working.base.paragraphs.size, each_at => traces.is_cut(each_at))
  for run in are_cut.chunks_by(is_missing => is_missing) {
    if run[0] {
      edits.push(Edit { passage: :at(at), change: :cut(run.size) })
    }

    at += run.size
  }

  edits
}
