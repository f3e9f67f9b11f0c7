// Finds the edits that a variant has and the kept files don't, and the passage that each belongs
// to.
import diff
import ./documents { Document, Kept }

// A place in the working chapter, by the position of a paragraph. `before` may be its end.
pub type Passage = before(Size) | at(Size)

// A paragraph of one of the originals.
pub data Source { file: Frozen<Document>, at: Size }

// `at` is the position of a paragraph in the variant.
pub type Change =
  | wording(at: Size, original: Source?)  // no kept file has this paragraph
  | moved(at: Size)                       // a kept file has it, but not here
  | cut(count: Int)                       // the variant lacks this many paragraphs in a row

pub data Edit { passage: Passage, change: Change }

// For each of a variant's paragraphs, which paragraph of a kept file it came from, and whether it's
// still in that file's order.
data Trace { file: Frozen<Document>, sources: List<Size?>, in_place: List<Bool>, used: Set<Size> }

pub spec fn has_wording(edits: [Edit], at: Int) -> Bool {
  any found in edits { found.change is :wording(position, _) and position == at }
}

pub fn find(variant: Document, kept: Kept) -> List<Edit> {
  // However the paragraphs are traced, each of the variant's own is listed.
  claim every at, paragraph in variant.paragraphs {
    documents.is_kept(paragraph, kept) or has_wording(result, at)
  }

  working = trace_to(kept.working, variant)
  originals = kept.originals.map(original => trace_to(original, variant))
  var edits = List<Edit>(), next: Size = 0
  for at, paragraph in variant.paragraphs {
    source = working.sources[at]
    if not kept.has(paragraph) {
      passage: Passage = if source is some(from) { :at(from) } else { :before(next) }
      original = originals.filter_map(traced => traced.source_of(at)).first()
      edits.push(Edit { passage, change: :wording(at, original) })
    } else if not working.in_place[at] and not originals.any(traced => traced.in_place[at]) {
      edits.push(Edit { passage: :before(next), change: :moved(at) })
      continue
    }

    if source is some(from) { next = from + 1 }
  }

  edits + cuts(working, originals)
}

fn trace_to(file: Frozen<Document>, variant: Document) -> Trace {
  var sources = List<Size?>.filled(variant.paragraphs.size, none), unchanged = Set<Size>()
  for item in diff.items(letters_of(file), letters_of(variant)) {
    if item is :same(before, after) {
      sources[after] = before
      unchanged.add(before)
    }
  }

  in_place = sources.map(source => source is not none)
  var next = 0
  for at, paragraph in variant.paragraphs {
    // A paragraph that's still there unchanged wasn't edited into this one, however alike they are.
    if sources[at] is none
        and variant.counterpart(at, file, near: next) is some(found)
        and (file.has(paragraph) or not unchanged.has(found)) {
      sources[at] = found
    }

    if sources[at] is some(source) { next = source + 1 }
  }

  Trace { file, used: Set.of(sources.filter_map(source => source)), sources, in_place }
}

fn letters_of(file: Document) -> List<List<u8>> {
  file.paragraphs.map(paragraph => paragraph.letters)
}

fn Trace.source_of(self, at: Size) -> Source? { Source { file: @file, at: try @sources[at] } }

fn cuts(working: Trace, originals: [Trace]) -> List<Edit> {
  var edits = List<Edit>(), at: Size = 0
  are_cut =
    List.filled_by(working.file.paragraphs.size, each_at => is_cut(each_at, working, originals))
  for run in are_cut.chunks_by(is_missing => is_missing) {
    if run[0] {
      edits.push(Edit { passage: :at(at), change: :cut(run.size) })
    }

    at += run.size
  }

  edits
}

// If the original lacks the paragraph too, then the variant is just older than the working chapter.
fn is_cut(at: Size, working: Trace, originals: [Trace]) -> Bool {
  if working.used.has(at) { return false }
  originals.is_empty() or originals.any(original => {
    working.file.counterpart(at, original.file, near: at) is some(source)
      and not original.used.has(source)
  })
}
