// Works out which paragraph of each kept file a variant's paragraphs came from.
import diff
import ./documents { Document, Kept }

// A paragraph of one of the originals.
pub data Source { file: Frozen<Document>, at: Size }

// For each of a variant's paragraphs, which paragraph of a kept file it came from, and whether it's
// still in that file's order.
pub data Trace {
  file: Frozen<Document>,
  sources: List<Size?>,
  in_place: List<Bool>,
  used: Set<Size>,
}

pub data Traces { working: Trace, originals: List<Trace> }

pub fn Traces.new(variant: Document, kept: Kept) -> Traces {
  Traces {
    working: trace_to(kept.working, variant),
    originals: kept.originals.map(original => trace_to(original, variant)),
  }
}

// Whether the variant lacks this paragraph of the working chapter. If the original lacks it too,
// then the variant is just older than the working chapter.
pub fn Traces.is_cut(self, at: Size) -> Bool {
  if @working.used.has(at) { return false }
  @originals.is_empty() or @originals.any(original => {
    @working.file.counterpart(at, original.file, near: at) is some(source)
      and not original.used.has(source)
  })
}

fn trace_to(file: Frozen<Document>, variant: Document) -> Trace {
  var sources = List<Size?>.filled(variant.paragraphs.size, none), unchanged = Set<Size>()
  for item in diff.items(letters_of(file), letters_of(variant)) {
    if item is :same(before, after) {
      sources[after] = before
      unchanged.add(before)
    }
  }

  in_place = sources.map(source => source is not none)
  var next = 0
  for at, paragraph in variant.paragraphs {
    // A paragraph that's still there unchanged wasn't edited into this one, however alike they are.
    if sources[at] is none
        and variant.counterpart(at, file, near: next) is some(found)
        and (file.has(paragraph) or not unchanged.has(found)) {
      sources[at] = found
    }

    if sources[at] is some(source) { next = source + 1 }
  }

  Trace { file, used: Set.of(sources.filter_map(source => source)), sources, in_place }
}

fn letters_of(file: Document) -> List<List<u8>> {
  file.paragraphs.map(paragraph => paragraph.letters)
}

pub fn Trace.source_of(self, at: Size) -> Source? { Source { file: @file, at: try @sources[at] } }
