// Works out which paragraph of each kept file a variant's paragraphs came from.
part tracing/pairing, tracing/guessing, tracing/bridging

import diff
import ./documents { Document, Kept }
import ./ordering { Match, Place }
import ./paragraphs { Paragraph }

// The variant, traced to the working chapter and to each original. `editors` traces the working
// chapter to each original, and is empty unless the variant has a paragraph of its own.
pub data Traces { working: Trace, originals: List<Trace>, editors: List<Trace> }

// Which two files a trace is between.
type Route = chapter_to_original | variant_to_original | variant_to_chapter(bridges: [Bridge])

// Each route is traced with the help of those before it. The chapter and the variant may each be
// one round of edits from the original, but two from each other, so that route comes last.
pub fn Traces.new(variant: Document, kept: Kept) -> Traces {
  own = positions_where(variant, paragraph => not kept.has(paragraph))
  editors: List<Trace> = if own.is_empty() {
    []
  } else {
    kept.originals.map(original => trace_editor(kept.working, original))
  }

  var working = Trace(variant, kept.working, own)
  var originals = kept.originals.map(original => Trace(variant, original, own))
  hold_other_wordings(edit working, edit originals, editors)
  for edit original in originals { original.complete(:variant_to_original) }

  bridges = bridges_of(originals, editors)
  for bridge in bridges { working.follow(bridge) }
  working.complete(:variant_to_chapter(bridges))
  Traces { working, originals, editors }
}

fn trace_editor(working: Document, original: Frozen<Document>) -> Trace {
  own = positions_where(working, paragraph => not original.has(paragraph))
  var editor = Trace(working, original, own)
  editor.complete(:chapter_to_original)
  editor
}

// Traces the paragraphs that were changed, by the same steps on every route.
fn Trace.complete(edit self, route: Route) {
  // Words come first, since a paragraph's place is only known from its neighbors' sources.
  guessed = @own.filter(at => @sources[at] is none)
  @pair_by_words()

  // Places then correct them. A wrong match is mended if it can be, and else taken back.
  @realign(guessed, route)
  for at in @chance_matches(guessed, route) { @unpair(at) }

  // Place alone is the last resort, and can use the gaps that were just opened.
  for at in @loose() {
    if @replaced_by(at, route) is some(source) { @pair(at, source) }
  }
}

// Whether the variant lacks this paragraph of the working chapter. If the original lacks it too,
// then the variant is just older than the working chapter.
pub fn Traces.is_cut(self, source: Size) -> Bool {
  not @working.is_used(source)
    and (@originals.is_empty()
      or @originals.any(original => original.lacks_version_of(@working.base, source)))
}

// Whether the base has a version of this paragraph of a third file, and the edited file doesn't.
fn Trace.lacks_version_of(self, file: Document, position: Size) -> Bool {
  file.counterpart(position, @base, near: position) is some(source) and not @is_used(source)
}

fn positions_where(file: Document, is_wanted: fn(Paragraph) -> Bool) -> List<Size> {
  List.filled_by(file.paragraphs.size, at => Size(at)).filter(at => is_wanted(file.paragraphs[at]))
}
