// Proposes what a take should do with each of a variant's paragraphs. A proposal may not be safe to
// repeat, so a take acts on `settling.decide`, which checks that.
import ./aligning
import ./carrying
import ./documents { Document, Kept }
import ./edits { Passage }
import ./merging { Piece }
import ./paragraphs { Paragraph }
import ./tokens
import ./tracing { Bridge, Traces }

// `at` and `before` are positions of the working chapter's paragraphs.
pub type Outcome =
  | edited(at: Size, pieces: List<Piece>)
  | added(before: Size)
  | clashes
  | reshapes  // it splits, joins or cuts paragraphs
  | nothing

// `at` is the position of the paragraph in the variant.
pub data Decision { at: Size, paragraph: read Paragraph, outcome: Outcome }

pub fn Decision.is_taken(self) -> Bool { @outcome is :edited(_, _) | :added(_) }

// It covers the paragraphs that start at these lines, or with no lines, all the variant's own.
pub fn propose(variant: Document, kept: Kept, lines: [Int]) -> List<Decision> {
  claim every decision in result {
    (lines.size == 0 or lines.has(decision.paragraph.line))
      and (decision.outcome is :nothing or not documents.is_kept(decision.paragraph, kept))
  }

  comparison = Comparison(variant, kept)
  var passages = Map<Size, Passage>()
  for found in edits.along(comparison.traces, variant, kept) {
    if found.change is :wording(at, _) { passages[at] = found.passage }
  }

  var decisions = List<Decision>()
  for at, paragraph in variant.paragraphs {
    is_own = not kept.has(paragraph)
    if not (lines.has(paragraph.line) or (lines.is_empty() and is_own)) { continue }
    outcome: Outcome = if is_own { comparison.outcome(at, passages[at]) } else { :nothing }
    decisions.push(Decision { at, paragraph, outcome })
  }

  decisions
}

// For each of the working chapter's paragraphs, `parts` has the variant's that were made from it,
// however short they are.
type Comparison { variant: read Document, kept: read Kept, traces: Traces, parts: List<List<Size>> }

fn Comparison.new(variant: Document, kept: Kept) -> Comparison {
  traces = Traces(variant, kept)
  var parts = traces.working.made
  for at, source in traces.working.sources {
    if source is none and traces.working.split_from(at) is some(whole) { parts[whole].push(at) }
  }

  Comparison { variant, kept, traces, parts }
}

fn Comparison.outcome(self, at: Size, passage: Passage) -> Outcome {
  match passage {
    :at(source) if @was_dropped(at, source) => :clashes
    :at(source) if @is_split(at, source) or @lacks(source - 1) or @lacks(source + 1) => :reshapes
    :at(source) if @joins_dropped(at, source) => :reshapes
    :at(source) => @merge(at, source)
    :before(_) if @traces.working.split_from(at) is not none => :reshapes
    :before(_) if @traces.originals.any(original => original.sources[at] is not none) => :clashes
    :before(next) if @lacks(next - 1) or @lacks(next) => :reshapes
    :before(_) if @is_part_of_original(at) => :clashes
    :before(next) => :added(next)
  }
}

fn Comparison.lacks(self, source: Int) -> Bool {
  0 <= source < @kept.working.paragraphs.size and @traces.is_cut(source)
}

// Whether the editor cut the paragraph that this was made from, and `source` only looks like it.
// If the editor joined the two instead, its words are still there.
fn Comparison.was_dropped(self, at: Size, source: Size) -> Bool {
  mine = @kept.working.sample(source)
  @traces.bridges().any(bridge => {
    original = bridge.editor.base
    (bridge.variant.sources[at], bridge.editor.sources[source]) is (some(one), some(other))
      and original.paragraphs[one].letters != original.paragraphs[other].letters
      and not original.sample(one).is_piece_of(mine, original.sample(other))
  })
}

// Whether the variant joined this to a paragraph of the author's, which the editor's doesn't
// include.
fn Comparison.joins_dropped(self, at: Size, source: Size) -> Bool {
  (mine, theirs) = (@kept.working.sample(source), @variant.sample(at))
  @traces.originals.any(original => {
    original.sources[at] is some(base)
      and original.joined_into(at, base)
        .any(other => original.base.sample(other).is_piece_of(theirs, mine))
  })
}

// Whether a paragraph that looks new is text of the author's, which the editor must have cut.
fn Comparison.is_part_of_original(self, at: Size) -> Bool {
  @traces.originals.any(original => {
    original.split_from(at) is not none or original.excerpt_for(at) is not none
  })
}

// Whether the variant made another paragraph from the same one. It didn't if the other is just the
// author's, which the editor has since joined to this one or cut.
fn Comparison.is_split(self, at: Size, source: Size) -> Bool {
  @parts[source].any(other => {
    were_apart = @traces.originals.any(original => {
      (original.sources[at], original.sources[other]) is (some(one), some(two)) and one != two
    })

    other != at
      and not @was_dropped(other, source)
      and not (were_apart and @kept.has(@variant.paragraphs[other]))
  })
}

fn Comparison.merge(self, at: Size, source: Size) -> Outcome {
  mine = @kept.working.paragraphs[source]
  base = @base_of(at, source) else mine
  match carrying.carry_over(base, mine, @variant.paragraphs[at]) {
    :already_in => :nothing
    :clashes => :clashes
    :changed(pieces) if @spills_over(at, source, base, pieces) => :reshapes
    :changed(pieces) => :edited(source, pieces)
  }
}

// The variant's paragraph may cover several of the editor's. Then merging it with them all must
// give the same text as putting `pieces` in place of just `source`.
fn Comparison.spills_over(self, at: Size, source: Size, base: Paragraph, pieces: [Piece]) -> Bool {
  covered = @traces.working.joined_into(at, source)
  if covered.is_empty() { return false }

  mine = @kept.working.paragraphs
  above = if covered.has(source - 1) { mine[source - 1].text() } else { "" }
  below = if covered.has(source + 1) { mine[source + 1].text() } else { "" }
  joined = paragraphs.split("{above} {mine[source].text()} {below}")
  whole = match carrying.carry_over(base, joined[0], @variant.paragraphs[at]) {
    :already_in => joined[0].text()
    :clashes => return true
    :changed(all) => merging.text_of(all)
  }

  whole.replace(" ", "") != "{above}{merging.text_of(pieces)}{below}".replace(" ", "")
}

// Of several originals, it goes by the closest to the variant. Otherwise their differences would
// pass for its edits, and could undo the editor's.
fn Comparison.base_of(self, at: Size, source: Size) -> Paragraph? {
  var found = List<Paragraph>()
  for bridge in @traces.bridges() {
    Bridge { variant, editor } = bridge
    place = variant.sources[at]
      else editor.sources[source]
      else variant.split_from(at)
      else editor.split_from(source)
    if place is some(position) {
      found.push(variant.base.paragraphs[position])
    } else if (variant.excerpt_for(at) else editor.excerpt_for(source)) is some(excerpt) {
      found.push(excerpt)
    }
  }

  if found.size <= 1 { return found.first() }
  theirs = tokens.split(@variant.paragraphs[at])
  found.min_by(base => aligning.difference(tokens.split(base), theirs))
}
