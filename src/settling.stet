// Decides what a take does, so that repeating it changes nothing more. There are two ways in which
// a second take could make an edit again:
// - It could merge the same paragraphs, and not see that the edit is in. carrying.stet handles
//   that.
// - It could trace the variant to other paragraphs, since the first take changed the chapter. That
//   only shows by trying the whole take again, which this module does.
import ./documents { Document, Kept }
import ./merging
import ./plans { Choices }
import ./proposing { Decision }
import ./rereading
import ./revising

// What stays the same from one run of a take to the next.
pub data Request { lines: [Int], files: [Frozen<Document>], choices: read Choices }

// Follows the proposal, but leaves as a clash whatever would lead a second take to change more.
pub fn decide(variant: Document, kept: Kept, request: Request) -> List<Decision> {
  claim every decision in result {
    (request.lines.size == 0 or request.lines.has(decision.paragraph.line))
      and not (decision.is_taken() and documents.is_kept(decision.paragraph, kept))
  }

  proposed = proposing.propose(variant, kept, request.lines)
  unsettling = request.unsettling(proposed, variant, kept)
  if unsettling.is_empty() { return proposed }

  rest = leaving(proposed, at => unsettling.has(at))
  if request.settles(rest, variant, kept) { rest } else { leaving(proposed, _ => true) }
}

// Whether the variant has nothing more to give, once these decisions have made the chapter in
// `revised`. What they took is known to be in, even if it now looks like a clash.
pub fn are_all_in(decisions: [Decision], variant: Document, revised: Kept) -> Bool {
  var taken = Set<Int>()
  for decision in decisions {
    if decision.is_taken() { taken.add(decision.paragraph.line) }
  }

  // The first test only saves tracing the variant again.
  variant.paragraphs.all(paragraph => taken.has(paragraph.line) or revised.has(paragraph))
    or proposing.propose(variant, revised, [])
      .all(next => taken.has(next.paragraph.line) or next.outcome is :nothing)
}

// Whether, after these decisions, a second take would leave all that it proposed as unsettling.
fn Request.settles(self, decisions: [Decision], variant: Document, kept: Kept) -> Bool {
  if not decisions.any(decision => decision.is_taken()) { return true }
  (reread, revised) = @after(decisions, variant, kept)
  next = proposing.propose(reread, revised, @lines)
  @unsettling(next, reread, revised).size == next.count(decision => decision.is_taken())
}

fn leaving(take decisions: List<Decision>, is_left: fn(Size) -> Bool) -> List<Decision> {
  for edit decision in decisions {
    if decision.is_taken() and is_left(decision.at) { decision.outcome = :clashes }
  }

  decisions
}

// For each paragraph that a second proposal would take, this has the nearest that the first does.
fn Request.unsettling(self, decisions: [Decision], variant: Document, kept: Kept) -> Set<Size> {
  taken = decisions.filter(decision => decision.is_taken())
  if taken.is_empty() or decisions.all(is_taken_verbatim) { return Set() }
  (reread, revised) = @after(decisions, variant, kept)
  again = proposing.propose(reread, revised, @lines).filter(decision => decision.is_taken())
  Set.of(again.filter_map(second => {
    taken.min_by(first => (first.paragraph.line - second.paragraph.line).abs())?.at
  }))
}

// The chapter then has this paragraph, so it's no longer the variant's own.
fn is_taken_verbatim(decision: Decision) -> Bool {
  match decision.outcome {
    :edited(_, pieces) => merging.text_of(pieces) == decision.paragraph.text()
    :added(_) => true
    :clashes | :reshapes | :nothing => false
  }
}

fn Request.after(
  self,
  decisions: [Decision],
  variant: Document,
  kept: Kept,
) -> (Frozen<Document>, Kept) {
  text = revising.revise(kept.working, variant, decisions)
  rereading.after_take(text, variant, kept, @files, @choices)
}
