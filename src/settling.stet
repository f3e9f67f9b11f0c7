// Makes sure that repeating a take changes nothing more. A take alters the chapter that paragraphs
// are traced through, so a second one could read the same variant differently.
import ./documents { Document, Kept }
import ./merging
import ./plans { Choices }
import ./rereading
import ./revising
import ./taking { Decision }

// What stays the same from one run of a take to the next.
pub data Request { lines: [Int], files: [Frozen<Document>], choices: read Choices }

// As `taking.decide`, but whatever would lead a second take to change more is left as a clash.
pub fn decide(variant: Document, kept: Kept, request: Request) -> List<Decision> {
  claim every decision in result {
    (request.lines.size == 0 or request.lines.has(decision.paragraph.line))
      and not (decision.is_taken() and documents.is_kept(decision.paragraph, kept))
  }

  decisions = taking.decide(variant, kept, request.lines)
  unsettling = request.unsettling(decisions, variant, kept)
  if unsettling.is_empty() { return decisions }

  // The rest are only taken if a second run would then leave everything.
  rest = leaving(decisions, at => unsettling.has(at))
  if not rest.any(decision => decision.is_taken()) { return rest }
  (reread, revised) = request.after(rest, variant, kept)
  next = taking.decide(reread, revised, request.lines)
  if request.unsettling(next, reread, revised).size == next.count(decision => decision.is_taken()) {
    rest
  } else {
    leaving(decisions, _ => true)
  }
}

fn leaving(take decisions: List<Decision>, is_left: fn(Size) -> Bool) -> List<Decision> {
  for edit decision in decisions {
    if decision.is_taken() and is_left(decision.at) { decision.outcome = :clashes }
  }

  decisions
}

// For each paragraph that a second take would take, this has the nearest that the first does.
fn Request.unsettling(self, decisions: [Decision], variant: Document, kept: Kept) -> Set<Size> {
  taken = decisions.filter(decision => decision.is_taken())
  if taken.is_empty() or decisions.all(is_taken_verbatim) { return Set() }
  (reread, revised) = @after(decisions, variant, kept)
  again = taking.decide(reread, revised, @lines).filter(decision => decision.is_taken())
  Set.of(again.filter_map(second => {
    taken.min_by(first => (first.paragraph.line - second.paragraph.line).abs())?.at
  }))
}

// The chapter then has this paragraph, so it's no longer the variant's own.
fn is_taken_verbatim(decision: Decision) -> Bool {
  match decision.outcome {
    :edited(_, pieces) => merging.text_of(pieces) == decision.paragraph.text()
    :added(_) => true
    :clashes | :reshapes | :nothing => false
  }
}

fn Request.after(
  self,
  decisions: [Decision],
  variant: Document,
  kept: Kept,
) -> (Frozen<Document>, Kept) {
  text = revising.revise(kept.working, variant, decisions)
  rereading.after_take(text, variant, kept, @files, @choices)
}
