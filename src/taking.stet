// Takes a variant's edits into its working chapter, and then sweeps the variant if it's asked to.
import ./documents { Document, Kept }
import ./moving { Mover }
import ./plans { Choices, Plan }
import ./proposing { Decision }
import ./reading { Found }
import ./report { Report }
import ./rereading
import ./revising
import ./roles
import ./serving
import ./settling { Request }

// With no `lines`, all the variant's own paragraphs are taken.
pub data Options { lines: [Int], choices: read Choices, and_sweep: Bool, dry_run: Bool }

pub type Mistake = no_variant(name: Text) | no_paragraph(line: Int)

Mistake is Shown {
  fn text(self) -> LogLine {
    match self {
      :no_variant(name) => "--take: {name} isn't a variant of any chapter here"
      :no_paragraph(line) => "--line: no paragraph of the variant starts at line {line}"
    }
  }
}

pub fn take_from(
  name: Str,
  options: Options,
  found: Found,
  plan: Plan,
  mover: Mover,
  edit outcome: Report,
) {
  for chapter in plan.chapters {
    listed = chapter.variants.first_where(file => file.file_name == name) else continue
    kept = chapter.kept
    variant = rereading.against(listed, kept)
    check_lines(variant, options.lines)
    report.print_heading(kept)
    unread_original =
      serving.unread_original(kept, found.files, found.unread.map(file => file.file_name))
    take_edits(
      variant,
      kept,
      unread_original,
      found.files,
      options,
      mover,
      edit outcome,
    ) catch obstacle {
      outcome.stuck(name, obstacle)
    }

    return
  }

  if plan.unplaced.first_where(file => file.file_name == name) is some(unplaced)
      and unplaced.doubt is not :no_chapter {
    outcome.unplaced(unplaced)
  } else if found.unread.first_where(file => file.file_name == name) is some(unread)
      and roles.may_be_variant(name, found.files) {
    outcome.unread(unread)
  } else {
    fail Mistake.no_variant(name)
  }
}

fn check_lines(variant: Document, lines: [Int]) {
  starts = Set.of(variant.paragraphs.map(paragraph => paragraph.line))
  if lines.first_where(line => not starts.has(line)) is some(line) {
    fail Mistake.no_paragraph(line)
  }
}

fn take_edits(
  variant: Document,
  kept: Kept,
  unread_original: Text?,
  files: [Frozen<Document>],
  options: Options,
  mover: Mover,
  edit outcome: Report,
) {
  // Nothing is written unless something is taken, nor while the chapter is empty or its original in
  // doubt.
  claim before Mover.replace_chapter(_, _, _, _) {
    kept.working.paragraphs.size > 0
      and unread_original is none
      and any settling.decide(_, _, _) returned decisions {
        any decision in decisions { decision.is_taken() }
      }
  }

  // The variant is only swept once what's taken is in the chapter. `Mover.sweep` then syncs that,
  // and finds that it still holds this text.
  claim Mover.gather never called
  claim before Mover.move(_, _, against, _) {
    unread_original is none and any settling.decide(_, _, _) returned decisions {
      if decisions.any(decision => decision.is_taken()) {
        Mover.replace_chapter(text: against.working.contents) returned _
      } else {
        identical(against, kept)
      }
    }
  }

  if kept.holds_back(variant) { return outcome.held_back(variant.file_name) }

  mover.check_take(variant, kept)
  if unread_original is some(original) { return outcome.undecided(variant.file_name, original) }

  decisions = settling.decide(variant, kept, Request {
    lines: options.lines,
    files,
    choices: options.choices,
  })

  needs_text = options.and_sweep or not options.dry_run
  revised: Text? = if needs_text and decisions.any(decision => decision.is_taken()) {
    revising.revise(kept.working, variant, decisions)
  } else {
    none
  }

  if not options.dry_run and revised is some(text) {
    outcome.replaced(mover.replace_chapter(text, variant, kept))
  }

  for decision in decisions { outcome.decided(decision) }
  if not options.and_sweep { return }
  if revised is some(text) {
    (reread, now_kept) = rereading.after_take(text, variant, kept, files, options.choices)
    sweep_taken(reread, now_kept, decisions, mover, options.dry_run, edit outcome)
  } else {
    sweep_taken(variant, kept, decisions, mover, options.dry_run, edit outcome)
  }
}

// `kept` has the chapter as the take leaves it. It isn't enough that there's nothing more to take,
// since a paragraph that was merged with the editor's is still in no kept file.
fn sweep_taken(
  variant: Document,
  kept: Kept,
  decisions: [Decision],
  mover: Mover,
  is_dry_run: Bool,
  edit outcome: Report,
) {
  if kept.holds_back(variant) {
    outcome.held_back(variant.file_name)
  } else if variant.adds_nothing_to(kept) {
    outcome.swept(variant, kept, if is_dry_run { none } else { mover.sweep(variant, kept) })
  } else {
    report.print_kept(variant.file_name, settling.are_all_in(decisions, variant, kept))
  }
}
