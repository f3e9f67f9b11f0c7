// sweep FOLDER [--dry-run] [--working NAME]... [--original NAME]...
//   [--take NAME [--line N]... [--and-sweep]]
import cli
import io
import system
import zone
import ./documents { Document, Kept }
import ./grouping
import ./moving { Mover }
import ./plans { Chapter, Choices, Plan }
import ./proposing { Decision }
import ./reading { Found }
import ./report { Report }
import ./rereading
import ./revising
import ./roles
import ./serving
import ./settling { Request }

// Sweeps away the copies of a chapter that add nothing, and gathers the rest for review.
data Options {
  folder: cli.File,          // the folder of chapters
  dry_run: Bool,             // say what would be done, and change nothing
  working: List<KeptName>,   // take this file in FOLDER as a working chapter
  original: List<KeptName>,  // take this file in FOLDER, or below it, as an author's original
  variant: Text?,            // take this variant's edits into its working chapter, and tidy nothing
  lines: List<Int>,          // take only the paragraph that starts at this line of the variant
  and_sweep: Bool,           // after the take, sweep the variant if it has no wording of its own
}
  where not working.any(name => original.has(name)),
    "a file can't be both --working and --original",
    lines.is_empty() or variant is not none, "--line needs --take",
    not and_sweep or variant is not none, "--and-sweep needs --take"

type KeptName = Text where not moving.is_set_aside(it), "can't be a file that was set aside"

Options is cli.Cli {
  folder as "FOLDER",
  dry_run as "-n --dry-run",
  working as "-w --working NAME",
  original as "-o --original NAME",
  variant as "--take NAME",
  lines as "--line N",
  and_sweep as "--and-sweep"
}

fn Options.choices(self) -> Choices {
  Choices {
    working: @working.map(name => Text(name)),
    originals: @original.map(name => Text(name)),
  }
}

type Mistake = no_variant(name: Text) | no_paragraph(line: Int)

Mistake is Shown {
  fn text(self) -> LogLine {
    match self {
      :no_variant(name) => "--take: {name} isn't a variant of any chapter here"
      :no_paragraph(line) => "--line: no paragraph of the variant starts at line {line}"
    }
  }
}

// Outside a take, nothing is deleted or overwritten, since these calls only read, or use a name
// that's free.
claim never uses files except [
  files.read,
  io.Folder.open_to_edit,
  io.Folder.lock,
  io.Folder.sync,
  io.Folder.make_folders,
  io.Folder.save_new,
  io.Folder.rename_new,
  Mover.replace_chapter,
]

// Nor does a take overwrite anything. The claims on `Mover.replace_chapter` cover the last three.
claim never uses files except [
  files.read,
  io.Folder.open_to_edit,
  io.Folder.lock,
  io.Folder.sync,
  io.Folder.make_folders,
  io.Folder.remove_folder_if_empty,
  io.Folder.save_new,
  io.Folder.stage,
  io.Folder.rename_new,
  io.Folder.swap,
  io.Folder.remove,
]

claim never uses Mover.replace_chapter except [run]

// Every move is made by `Mover.move`, during `run`, so the rules on those two cover them all.
claim never uses io.Folder.rename_new except [Mover.move, Mover.replace_chapter]
claim never uses Mover.move except [run]

// Only these two call it, so `sweep`'s requirement covers all moves but those for review.
claim never uses Mover.move except [Mover.sweep, Mover.gather]

fn main() -> u8 {
  options = cli.read<Options>("sweep") catch e { return cli.report(e) }
  outcome = run(options) catch e { return io.report(2, "sweep: {e}") }
  outcome.print_totals()
  if outcome.needs_attention { 1 } else { 0 }
}

fn run(options: Options) -> Report {
  claim if options.dry_run {
    io.Folder.make_folders never called
      and io.Folder.save_new never called
      and io.Folder.rename_new never called
      and Mover.replace_chapter never called
  }

  // Only a take changes a file. It moves none, unless it's told to sweep its own variant.
  claim if options.variant is none { Mover.replace_chapter never called }
  claim before Mover.move(_, variant, _, _) {
    options.variant is none or (options.and_sweep and options.variant == variant.file_name)
  }

  // A take sweeps no wording of the variant's own, even if there's nothing more to take.
  claim before Mover.move(_, variant, kept, _) {
    options.variant is none or documents.is_all_kept(variant, kept)
  }

  // A file that's moved isn't one that the editor named, an original, or kept by any chapter.
  claim before Mover.move(_, variant, _, _) {
    every name in options.working + options.original { variant.file_name != name }
  }

  // Its wording is all in the kept files, or else a note that shows the rest is already there.
  claim before Mover.move(_, variant, kept, to) {
    documents.is_all_kept(variant, kept) or moving.was_noted(variant, kept, to)
  }

  // While a working chapter is empty, any text in a variant may be the only current one.
  claim before Mover.move(_, variant, kept, _) {
    kept.working.paragraphs.size > 0 or variant.paragraphs.size == 0
  }

  claim grouping.group.calls.size <= 1
  claim before Mover.move(_, variant, kept, _) {
    any grouping.group(files, _, choices) returned plan {
      roles.may_move(variant, files, choices)
        and grouping.is_spare(variant.file_name, plan.chapters)
        and any chapter in plan.chapters {
          identical(chapter.kept, kept)
            or (options.and_sweep and documents.is_revision_of(kept, chapter.kept))
        }
    }
  }

  path = options.folder.path()
  folder = if options.dry_run { io.Folder.open_to_read(path) } else { io.Folder.open_to_edit(path) }

  // Runs take turns, or each could sweep the file that the other was told to keep.
  _lock = folder.lock(shared: options.dry_run)
  today = zone.local(system.time_zone()).to_local(Clock.now()).date

  choices = options.choices()
  gathered: Str? = if options.variant is some(name) and moving.is_gathered(name) {
    name
  } else {
    none
  }

  var found = reading.read_all(folder, choices.all(), gathered)
  rereading.at_sure_seams(edit found.files, choices)
  unread = found.unread.map(file => file.file_name)
  plan = grouping.group(found.files, unread, choices)

  mover = Mover(folder, today)
  var outcome = Report(options.dry_run, is_take: options.variant is not none)
  if options.variant is some(name) {
    take_from(name, options, found, plan, mover, edit outcome)
    return outcome
  }

  for chapter in plan.chapters {
    unread_original = serving.unread_original(chapter.kept, found.files, unread)
    tidy(chapter, unread_original, mover, options.dry_run, edit outcome)
  }

  for file in plan.unplaced { outcome.unplaced(file) }
  for file in found.unread { outcome.unread(file) }
  outcome
}

spec fn is_variant_of(file: Document, chapter: Chapter) -> Bool {
  any listed in chapter.variants { documents.is_same_file(file, listed) }
}

fn tidy(
  chapter: Chapter,
  unread_original: Text?,
  mover: Mover,
  is_dry_run: Bool,
  edit outcome: Report,
) {
  claim before Mover.move(_, variant, kept, _) {
    is_variant_of(variant, chapter)
      and identical(kept, chapter.kept)
      and (kept.working.paragraphs.size > 0 or variant.paragraphs.size == 0)
  }

  kept = chapter.kept
  report.print_heading(kept)
  var to_review = List<Frozen<Document>>()
  for listed in chapter.variants {
    invariant every waiting in to_review { is_variant_of(waiting, chapter) }

    variant = rereading.against(listed, kept)
    if kept.holds_back(variant) {
      outcome.held_back(variant.file_name)
      continue
    }

    {
      mover.check(variant, kept)
      if variant.adds_nothing_to(kept) {
        outcome.swept(variant, kept, if is_dry_run { none } else { mover.sweep(variant, kept) })
      } else if unread_original is some(original) {
        // Its wording may be the author's, so a note couldn't say which edits are its own.
        outcome.undecided(variant.file_name, original)
      } else {
        to_review.push(variant)
      }
    } catch obstacle {
      outcome.stuck(variant.file_name, obstacle)
    }
  }

  if is_dry_run {
    for variant in to_review { outcome.gathered(variant, kept, to: none) }
  } else if not to_review.is_empty() {
    gather(to_review, kept, mover, edit outcome)
  }
}

fn gather(variants: [Frozen<Document>], kept: Kept, mover: Mover, edit outcome: Report) {
  claim before io.Folder.rename_new(_, _, _, _, _) { io.Folder.save_new returned _ }
  claim before Mover.move(_, variant, against, to) { moving.was_noted(variant, against, to) }

  review = mover.start_review(variants, kept) catch obstacle {
    for variant in variants { outcome.stuck(variant.file_name, obstacle) }
    return
  }

  for variant in variants {
    mover.gather(variant, kept, review) catch obstacle {
      outcome.stuck(variant.file_name, obstacle)
      continue
    }

    outcome.gathered(variant, kept, review.path)
  }
}

fn take_from(
  name: Str,
  options: Options,
  found: Found,
  plan: Plan,
  mover: Mover,
  edit outcome: Report,
) {
  for chapter in plan.chapters {
    listed = chapter.variants.first_where(file => file.file_name == name) else continue
    kept = chapter.kept
    variant = rereading.against(listed, kept)
    check_lines(variant, options.lines)
    report.print_heading(kept)
    unread_original =
      serving.unread_original(kept, found.files, found.unread.map(file => file.file_name))
    take_edits(
      variant,
      kept,
      unread_original,
      found.files,
      options,
      mover,
      edit outcome,
    ) catch obstacle {
      outcome.stuck(name, obstacle)
    }

    return
  }

  if plan.unplaced.first_where(file => file.file_name == name) is some(unplaced)
      and unplaced.doubt is not :no_chapter {
    outcome.unplaced(unplaced)
  } else if found.unread.first_where(file => file.file_name == name) is some(unread)
      and roles.may_be_variant(name, found.files) {
    outcome.unread(unread)
  } else {
    fail Mistake.no_variant(name)
  }
}

fn check_lines(variant: Document, lines: [Int]) {
  starts = Set.of(variant.paragraphs.map(paragraph => paragraph.line))
  if lines.first_where(line => not starts.has(line)) is some(line) {
    fail Mistake.no_paragraph(line)
  }
}

fn take_edits(
  variant: Document,
  kept: Kept,
  unread_original: Text?,
  files: [Frozen<Document>],
  options: Options,
  mover: Mover,
  edit outcome: Report,
) {
  // Nothing is written unless something is taken, nor while the chapter is empty or its original in
  // doubt.
  claim before Mover.replace_chapter(_, _, _, _) {
    kept.working.paragraphs.size > 0
      and unread_original is none
      and any settling.decide(_, _, _) returned decisions {
        any decision in decisions { decision.is_taken() }
      }
  }

  // The variant is only swept once what's taken is in the chapter. `Mover.sweep` then syncs that,
  // and finds that it still holds this text.
  claim Mover.gather never called
  claim before Mover.move(_, _, against, _) {
    unread_original is none and any settling.decide(_, _, _) returned decisions {
      if decisions.any(decision => decision.is_taken()) {
        Mover.replace_chapter(text: against.working.contents) returned _
      } else {
        identical(against, kept)
      }
    }
  }

  if kept.holds_back(variant) { return outcome.held_back(variant.file_name) }

  mover.check_take(variant, kept)
  if unread_original is some(original) { return outcome.undecided(variant.file_name, original) }

  choices = options.choices()
  decisions = settling.decide(variant, kept, Request { lines: options.lines, files, choices })
  needs_text = options.and_sweep or not options.dry_run
  revised: Text? = if needs_text and decisions.any(decision => decision.is_taken()) {
    revising.revise(kept.working, variant, decisions)
  } else {
    none
  }

  if not options.dry_run and revised is some(text) {
    outcome.replaced(mover.replace_chapter(text, variant, kept))
  }

  for decision in decisions { outcome.decided(decision) }
  if not options.and_sweep { return }
  if revised is some(text) {
    (reread, now_kept) = rereading.after_take(text, variant, kept, files, choices)
    sweep_taken(reread, now_kept, decisions, mover, options.dry_run, edit outcome)
  } else {
    sweep_taken(variant, kept, decisions, mover, options.dry_run, edit outcome)
  }
}

// `kept` has the chapter as the take leaves it. It isn't enough that there's nothing more to take,
// since a paragraph that was merged with the editor's is still in no kept file.
fn sweep_taken(
  variant: Document,
  kept: Kept,
  decisions: [Decision],
  mover: Mover,
  is_dry_run: Bool,
  edit outcome: Report,
) {
  if kept.holds_back(variant) {
    outcome.held_back(variant.file_name)
  } else if variant.adds_nothing_to(kept) {
    outcome.swept(variant, kept, if is_dry_run { none } else { mover.sweep(variant, kept) })
  } else {
    report.print_kept(variant.file_name, settling.are_all_in(decisions, variant, kept))
  }
}
