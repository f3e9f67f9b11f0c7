// sweep FOLDER [--dry-run] [--working NAME]... [--original NAME]...
import cli
import io
import system
import zone
import ./documents { Document, Kept }
import ./grouping { Chapter, Choices }
import ./moving { Mover }
import ./reading
import ./report { Report }
import ./rereading

// Sweeps away the copies of a chapter that add nothing, and gathers the rest for review.
data Options {
  folder: cli.File,          // the folder of chapters
  dry_run: Bool,             // say what would be moved, and move nothing
  working: List<KeptName>,   // take this file in FOLDER as a working chapter
  original: List<KeptName>,  // take this file in FOLDER, or below it, as an author's original
} where not working.any(name => original.has(name)), "a file can't be both --working and --original"

type KeptName = Text where not moving.is_set_aside(it), "can't be a file that was set aside"

Options is cli.Cli {
  folder as "FOLDER",
  dry_run as "-n --dry-run",
  working as "-w --working NAME",
  original as "-o --original NAME"
}

// Nothing is deleted or overwritten, since these calls only read, or use a name that's free.
claim never uses files except [
  files.read,
  io.Folder.open_to_edit,
  io.Folder.lock,
  io.Folder.sync,
  io.Folder.make_folders,
  io.Folder.save_new,
  io.Folder.rename_new,
]

// Every move is made by `Mover.move`, during `run`, so the rules on those two cover them all.
claim never uses io.Folder.rename_new except [Mover.move]
claim never uses Mover.move except [run]

// Only these two call it, so `sweep`'s requirement covers all moves but those for review.
claim never uses Mover.move except [Mover.sweep, Mover.gather]

fn main() -> u8 {
  options = cli.read<Options>("sweep") catch e { return cli.report(e) }
  outcome = run(options) catch e { return io.report(2, "sweep: {e}") }
  outcome.print_totals()
  if outcome.needs_attention { 1 } else { 0 }
}

fn run(options: Options) -> Report {
  claim if options.dry_run {
    io.Folder.make_folders never called
      and io.Folder.save_new never called
      and io.Folder.rename_new never called
  }

  // A file that's moved isn't one that the editor named, an original, or kept by any chapter.
  claim before Mover.move(_, variant, _, _) {
    every name in options.working + options.original { variant.file_name != name }
  }

  // Its wording is all in the kept files, or else a note that shows the rest is already there.
  claim before Mover.move(_, variant, kept, to) {
    documents.is_all_kept(variant, kept) or moving.was_noted(variant, kept, to)
  }

  // While a working chapter is empty, any text in a variant may be the only current one.
  claim before Mover.move(_, variant, kept, _) {
    kept.working.paragraphs.size > 0 or variant.paragraphs.size == 0
  }

  claim grouping.group.calls.size <= 1
  claim before Mover.move(_, variant, kept, _) {
    any grouping.group(files, _, choices) returned plan {
      grouping.may_move(variant, files, choices)
        and grouping.is_spare(variant.file_name, plan.chapters)
        and any chapter in plan.chapters { identical(chapter.kept, kept) }
    }
  }

  path = options.folder.path()
  folder = if options.dry_run { io.Folder.open_to_read(path) } else { io.Folder.open_to_edit(path) }

  // Runs take turns, or each could sweep the file that the other was told to keep.
  _lock = folder.lock(shared: options.dry_run)
  today = zone.local(system.time_zone()).to_local(Clock.now()).date

  choices = Choices {
    working: options.working.map(name => Text(name)),
    originals: options.original.map(name => Text(name)),
  }

  var found = reading.read_all(folder, choices.working + choices.originals)
  grouping.align(edit found.files, choices)
  unread = found.unread.map(file => file.file_name)
  plan = grouping.group(found.files, unread, choices)

  mover = Mover(folder, today)
  var outcome = Report(options.dry_run)
  for chapter in plan.chapters {
    unread_original = grouping.unread_original(chapter.kept, found.files, unread)
    tidy(chapter, unread_original, mover, options.dry_run, edit outcome)
  }

  for file in plan.unplaced { outcome.unplaced(file) }
  for file in found.unread { outcome.unread(file) }
  outcome
}

spec fn is_variant_of(file: Document, chapter: Chapter) -> Bool {
  any listed in chapter.variants { documents.is_same_file(file, listed) }
}

fn tidy(
  chapter: Chapter,
  unread_original: Text?,
  mover: Mover,
  is_dry_run: Bool,
  edit outcome: Report,
) {
  claim before Mover.move(_, variant, kept, _) {
    is_variant_of(variant, chapter)
      and identical(kept, chapter.kept)
      and (kept.working.paragraphs.size > 0 or variant.paragraphs.size == 0)
  }

  kept = chapter.kept
  report.print_heading(kept)
  var to_review = List<Frozen<Document>>()
  for listed in chapter.variants {
    invariant every waiting in to_review { is_variant_of(waiting, chapter) }

    variant = rereading.against(listed, kept)
    if kept.working.is_empty() and not variant.is_empty() {
      outcome.held_back(variant.file_name)
      continue
    }

    {
      mover.check(variant, kept)
      if variant.adds_nothing_to(kept) {
        outcome.swept(variant, kept, if is_dry_run { none } else { mover.sweep(variant, kept) })
      } else if unread_original is some(original) {
        // Its wording may be the author's, so a note couldn't say which edits are its own.
        outcome.undecided(variant.file_name, original)
      } else {
        to_review.push(variant)
      }
    } catch obstacle {
      outcome.stuck(variant.file_name, obstacle)
    }
  }

  if is_dry_run {
    for variant in to_review { outcome.gathered(variant, kept, to: none) }
  } else if not to_review.is_empty() {
    gather(to_review, kept, mover, edit outcome)
  }
}

fn gather(variants: [Frozen<Document>], kept: Kept, mover: Mover, edit outcome: Report) {
  claim before io.Folder.rename_new(_, _, _, _, _) { io.Folder.save_new returned _ }
  claim before Mover.move(_, variant, against, to) { moving.was_noted(variant, against, to) }

  review = mover.start_review(variants, kept) catch obstacle {
    for variant in variants { outcome.stuck(variant.file_name, obstacle) }
    return
  }

  for variant in variants {
    mover.gather(variant, kept, review) catch obstacle {
      outcome.stuck(variant.file_name, obstacle)
      continue
    }

    outcome.gathered(variant, kept, review.path)
  }
}
