// sweep FOLDER [--dry-run] [--working NAME]... [--original NAME]...
import cli
import io
import system
import time
import zone
import ./documents { Document }
import ./grouping { Chapter, Choices }
import ./moving
import ./reading
import ./report { Report }

// Sweeps away the copies of a chapter that add nothing, and gathers the rest for review.
data Options {
  folder: cli.File,          // the folder of chapters
  dry_run: Bool,             // say what would be moved, and move nothing
  working: List<KeptName>,   // take this file in FOLDER as a working chapter
  original: List<KeptName>,  // take this file in FOLDER, or below it, as an author's original
} where not working.any(name => original.has(name)), "a file can't be both --working and --original"

type KeptName = Text where not moving.is_set_aside(it), "can't be a file that was set aside"

Options is cli.Cli {
  folder as "FOLDER",
  dry_run as "-n --dry-run",
  working as "-w --working NAME",
  original as "-o --original NAME"
}

fn main() -> u8 {
  options = cli.read<Options>("sweep") catch e { return cli.report(e) }
  outcome = run(options) catch e { return io.report(2, "sweep: {e}") }
  outcome.print_totals()
  if outcome.needs_attention { 1 } else { 0 }
}

fn run(options: Options) -> Report {
  path = options.folder.path()
  folder = if options.dry_run { io.Folder.open_to_read(path) } else { io.Folder.open_to_edit(path) }

  // Runs take turns, or each could sweep the file that the other was told to keep.
  _lock = folder.lock(shared: options.dry_run)
  today = zone.local(system.time_zone()).to_local(Clock.now()).date

  choices = Choices {
    working: options.working.map(name => Text(name)),
    originals: options.original.map(name => Text(name)),
  }

  found = reading.read_all(folder, choices.working + choices.originals)
  plan = grouping.group(found.files, found.unread.map(file => file.file_name), choices)

  var outcome = Report(options.dry_run)
  for chapter in plan.chapters {
    report.print_heading(chapter.kept)
    if options.dry_run {
      preview(chapter, edit outcome)
    } else {
      tidy(folder, chapter, today, edit outcome)
    }
  }

  for file in plan.unplaced { outcome.unplaced(file) }
  for file in found.unread { outcome.unread(file) }
  outcome
}

fn preview(chapter: Chapter, edit outcome: Report) {
  for variant in chapter.variants {
    if variant.adds_nothing_to(chapter.kept) {
      outcome.swept(variant, chapter.kept, to: none)
    } else {
      outcome.gathered(variant, chapter.kept, to: none)
    }
  }
}

fn tidy(folder: io.Folder, chapter: Chapter, today: time.Date, edit outcome: Report) {
  kept = chapter.kept
  var to_review = List<Frozen<Document>>()
  for variant in chapter.variants {
    if variant.adds_nothing_to(kept) {
      outcome.swept(variant, kept, moving.sweep(folder, variant, kept, today)) catch obstacle {
        outcome.stuck(variant.file_name, obstacle)
      }
    } else {
      to_review.push(variant)
    }
  }

  if to_review.is_empty() { return }
  review = moving.start_review(folder, to_review, kept, today) catch obstacle {
    for variant in to_review { outcome.stuck(variant.file_name, obstacle) }
    return
  }

  for variant in to_review {
    moving.gather(folder, variant, review) catch obstacle {
      outcome.stuck(variant.file_name, obstacle)
      continue
    }

    outcome.gathered(variant, kept, review.path)
  }
}
