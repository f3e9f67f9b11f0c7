// sweep FOLDER [--working NAME]... [--original NAME]...
import cli
import io
import ./grouping { Chapter, Choices }
import ./reading
import ./report { Report }

// Sweeps away the copies of a chapter that add nothing, and gathers the rest for review.
data Options {
  folder: cli.File,      // the folder of chapters
  working: List<Text>,   // take this file in FOLDER as a working chapter
  original: List<Text>,  // take this file in FOLDER, or below it, as an author's original
} where not working.any(name => original.has(name)), "a file can't be both --working and --original"

Options is cli.Cli {
  folder as "FOLDER", working as "-w --working NAME", original as "-o --original NAME"
}

fn main() -> u8 {
  options = cli.read<Options>("sweep") catch e { return cli.report(e) }
  outcome = run(options) catch e { return io.report(2, "sweep: {e}") }
  outcome.print_totals()
  if outcome.needs_attention { 1 } else { 0 }
}

fn run(options: Options) -> Report {
  folder = io.Folder.open_to_read(options.folder.path())
  found = reading.read_all(folder, options.working + options.original)
  choices = Choices { working: options.working, originals: options.original }
  plan = grouping.group(found.files, found.unread.map(file => file.file_name), choices)

  var outcome = Report(is_dry_run: true)
  for chapter in plan.chapters { tidy(chapter, edit outcome) }
  for file in plan.unplaced { outcome.unplaced(file) }
  for file in found.unread { outcome.unread(file) }
  outcome
}

fn tidy(chapter: Chapter, edit outcome: Report) {
  report.print_heading(chapter.kept)
  for variant in chapter.variants {
    if variant.adds_nothing_to(chapter.kept) {
      outcome.swept(variant.file_name)
    } else {
      outcome.gathered(variant.file_name)
    }
  }
}
