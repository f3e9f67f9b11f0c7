// sweep FOLDER [--dry-run] [--working NAME]... [--original NAME]...
//   [--take NAME [--line N]... [--and-sweep]]
import cli
import io
import system
import zone
import ./documents
import ./grouping
import ./moving { Mover }
import ./plans { Choices }
import ./reading
import ./report { Report }
import ./rereading
import ./roles
import ./serving
import ./taking
import ./tidying

// Sweeps away the copies of a chapter that add nothing, and gathers the rest for review.
data Options {
  folder: cli.File,          // the folder of chapters
  dry_run: Bool,             // say what would be done, and change nothing
  working: List<KeptName>,   // take this file in FOLDER as a working chapter
  original: List<KeptName>,  // take this file in FOLDER, or below it, as an author's original
  variant: Text?,            // take this variant's edits into its working chapter, and tidy nothing
  lines: List<Int>,          // take only the paragraph that starts at this line of the variant
  and_sweep: Bool,           // after the take, sweep the variant if it has no wording of its own
}
  where not working.any(name => original.has(name)),
    "a file can't be both --working and --original",
    lines.is_empty() or variant is not none, "--line needs --take",
    not and_sweep or variant is not none, "--and-sweep needs --take"

type KeptName = Text where not moving.is_set_aside(it), "can't be a file that was set aside"

Options is cli.Cli {
  folder as "FOLDER",
  dry_run as "-n --dry-run",
  working as "-w --working NAME",
  original as "-o --original NAME",
  variant as "--take NAME",
  lines as "--line N",
  and_sweep as "--and-sweep"
}

fn Options.choices(self) -> Choices {
  Choices {
    working: @working.map(name => Text(name)),
    originals: @original.map(name => Text(name)),
  }
}

// Outside a take, nothing is deleted or overwritten, since these calls only read, or use a name
// that's free.
claim never uses files except [
  files.read,
  io.Folder.open_to_edit,
  io.Folder.lock,
  io.Folder.sync,
  io.Folder.make_folders,
  io.Folder.save_new,
  io.Folder.rename_new,
  Mover.replace_chapter,
]

// Nor does a take overwrite anything. The claims on `Mover.replace_chapter` cover the last three.
claim never uses files except [
  files.read,
  io.Folder.open_to_edit,
  io.Folder.lock,
  io.Folder.sync,
  io.Folder.make_folders,
  io.Folder.remove_folder_if_empty,
  io.Folder.save_new,
  io.Folder.stage,
  io.Folder.rename_new,
  io.Folder.swap,
  io.Folder.remove,
]

claim never uses Mover.replace_chapter except [run]

// Every move is made by `Mover.move`, during `run`, so the rules on those two cover them all.
claim never uses io.Folder.rename_new except [Mover.move, Mover.replace_chapter]
claim never uses Mover.move except [run]

// Only these two call it, so `sweep`'s requirement covers all moves but those for review.
claim never uses Mover.move except [Mover.sweep, Mover.gather]

fn main() -> u8 {
  options = cli.read<Options>("sweep") catch e { return cli.report(e) }
  outcome = run(options) catch e { return io.report(2, "sweep: {e}") }
  outcome.print_totals()
  if outcome.needs_attention { 1 } else { 0 }
}

fn run(options: Options) -> Report {
  claim if options.dry_run {
    io.Folder.make_folders never called
      and io.Folder.save_new never called
      and io.Folder.rename_new never called
      and Mover.replace_chapter never called
  }

  // Only a take changes a file. It moves none, unless it's told to sweep its own variant.
  claim if options.variant is none { Mover.replace_chapter never called }
  claim before Mover.move(_, variant, _, _) {
    options.variant is none or (options.and_sweep and options.variant == variant.file_name)
  }

  // A take sweeps no wording of the variant's own, even if there's nothing more to take.
  claim before Mover.move(_, variant, kept, _) {
    options.variant is none or documents.is_all_kept(variant, kept)
  }

  // A file that's moved isn't one that the editor named, an original, or kept by any chapter.
  claim before Mover.move(_, variant, _, _) {
    every name in options.working + options.original { variant.file_name != name }
  }

  // Its wording is all in the kept files, or else a note that shows the rest is already there.
  claim before Mover.move(_, variant, kept, to) {
    documents.is_all_kept(variant, kept) or moving.was_noted(variant, kept, to)
  }

  // While a working chapter is empty, any text in a variant may be the only current one.
  claim before Mover.move(_, variant, kept, _) {
    kept.working.paragraphs.size > 0 or variant.paragraphs.size == 0
  }

  claim grouping.group.calls.size <= 1
  claim before Mover.move(_, variant, kept, _) {
    any grouping.group(files, _, choices) returned plan {
      roles.may_move(variant, files, choices)
        and grouping.is_spare(variant.file_name, plan.chapters)
        and any chapter in plan.chapters {
          identical(chapter.kept, kept)
            or (options.and_sweep and documents.is_revision_of(kept, chapter.kept))
        }
    }
  }

  path = options.folder.path()
  folder = if options.dry_run { io.Folder.open_to_read(path) } else { io.Folder.open_to_edit(path) }

  // Runs take turns, or each could sweep the file that the other was told to keep.
  _lock = folder.lock(shared: options.dry_run)
  today = zone.local(system.time_zone()).to_local(Clock.now()).date

  choices = options.choices()
  gathered: Str? = if options.variant is some(name) and moving.is_gathered(name) {
    name
  } else {
    none
  }

  var found = reading.read_all(folder, choices.all(), gathered)
  rereading.at_sure_seams(edit found.files, choices)
  unread = found.unread.map(file => file.file_name)
  plan = grouping.group(found.files, unread, choices)

  mover = Mover(folder, today)
  var outcome = Report(options.dry_run, is_take: options.variant is not none)
  if options.variant is some(name) {
    asked = taking.Options {
      lines: options.lines,
      choices,
      and_sweep: options.and_sweep,
      dry_run: options.dry_run,
    }

    taking.take_from(name, asked, found, plan, mover, edit outcome)
    return outcome
  }

  for chapter in plan.chapters {
    unread_original = serving.unread_original(chapter.kept, found.files, unread)
    tidying.tidy(chapter, unread_original, mover, options.dry_run, edit outcome)
  }

  for file in plan.unplaced { outcome.unplaced(file) }
  for file in found.unread { outcome.unread(file) }
  outcome
}
