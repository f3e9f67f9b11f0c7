// Tells the editor what became of each file, as it happens.
import printf
import ./documents { Document, Kept }
import ./edits
import ./merging
import ./moving { Obstacle }
import ./names
import ./plans { Unplaced }
import ./proposing { Decision }
import ./reading { Unread }

// `needs_attention` is whether a variant had to be left for a reason that the editor can mend.
pub type Report {
  is_dry_run: Bool,
  is_take: Bool,
  swept_count: Int = 0,
  gathered_count: Int = 0,
  taken_count: Int = 0,
  left_count: Int = 0,
  earlier_text: Text? = none,
  pub readonly needs_attention: Bool = false,
}

pub fn Report.new(is_dry_run: Bool, is_take: Bool) -> Report { Report { is_dry_run, is_take } }

pub fn print_heading(kept: Kept) {
  originals = kept.originals.map(original => original.file_name).join(", ")
  compared = if originals.is_empty() { "no original found" } else { "original: {originals}" }
  print("{kept.working.file_name} ({compared})")
}

// In a dry run, `to` is none.
pub fn Report.swept(edit self, variant: Document, kept: Kept, to: Text?) {
  @swept_count += 1
  remark = if edits.find(variant, kept).is_empty() { "" } else { " (it cuts or moves paragraphs)" }
  print("  {moved("would sweep", "swept", variant, to)}{remark}")
}

pub fn Report.gathered(edit self, variant: Document, kept: Kept, to: Text?) {
  @gathered_count += 1
  own = variant.paragraphs.count(paragraph => not kept.has(paragraph))
  print(
    "  {moved("would gather", "gathered", variant, to)} ({own.with_noun("paragraph", "paragraphs")} of its own)"
  )
}

fn moved(planned: Str, done: Str, variant: Document, to: Text?) -> Text {
  if to is some(folder) {
    "{done} {variant.file_name} to {folder}/"
  } else {
    "{planned} {variant.file_name}"
  }
}

// Every file or paragraph that's left alone is counted and reported here.
fn Report.leave(edit self, line: Str, needs_attention: Bool = true) {
  @left_count += 1
  if needs_attention { @needs_attention = true }
  print(line)
}

pub fn Report.stuck(edit self, file_name: Str, obstacle: Obstacle) {
  reason = match obstacle {
    :being_written(name) => "another program is writing {name}"
    :changed(name) => "{name} changed during this run"
    :in_editor(marker) => "it's open in an editor, going by {marker}"
    :linked => "a symbolic link points to it"
    :stranded(to) => "it failed a last check, and couldn't be moved back from {to}/"
    :failed(e) => "it can't be moved ({e.unquoted()})"
    :unconfirmed(to, e) => "the disk failed, so it may be here or in {to}/ ({e.unquoted()})"
    :chapter_in_editor(name, marker) => "{name} is open in an editor, going by {marker}"
    :not_replaced(e) => "its working chapter can't be replaced ({e.unquoted()})"
    :cannot_swap => "this disk can't replace its working chapter safely"
    :maybe_replaced(other) =>
      "the take may have been made, so compare its working chapter with {other}"
  }

  @leave("  left {file_name}: {reason}")
}

pub fn Report.undecided(edit self, file_name: Str, unread_original: Str) {
  @leave("  left {file_name}: its original may be {unread_original}, which wasn't read")
}

pub fn Report.held_back(edit self, file_name: Str) {
  @leave("  left {file_name}: its working chapter is empty")
}

pub fn Report.unplaced(edit self, file: Unplaced) {
  reason = match file.doubt {
    :no_chapter => "it isn't a variant of any chapter here"
    :several(working) => "choose its chapter with --working: {working.join(" or ")}"
    :unread(source) => "its chapter may be {source}, which wasn't read"
  }

  @leave("left {file.file_name}: {reason}", needs_attention: file.doubt is not :no_chapter)
}

pub fn Report.unread(edit self, file: Unread) {
  @leave(
    "left {file.file_name}: {file.reason}",
    needs_attention: names.parse(file.file_name).is_marked(),
  )
}

pub fn Report.decided(edit self, decision: Decision) {
  line = decision.paragraph.line
  match decision.outcome {
    :edited(_, pieces) => @taken(line, merging.text_of(pieces))
    :added(_) => @taken(line, decision.paragraph.text())
    :clashes => @leave("  left line {line}: it clashes with the working chapter")
    :reshapes => @leave("  left line {line}: it splits, joins or cuts paragraphs")
    :nothing => print("  nothing to take at line {line}")
  }
}

fn Report.taken(edit self, line: Int, text: Str) {
  @taken_count += 1
  print("  {if @is_dry_run { "would take" } else { "took" }} line {line}: {text}")
}

// Says why a variant isn't swept after a take.
pub fn print_kept(file_name: Str, are_edits_in: Bool) {
  reason = if are_edits_in {
    "its edits are in, but it has a paragraph found in no kept file"
  } else {
    "it has edits that weren't taken"
  }

  print("  kept {file_name}: {reason}")
}

pub fn Report.replaced(edit self, earlier_text: Str) { @earlier_text = earlier_text }

pub fn Report.print_totals(self) {
  if @is_take and @is_dry_run {
    print("Dry run: {@taken_count} to take, {@left_count} left alone.")
  } else if @is_take {
    remark = if @earlier_text is some(path) { " The earlier text is in {path}." } else { "" }
    print("{@taken_count} taken, {@left_count} left alone.{remark}")
  } else if @is_dry_run {
    print(
      "Dry run: {@swept_count} to sweep, {@gathered_count} to gather, {@left_count} left alone."
    )
  } else {
    print("{@swept_count} swept, {@gathered_count} gathered for review, {@left_count} left alone.")
  }
}

// A file's name may hold anything, including a terminal's escape codes.
fn print(line: Str) { Console.print(printf.replace_control_chars(line)) }
