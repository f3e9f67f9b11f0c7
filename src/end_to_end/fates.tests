// A simple model of a take, which knows what each side did to each paragraph. It uses none of the
// program's code.
import server/scenarios { write_file }

// What the editor and the variant each do to one of the original's paragraphs.
pub type Mine = keeps_it | respells | cuts | adds_after
pub type Theirs = keeps_it | respells | rewords | adds_comma
pub data Fate { mine: Mine, theirs: Theirs, is_chosen: Bool }

pub fn passage(at: Int, word: Str) -> Text {
  "Day{at} came{at} to{at} {word} and{at} went{at} on{at}."
}

pub fn Fate.my_word(self) -> Str {
  if @mine is :respells { "harbour" } else { "harbor" }
}

pub fn Fate.their_word(self) -> Str { ["harbor", "harbour", "port", "harbor,"][Int(@theirs)] }

pub fn Fate.has_edit(self) -> Bool { @theirs is not :keeps_it and @their_word() != @my_word() }

pub fn Fate.would_clash(self) -> Bool {
  @mine is :cuts or (@mine is :respells and @theirs is :rewords)
}

// What the working chapter has for this passage, with the gap above it.
pub fn Fate.in_chapter(self, at: Int, word: Str) -> Text {
  if @mine is :cuts { return "" }
  "\n\n{passage(at, word)}" + if @mine is :adds_after { "\n\nHush{at}." } else { "" }
}

pub data Versions { authors: Text = "Two", mine: Text = "Two", theirs: Text = "Two" }

pub fn Versions.new(fates: [Fate]) -> Versions {
  var versions = Versions {}
  for at, fate in fates {
    versions.authors.add("\n\n{passage(at, "harbor")}")
    versions.mine.add(fate.in_chapter(at, fate.my_word()))
    versions.theirs.add("\n\n{passage(at, fate.their_word())}")
  }

  versions
}

pub fn Versions.save_in(self, folder: Str) {
  write_file("{folder}/two original.txt", @authors)
  write_file("{folder}/two.txt", @mine)
  write_file("{folder}/two copy.txt", @theirs)
}
