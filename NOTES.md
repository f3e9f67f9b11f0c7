# Notes

## Open questions
None.

## Rules that must always hold
1. A variant with a paragraph found in no kept file is never swept away.
2. A copy that differs only in wrapping is swept, within the limits that README.md gives. A change of
   punctuation is always an edit.
3. A timestamp never decides which file is the working chapter.
4. No chapter or original is moved. Where the files can't show that one is a copy, it stays.
5. No file is deleted, overwritten or changed, even if the run is cut short, except that a take replaces
   the working chapter, and removes its own draft if it has to stop. A dry run moves and writes nothing.
6. A variant that's gathered has a note beside it, which shows every paragraph of its own.
7. A file that's being edited, or that changes during the run, stays where it is.
8. While a working chapter is empty, no variant of it that has any text is moved, and a run that leaves
   one exits with 1.
9. A take changes only the paragraph that an edit was made to, and never undoes a change that the editor
   made to the original's wording, within the limits that README.md gives.
10. Even if a take is cut short, or the editor saves during it, the working chapter is in its place and
    whole, and no version of it is lost.
11. Without `--and-sweep`, a take moves no variant. With it, only that variant is moved.
12. Even if the run is cut short, that variant is never swept before the chapter with its edits is safely
    on the disk.
13. Repeating a take changes nothing more.

## Other rules
**Files**
- The kept files are the working chapter and the author's originals. Two variants that share an edit are
  both gathered, since the editor may throw either away after review.
- Only UTF-8 is read, since a wrong guess would garble the very punctuation that's being compared. Other
  files are reported and left alone.
- Only files directly in the folder are looked at, and only those that end in .txt, .text, .md or
  .markdown or have no extension. A dot before a space starts no extension. Hidden files and editors'
  backups are ignored.
- A file named by `--working` or `--original` may have any extension, and may be in a folder below, other
  than swept/ and review/. That includes earlier/. If it can't be read, nothing is moved.
- Symbolic links are never followed or moved, and a variant that one in the folder points to stays.
- A variant is being edited if it's open for writing, or has a Vim, Emacs, LibreOffice or Kate marker.

**Names**
- The working chapter and the original are known by name, or the editor names them. If that doesn't
  settle it, the variants stay where they are.
- A name is a title and its marks. Case, separators and a plain text extension don't count.
- The marks at a name's end are *final*, *copy*, *original*, *orig*, a counter such as (2), parentheses
  with one of those words in them, and the conflict suffixes of Dropbox, Nextcloud, ownCloud, Syncthing
  and Seafile. A number or a version may follow one. At its start, they're *final* and *copy of*.
- *Original* doesn't count inside a sync service's parentheses, where it's part of someone's name.
- "one.txt.orig" is ignored, and "Original one.txt" is a chapter. `--original` can name either.
- A file with no mark is never moved. So "one v2.txt" and "one final JS.txt" are chapters of their own.
- A copy of the original, such as "one original (2).txt", is a variant. "one author's original.txt"
  isn't a copy of "one original.txt", so both stay.
- A file that's named as a copy of an original is itself an original if it overlaps a chapter and not that
  one. If it's named for a file that's there, as "Final Notice original.txt" is for "Final Notice.txt", it's
  only a copy if it overlaps the first original and is over three quarters as long.

**Grouping**
- A paragraph is shared if the other file has it, or one with about a third of the same pairs of words.
- A variant joins the chapter of its title if it's empty, or if shared paragraphs make up a quarter of
  the shorter file. Otherwise it joins the chapter with which it shares most of both files.
- A file that shares paragraphs with an original, and not with its working chapter, may be another chapter.
  It's only a variant if that original has the chapter's title, and then only if it's named as a copy of
  the original, has no *final* or counter in its name, or the chapter was wholly rewritten.
- An empty marked file that has an original to itself is a chapter, and stays.
- A working chapter is empty if it has no paragraphs, whether or not it's a stand-in. Every copy with its
  title is then its variant, unless it fits a file that `--working` names. One that has text is left,
  with "its working chapter is empty". An empty one is swept, and the exit code is 0 if that's all.
- A wholly rewritten working chapter shares no paragraphs with its copies. So they're left as "not a
  variant", and the exit code is 0.
- If several chapters fit, it stays, unless `--working` names just one of them.
- If no plainly named chapter fits, the file that the others' names extend is the working chapter, as
  "one final.txt" is for "one final copy.txt".
- If such files tie, the run asks for `--working`. But one that's named as a copy of an original, and has
  no paragraph beyond the original's, loses to any that isn't like that, and is a variant. So "one
  original (2).txt" ties with "one final.txt" only if it has a paragraph of its own.
- A variant stays if its name extends that of a file that couldn't be read.
- If a chapter has no original, and a file that may be it couldn't be read, no variant of it is gathered.
- An original serves the chapter of its title. If there's none, it serves each that it overlaps. A marked
  file that fits no chapter counts as one here, unless it's named as a copy of that original, as "book
  (1).txt" is with `--original book.txt`. "book final.txt" still counts if it has a paragraph of its own.
- If two chapters have one title, an original that's named for one only serves the other if they overlap.

**Comparing**
- Line endings, indents, a byte-order mark and the number of spaces between words aren't edits. Case,
  curly quotes, no-break spaces, and splitting or joining words or paragraphs are.
- A variant that only cuts, repeats or reorders whole paragraphs is swept. A cut can be deliberate, so the
  report says so beside the file's name.
- A line break in verse can't be told from wrapping, so it isn't an edit, unless the verse is indented.
- A single line break starts a paragraph if the next line is indented, or if a line between the same blank
  lines has over 200 characters, unless a sentence goes on there in lower case. If most such breaks are
  like that, only one after a sentence counts.
- If all the lines between two blank ones are indented, each starts a paragraph, except after a break in
  mid-sentence. That's one before lower case, or after a word or a comma, unless the line ends early with a
  word that isn't in lower case, as a heading does. If most breaks there are in mid-sentence, the line above
  must also end early. If a third are, and the file has unindented sentences, it's all one quotation.
- A copy of such paragraphs that drops all their indents is split where the kept file is.
- If a file that's sure to stay has a paragraph on each line, a wrapped copy is split where that one is,
  going by the 40 letters on either side, and also after a line that ends early. That's unless the copy
  has a blank line or an indent at half those places or more. A stand-in working chapter guides this for
  its own variants alone.
- A copy's single line break, with or without an indent, starts no paragraph where one of its kept files
  has a line that ends early inside a paragraph. A line ends early if a space and the next word would have
  fit, going by the characters in the longest line between the same blank lines. If the kept files
  disagree there, the copy is read in the way that leaves it the least wording of its own.
- A line may be wrapped after a hyphen, at a dash, or between Chinese or Japanese characters. A list
  item's later lines may hang under its first word.
- An accent that's encoded another way is an edit. Where that's all that differs between the two sides of
  a marked change, the note writes each separate accent as its code, as in `[-café-]{+cafe<U+0301>+}`.
- With several originals, the note goes by the first that has the passage. So it may mark words that
  another has.
- The note quotes a break after a hyphen as no space, so "pre-" and "and post-war" are run together.

**Moving**
- DATE is the local date. A file keeps its name, so if that's taken it goes to DATE-2, and so on. A
  chapter's second review of the day does too.
- The kept files, and their names, are synced to the disk before a sweep. If that fails, the variant stays.
- A variant is checked just before its move and just after it, with no stop on the way. If it's saved in
  the instant of its move, and then there's a crash, it stays in swept/.
- A note is written once, before its variants are moved. It may list one that then had to stay.
- A note is no more readable to others than the files that it quotes, going by their modes, their groups
  and the folders that they're in. If there's an access control list, only its owner can read it.
- Runs on the same folder wait their turn.

**Taking**
- One paragraph of a variant's own, in the place of just one that it lacks, is an edit of that one, in a
  note and in a take. If the editor cut that one, it clashes.
- However alike they look, a variant's paragraph is no edit of one that the variant still has in its
  place, in the editor's wording or the original's. Nor is it an edit of one that the original shows the
  editor added somewhere else. It's new, in a note and in a take.
- A paragraph that looks like one in its place and one elsewhere only counts as moved if it's clearly more
  like the second.
- A new paragraph goes after the editor's wording of the one above it, even if that's rewritten or split.
- If the editor and a variant each add an unlike paragraph in one place, it's no clash. The variant's is
  new, and goes before the editor's.
- If the editor rewrote a paragraph and the variant's is still like the original's, the note marks it
  against the original.
- A paragraph is left if a note would say that the variant lacks the one before or after it, or if two
  were made from one. That reason comes before a clash of words.
- An edit to a paragraph that the variant also moved is made where the working chapter has it.
- Whatever would stop a variant being gathered stops a take, and so does an editor's marker for the
  working chapter. A file's markers are looked for in its own folder.
- A marked file that can't be read, or whose chapter is in doubt, is left with exit code 1. One that's
  missing, under swept/ or a variant of no chapter exits with 2. A line that's given twice counts once.
- A word is a run of letters and digits, so an apostrophe or a hyphen is a mark between two. In Chinese,
  Japanese, Thai, Lao, Khmer and Burmese, each character counts by itself.
- Additions in one place clash even if one includes the other, as "old" and "old red" do. So does an
  addition inside text that the other side cut, and a merge that would leave nothing of the paragraph.
- A word that the variant added beside one that the editor cut counts as taken if the chapter has it there.
- A paragraph is left as a clash if taking it would lead a second take to change something more. If leaving
  it isn't enough, nothing is taken.
- If the editor has split a paragraph, a variant's edit to the whole is only taken if it's all in the part
  that the note shows. If the editor has joined two, an edit to just one of them can be taken.
- With several originals, a merge goes by the one whose passage is closest to the variant's.
- A new paragraph is set off as most of the chapter's are, or by a blank line if neither neighbor is. It
  keeps the variant's line breaks, unless the chapter has a line of over 200 characters.
- Words that are added to a paragraph come without their line breaks, so "pre-" and "and post-war" are run
  together, as in the note.
- A line that a take makes longer than 200 characters is broken, if a wrapped chapter would otherwise be
  read as having more paragraphs.
- A working chapter in a folder below is kept directly in earlier/K/, which only its owner can then enter.

**Sweeping after a take**
- `--and-sweep` goes by the whole variant, whatever `--line` chose, and by the chapter as the take leaves
  it. So it doesn't matter how the edits got there, and a paragraph that the variant repeats counts once.
- The variant goes directly into swept/DATE/, under its own file name. Its note and its folder in review/
  stay, even if it was the last variant there.
- A `swept` or `kept` line changes neither the totals nor the exit code. A move that fails counts as one
  left alone, with exit code 1, and the take stands.
- Whatever stops the whole take stops the sweep, even of a variant that adds nothing.
