# Notes

## Open questions
None.

## Rules that must always hold
1. A variant with a paragraph found in no kept file is never swept away.
2. A copy that differs only in wrapping is swept, within the limits that README.md gives. A change of
   punctuation is always an edit.
3. A timestamp never decides which file is the working chapter.
4. No chapter or original is moved. Where the files can't show that one is a copy, it stays.
5. No file is deleted, overwritten or changed, even if the run is cut short, except that a take replaces
   the working chapter, and removes its own draft if it has to stop. A dry run moves and writes nothing.
6. A variant that's gathered has a note beside it, which shows every paragraph of its own.
7. A file that's being edited, or that changes during the run, stays where it is.
8. While a working chapter is empty, no variant of it that has any text is moved, and a run that leaves
   one exits with 1.
9. A take changes only the paragraph that an edit was made to, and never undoes a change that the editor
   made to the original's wording, within the limits that README.md gives.
10. Even if a take is cut short, or the editor saves during it, the working chapter is in its place and
    whole, and no version of it is lost.
11. A take moves no variant without `--and-sweep`, and with it only its own. Even if the run is cut short,
    that variant is never swept before the chapter with its edits is safely on the disk.
12. Repeating a take changes nothing more.

## Other rules
These are the ones that neither SPEC.md nor README.md gives.

**Files**
- Only files directly in the folder are looked at, and only those that end in .txt, .text, .md or
  .markdown or have no extension. A dot before a space starts no extension. Hidden files and editors'
  backups, such as "one.txt.orig", are ignored.
- A file named by `--working` or `--original` may have any name, and may be in any folder below but swept/
  and review/, even earlier/. If it can't be read, nothing is moved.
- Only UTF-8 is read, since a wrong guess would garble the very punctuation that's being compared. Other
  files are reported and left alone.
- A file that can't be read keeps in place each variant whose name extends its own. If it may be the
  original of a chapter that has none, no variant of that chapter is gathered.
- Symbolic links are never followed or moved, and a variant that one in the folder points to stays.
- An editor's marker is Vim's, Emacs's, LibreOffice's or Kate's, in the file's own folder.

**Names**
- A name is a title and its marks. Case, separators and a plain text extension don't count.
- The marks at a name's end are *final*, *copy*, *original*, *orig*, a counter such as (2), parentheses
  with one of those words in them, and the conflict suffixes of Dropbox, Nextcloud, ownCloud, Syncthing
  and Seafile. A number or a version may follow one. At its start, they're *final* and *copy of*. So
  "one v2.txt", "one final JS.txt" and "Original one.txt" are chapters of their own.
- *Original* doesn't count inside a sync service's parentheses, where it's part of someone's name.

**Originals**
- A file that's named as a copy of an original, such as "one original (2).txt", is a variant, unless it
  overlaps a chapter and not that original. If it's named for a file that's there, as "Final Notice
  original.txt" is for "Final Notice.txt", it's only a variant if it overlaps the first original and is over
  three quarters as long. "one author's original.txt" isn't named as a copy of "one original.txt".
- An original serves the chapter of its title. If two have that title and it's named for one, it only
  serves the other if they overlap. If none has, it serves each chapter that it overlaps.
- A marked file that fits no chapter counts as a chapter there, unless it's named as a copy of that
  original, as "book (1).txt" is with `--original book.txt`. "book final.txt" still counts if it has a
  paragraph of its own.
- With several originals, a note goes by the first that has the passage, so it may mark words that another
  has. A merge goes by the one whose passage is closest to the variant's.

**Grouping**
- A paragraph is shared if the other file has it, or one with about a third of the same pairs of words. Two
  files overlap if shared paragraphs make up a quarter of the shorter.
- A variant joins the chapter of its title if it's empty or they overlap. Otherwise it joins the chapter
  with which it shares most of both files. If several fit, it stays, unless `--working` names just one.
- A file that overlaps an original, and not its working chapter, may be another chapter. It's only a variant
  if that original has the chapter's title, and then only if it's named as a copy of the original, has no
  *final* or counter in its name, or the chapter was wholly rewritten. With no such original, a wholly
  rewritten chapter's copies are left as "not a variant".
- If no plainly named chapter fits, the file that the others' names extend stands in as the working chapter,
  as "one final.txt" does for "one final copy.txt". If such files tie, the run asks for `--working`. But one
  that's named as a copy of an original, and has no paragraph beyond the original's, loses to any that isn't
  like that.
- A working chapter, even a stand-in, is empty if it has no paragraphs. Every copy with its title is then
  its variant, unless it fits a file that `--working` names. An empty copy is swept, and needs no attention.
- An empty marked file that has an original to itself is a chapter, and stays.

**Comparing**
- Line endings, indents, a byte-order mark and the number of spaces between words aren't edits. Case,
  curly quotes, no-break spaces, an accent's encoding, and splitting or joining words or paragraphs are.
- A variant that only cuts, repeats or reorders whole paragraphs is swept, with a remark in the report.
- Two variants that share an edit are both gathered, since the editor may throw either away after review.

**Line breaks**
- A line may be wrapped after a hyphen, and a list item's later lines may hang under its first word. A break
  in verse counts as wrapping, unless the verse is indented.
- A single line break starts a paragraph if the next line is indented, or if a line between the same blank
  lines has over 200 characters. If most such breaks are in a sentence that goes on in lower case, only one
  after a sentence counts.
- If all the lines between two blank ones are indented, and aren't a quotation, each starts a paragraph,
  except after a break in mid-sentence. That's one before lower case, or after a word or a comma, unless the
  line ends early with a word that isn't in lower case, as a heading does. If most breaks there are in
  mid-sentence, the line above must also end early. A copy that drops all those indents is split where the
  kept file is.
- If a file that's sure to stay has a paragraph on each line, a wrapped copy is split where that one is,
  going by the 40 letters on either side, and also after a line that ends early. That's unless the copy
  has a blank line or an indent at half those places or more. A stand-in working chapter guides this for
  its own variants alone.
- Where a kept file has a line that ends early inside a paragraph, even an indent starts no paragraph in a
  copy. If the kept files disagree there, the copy is read in the way that leaves it the least wording of
  its own.
- A break after a hyphen becomes no space in a note's quote, and in the words that a take adds to a
  paragraph. So "pre-" and "and post-war" are run together.

**Moving, and the note**
- DATE is the local date. A file keeps its name, so if that's taken it goes to DATE-2, and so on. A
  chapter's second review of the day does too.
- Runs on the same folder wait their turn.
- A note is written once, so it may list a variant that then had to stay.
- A note's permissions go by the modes, groups and folders of the files that it quotes. If there's an
  access control list, only its owner can read it.
- Where an accent's encoding is all that differs between the two sides of a marked change, the note writes
  each separate accent as its code, as in `[-café-]{+cafe<U+0301>+}`.

**Which paragraph an edit belongs to, in a note and in a take**
- One paragraph of a variant's own, in the place of just one that it lacks, is an edit of that one. But
  however alike they look, it's no edit of one that the variant still has in its place, in the editor's
  wording or the original's, nor of one that the original shows the editor added somewhere else.
- A paragraph that looks like one in its place and one elsewhere only counts as moved if it's clearly more
  like the second. Its edit then belongs where the working chapter has it.
- A new paragraph goes after the editor's wording of the one above it, even if that's rewritten or split.
  If the editor added an unlike one there too, it's no clash, and the variant's goes first.
- If the editor rewrote a paragraph and the variant's is still like the original's, the note marks it
  against the original.

**Taking**
- Whatever would stop a variant being gathered stops its take, and so does an editor's marker for the
  working chapter. A marked file that can't be read, or whose chapter is in doubt, is left with exit code 1.
  One that's missing or under swept/ is no variant.
- A line that's given twice counts once.
- If a paragraph both clashes and splits, joins or cuts paragraphs, the report gives the second reason.
- A word is a run of letters and digits, so an apostrophe or a hyphen is a mark between two. In Chinese,
  Japanese, Thai, Lao, Khmer and Burmese, each character counts by itself.
- Additions in one place clash even if one includes the other, as "old" and "old red" do. So does an
  addition inside text that the other side cut, and a merge that would leave nothing of the paragraph.
- A word that the variant added beside one that the editor cut counts as taken if the chapter has it there.
- If leaving a paragraph isn't enough to keep a second take from changing more, nothing is taken.
- If the editor has split a paragraph, a variant's edit to the whole is only taken if it's all in the part
  that the note shows. If the editor has joined two, an edit to just one of them can be taken.
- A new paragraph is set off by a blank line if neither neighbor is set off as most are. It keeps the
  variant's line breaks, within README.md's limits, but words that are added to a paragraph don't.
- A line that a take makes longer than 200 characters is broken, if a wrapped chapter would otherwise be
  read as having more paragraphs.
- A working chapter in a folder below is kept directly in earlier/K/, which only its owner can then enter.
- `--and-sweep` goes by the whole variant, whatever `--line` chose, and a paragraph that the variant repeats
  counts once. Its folder in review/ stays, even if it was the last variant there.
