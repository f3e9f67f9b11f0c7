# sweep

`sweep` is a Linux command that tidies a copy editor's folder of plain text chapters. Such a folder fills
up with *variants*: stray files called *final*, *copy* or *conflicted copy*. The program finds each one's
chapter, by its name and the paragraphs that they share. It then compares the variant with the *kept
files*, which are your working chapter and the author's original.

- A variant that adds nothing is *swept*, which moves it to `swept/DATE/`.
- A variant with a paragraph of its own is *gathered*, which moves it to `review/DATE/CHAPTER/`. The
  `NOTE.txt` there shows its edits beside the passages at stake.
- You can then *take* the edits that you want into the working chapter.

None of your files is deleted. To undo a move, move the file back. **A take can write the wrong text,** so
read [Limits](#limits) before you rely on one.

## Tidying a folder

Build the program by running `stet build -o tmp/sweep` in this folder. Then make a small book, and tidy it.
Where this page shows `DATE`, you'll see the day's date, such as 2027-01-07.

```console
$ mkdir -p tmp/book
$ printf 'The rain fell all nite.\n'   > 'tmp/book/one original.txt'
$ printf 'The rain fell all night.\n'  > 'tmp/book/one.txt'
$ printf 'The rain fell\nall night.\n' > 'tmp/book/one copy.txt'
$ printf 'The rain fell, all nite.\n'  > 'tmp/book/one final.txt'
$ tmp/sweep tmp/book --dry-run
one.txt (original: one original.txt)
  would sweep one copy.txt
  would gather one final.txt (1 paragraph of its own)
Dry run: 1 to sweep, 1 to gather, 0 left alone.
$ tmp/sweep tmp/book
one.txt (original: one original.txt)
  swept one copy.txt to swept/DATE/
  gathered one final.txt to review/DATE/one/ (1 paragraph of its own)
1 swept, 1 gathered for review, 0 left alone.
```

The copy was swept because wrapping isn't an edit. The note marks the other variant's comma, but not its
"nite", which the original has too:

```console
$ tail -n 10 tmp/book/review/*/one/NOTE.txt
== At line 1 ==

The working chapter:
    The rain fell all night.

The author's original:
    The rain fell all nite.

one final.txt, line 1: edited
    The rain fell{+,+} all nite.
```

The working chapter is the file with the plain name, and the original has *original* or *orig* at the
end of its name. If yours are named otherwise, give their names inside the folder on each run, as in
`--working 'one v2.txt' --original manuscript.txt`. Both options can be repeated.

If a working chapter is empty, as after a failed sync, its copies that have text stay where they are.
Put its text back, or name the copy to go by with `--working`.

| Exit code | What it means |
|-|-|
| 0 | The run is done. |
| 1 | A variant needs your attention. It's in use, it can't be read or moved, its working chapter is empty, or its chapter or original is in doubt. A take also exits with 1 if it leaves a paragraph. |
| 2 | The run couldn't start. In a take, the name may be no variant, or a line may start no paragraph. |
| 101 or 141 | The report couldn't be written, and some files may have been moved. A closed pipe gives 141. |

## Taking a variant's edits

Give `--take` the variant's path inside the folder. The variant may be beside its chapter, or under
`review/`. To go on with the example, the first line here finds the path, whatever its date is:

```console
$ variant=$(cd tmp/book && echo review/*/one/'one final.txt')
$ tmp/sweep tmp/book --take "$variant" --line 1
one.txt (original: one original.txt)
  took line 1: The rain fell, all night.
1 taken, 0 left alone. The earlier text is in earlier/1/one.txt.
```

Each `--line` is where one of the variant's paragraphs starts, as the note gives it. With none, all its own
paragraphs are taken. Nothing is moved without `--and-sweep`, and the other options still apply.

- **A new paragraph** goes where the note puts it, and is set off like your others.
- **An edited one** gets only what the variant changed from the original, word by word and mark by mark.
  It keeps your line breaks. One paragraph in the place of just one is an edit of it, however unlike.
- **It's left as a clash** if you both changed a word or mark differently, or put different things in one
  place, or if you cut the paragraph.
- **It's also left if it splits or joins paragraphs, or is next to one that the variant lacks.** Cuts and
  moves of whole paragraphs are never taken.

The chapter keeps its permissions, and every byte outside the taken paragraphs. The file as it was goes
to the next numbered folder in `earlier/`, so to undo a take, move that back. If nothing is taken, the
chapter isn't written. Close the chapter and the variant in your editor first.

### Sweeping the variant afterward

Add `--and-sweep` to clear the variant away once all its edits are in, whether they went in now, in an
earlier take or by hand. It goes directly into `swept/DATE/`. Its note and the other variants stay where
they are. The report says that the variant was `swept`, or else that it was `kept`, for one of two reasons.

The first is that `it has edits that weren't taken`. You get the second if you and the variant both edited
a paragraph, as in the example:

```console
$ tmp/sweep tmp/book --take "$variant" --and-sweep
one.txt (original: one original.txt)
  nothing to take at line 1
  kept review/DATE/one/one final.txt: its edits are in, but it has a paragraph found in no kept file
0 taken, 0 left alone.
```

The chapter now has "fell, all night", so the variant's "fell, all nite" is nowhere else, and such a variant
is never swept. There's nothing more to take from it, so you can move it yourself.

Neither a `swept` nor a `kept` line changes the totals or the exit code. If the move fails, the take stands,
the variant counts as left alone, and the run exits with 1. Whatever stops the whole take stops the sweep
too. A dry run goes by the chapter as the take would leave it.

## Limits

### A take can damage a chapter

When it does, the report still says that the edit was taken. So try a take with `--dry-run` first, and
compare the chapter with its text in `earlier/` afterward.

**An edit can be made to the wrong one of two like lines.**

- If you and the variant each add a like line beside one that the variant edits, a take can overwrite that
  line, and exit with 0. Say that the original has `"Yes," said Mara.`, and you put `"Perhaps," said Mara.`
  above it. The variant has `"Yes, dear," said Mara.` and then `"Of course," said Mara.` The chapter gets
  "Perhaps, dear" and "Of course", and loses "Yes". Without your line, both are left as a split.
- If you reworded a short line and added a like one beside it, an edit can be made to the one that you added.

**If no original has the passage, the variant's paragraph replaces yours,** since nothing shows which of
you made a change. That includes a paragraph that you added, if the variant has a like one in the same
place. With no original at all, the like one may be anywhere. This can undo your edits even though you have
an original:

- If the original is empty, as after a failed sync, the report still names it. If it can't be read and the
  chapter has a second original, the take goes by that one alone, and doesn't say so.
- "book original.txt" serves no other chapter if the edited book is beside it as "book.txt" or "book
  final.txt", even with `--original`. The only sign is `no original found`. A second download does no harm.
- If the original marks no paragraphs, one of only a few words may not be found there.

**A take can change a file that you didn't mean, since `--working` doesn't win over a title.** A take from
"one final.txt" goes into "one.txt" if it fits that, even with `--working 'one v2.txt'`. The report's first
line names the file that's changed.

**A take doesn't keep the lines of headings, lists, tables or verse,** and the variant can then be swept:

- Words that are added at the start of a line join the line above. So a sentence can join a heading, and a
  new item or row shares a line with another.
- New verse loses its indents, and may gain blank lines. It's put on one line if the chapter has a line of
  over 200 characters.

**A merge goes by the words, and not their sense, so it can make what neither of you wrote.**

- Your "4.50" and the variant's "3.75" make "4.75" from "3.50". If you cut "really" and the variant has
  "\*really\*", "\*\*" is left.
- Where a word is repeated close by, a change can be made to the wrong copy, or be left as a clash.
- A word that the variant moved counts as added there, even if you took it out.

**If your chapter marks no paragraphs and the variant does, an edited one can be added at the end.** Its old
wording then stays where it was.

### A variant's edit can go unnoticed

**If `--take` is given twice, only the last counts,** and nothing says so.

**`its edits are in` says nothing of paragraphs that the variant cut or moved,** which are never taken. Look
at its note before you move it.

**If you moved a word that the variant cut, the word stays,** and neither the note nor the take shows that
cut. Say that you changed "to not go" to "not to go", and the variant has "to go". A take finds nothing to
take, and `--and-sweep` says that its edits are in.

**An edit that makes one paragraph the same as another isn't the variant's own wording.** A variant that
changes "Yes." to "No." is swept with no note, if the chapter has a "No." elsewhere. Likewise, a new scene is
taken without its "\* \* \*" if the chapter has one. The only sign is the remark `(it cuts or moves
paragraphs)`.

**If the variant cut a paragraph that you've since rewritten, that remark is missing.** A note leaves out
such a cut too.

**A chapter that's cut short isn't treated as an empty one.** If a failed sync leaves part of it, a whole
copy is swept with no remark, so long as the original has the rest.

**Any parentheses with *original* in them make an original,** even "one (edited from original).txt". Its
edits get no note, and a copy of it is swept. Rename such a file.

**A variant that shares too little with its chapter is left as "not a variant", with exit code 0.** That
can happen to an edited copy that has lost its blank lines, or to one that only has passages that you cut.
A second chapter named like "chapter (2).txt" gets the same line.

**A copy that only splits or joins paragraphs is swept where its layout can't show that.** A blank line
always starts a paragraph, but a single line break can pass for wrapping. So the copy is swept in these cases:

- It's wrapped, and splits a paragraph with no blank line or indent. A short line gives that away only if the
  chapter is kept with a paragraph on each line and no blank lines. Even then, a split or a join at the end
  of a full line is swept.
- It joins two paragraphs that the matching kept file doesn't mark, by a blank line, an indent or one long
  line each.
- It splits one with no blank line, where a kept file has a line that ends early, as under a heading. A line
  ends early if the next word would have fit, going by the longest line between the same blank lines.
- It splits one with no blank line, where the sentence goes on in lower case.
- It splits or joins text that passes for a quotation, since that's wrapped in mid-sentence and every line
  has the same indent.

If such an edit matters, look for the copy in `swept/`.

### Some work is left for you

**A take can leave an edit as a clash, though you changed different words.**

- If you split a paragraph in half, a variant's edit to it can be left as a clash.
- Repeating a take changes nothing more. To keep that so, a paragraph is left as a clash if a second take
  would then read the variant differently. A second take may also call an edit that's already in a clash,
  as when the variant cut a word beside one that you added.
- A stretch that you both changed clashes if it has no word that all three versions share, and is very
  long: over about 100 words and marks in each, or 1,000 if one of you cut it.
- If the original marks no paragraphs, an edit at either end of one may clash.

**`--and-sweep` never sweeps a variant whose edit was merged with yours.**

**Some wrapping counts as an edit, so the copy is gathered,** though its words are the same. That happens in
these cases:

- A line is broken after a slash, inside Thai or between two quotation marks.
- A rewrapped line starts with a Markdown ">".
- The chapter has a paragraph on each line and no blank lines, and the copy was wrapped by `fmt`. That
  program may end a line though the next word would have fit, as it can before "Mrs.", and the short line is
  read as the end of a paragraph. The note then shows cuts that nobody made.
- An indented quotation or verse is broken just after a sentence, with every line indented. That can't be
  told from short indented paragraphs, unless enough of its other breaks are in mid-sentence: a third of
  them, or most if the whole file is indented.
- The text is wrapped wider than 200 characters.
- The copy has a paragraph on each line, while the kept files are wrapped and end one at a full line, with
  no blank line or indent.

A copy like the last two is left as "not a variant" if too few of its paragraphs match. So may be one
with a paragraph on each line and another title in its name, if the kept files mark no paragraphs.

### A take replaces the chapter's file

- A take is refused on a disk that can't swap two files in one step, such as NFS.
- If a take is cut short before the chapter is replaced, the last folder in `earlier/` may hold the new text.
- The chapter becomes a new file. So a hard link to it keeps the earlier text, and a colleague's file
  becomes yours.

## What's proved

The proofs rule out wrong moves and lost files. Only tests show that a file is moved, or an edit taken,
when it should be. Each point says where its proof stops.

### Sweeping and gathering

- **A variant is swept only if each of its paragraphs is somewhere in the working chapter or an
  original.** After a take, that's the chapter as the take left it. Letters, punctuation and the places of
  spaces must all match, except that some line breaks match either a space or none.
- **Splitting a file into paragraphs hides no edit within a line.** Only white space and a byte-order mark
  are left out, and words stay apart or together as they were written. A blank line always starts a
  paragraph. A single line break never does if the sentence goes on in lower case. A break inside a
  paragraph counts as a space, unless it's beside a dash or a Chinese or Japanese character. The other
  rules for single line breaks are only tested, as is recognizing those characters, closing quotes and
  lower case.
- **No working chapter or original is swept or gathered,** even a file like "one final.txt" that stands in
  as the working chapter. Nor is a file named by `--working` or `--original`, or one with no mark such as
  *final* or *copy* in its name. Reading names, choosing the stand-in and telling a chapter or an original
  from a copy, as for "Final Notice.txt", are only tested.
- **No variant that has text is moved while its working chapter is empty.** That every copy with the
  chapter's title counts as its variant, and that the run then exits with 1, are only tested.
- **"one original.txt" is used for another chapter only if there's no chapter "one",** other than a stand-in
  that's named as a copy of that original. If "one" is a stand-in with no variants, this is only tested. So
  is finding each chapter's originals.
- **A variant is gathered only once a note is saved in its new folder, with a quote for each paragraph of
  its own.** That the quote still has every word once it's laid out is only tested. So are what's marked
  in it, and the name and line above it.
- **The variant, the working chapter and every original are checked before and after each move,** as the
  next section describes. If a check fails afterward, it tries to move the variant back. Looking for
  editors' markers and links is only tested.
- **The working chapter and every original are synced to the disk before a sweep.** Syncing their folders,
  so that their names survive a power cut too, is only tested.
- **Without `--take`, nothing is deleted or overwritten:** the only changes are new folders, new files and
  renames to a free name. A dry run changes nothing, with or without `--take`.
- **A note is no more readable to others than the files that it quotes.** Choosing its permissions from
  theirs is proved. Finding theirs, and their folders', is only tested.

### Taking

**That a take writes the right text isn't proved.** Finding the paragraph that an edit belongs to, keeping
your own edits and leaving the other paragraphs alone are only tested. Limits has cases where they go
wrong, so compare the chapter with its earlier text afterward.

- **A take keeps the chapter's earlier file.** It saves the new text as a draft, checks that the variant,
  the chapter and the originals haven't changed, and swaps the draft with the chapter. It only succeeds if
  the file that it put aside holds the chapter as it was read. It deletes nothing but its own draft and
  empty folders. Putting back a chapter that you saved meanwhile is only tested.
- **A take doesn't write the chapter unless a paragraph is to be taken,** nor while the chapter is empty.
- **Only the variant's own paragraphs are chosen, and only at the lines that you gave, if you gave any.**
  That's proved of the step that chooses them. That it's handed your `--line` numbers is only tested.
- **A change that either of you made to a word or mark is kept, and two different changes clash.** That's
  proved only of the step that picks among three versions, once they're lined up. It doesn't protect your
  changes if no original has the passage (see Limits).
- **A take moves no variant without `--and-sweep`, and with it only the one that you named.** If anything
  is taken, that variant is only moved once the chapter has been replaced, synced and found to hold the
  new text.

## What's checked on every run

Before each move, and again after it, the variant and the kept files must still hold the bytes that were
compared, and not be open for writing. The variant must have no editor's marker. If they fail, the
variant stays or is moved back. Linux can only tell who's writing your own files on a local disk. If a
file changes during a move, and then there's a crash, the disk fails or the variant's name is taken
again, the variant can be left where it was moved to. The report says so, except after a crash.

A take is first tried a second time, on the chapter as it would leave it, to see that repeating it changes
nothing. That's skipped if every paragraph goes in word for word.

## What else is only tested

- Tests show that wrapping is no edit within the limits above, in a comparison or in the note. That includes
  where a line ends early.
- They check which chapter a variant joins, that it isn't gathered if its only original is unreadable, and
  that it lands in the right dated folder.
- They check that timestamps decide nothing. Grouping can't read the disk or the clock, and is given no times.
- They check what the report says, which passage an edit is set beside, and how the note spells out an accent.
- They check which paragraphs a take leaves, where it puts a new one, and that the chapter keeps its
  permissions and its other bytes.
- They try crashes, power cuts, a failing disk, two runs at once, and files saved or opened during a run.
- They run five versions of a 600,000-word book. Tidying those takes 10 to 15 seconds and up to about 200 MB.
  Taking an edit from each paragraph takes about as long, and up to about 350 MB. `--and-sweep` adds 2 to 4
  seconds and about 90 MB. If you both edited every paragraph, a take is about twice as slow.

## Where to read more

SPEC.md is the owner's brief, and NOTES.md has the finer rules. To check the program, run
`stet prove --thorough` and then `stet test --thorough --scripts`, which also runs this page's examples.
