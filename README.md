# sweep

Tidies a copy editor's folder of plain text chapters. It groups the files called *final*, *copy* and
*conflicted copy* by name and shared paragraphs, and compares each with the working chapter and the
author's original.

- A variant that adds nothing is moved to `swept/DATE/`.
- One with a paragraph of its own is moved to `review/DATE/CHAPTER/`. The `NOTE.txt` there shows its
  edits beside the passages at stake.

Nothing is deleted. To undo a move, move the file back. It runs on Linux.

## Using it

Build it with `stet build -o tmp/sweep`, and try it on a small folder:

    mkdir tmp/book
    printf 'The rain fell all nite.\n'    > 'tmp/book/one original.txt'
    printf 'The rain fell all night.\n'   > 'tmp/book/one.txt'
    printf 'The rain fell\nall night.\n'  > 'tmp/book/one copy.txt'
    printf 'The rain fell, all nite.\n'   > 'tmp/book/one final.txt'
    tmp/sweep tmp/book --dry-run
    tmp/sweep tmp/book

The second run prints:

    one.txt (original: one original.txt)
      swept one copy.txt to swept/2027-01-07/
      gathered one final.txt to review/2027-01-07/one/ (1 paragraph of its own)
    1 swept, 1 gathered for review, 0 left alone.

The note marks the comma but not "nite", which the original has too:

    == At line 1 ==

    The working chapter:
        The rain fell all night.

    The author's original:
        The rain fell all nite.

    one final.txt, line 1: edited
        The rain fell{+,+} all nite.

The working chapter is the file with the plain name, and the original has *original* or *orig* at the
end of its name. If yours are named otherwise, say so on each run, by their names inside the folder.
Both options can be repeated.

    tmp/sweep tmp/book --working one.txt --original 'one original.txt'

It exits with 0 when it's done, with 1 if a variant needs your attention (it's in use, it can't be read
or moved, or its working chapter is in doubt), and with 2 if it couldn't start. NOTES.md has the finer
rules.

## What's proved

- A variant is swept only if each of its paragraphs matches one in the working chapter or an original,
  as they were read. A match has the same letters and punctuation, byte for byte.
- Splitting a file into paragraphs leaves out nothing but white space and a byte-order mark.
- Grouping never makes a variant of a file that you named in an option, or whose name was found to have
  no mark.
- Nothing is deleted or overwritten: the only changes are new folders, new files and renames to a free
  name. A dry run makes none of them.
- No variant is gathered until a note has been saved.

## What's checked on every run

Before each move, and again after it, the variant and the kept files must still hold the bytes that were
compared, and not be open for writing. If they don't, the variant stays or is moved back. Linux can only
tell who's writing your own files on a local disk. A crash just as a file changes can leave the variant
where it was moved to.

## What's only tested

- Where paragraphs and words begin and end, and so that wrapping is never an edit.
- Reading names, grouping, and that no file is both kept and moved.
- That timestamps decide nothing.
- What the note and the report say, and that each file lands in the right folder.
- Crashes, power cuts, a failing disk, two runs at once, and files saved during a run.
- Size: five versions of a 600,000-word book take 10 to 15 seconds and under 200 MB.
