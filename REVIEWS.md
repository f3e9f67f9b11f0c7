# Reviews

## 2027-01-07, at 7ab813c

I read the code and ran the built program. I tried lookalike and repeated paragraphs, headings, lists and
verse, empty, cut-short and unreadable files, links and odd paths, open files, 300 takes sent a kill at a
random moment, 40 pairs of takes at once, 12,000 random takes with a dry run before and a second run after,
and a 600,000-word book in six shapes (10 seconds at most).

Nothing panicked, no file was lost, and I saw no wrong sweep. **But `--take` can write a wrong chapter and
report success.** The earlier text is then in earlier/.

### Bugs, worst first

The files are `one original.txt`, `one.txt` (the chapter) and `one final.txt` (the variant). The command is
`sweep FOLDER --take 'one final.txt' --and-sweep`. Below, ` / ` is a blank line, `\n` is a single line
break, A is `The rain fell all night.`, B is `Mara walked to the quay.` and C is `Nobody had seen the boat.`
Each run exits with 0 unless it says otherwise.

**1. A new line of dialogue overwrites a like one elsewhere, which the editor had edited.**

    original  A / "Yes," said Tom. / B / C
    chapter   A / "Yes," Tom said. / B / C
    variant   A / "Yes," said Tom. / B / C / "No," Tom said.
    right     A / "Yes," Tom said. / B / C / "No," Tom said.
    got       A / "No," Tom said. / B / C

The variant only added a last paragraph, and a take changes no other (NOTES.md, rule 9). But Tom's "Yes"
is now "No", and the ending is missing. It says `took line 9: "No," Tom said.` and sweeps the variant. A
note, too, shows line 9 as an edit of line 3.

A paragraph that the editor added is lost in the same way. README.md's limit for a passage in no original
hardly covers it, since these are two passages in two places. The dry run that it advises only says
`would take line 7: "Go home," she said.`, and not what would be replaced.

    original  A / B / C
    chapter   A / "I know," she said. / B / C
    variant   A / B / C / "Go home," she said.
    right     A / "I know," she said. / B / C / "Go home," she said.
    got       A / "Go home," she said. / B / C

**2. Two paragraphs that were edited in place trade places.**

    original and chapter  A / "Yes," she said. / B / "No," she said. / C
    variant and right     A / "No, never," she said. / B / "Yes, please," she said. / C
    got                   A / "Yes, please," she said. / B / "No, never," she said. / C

README.md says that one paragraph in the place of just one is an edit of it, however unlike. It reports
both as taken, and sweeps the variant with `(it cuts or moves paragraphs)`, though it did neither.

**3. Taking a variant again doubles a word, and the report invites that.**

    original  A / She met the well-known author there. / C
    chapter   A / She met the author there. / C
    variant   A / She met the well-known Irish author there. / C

The first run rightly gives `the Irish author`, but says `kept one final.txt: it has edits that weren't
taken`. Its only edit was taken, so it should say `its edits are in`, and another run should find nothing to
take, since a change that both have is made once. The second run gives `the Irish Irish author`, and the third
`the Irish Irish Irish author`. Likewise `the old boat`, `the boat` and `the old red boat` give `the red red
boat` on the second run. In 51 of the 12,000 random cases, a second take changed the chapter.

**4. A new paragraph goes above the one that it follows, if the editor rewrote or split that one.**

    original  Chapter 1 / A / B          A B / C
    chapter   ONE / A / B                A / B / C
    variant   Chapter 1 / C / A / B      A B / Gulls cried. / C
    right     ONE / C / A / B            A / B / Gulls cried. / C
    got       C / ONE / A / B            A / Gulls cried. / B / C

The new opening lands above the chapter's heading, and the gulls in the middle of the passage that they
came after. The editor added no paragraph there. The variant is swept with no remark.

**5. An edit to a paragraph that the editor cut is made to its twin.**

    original  A / He nodded slowly. / B / He nodded slowly. / C
    chapter   A / B / He nodded, slowly. / C
    variant   A / She nodded slowly. / B / He nodded slowly. / C
    got       A / B / She nodded, slowly. / C

It should be left as a clash (README.md), as it is without the editor's comma. The variant didn't touch
the paragraph that changed (rule 9).

**6. If the chapter marks no paragraphs and the variant does, an edit is appended as a new paragraph.**

    original and chapter  A\nB\nC
    variant               A / Mara ran to the pier. / C
    got                   A\nB\nC / Mara ran to the pier.

Line 3 should replace B, or be left as a split, as lines 1 and 5 are (so it exits with 1). It says `took
line 3`, but B stays, and its new wording ends the chapter.

### For the owner to decide

These follow from rules or gaps in README.md and NOTES.md, but could hurt an editor.

- **Should a take keep the lines of headings, lists and verse?** Each of these is reported as taken, and the
  variant, which has the right layout, is swept with no remark.
  - A sentence added at the start of the line under a heading joins the heading: `# The Storm It was dark.`
  - An item added to `- apples\n- pears` gives `- apples\n- figs - pears`. A table's row does the same.
  - New verse is put on one line if the chapter has any line of over 200 characters.
  - New `Roses are red,\n    Violets are blue.` loses its indent, and gains a blank line.
- **Should a variant be swept if its edit matches a paragraph elsewhere?** One that changes `"Yes."` to
  `"No."` is swept with no note, if the chapter has another `"No."`. A new scene is taken without its `* * *`
  if the chapter has one already, and the variant is swept. The only sign is `(it cuts or moves paragraphs)`.
- **Should `its edits are in` mention cuts?** It's said of a variant that also cut a paragraph, which wasn't
  taken. A swept variant gets a remark for that. This one doesn't, and README.md says to move it yourself.
- **Should a damaged original stop a take?** If `one original.txt` is empty, as after a failed sync, the
  report still names it, and the variant's old "nite" replaces the editor's "night". The same happens if
  it's in UTF-16 and a second original lacks the passage. The unread file isn't mentioned.
- **Should a merge that makes what neither wrote be a clash?** From `3.50`, the editor's `4.50` and the
  variant's `3.75` make `4.75`. If the editor cuts `really` and the variant has `*really*`, `**` is left.

## 2027-01-07, second review, at a217b8a

The first review looked mostly at takes, and its findings are all still open. This one looked at names,
grouping, `--working` and `--original`, wrapping and the note. I ran the built program on lookalike titles,
one original for a whole book, odd names and time zones, links, access control lists and other scripts. I
also tried 3,900 rewrapped copies, 11,600 notes, 2,000 takes with known answers, 200 pairs of tidying runs
with one or both sent a kill, and 13 large folders of up to 400 chapters (11 seconds at most).

Nothing panicked and no file was lost. **But a chapter, an original and a copy with a paragraph of its own
can each be swept.**

### Bugs, worst first

The signs are as above, and `\t` is a tab. D is `Spring came late.` and E is `Tom sold his cow.` The command
is `sweep FOLDER` unless another is given, and each run exits with 0.

**1. A chapter or its original is swept, if its name is another chapter's with a mark.**

    Notice.txt         A / B
    Final Notice.txt   D / E
    book original.txt  A / B / D / E
    got                swept Final Notice.txt to swept/2027-01-07/ (it cuts or moves paragraphs)

These are two chapters with no paragraph in common, so both should stay (NOTES.md, rule 4), as they do
without the original. If the editor has edited `Final Notice.txt`, it's gathered under `Notice`. It's also
swept, with no remark, if the original is `Final Notice original.txt` and has just D / E.

If each chapter has its own original, the second one's only original goes:

    Notice.txt and Notice original.txt              A / B
    Final Notice.txt and Final Notice original.txt  D / E
    got                                             swept Final Notice original.txt to swept/2027-01-07/

It's no copy of `Notice original.txt`, with which it shares nothing. If the editor has edited the chapter,
the original is gathered instead. `chapter.txt` and `chapter (2).txt` go wrong in both ways too.

**2. A second download of the manuscript turns `--original` off, so a take undoes the editor's edit.**

    manuscript.txt and manuscript (1).txt  The rain fell all nite. / B / C / D / E
    one.txt                                The rain fell all night. / B
    one final.txt                          The rain fell, all nite. / B
    right                                  The rain fell, all night. / B
    got                                    The rain fell, all nite. / B

The command is `sweep FOLDER --original manuscript.txt --take 'one final.txt' --and-sweep`. The heading says
`no original found`, though one was named, and the variant is swept. That breaks rule 9, and NOTES.md says
that a lone copy of the original doesn't keep it from serving. The take is right without the second file, or
if the two are called `book original.txt` and `book original (1).txt`.

**3. A copy that joins or splits indented paragraphs is swept, if they're all short.**

    one.txt        \tA\n\tB\n\tC
    one final.txt  \tA B\n\tC
    got            swept one final.txt to swept/2027-01-07/

`A B` is a paragraph in no kept file, so it should be gathered (rule 1). README.md only excuses a join or a
split that no indent marks. There's no remark, and it's the same with the two texts exchanged.

The reverse goes wrong too. The copy `\tA\n\tMara walked\nto the quay.\n\tC` differs only in wrapping, and
should be swept (rule 2). It's gathered with `3 paragraphs of its own`, and the note shows cuts in each.

**4. The note hides a word that the variant cut, if the editor moved that word.**

    original  A / He chose to not go home that night. / C
    chapter   A / He chose not to go home that night. / C
    variant   A / He chose to go home that night. / C

Only the variant lacks "not", so the note should mark `[-not -]` (SPEC.md: "the edits that exist nowhere
else"). It marks nothing, and says `a mix of the two, with no new words`. A take should cut the word or
clash. It says `nothing to take at line 3`, and `--and-sweep` says `its edits are in`, which README.md says
means that you can move it yourself. The note marked nothing in 45 of the 11,600 random cases.

**5. A variant's cut goes unreported, if the editor reworded that paragraph.**

    original  A / "Yes," said Tom. / C
    chapter   A / "Yes," Tom said. / C
    variant   A / C
    got       swept one final.txt to swept/2027-01-07/

It should add `(it cuts or moves paragraphs)` (NOTES.md, Comparing), as it does without the editor's change.
That remark is the only sign of a deliberate cut. If the variant is A / C / D, its note omits the cut too.

**6. A copy that `fmt` wrapped is gathered, with edits that nobody made.** `one.txt` has these two lines, and
`one copy.txt` is the output of `fmt -s -w 72 one.txt`, which breaks the first before "Mrs.":

    "I waited up," she said. "I waited until two, and then I rang Mrs. MacLeod, and she said she hadn't seen you since Tuesday."
    The clock on the mantel—her mother's clock, the one with the cracked face—struck four. Neither of them looked at it. Outside, the rain had thinned to a drizzle, and the gulls were beginning to shift and mutter on the ridge of the chapel roof.

It should be swept (rule 2), since README.md doesn't list this among the wrapping that counts as an edit.
It's gathered with `2 paragraphs of its own`, and the note shows each half of the first as cutting the other.

### For the owner to decide

These follow from rules in README.md and NOTES.md, but could hurt an editor.

- **Should a take stop if the original that you named isn't used?** In bug 2, call the manuscript
  `book original.txt`, and put the edited book beside it as `book.txt` or `book final.txt`. It then serves no
  other chapter, even with `--original`, and "nite" replaces "night". The only sign is `no original found`.
- **Should `--working` win over a title?** With `one.txt` and a like `one v2.txt`, the options `--working
  'one v2.txt' --take 'one final.txt' --and-sweep` write to `one.txt`, and sweep the variant. The named file
  doesn't get the edit.
- **Should a chapter that's cut short be treated like an empty one?** If a failed sync leaves A of
  A / B / C, and the original has all three, the whole conflicted copy is swept with no remark.
- **Should any parentheses with *original* in them make an original?** `one (edited from original).txt` and
  `one (original with my edits).txt` both count, so their edits get no note, and a copy of one is swept.
- **Should a copy that lost its blank lines need attention?** With eight short paragraphs, one of them
  edited, `one final.txt` is left as `isn't a variant of any chapter here`, and the exit code is 0.
