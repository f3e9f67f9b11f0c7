# Reviews

## 2027-01-07, at 7ab813c

I read the code and ran the built program. I tried lookalike and repeated paragraphs, headings, lists and
verse, empty, cut-short and unreadable files, links and odd paths, open files, 300 takes sent a kill at a
random moment, 40 pairs of takes at once, 12,000 random takes with a dry run before and a second run after,
and a 600,000-word book in six shapes (10 seconds at most).

Nothing panicked, no file was lost, and I saw no wrong sweep. **But `--take` can write a wrong chapter and
report success.** The earlier text is then in earlier/.

### Bugs, worst first

The files are `one original.txt`, `one.txt` (the chapter) and `one final.txt` (the variant). The command is
`sweep FOLDER --take 'one final.txt' --and-sweep`. Below, ` / ` is a blank line, `\n` is a single line
break, A is `The rain fell all night.`, B is `Mara walked to the quay.` and C is `Nobody had seen the boat.`
Each run exits with 0 unless it says otherwise.

**1. A new line of dialogue overwrites a like one elsewhere, which the editor had edited.**

    original  A / "Yes," said Tom. / B / C
    chapter   A / "Yes," Tom said. / B / C
    variant   A / "Yes," said Tom. / B / C / "No," Tom said.
    right     A / "Yes," Tom said. / B / C / "No," Tom said.
    got       A / "No," Tom said. / B / C

The variant only added a last paragraph, and a take changes no other (NOTES.md, rule 9). But Tom's "Yes"
is now "No", and the ending is missing. It says `took line 9: "No," Tom said.` and sweeps the variant. A
note, too, shows line 9 as an edit of line 3.

A paragraph that the editor added is lost in the same way. README.md's limit for a passage in no original
hardly covers it, since these are two passages in two places. The dry run that it advises only says
`would take line 7: "Go home," she said.`, and not what would be replaced.

    original  A / B / C
    chapter   A / "I know," she said. / B / C
    variant   A / B / C / "Go home," she said.
    right     A / "I know," she said. / B / C / "Go home," she said.
    got       A / "Go home," she said. / B / C

**2. Two paragraphs that were edited in place trade places.**

    original and chapter  A / "Yes," she said. / B / "No," she said. / C
    variant and right     A / "No, never," she said. / B / "Yes, please," she said. / C
    got                   A / "Yes, please," she said. / B / "No, never," she said. / C

README.md says that one paragraph in the place of just one is an edit of it, however unlike. It reports
both as taken, and sweeps the variant with `(it cuts or moves paragraphs)`, though it did neither.

**3. Taking a variant again doubles a word, and the report invites that.**

    original  A / She met the well-known author there. / C
    chapter   A / She met the author there. / C
    variant   A / She met the well-known Irish author there. / C

The first run rightly gives `the Irish author`, but says `kept one final.txt: it has edits that weren't
taken`. Its only edit was taken, so it should say `its edits are in`, and another run should find nothing to
take, since a change that both have is made once. The second run gives `the Irish Irish author`, and the third
`the Irish Irish Irish author`. Likewise `the old boat`, `the boat` and `the old red boat` give `the red red
boat` on the second run. In 51 of the 12,000 random cases, a second take changed the chapter.

**4. A new paragraph goes above the one that it follows, if the editor rewrote or split that one.**

    original  Chapter 1 / A / B          A B / C
    chapter   ONE / A / B                A / B / C
    variant   Chapter 1 / C / A / B      A B / Gulls cried. / C
    right     ONE / C / A / B            A / B / Gulls cried. / C
    got       C / ONE / A / B            A / Gulls cried. / B / C

The new opening lands above the chapter's heading, and the gulls in the middle of the passage that they
came after. The editor added no paragraph there. The variant is swept with no remark.

**5. An edit to a paragraph that the editor cut is made to its twin.**

    original  A / He nodded slowly. / B / He nodded slowly. / C
    chapter   A / B / He nodded, slowly. / C
    variant   A / She nodded slowly. / B / He nodded slowly. / C
    got       A / B / She nodded, slowly. / C

It should be left as a clash (README.md), as it is without the editor's comma. The variant didn't touch
the paragraph that changed (rule 9).

**6. If the chapter marks no paragraphs and the variant does, an edit is appended as a new paragraph.**

    original and chapter  A\nB\nC
    variant               A / Mara ran to the pier. / C
    got                   A\nB\nC / Mara ran to the pier.

Line 3 should replace B, or be left as a split, as lines 1 and 5 are (so it exits with 1). It says `took
line 3`, but B stays, and its new wording ends the chapter.

### For the owner to decide

These follow from rules or gaps in README.md and NOTES.md, but could hurt an editor.

- **Should a take keep the lines of headings, lists and verse?** Each of these is reported as taken, and the
  variant, which has the right layout, is swept with no remark.
  - A sentence added at the start of the line under a heading joins the heading: `# The Storm It was dark.`
  - An item added to `- apples\n- pears` gives `- apples\n- figs - pears`. A table's row does the same.
  - New verse is put on one line if the chapter has any line of over 200 characters.
  - New `Roses are red,\n    Violets are blue.` loses its indent, and gains a blank line.
- **Should a variant be swept if its edit matches a paragraph elsewhere?** One that changes `"Yes."` to
  `"No."` is swept with no note, if the chapter has another `"No."`. A new scene is taken without its `* * *`
  if the chapter has one already, and the variant is swept. The only sign is `(it cuts or moves paragraphs)`.
- **Should `its edits are in` mention cuts?** It's said of a variant that also cut a paragraph, which wasn't
  taken. A swept variant gets a remark for that. This one doesn't, and README.md says to move it yourself.
- **Should a damaged original stop a take?** If `one original.txt` is empty, as after a failed sync, the
  report still names it, and the variant's old "nite" replaces the editor's "night". The same happens if
  it's in UTF-16 and a second original lacks the passage. The unread file isn't mentioned.
- **Should a merge that makes what neither wrote be a clash?** From `3.50`, the editor's `4.50` and the
  variant's `3.75` make `4.75`. If the editor cuts `really` and the variant has `*really*`, `**` is left.
