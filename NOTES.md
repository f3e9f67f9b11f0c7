# Notes

## Open questions about the spec
- **Is a variant that only cuts, repeats or reorders whole paragraphs swept?** The spec sweeps those
  that "add nothing", so it is. But a cut can be a deliberate edit, so the report says so beside the
  file's name.
- **Which files count as "kept"?** Only the working chapter and the author's originals. Two variants
  that share an edit are both gathered, since the editor may throw either away after review.
- **How are the working chapter and the original known?** The spec only rules out timestamps. They're
  known by name, or the editor names them. If that doesn't settle it, the variants stay where they are.
- **Is a line break in verse an edit?** It can't be told from wrapping, so it isn't.
- **Is text in other encodings "plain text"?** Only UTF-8 is read, since a wrong guess would garble
  the very punctuation that's being compared. Other files are reported and left alone.

## Rules that must always hold
1. A variant with a paragraph found in no kept file is never swept away.
2. Line wrapping alone is never an edit. A change of punctuation always is.
3. A timestamp never decides which file is the working chapter.
4. The working chapter and the author's original stay where they are.
5. No file is deleted, overwritten or changed, even if the run is cut short. A dry run moves nothing.
6. A variant that's gathered has a note beside it, which shows every paragraph of its own.
7. A file that's being edited, or that changes during the run, stays where it is.
