// Works out which paragraph of each kept file a variant's paragraphs came from.
import diff
import ./documents { Document, Kept }
import ./ordering { Match, Place }
import ./paragraphs { Paragraph }

// Realigning compares each two paragraphs of a stretch, so this allows about 100 in each file.
const most_comparisons = 10_000

// A paragraph of one of the originals.
pub data Source { file: Frozen<Document>, at: Size }

// Reads one file as an edited copy of another. In its methods, `at` is the position of a paragraph
// in `edited`, and `source` is that of one in `base`.
pub data Trace {
  edited: read Document,
  base: Frozen<Document>,
  own: List<Size>,         // the paragraphs whose wording is the edited file's own
  sources: List<Size?>,    // for each `at`, the source that it came from
  in_place: List<Bool>,    // for each `at`, whether it's unchanged and in the base's order
  made: List<List<Size>>,  // for each source, the paragraphs that came from it
  holders: List<Size?>,    // for each source, the one that has it in place, in any kept wording
}

// `editors` traces the working chapter to each original, if the variant has a paragraph of its own.
pub data Traces { working: Trace, originals: List<Trace>, editors: List<Trace> }

pub fn Traces.new(variant: Document, kept: Kept) -> Traces {
  own = positions_where(variant, paragraph => not kept.has(paragraph))
  var traces = Traces {
    working: Trace(variant, kept.working, own),
    originals: kept.originals.map(original => Trace(variant, original, own)),
    editors: if own.is_empty() {
      []
    } else {
      kept.originals.map(original => trace_editor(kept.working, original))
    },
  }

  traces.hold_other_wordings()
  for edit original in traces.originals {
    original.follow_words()
    original.drop_isolated()
    original.follow_places()
  }

  traces.follow_originals()
  traces.working.follow_words()
  traces.drop_lookalikes()
  for at in traces.working.loose() {
    if traces.replaced_by(at) is some(source) { traces.working.pair(at, source) }
  }

  traces
}

fn positions_where(file: Document, is_wanted: fn(Paragraph) -> Bool) -> List<Size> {
  List.filled_by(file.paragraphs.size, at => Size(at)).filter(at => is_wanted(file.paragraphs[at]))
}

// Other traces go by this one, so it takes more to count a paragraph as moved, and less to find one
// in its place.
fn trace_editor(working: Document, original: Frozen<Document>) -> Trace {
  own = positions_where(working, paragraph => not original.has(paragraph))
  var traced = Trace(working, original, own)
  traced.follow_words(finds_rewrites: true)
  traced.drop_isolated()
  traced.drop_doubtful_moves()
  traced.follow_places()
  traced
}

// A paragraph of the working chapter, and the original's that it's the editor's wording of. If the
// editor rewrote some as more or fewer, it's a guess.
data Link { mine: Size, authors: Size, is_guess: Bool = false }

// Whether only their place links the two, while the variant has something much like the author's.
fn Link.is_belied(self, variant: Document, working: Document, original: Document) -> Bool {
  authors = original.sample(@authors)
  not authors.has_like_words(working.sample(@mine))
    and original.counterpart(@authors, variant, near: @mine) is some(found)
    and authors.is_much_like(variant.sample(found))
}

// A variant that has a paragraph in one kept file's wording has the other files' versions of it
// too.
fn Traces.hold_other_wordings(edit self) {
  links = @editors.map(editor => editor.links())
  for which, found in links {
    for link in found {
      if @originals[which].holders[link.authors] is some(at) { @working.hold(at, link.mine) }
    }
  }

  // The variant must have every part, and a wrong guess here could make an edit to a paragraph that
  // the editor cut pass for a new one.
  for which, found in links {
    lacked = found.filter(
      link => link.is_guess
        or @working.holders[link.mine] is none
        or link.is_belied(@working.edited, @working.base, @originals[which].base)
    )
    partial = Set.of(lacked.map(link => link.authors))
    for link in found {
      if not partial.has(link.authors) and @working.holders[link.mine] is some(at) {
        @originals[which].hold(at, link.authors)
      }
    }
  }
}

// Those that the editor rewrote past all likeness are linked in order, within their place. One that
// the editor joined to another has no link, since it's the wording of both.
fn Trace.links(self) -> List<Link> {
  var found = List<Link>()
  for mine, source in @sources {
    authors = (source else @split_from(mine)) else continue
    if not @surely_joins(mine, authors) { found.push(Link { mine, authors }) }
  }

  places = @places(_ => true)
  untraced = @loose().filter(at => @sources[at] is none)
  for run in untraced.chunks_by(at => places[at]) {
    gone = places[run[0]].inside().filter(at => not @is_used(at))
    if gone.is_empty() { continue }
    for at in 0..max(run.size, gone.size) {
      found.push(Link {
        mine: run[min(at, run.size - 1)],
        authors: gone[min(at, gone.size - 1)],
        is_guess: run.size != gone.size,
      })
    }
  }

  found
}

// Whether a paragraph that was made from `source` surely has one of its neighbors too.
fn Trace.surely_joins(self, at: Size, source: Size) -> Bool {
  @unused_neighbors(source)
    .any(other => @base.sample(other).is_surely_piece_of(@edited.sample(at), @base.sample(source)))
}

// The neighbors of `source` that the edited file only has as pieces of this paragraph.
pub fn Trace.joined_into(self, at: Size, source: Size) -> List<Int> {
  @unused_neighbors(source)
    .filter(other => @base.sample(other).is_piece_of(@edited.sample(at), @base.sample(source)))
}

fn Trace.unused_neighbors(self, source: Size) -> List<Int> {
  @neighbors(source).filter(other => not @is_used(other))
}

fn Trace.neighbors(self, source: Size) -> List<Int> {
  [source - 1, source + 1].filter(other => 0 <= other < @made.size)
}

// An edit to a paragraph of the author's belongs to the editor's version of that one, though
// another of the editor's may look a little more like it.
fn Traces.follow_originals(edit self) {
  (variant, working) = (@working.edited, @working.base)
  for which, editor in @editors {
    for at in copy @working.own {
      authors = @originals[which].sources[at] else continue
      ([_], [mine]) = (@originals[which].made[authors], editor.made[authors]) else continue
      is_free = @working.sources[at] is none
        and not @working.is_used(mine)
        and not variant.has(working.paragraphs[mine])
      if is_free
          and not (variant.counterpart(at, working, near: mine) is some(found)
            and variant.sample(at).clearly_prefers(working.sample(found), working.sample(mine))) {
        @working.pair(at, mine)
      }
    }
  }
}

// If the originals don't tie a paragraph to the editor's that it looks like, it's only a version of
// that one if it stands in the same place.
fn Traces.drop_lookalikes(edit self) {
  if @editors.all(editor => editor.base.is_empty()) { return }
  variant = @working.edited
  var doubtful = Map<Size, Size>()
  for at in positions_where(variant, paragraph => not @working.base.has(paragraph)) {
    source = @working.sources[at] else continue
    if @working.holders[source] != at and not @originals_allow(at, source) { doubtful[at] = source }
  }

  if doubtful.is_empty() { return }
  places = @working.places(at => not doubtful.has(at))
  for at, source in doubtful {
    is_edit = places[at].has(source) and variant.sample(at).is_like(@working.base.sample(source))
    if not is_edit { @working.unpair(at) }
  }
}

// Whether an original has the passage of the working chapter's `source`, and no other paragraph of
// the variant came from that instead.
fn Traces.originals_allow(self, at: Size, source: Size) -> Bool {
  for which, editor in @editors {
    original = @originals[which]
    is_allowed = if editor.sources[source] is some(authors) {
      original.sources[at] == authors or not original.is_used(authors)
    } else {
      editor.split_from(source) is not none or editor.excerpt_for(source) is not none
    }

    if is_allowed { return true }
  }

  false
}

// Finds the working chapter's paragraph that the variant's replaces, however unlike they are. It's
// never one that the editor added, since the variant may have added its own in the same place.
fn Traces.replaced_by(self, at: Size) -> Size? {
  which = @originals.find_where(original => original.sources[at] is not none) else {
    place = try @working.lone_gap(at)
    return if @is_cut(place) { place } else { none }
  }

  authors = try @originals[which].sources[at]
  if @editors[which].made[authors] is [edited] and not @working.is_used(edited) { return edited }
  place = try @working.lone_gap(at)
  if @editors[which].sources[place] is none { place } else { none }
}

// Whether the variant lacks this paragraph of the working chapter. If the original lacks it too,
// then the variant is just older than the working chapter.
pub fn Traces.is_cut(self, at: Size) -> Bool {
  if @working.is_used(at) { return false }
  @originals.is_empty() or @originals.any(original => {
    @working.base.counterpart(at, original.base, near: at) is some(source)
      and not original.is_used(source)
  })
}

// Traces just the paragraphs that are unchanged and in order.
fn Trace.new(edited: Document, base: Frozen<Document>, own: [Size]) -> Trace {
  var traced = Trace {
    edited,
    base,
    own,
    sources: List.filled(edited.paragraphs.size, none),
    in_place: List.filled(edited.paragraphs.size, false),
    made: List.filled(base.paragraphs.size, []),
    holders: List.filled(base.paragraphs.size, none),
  }

  for item in diff.items(letters_of(base), letters_of(edited)) {
    if item is :same(source, at) {
      traced.hold(at, source)
      traced.in_place[at] = true
    }
  }

  traced
}

// One that holds several in a row is traced to the last, so that what follows it comes after them
// all.
fn Trace.hold(edit self, at: Size, source: Size) {
  if @holders[source] is not none or @in_place[at] { return }
  @holders[source] = at
  if @sources[at] is none or @sources[at] == source - 1 { @pair(at, source) }
}

// Traces each other paragraph to the one that's most like it, unless their places say otherwise.
fn Trace.follow_words(edit self, finds_rewrites: Bool = false) {
  untraced = @own.filter(at => @sources[at] is none)
  var next = 0
  for at, paragraph in @edited.paragraphs {
    if @sources[at] is none
        and @edited.counterpart(at, @base, near: next) is some(found)
        and (@base.has(paragraph) or not @is_held_from(at, found)) {
      @pair(at, found)
    }

    if @sources[at] is some(source) { next = source + 1 }
  }

  if untraced.is_empty() { return }
  unsure = untraced.filter(
    at => not (@sources[at] is some(source)
      and @edited.sample(at).is_much_like(@base.sample(source)))
  )
  @realign(unsure, finds_rewrites)
  @drop_false_moves(untraced)
}

// Lines these paragraphs up, in order, with those that the file has in their place. Unless it
// `finds_rewrites`, it only mends matches, and doesn't pair two that have none.
fn Trace.realign(edit self, unsure: [Size], finds_rewrites: Bool) {
  ignored = Set.of(unsure)
  places = @places(at => not ignored.has(at))
  for run in unsure.chunks_by(at => places[at]) {
    inside = places[run[0]].inside()
    if run.size * inside.size > most_comparisons { continue }
    is_lone = run.size == 1 and inside.size == 1
    var matches = List<Match>()
    for at in run {
      for _, source in reverse inside {
        (made, from) = (@edited.sample(at), @base.sample(source))
        if (is_lone or made.is_like(from) or made.has_like_words(from))
            and (finds_rewrites or @sources[at] is not none or @is_used(source))
            and not @belong_elsewhere(at, source) {
          matches.push(Match { at, source, likeness: made.closeness(from) })
        }
      }
    }

    for found in ordering.unmoved(matches) { @pair(found.at, found.source) }
  }
}

// Whether either of these two has a match that's clearly better than the other.
fn Trace.belong_elsewhere(self, at: Size, source: Size) -> Bool {
  (made, from) = (@edited.sample(at), @base.sample(source))
  @holders[source] is not none
    or @edited.has(@base.paragraphs[source])
    or @made[source].any(other => from.clearly_prefers(@edited.sample(other), made))
    or (@sources[at] is some(found) and made.clearly_prefers(@base.sample(found), from))
}

// Nothing was moved from a place where the edited file has another version of it, unless it was
// split.
fn Trace.drop_false_moves(edit self, guessed: [Size]) {
  places = @places(_ => true)
  for at in guessed {
    source = @sources[at] else continue
    if places[at].has(source) { continue }
    (sample, whole) = (@edited.sample(at), @base.sample(source))
    if @made[source].any(
      other => places[other].has(source)
        and not sample.is_surely_piece_of(whole, @edited.sample(other))
    ) {
      @unpair(at)
    }
  }
}

fn Trace.drop_doubtful_moves(edit self) {
  places = @places(_ => true)
  for at in copy @own {
    if @doubtful_source(at) is some(source) and not places[at].has(source) { @unpair(at) }
  }
}

// An original of a whole book has lines in other chapters that look like this one's.
fn Trace.drop_isolated(edit self) {
  if @made.size <= @sources.size { return }
  for at in copy @own {
    source = @doubtful_source(at) else continue
    if not @neighbors(source).any(other => @is_used(other)) { @unpair(at) }
  }
}

// This paragraph's source, if they may only be alike by chance.
fn Trace.doubtful_source(self, at: Size) -> Size? {
  source = try @sources[at]
  if @edited.sample(at).may_match_by_chance(@base.sample(source)) { source } else { none }
}

// A paragraph that the edited file still has wasn't edited into this one, however alike they are.
// But one that's longer than its holder may have been split into the two.
fn Trace.is_held_from(self, at: Size, source: Size) -> Bool {
  holder = @holders[source] else return false
  not @edited.sample(at).is_surely_piece_of(@base.sample(source), @edited.sample(holder))
}

// One paragraph of the edited file's own, in the place of just one that it lacks, came from that
// one.
fn Trace.follow_places(edit self) {
  for at in @loose() {
    if @lone_gap(at) is some(source) { @pair(at, source) }
  }
}

// Where each of the edited file's paragraphs stands, going by the sources of those that `counts`.
fn Trace.places(self, counts: fn(Size) -> Bool) -> List<Place> {
  var matches = List<Match>()
  for at, found in @sources {
    if found is some(source) and counts(at) {
      likeness = if @holders[source] == at {
        1.0
      } else {
        @edited.sample(at).closeness(@base.sample(source))
      }

      matches.push(Match { at, source, likeness })
    }
  }

  ordering.places(matches, @sources.size, @made.size)
}

fn letters_of(file: Document) -> List<List<u8>> {
  file.paragraphs.map(paragraph => paragraph.letters)
}

pub fn Trace.source_of(self, at: Size) -> Source? { Source { file: @base, at: try @sources[at] } }

pub fn Trace.is_used(self, source: Size) -> Bool {
  not @made[source].is_empty() or @holders[source] is not none
}

// The edited file's own paragraphs that have no source to themselves, and weren't split off
// another.
fn Trace.loose(self) -> List<Size> {
  @own.filter(at => {
    not (@sources[at] is some(source) and @made[source].size == 1) and @split_from(at) is none
  })
}

// Finds a neighbor's source that this paragraph of the edited file is a piece of.
pub fn Trace.split_from(self, at: Size) -> Size? {
  (above, below) = @traced_neighbors(at)
  for neighbor in [above, below] {
    if neighbor is some(rest)
        and @sources[rest] is some(whole)
        and @edited.sample(at).is_piece_of(@base.sample(whole), @edited.sample(rest))
        and not @is_held_from(at, whole) {
      return whole
    }
  }

  none
}

// Finds this paragraph inside a much longer one, next to its neighbors' sources, and returns that
// part of it. The longer one was split into many, or its file marks no paragraphs.
pub fn Trace.excerpt_for(self, at: Size) -> Paragraph? {
  (above, below) = @traced_neighbors(at)
  first = if above is some(neighbor) { (try @sources[neighbor]) + 1 } else { 0 }
  last = if below is some(neighbor) { (try @sources[neighbor]) - 1 } else { @made.size - 1 }
  size = @edited.paragraphs[at].letters.size
  for whole in Set.of([first, last]) {
    if 0 <= whole < @made.size
        and not @is_used(whole)
        and @edited.sample(at).find_in(@base.sample(whole)) is some(start) {
      return @base.paragraphs[whole].excerpt(start - size, start + 2 * size)
    }
  }

  none
}

// The nearest paragraph on each side that has a source.
fn Trace.traced_neighbors(self, at: Size) -> (Size?, Size?) {
  above = @sources[..at].find_last_where(source => source is not none)
  below =
    @sources[at + 1..].find_where(source => source is not none).map(offset => Size(at + 1 + offset))
  (above, below)
}

// Finds the only paragraph between the sources of this one's neighbors, if nothing came from it.
fn Trace.lone_gap(self, at: Size) -> Size? {
  start = if at == 0 { 0 } else { (try @sources[at - 1]) + 1 }
  end = if at + 1 == @sources.size { @made.size } else { try @sources[at + 1] }
  if end == start + 1 and not @is_used(start) { start } else { none }
}

fn Trace.pair(edit self, at: Size, source: Size) {
  @unpair(at)
  @sources[at] = source
  @made[source].push(at)
}

fn Trace.unpair(edit self, at: Size) {
  if @sources[at].take() is some(former) { @made[former].retain(other => other != at) }
}
