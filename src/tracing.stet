// Works out which paragraph of each kept file a variant's paragraphs came from.
import diff
import ./documents { Document, Kept }
import ./ordering { Match, Place }
import ./paragraphs { Paragraph }

// Realigning compares each two paragraphs of a stretch, so this allows about 100 in each file.
const most_comparisons = 10_000

// A paragraph of one of the originals.
pub data Source { file: Frozen<Document>, at: Size }

// Reads one file as an edited copy of another. In its methods, `at` is the position of a paragraph
// in `edited`, and `source` is that of one in `base`.
pub data Trace {
  edited: read Document,
  base: Frozen<Document>,
  own: List<Size>,         // the paragraphs whose wording is the edited file's own
  sources: List<Size?>,    // for each `at`, the source that it came from
  in_place: List<Bool>,    // for each `at`, whether it's unchanged and in the base's order
  made: List<List<Size>>,  // for each source, the paragraphs that came from it
  holders: List<Size?>,    // for each source, the one that has it in place, in any kept wording
}

// The variant, traced to the working chapter and to each original. `editors` traces the working
// chapter to each original, and is empty unless the variant has a paragraph of its own.
pub data Traces { working: Trace, originals: List<Trace>, editors: List<Trace> }

// An original links the variant to the working chapter, since both are traced to it.
pub data Bridge { variant: read Trace, editor: read Trace }

// Which two files a trace is between.
type Route = chapter_to_original | variant_to_original | variant_to_chapter(bridges: [Bridge])

// Each route is traced with the help of those before it. The chapter and the variant may each be
// one round of edits from the original, but two from each other, so that route comes last.
pub fn Traces.new(variant: Document, kept: Kept) -> Traces {
  own = positions_where(variant, paragraph => not kept.has(paragraph))
  editors: List<Trace> = if own.is_empty() {
    []
  } else {
    kept.originals.map(original => trace_editor(kept.working, original))
  }

  var working = Trace(variant, kept.working, own)
  var originals = kept.originals.map(original => Trace(variant, original, own))
  hold_other_wordings(edit working, edit originals, editors)
  for edit original in originals { original.complete(:variant_to_original) }

  bridges = bridges_of(originals, editors)
  for bridge in bridges { working.follow(bridge) }
  working.complete(:variant_to_chapter(bridges))
  Traces { working, originals, editors }
}

fn trace_editor(working: Document, original: Frozen<Document>) -> Trace {
  own = positions_where(working, paragraph => not original.has(paragraph))
  var editor = Trace(working, original, own)
  editor.complete(:chapter_to_original)
  editor
}

// Traces the paragraphs that were changed, by the same steps on every route.
fn Trace.complete(edit self, route: Route) {
  // Words come first, since a paragraph's place is only known from its neighbors' sources.
  guessed = @own.filter(at => @sources[at] is none)
  @pair_by_words()

  // Places then correct them. A wrong match is mended if it can be, and else taken back.
  @realign(guessed, route)
  for at in @chance_matches(guessed, route) { @unpair(at) }

  // Place alone is the last resort, and can use the gaps that were just opened.
  for at in @loose() {
    if @replaced_by(at, route) is some(source) { @pair(at, source) }
  }
}

pub fn Traces.bridges(self) -> List<Bridge> { bridges_of(@originals, @editors) }

fn bridges_of(originals: [Trace], editors: [Trace]) -> List<Bridge> {
  List.filled_by(editors.size, at => Bridge { variant: originals[at], editor: editors[at] })
}

// Whether the variant lacks this paragraph of the working chapter. If the original lacks it too,
// then the variant is just older than the working chapter.
pub fn Traces.is_cut(self, source: Size) -> Bool {
  not @working.is_used(source)
    and (@originals.is_empty()
      or @originals.any(original => original.lacks_version_of(@working.base, source)))
}

// Whether the base has a version of this paragraph of a third file, and the edited file doesn't.
fn Trace.lacks_version_of(self, file: Document, position: Size) -> Bool {
  file.counterpart(position, @base, near: position) is some(source) and not @is_used(source)
}

fn positions_where(file: Document, is_wanted: fn(Paragraph) -> Bool) -> List<Size> {
  List.filled_by(file.paragraphs.size, at => Size(at)).filter(at => is_wanted(file.paragraphs[at]))
}

// A paragraph of the working chapter, and the original's that it's the editor's wording of. If the
// editor rewrote some as more or fewer, it's a guess.
data Link { mine: Size, authors: Size, is_guess: Bool = false }

// Whether only their place links the two, while the variant has something much like the author's.
fn Link.is_belied(self, variant: Document, working: Document, original: Document) -> Bool {
  authors = original.sample(@authors)
  not authors.has_like_words(working.sample(@mine))
    and original.counterpart(@authors, variant, near: @mine) is some(found)
    and authors.is_much_like(variant.sample(found))
}

// A variant that has a paragraph in one kept file's wording has the other files' versions of it
// too.
fn hold_other_wordings(edit working: Trace, edit originals: List<Trace>, editors: [Trace]) {
  links = editors.map(editor => editor.links())
  for which, found in links {
    for link in found {
      if originals[which].holders[link.authors] is some(at) { working.hold(at, link.mine) }
    }
  }

  // The variant must have every part, and a wrong guess here could make an edit to a paragraph that
  // the editor cut pass for a new one.
  for which, found in links {
    lacked = found.filter(
      link => link.is_guess
        or working.holders[link.mine] is none
        or link.is_belied(working.edited, working.base, originals[which].base)
    )
    partial = Set.of(lacked.map(link => link.authors))
    for link in found {
      if not partial.has(link.authors) and working.holders[link.mine] is some(at) {
        originals[which].hold(at, link.authors)
      }
    }
  }
}

// Those that the editor rewrote past all likeness are linked in order, within their place. One that
// the editor joined to another has no link, since it's the wording of both.
fn Trace.links(self) -> List<Link> {
  var found = List<Link>()
  for mine, source in @sources {
    authors = (source else @split_from(mine)) else continue
    if not @surely_joins(mine, authors) { found.push(Link { mine, authors }) }
  }

  places = @places()
  untraced = @loose().filter(at => @sources[at] is none)
  for run in untraced.chunks_by(at => places[at]) {
    gone = places[run[0]].inside().filter(at => not @is_used(at))
    if gone.is_empty() { continue }
    for at in 0..max(run.size, gone.size) {
      found.push(Link {
        mine: run[min(at, run.size - 1)],
        authors: gone[min(at, gone.size - 1)],
        is_guess: run.size != gone.size,
      })
    }
  }

  found
}

// Whether a paragraph that was made from `source` surely has one of its neighbors too.
fn Trace.surely_joins(self, at: Size, source: Size) -> Bool {
  @unused_neighbors(source)
    .any(other => @base.sample(other).is_surely_piece_of(@edited.sample(at), @base.sample(source)))
}

// The neighbors of `source` that the edited file only has as pieces of this paragraph.
pub fn Trace.joined_into(self, at: Size, source: Size) -> List<Int> {
  @unused_neighbors(source)
    .filter(other => @base.sample(other).is_piece_of(@edited.sample(at), @base.sample(source)))
}

fn Trace.unused_neighbors(self, source: Size) -> List<Int> {
  @neighbors(source).filter(other => not @is_used(other))
}

fn Trace.neighbors(self, source: Size) -> List<Int> {
  [source - 1, source + 1].filter(other => 0 <= other < @made.size)
}

// An edit to a paragraph of the author's belongs to the editor's version of that one, though
// another of the editor's may look a little more like it.
fn Trace.follow(edit self, bridge: Bridge) {
  for at in bridge.variant.own {
    authors = bridge.variant.sources[at] else continue
    ([_], [mine]) = (bridge.variant.made[authors], bridge.editor.made[authors]) else continue
    is_free =
      @sources[at] is none and not @is_used(mine) and not @edited.has(@base.paragraphs[mine])
    if is_free
        and not (@edited.counterpart(at, @base, near: mine) is some(found)
          and @edited.sample(at).clearly_prefers(@base.sample(found), @base.sample(mine))) {
      @pair(at, mine)
    }
  }
}

// Whether the original has the passage of the working chapter's `mine`, and no paragraph of the
// variant came from that instead of `at`.
fn Bridge.allows(self, at: Size, mine: Size) -> Bool {
  if @editor.sources[mine] is some(authors) {
    @variant.sources[at] == authors or not @variant.is_used(authors)
  } else {
    @editor.split_from(mine) is not none or @editor.excerpt_for(mine) is not none
  }
}

// Finds the paragraph that this one replaces, however unlike they are. In the working chapter it's
// never one that the editor added, since the variant may have added its own in the same place.
fn Trace.replaced_by(self, at: Size, route: Route) -> Size? {
  :variant_to_chapter(bridges) = route else return @lone_gap(at)
  for bridge in bridges {
    authors = bridge.variant.sources[at] else continue
    if bridge.editor.made[authors] is [mine] and not @is_used(mine) { return mine }
    gap = try @lone_gap(at)
    return if bridge.editor.sources[gap] is none { gap } else { none }
  }

  gap = try @lone_gap(at)
  is_cut = bridges.is_empty() or bridges.any(bridge => bridge.variant.lacks_version_of(@base, gap))
  if is_cut { gap } else { none }
}

// Traces just the paragraphs that are unchanged and in order.
fn Trace.new(edited: Document, base: Frozen<Document>, own: [Size]) -> Trace {
  var traced = Trace {
    edited,
    base,
    own,
    sources: List.filled(edited.paragraphs.size, none),
    in_place: List.filled(edited.paragraphs.size, false),
    made: List.filled(base.paragraphs.size, []),
    holders: List.filled(base.paragraphs.size, none),
  }

  for item in diff.items(letters_of(base), letters_of(edited)) {
    if item is :same(source, at) {
      traced.hold(at, source)
      traced.in_place[at] = true
    }
  }

  traced
}

// One that holds several in a row is traced to the last, so that what follows it comes after them
// all.
fn Trace.hold(edit self, at: Size, source: Size) {
  if @holders[source] is not none or @in_place[at] { return }
  @holders[source] = at
  if @sources[at] is none or @sources[at] == source - 1 { @pair(at, source) }
}

// Traces each paragraph that has no source yet to the one that's most like it, wherever that is.
fn Trace.pair_by_words(edit self) {
  var next = 0
  for at in 0..@sources.size {
    if @sources[at] is none
        and @edited.counterpart(at, @base, near: next) is some(found)
        and (@base.has(@edited.paragraphs[at]) or not @is_held_from(at, found)) {
      @pair(at, found)
    }

    if @sources[at] is some(source) { next = source + 1 }
  }
}

// Lines up the guesses that aren't sure, in order, with the paragraphs that the base has in their
// place.
fn Trace.realign(edit self, guessed: [Size], route: Route) {
  unsure = guessed.filter(
    at => not (@sources[at] is some(source)
      and @edited.sample(at).is_much_like(@base.sample(source)))
  )
  if unsure.is_empty() { return }

  places = @places(ignoring: unsure)
  for run in unsure.chunks_by(at => places[at]) {
    inside = places[run[0]].inside()
    if run.size * inside.size > most_comparisons { continue }
    is_lone = run.size == 1 and inside.size == 1
    var matches = List<Match>()
    for at in run {
      for _, source in reverse inside {
        (made, from) = (@edited.sample(at), @base.sample(source))
        if (is_lone or made.is_like(from) or made.has_like_words(from))
            and @may_realign(at, source, route)
            and not @belong_elsewhere(at, source) {
          matches.push(Match { at, source, likeness: made.closeness(from) })
        }
      }
    }

    for found in ordering.unmoved(matches) { @pair(found.at, found.source) }
  }
}

// The other routes go by the chapter's, so that one has to find even heavy rewrites. A variant's
// matches are only mended, since two paragraphs that have none may be an addition and a cut.
fn Trace.may_realign(self, at: Size, source: Size, route: Route) -> Bool {
  route is :chapter_to_original or @sources[at] is not none or @is_used(source)
}

// Whether either of these two has a match that's clearly better than the other.
fn Trace.belong_elsewhere(self, at: Size, source: Size) -> Bool {
  (made, from) = (@edited.sample(at), @base.sample(source))
  @holders[source] is not none
    or @edited.has(@base.paragraphs[source])
    or @made[source].any(other => from.clearly_prefers(@edited.sample(other), made))
    or (@sources[at] is some(found) and made.clearly_prefers(@base.sample(found), from))
}

// The paragraphs whose sources should be taken back.
fn Trace.chance_matches(self, guessed: [Size], route: Route) -> List<Size> {
  echoes = @echoes(guessed)
  match route {
    :variant_to_original => echoes + @in_other_chapters()

    // The other routes go by this one, so a weak match isn't enough to show a move.
    :chapter_to_original => {
      wrong = echoes + @in_other_chapters()
      weak = @matched_where(@own, (at, source) => @is_weak(at, source))
      wrong + @out_of_place(weak, ignoring: wrong)
    }

    // A match that no original allows has to be both alike and in place.
    :variant_to_chapter(bridges) => {
      doubtful = @unbridged(bridges)
      unlike = @matched_where(
        doubtful,
        (at, source) => not @edited.sample(at).is_like(@base.sample(source)),
      )
      echoes + unlike + @out_of_place(doubtful, ignoring: echoes + doubtful)
    }
  }
}

// These seem to be moved from a place where the edited file still has a version of their source.
// Unless that was split into the two, they only echo it.
fn Trace.echoes(self, guessed: [Size]) -> List<Size> {
  sharing = @matched_where(guessed, (_, source) => @made[source].size > 1)
  if sharing.is_empty() { return [] }

  places = @places()
  @matched_where(sharing, (at, source) => {
    not places[at].has(source) and @made[source].any(other => {
      places[other].has(source)
        and not @edited.sample(at).is_surely_piece_of(@base.sample(source), @edited.sample(other))
    })
  })
}

// An original of a whole book has lines in other chapters that look like this one's. Nothing comes
// from their neighbors.
fn Trace.in_other_chapters(self) -> List<Size> {
  if @base.paragraphs.size <= @edited.paragraphs.size { return [] }
  @matched_where(@own, (at, source) => {
    @is_weak(at, source) and not @neighbors(source).any(other => @is_used(other))
  })
}

// The variant's paragraphs that were matched with one of the editor's, though no original allows
// it.
fn Trace.unbridged(self, bridges: [Bridge]) -> List<Size> {
  if bridges.all(bridge => bridge.editor.base.is_empty()) { return [] }
  changed = positions_where(@edited, paragraph => not @base.has(paragraph))
  @matched_where(changed, (at, source) => {
    @holders[source] != at and not bridges.any(bridge => bridge.allows(at, source))
  })
}

fn Trace.out_of_place(self, suspects: [Size], ignoring: [Size]) -> List<Size> {
  if suspects.is_empty() { return [] }
  places = @places(ignoring)
  @matched_where(suspects, (at, source) => not places[at].has(source))
}

fn Trace.is_weak(self, at: Size, source: Size) -> Bool {
  @edited.sample(at).may_match_by_chance(@base.sample(source))
}

// Those of these paragraphs that have a source, and pass this test with it.
fn Trace.matched_where(self, positions: [Size], passes: fn(Size, Size) -> Bool) -> List<Size> {
  positions.filter(at => @sources[at] is some(source) and passes(at, source))
}

// A paragraph that the edited file still has wasn't edited into this one, however alike they are.
// But one that's longer than its holder may have been split into the two.
fn Trace.is_held_from(self, at: Size, source: Size) -> Bool {
  holder = @holders[source] else return false
  not @edited.sample(at).is_surely_piece_of(@base.sample(source), @edited.sample(holder))
}

// Where each paragraph stands in the base, going by the sources of the others.
fn Trace.places(self, ignoring: [Size] = []) -> List<Place> {
  ignored = Set.of(ignoring)
  var matches = List<Match>()
  for at, found in @sources {
    if found is some(source) and not ignored.has(at) {
      likeness = if @holders[source] == at {
        1.0
      } else {
        @edited.sample(at).closeness(@base.sample(source))
      }

      matches.push(Match { at, source, likeness })
    }
  }

  ordering.places(matches, @sources.size, @made.size)
}

fn letters_of(file: Document) -> List<List<u8>> {
  file.paragraphs.map(paragraph => paragraph.letters)
}

pub fn Trace.source_of(self, at: Size) -> Source? { Source { file: @base, at: try @sources[at] } }

pub fn Trace.is_used(self, source: Size) -> Bool {
  not @made[source].is_empty() or @holders[source] is not none
}

// The edited file's own paragraphs that have no source to themselves, and weren't split off
// another.
fn Trace.loose(self) -> List<Size> {
  @own.filter(at => {
    not (@sources[at] is some(source) and @made[source].size == 1) and @split_from(at) is none
  })
}

// Finds a neighbor's source that this paragraph of the edited file is a piece of.
pub fn Trace.split_from(self, at: Size) -> Size? {
  (above, below) = @traced_neighbors(at)
  for neighbor in [above, below] {
    if neighbor is some(rest)
        and @sources[rest] is some(whole)
        and @edited.sample(at).is_piece_of(@base.sample(whole), @edited.sample(rest))
        and not @is_held_from(at, whole) {
      return whole
    }
  }

  none
}

// Finds this paragraph inside a much longer one, next to its neighbors' sources, and returns that
// part of it. The longer one was split into many, or its file marks no paragraphs.
pub fn Trace.excerpt_for(self, at: Size) -> Paragraph? {
  (above, below) = @traced_neighbors(at)
  first = if above is some(neighbor) { (try @sources[neighbor]) + 1 } else { 0 }
  last = if below is some(neighbor) { (try @sources[neighbor]) - 1 } else { @made.size - 1 }
  size = @edited.paragraphs[at].letters.size
  for whole in Set.of([first, last]) {
    if 0 <= whole < @made.size
        and not @is_used(whole)
        and @edited.sample(at).find_in(@base.sample(whole)) is some(start) {
      return @base.paragraphs[whole].excerpt(start - size, start + 2 * size)
    }
  }

  none
}

// The nearest paragraph on each side that has a source.
fn Trace.traced_neighbors(self, at: Size) -> (Size?, Size?) {
  above = @sources[..at].find_last_where(source => source is not none)
  below =
    @sources[at + 1..].find_where(source => source is not none).map(offset => Size(at + 1 + offset))
  (above, below)
}

// Finds the only paragraph between the sources of this one's neighbors, if nothing came from it.
fn Trace.lone_gap(self, at: Size) -> Size? {
  start = if at == 0 { 0 } else { (try @sources[at - 1]) + 1 }
  end = if at + 1 == @sources.size { @made.size } else { try @sources[at + 1] }
  if end == start + 1 and not @is_used(start) { start } else { none }
}

fn Trace.pair(edit self, at: Size, source: Size) {
  @unpair(at)
  @sources[at] = source
  @made[source].push(at)
}

fn Trace.unpair(edit self, at: Size) {
  if @sources[at].take() is some(former) { @made[former].retain(other => other != at) }
}
