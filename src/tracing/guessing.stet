// The steps of `Trace.complete`, in its order.
part of tracing

// Realigning compares each two paragraphs of a stretch, so this allows about 100 in each file.
const most_comparisons = 10_000

// Traces each paragraph that has no source yet to the one that's most like it, wherever that is.
fn Trace.pair_by_words(edit self) {
  var next = 0
  for at in 0..@sources.size {
    if @sources[at] is none
        and @edited.counterpart(at, @base, near: next) is some(found)
        and (@base.has(@edited.paragraphs[at]) or not @is_held_from(at, found)) {
      @pair(at, found)
    }

    if @sources[at] is some(source) { next = source + 1 }
  }
}

// Lines up the guesses that aren't sure, in order, with the paragraphs that the base has in their
// place.
fn Trace.realign(edit self, guessed: [Size], route: Route) {
  unsure = guessed.filter(
    at => not (@sources[at] is some(source)
      and @edited.sample(at).is_much_like(@base.sample(source)))
  )
  if unsure.is_empty() { return }

  places = @places(ignoring: unsure)
  for run in unsure.chunks_by(at => places[at]) {
    inside = places[run[0]].inside()
    if run.size * inside.size > most_comparisons { continue }
    is_lone = run.size == 1 and inside.size == 1
    var matches = List<Match>()
    for at in run {
      for _, source in reverse inside {
        (made, from) = (@edited.sample(at), @base.sample(source))
        if (is_lone or made.is_like(from) or made.has_like_words(from))
            and @may_realign(at, source, route)
            and not @belong_elsewhere(at, source) {
          matches.push(Match { at, source, likeness: made.closeness(from) })
        }
      }
    }

    for found in ordering.unmoved(matches) { @pair(found.at, found.source) }
  }
}

// The other routes go by the chapter's, so that one has to find even heavy rewrites. A variant's
// matches are only mended, since two paragraphs that have none may be an addition and a cut.
fn Trace.may_realign(self, at: Size, source: Size, route: Route) -> Bool {
  route is :chapter_to_original or @sources[at] is not none or @is_used(source)
}

// Whether either of these two has a match that's clearly better than the other.
fn Trace.belong_elsewhere(self, at: Size, source: Size) -> Bool {
  (made, from) = (@edited.sample(at), @base.sample(source))
  @holders[source] is not none
    or @edited.has(@base.paragraphs[source])
    or @made[source].any(other => from.clearly_prefers(@edited.sample(other), made))
    or (@sources[at] is some(found) and made.clearly_prefers(@base.sample(found), from))
}

// The paragraphs whose sources should be taken back.
fn Trace.chance_matches(self, guessed: [Size], route: Route) -> List<Size> {
  echoes = @echoes(guessed)
  match route {
    :variant_to_original => echoes + @in_other_chapters()

    // The other routes go by this one, so a weak match isn't enough to show a move.
    :chapter_to_original => {
      wrong = echoes + @in_other_chapters()
      weak = @matched_where(@own, (at, source) => @is_weak(at, source))
      wrong + @out_of_place(weak, ignoring: wrong)
    }

    // A match that no original allows has to be both alike and in place.
    :variant_to_chapter(bridges) => {
      doubtful = @unbridged(bridges)
      unlike = @matched_where(
        doubtful,
        (at, source) => not @edited.sample(at).is_like(@base.sample(source)),
      )
      echoes + unlike + @out_of_place(doubtful, ignoring: echoes + doubtful)
    }
  }
}

// These seem to be moved from a place where the edited file still has a version of their source.
// Unless that was split into the two, they only echo it.
fn Trace.echoes(self, guessed: [Size]) -> List<Size> {
  sharing = @matched_where(guessed, (_, source) => @made[source].size > 1)
  if sharing.is_empty() { return [] }

  places = @places()
  @matched_where(sharing, (at, source) => {
    not places[at].has(source) and @made[source].any(other => {
      places[other].has(source)
        and not @edited.sample(at).is_surely_piece_of(@base.sample(source), @edited.sample(other))
    })
  })
}

// An original of a whole book has lines in other chapters that look like this one's. Nothing comes
// from their neighbors.
fn Trace.in_other_chapters(self) -> List<Size> {
  if @base.paragraphs.size <= @edited.paragraphs.size { return [] }
  @matched_where(@own, (at, source) => {
    @is_weak(at, source) and not @neighbors(source).any(other => @is_used(other))
  })
}

// The variant's paragraphs that were matched with one of the editor's, though no original allows
// it.
fn Trace.unbridged(self, bridges: [Bridge]) -> List<Size> {
  if bridges.all(bridge => bridge.editor.base.is_empty()) { return [] }
  changed = positions_where(@edited, paragraph => not @base.has(paragraph))
  @matched_where(changed, (at, source) => {
    @holders[source] != at and not bridges.any(bridge => bridge.allows(at, source))
  })
}

fn Trace.out_of_place(self, suspects: [Size], ignoring: [Size]) -> List<Size> {
  if suspects.is_empty() { return [] }
  places = @places(ignoring)
  @matched_where(suspects, (at, source) => not places[at].has(source))
}

fn Trace.is_weak(self, at: Size, source: Size) -> Bool {
  @edited.sample(at).may_match_by_chance(@base.sample(source))
}

// Finds the paragraph that this one replaces, however unlike they are. In the working chapter it's
// never one that the editor added, since the variant may have added its own in the same place.
fn Trace.replaced_by(self, at: Size, route: Route) -> Size? {
  :variant_to_chapter(bridges) = route else return @lone_gap(at)
  for bridge in bridges {
    authors = bridge.variant.sources[at] else continue
    if bridge.editor.made[authors] is [mine] and not @is_used(mine) { return mine }
    gap = try @lone_gap(at)
    return if bridge.editor.sources[gap] is none { gap } else { none }
  }

  gap = try @lone_gap(at)
  is_cut = bridges.is_empty() or bridges.any(bridge => bridge.variant.lacks_version_of(@base, gap))
  if is_cut { gap } else { none }
}
