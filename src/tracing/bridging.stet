// What an original shows of how a variant's paragraphs match the working chapter's. `mine` is a
// position in the working chapter, and `authors` is one in the original.
part of tracing

// An original links the variant to the working chapter, since both are traced to it.
pub data Bridge { variant: read Trace, editor: read Trace }

pub fn Traces.bridges(self) -> List<Bridge> { bridges_of(@originals, @editors) }

fn bridges_of(originals: [Trace], editors: [Trace]) -> List<Bridge> {
  List.filled_by(editors.size, at => Bridge { variant: originals[at], editor: editors[at] })
}

// Whether the original has the passage of the working chapter's `mine`, and no paragraph of the
// variant came from that instead of `at`.
fn Bridge.allows(self, at: Size, mine: Size) -> Bool {
  if @editor.sources[mine] is some(authors) {
    @variant.sources[at] == authors or not @variant.is_used(authors)
  } else {
    @editor.split_from(mine) is not none or @editor.excerpt_for(mine) is not none
  }
}

// An edit to a paragraph of the author's belongs to the editor's version of that one, though
// another of the editor's may look a little more like it.
fn Trace.follow(edit self, bridge: Bridge) {
  for at in bridge.variant.own {
    authors = bridge.variant.sources[at] else continue
    ([_], [mine]) = (bridge.variant.made[authors], bridge.editor.made[authors]) else continue
    is_free =
      @sources[at] is none and not @is_used(mine) and not @edited.has(@base.paragraphs[mine])
    if is_free
        and not (@edited.counterpart(at, @base, near: mine) is some(found)
          and @edited.sample(at).clearly_prefers(@base.sample(found), @base.sample(mine))) {
      @pair(at, mine)
    }
  }
}

// A variant that has a paragraph in one kept file's wording has the other files' versions of it
// too.
fn hold_other_wordings(edit working: Trace, edit originals: List<Trace>, editors: [Trace]) {
  links = editors.map(editor => editor.links())
  for which, found in links {
    for link in found {
      if originals[which].holders[link.authors] is some(at) { working.hold(at, link.mine) }
    }
  }

  // The variant must have every part, and a wrong guess here could make an edit to a paragraph that
  // the editor cut pass for a new one.
  for which, found in links {
    lacked = found.filter(
      link => link.is_guess
        or working.holders[link.mine] is none
        or link.is_belied(working.edited, working.base, originals[which].base)
    )
    partial = Set.of(lacked.map(link => link.authors))
    for link in found {
      if not partial.has(link.authors) and working.holders[link.mine] is some(at) {
        originals[which].hold(at, link.authors)
      }
    }
  }
}

// A paragraph of the working chapter, and the original's that it's the editor's wording of. If the
// editor rewrote some as more or fewer, it's a guess.
data Link { mine: Size, authors: Size, is_guess: Bool = false }

// Those that the editor rewrote past all likeness are linked in order, within their place. One that
// the editor joined to another has no link, since it's the wording of both.
fn Trace.links(self) -> List<Link> {
  var found = List<Link>()
  for mine, source in @sources {
    authors = (source else @split_from(mine)) else continue
    if not @surely_joins(mine, authors) { found.push(Link { mine, authors }) }
  }

  places = @places()
  untraced = @loose().filter(at => @sources[at] is none)
  for run in untraced.chunks_by(at => places[at]) {
    gone = places[run[0]].inside().filter(at => not @is_used(at))
    if gone.is_empty() { continue }
    for at in 0..max(run.size, gone.size) {
      found.push(Link {
        mine: run[min(at, run.size - 1)],
        authors: gone[min(at, gone.size - 1)],
        is_guess: run.size != gone.size,
      })
    }
  }

  found
}

// Whether only their place links the two, while the variant has something much like the author's.
fn Link.is_belied(self, variant: Document, working: Document, original: Document) -> Bool {
  authors = original.sample(@authors)
  not authors.has_like_words(working.sample(@mine))
    and original.counterpart(@authors, variant, near: @mine) is some(found)
    and authors.is_much_like(variant.sample(found))
}
