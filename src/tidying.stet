// Sweeps a chapter's variants that add nothing, and gathers the rest for review.
import io
import ./documents { Document, Kept }
import ./moving { Mover }
import ./plans { Chapter }
import ./report { Report }
import ./rereading

spec fn is_variant_of(file: Document, chapter: Chapter) -> Bool {
  any listed in chapter.variants { documents.is_same_file(file, listed) }
}

pub fn tidy(
  chapter: Chapter,
  unread_original: Text?,
  mover: Mover,
  is_dry_run: Bool,
  edit outcome: Report,
) {
  claim before Mover.move(_, variant, kept, _) {
    is_variant_of(variant, chapter)
      and identical(kept, chapter.kept)
      and (kept.working.paragraphs.size > 0 or variant.paragraphs.size == 0)
  }

  kept = chapter.kept
  report.print_heading(kept)
  var to_review = List<Frozen<Document>>()
  for listed in chapter.variants {
    invariant every waiting in to_review { is_variant_of(waiting, chapter) }

    variant = rereading.against(listed, kept)
    if kept.holds_back(variant) {
      outcome.held_back(variant.file_name)
      continue
    }

    {
      mover.check(variant, kept)
      if variant.adds_nothing_to(kept) {
        outcome.swept(variant, kept, if is_dry_run { none } else { mover.sweep(variant, kept) })
      } else if unread_original is some(original) {
        // Its wording may be the author's, so a note couldn't say which edits are its own.
        outcome.undecided(variant.file_name, original)
      } else {
        to_review.push(variant)
      }
    } catch obstacle {
      outcome.stuck(variant.file_name, obstacle)
    }
  }

  if is_dry_run {
    for variant in to_review { outcome.gathered(variant, kept, to: none) }
  } else if not to_review.is_empty() {
    gather(to_review, kept, mover, edit outcome)
  }
}

fn gather(variants: [Frozen<Document>], kept: Kept, mover: Mover, edit outcome: Report) {
  claim before io.Folder.rename_new(_, _, _, _, _) { io.Folder.save_new returned _ }
  claim before Mover.move(_, variant, against, to) { moving.was_noted(variant, against, to) }

  review = mover.start_review(variants, kept) catch obstacle {
    for variant in variants { outcome.stuck(variant.file_name, obstacle) }
    return
  }

  for variant in variants {
    mover.gather(variant, kept, review) catch obstacle {
      outcome.stuck(variant.file_name, obstacle)
      continue
    }

    outcome.gathered(variant, kept, review.path)
  }
}
