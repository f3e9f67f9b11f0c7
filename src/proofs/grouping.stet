// The facts that each step of grouping hands on to the next.
part of grouping

// The variants and the homeless are all strays, and none is both.
spec fn are_parted(
  strays: [Frozen<Document>],
  chapters: [Chapter],
  homeless: [Frozen<Document>],
) -> Bool {
  have_own_names(homeless)
    and (every file in homeless { is_among(file, strays) })
    and every chapter in chapters {
      every variant in chapter.variants {
        is_among(variant, strays) and not has_name(homeless, variant.file_name)
      }
    }
}

spec fn are_from(
  chapters: [Chapter],
  strays: [Frozen<Document>],
  originals: [Frozen<Document>],
) -> Bool {
  every chapter in chapters {
    (every variant in chapter.variants { is_among(variant, strays) })
      and every original in chapter.kept.originals { is_among(original, originals) }
  }
}

// No variant of these chapters is the working file of one of the others.
spec fn are_apart_from(chapters: [Chapter], others: [Chapter]) -> Bool {
  every chapter in chapters {
    every variant in chapter.variants {
      every other in others { other.kept.working.file_name != variant.file_name }
    }
  }
}
