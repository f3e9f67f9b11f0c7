// Works out where a variant's paragraphs stand in another file, though some may have been moved.

// The variant's paragraph `at` seems to come from the other file's `source`.
pub data Match { at: Size, source: Size, likeness: F64 }

// The sources of the nearest paragraphs on each side that weren't moved. With none, it's the
// position just outside the file.
pub data Place { above: Int, below: Int }

pub fn Place.has(self, source: Size) -> Bool { @above <= source <= @below }

pub fn Place.inside(self) -> List<Size> {
  List.filled_by(@below - @above - 1, at => Size(@above + 1 + at))
}

// The place of each of the variant's `count` paragraphs, in a file that has `file_size`.
pub fn places(matches: [Match], count: Size, file_size: Size) -> List<Place> {
  chain = unmoved(matches)
  List.filled_by(count, at => Place {
    above: chain[..chain.partition_point(found => found.at < at)].last()?.source else -1,
    below: chain[chain.partition_point(found => found.at <= at)..].first()?.source else file_size,
  })
}

// The matches that are in the same order in both files, and have the most likeness in all. They
// come in the variant's order. If a paragraph has several, the later sources come first.
pub fn unmoved(matches: [Match]) -> List<Match> {
  // `ends` has the last match of each chain that's worth extending. Their sources and totals rise.
  var totals = List<F64>(), previous = List<Size?>(), ends = List<Size>()
  for index, found in matches {
    first = ends.partition_point(end => matches[end].source < found.source)
    before = ends.get(first - 1)
    total = found.likeness + (before.map(end => totals[end]) else 0.0)
    totals.push(total)
    previous.push(before)
    if ends.get(first) is some(end)
        and matches[end].source == found.source
        and totals[end] >= total {
      continue
    }

    ends.remove_range(first, ends.partition_point(end => totals[end] <= total))
    ends.insert(first, index)
  }

  var chain = List<Match>(), next = ends.last()
  while next is some(index) {
    chain.push(matches[index])
    next = previous[index]
  }

  chain.reversed()
}
