// Knows a place in a text by the letters on either side, so that it's found again in a copy that's
// wrapped in another way.

// This many letters tell one place in a book from another.
const side_size = 40

pub type Spot { before: List<u8>, after: List<u8> }

pub type Spots { before: Set<List<u8>> = Set(), after: Set<List<u8>> = Set() }

pub fn Spots.new() -> Spots { Spots {} }

pub fn Spots.is_empty(self) -> Bool { @before.is_empty() }

pub fn Spots.add(edit self, spot: Spot) {
  @before.add(spot.before)
  @after.add(spot.after)
}

// One side is enough, since the other may have been edited.
pub fn Spots.has(self, spot: Spot) -> Bool { @before.has(spot.before) or @after.has(spot.after) }

// A text without its white space, and where each of its lines starts in that.
pub type Letters { bytes: List<u8>, pub readonly starts: List<Size> }

pub fn Letters.new(lines: [Str]) -> Letters {
  var bytes = List<u8>(), starts = List<Size>()
  for line in lines {
    starts.push(bytes.size)
    for word in line.words() { bytes.extend(word) }
  }

  Letters { bytes, starts }
}

// The place where a line starts, counting lines from 0.
pub fn Letters.spot(self, line: Int) -> Spot {
  start = @starts[line]
  Spot {
    before: @bytes[..start].last_items(side_size),
    after: @bytes[start..].first_items(side_size),
  }
}
