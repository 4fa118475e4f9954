// Finds the contents that a row matches, without comparing it with each of them.
import ./checksums { Algorithm, Checksum, Checksums, are_matching }

// A size, and the checksums that a listing or a row gives with it.
pub type Content = (Int, Checksums)

// A kind is all of the algorithms that a content has. `positions` goes by a kind's position, a
// size and one checksum, and leads to `all`.
pub type Contents {
  pub readonly all: List<Content>,
  kinds: List<List<Algorithm>>,
  positions: Map<(Size, Int, Checksum), List<Size>>,
}

pub fn Contents.new(take all: List<Content>) -> Contents {
  claim result.all == old all

  var kinds = List<List<Algorithm>>(), positions = Map<(Size, Int, Checksum), List<Size>>()
  for position, (size, known) in all {
    algorithms = checksums.algorithms_of(known)
    kind = kinds.find(algorithms) else kinds.size
    if kind == kinds.size { kinds.push(algorithms) }
    for checksum in known {
      positions.get_or_insert((kind, size, checksum), []).push(position)
    }
  }

  Contents { all, kinds, positions }
}

// Returns positions in `all`. Rows that match the same contents get the same list.
pub fn Contents.matching(self, size: Int, copied: Checksums) -> List<Size> {
  claim every position in result {
    @all.get(position) is some(content) and content.0 == size and are_matching(copied, content.1)
  }

  var found = List<Size>()
  for kind, algorithms in @kinds {
    // A match has each of the shared checksums, so the rarest of them leads to every one.
    var rarest: [Size]? = none
    for checksum in copied {
      if not algorithms.has(checksum.algorithm) { continue }

      candidates = @with_checksum(kind, size, checksum)
      if rarest is not some(fewest) or candidates.size < fewest.size { rarest = candidates }
    }

    for position in rarest else [] {
      content = @all[position]
      if content.0 == size and checksums.agree(copied, content.1) { found.push(position) }
    }
  }

  found
}

fn Contents.with_checksum(self, kind: Size, size: Int, checksum: Checksum) -> [Size] {
  from self

  if @positions.get((kind, size, checksum)) is some(found) { found } else { [] }
}
