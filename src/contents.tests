type Bit = Int where 0 <= it <= 1

// A size, and a digest or none in each of three algorithms.
data Drawn { size: Bit, digests: [Bit?; 3] }

fn Drawn.content(self) -> Content {
  var known = List<Checksum>()
  for at, digest in @digests {
    if digest is some(bit) {
      known.push(Checksum { algorithm: Algorithm.all[at], digest: "{bit}" })
    }
  }

  (@size, known)
}

fn Drawn.matches(self, other: Drawn) -> Bool {
  common = [0, 1, 2].filter(at => @digests[at] is not none and other.digests[at] is not none)
  @size == other.size
    and not common.is_empty()
    and common.all(at => @digests[at] == other.digests[at])
}

test "the contents that a row matches are those that a look at each one finds" (
  files: List<Drawn>,
  row: Drawn,
) {
  var expected = List<Size>()
  for at, file in files {
    if row.matches(file) { expected.push(at) }
  }

  (size, copied) = row.content()
  expect Contents(files.map(file => file.content())).matching(size, copied).sorted() == expected
}
