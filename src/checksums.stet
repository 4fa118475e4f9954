// Checksums as listings and manifests give them. The program never computes one.

// A CRC is left out on purpose: it's too short to tell one file of a shoot from another.
pub table Algorithm | hex_digits: Int {
  md5               | 32
  sha1              | 40
  sha256            | 64
  sha512            | 128
  xxh64             | 16
  xxh3              | 16
  xxh128            | 32
}

// The digest is in lower case, so that `==` compares checksums.
pub data Checksum { algorithm: Algorithm, digest: Text }

// Reads ALGORITHM:DIGEST, in either case. A digest has to be whole, and can't be all zeros, or two
// files that were never hashed could seem to match.
pub fn Checksum.read(text: Str) -> Checksum? {
  lowered = text.lower_ascii()
  (name, some(digest)) = lowered.cut(':') else return none
  algorithm = try Algorithm.from_name(name)
  is_hex = digest.bytes.all(digit => digit is '0'..='9' | 'a'..='f')
  is_placeholder = digest.bytes.all(digit => digit == '0')
  if digest.size != algorithm.hex_digits or not is_hex or is_placeholder { return none }

  Checksum { algorithm, digest }
}

pub fn Checksum.text(self) -> Text { "{@algorithm.name}:{@digest}" }

// What a row gives for one file: at most one in each algorithm, in alphabetical order of those.
pub type Checksums = List<Checksum>

pub fn put_in_order(edit checksums: List<Checksum>) {
  checksums.sort_by(checksum => checksum.algorithm.name)
}

// Whether some algorithm shows that these are two different files.
pub spec fn are_at_odds(some_file: [Checksum], other_file: [Checksum]) -> Bool {
  any one in some_file {
    any other in other_file {
      one.algorithm == other.algorithm and one.digest != other.digest
    }
  }
}

// The rule for checksums: they share an algorithm, and every shared one agrees.
pub spec fn are_matching(some_file: [Checksum], other_file: [Checksum]) -> Bool {
  (any one in some_file {
    any other in other_file { one.algorithm == other.algorithm }
  }) and not are_at_odds(some_file, other_file)
}

// Returns the first of the copy's checksums that differs from the original's, and the original's.
pub fn first_difference(copied: [Checksum], original: [Checksum]) -> (Checksum, Checksum)? {
  claim (result is not none) == are_at_odds(copied, original)

  for one in copied {
    for other in original {
      if one.algorithm == other.algorithm and one.digest != other.digest { return (one, other) }
    }
  }

  none
}

pub fn agree(copied: [Checksum], original: [Checksum]) -> Bool {
  claim result == are_matching(copied, original)

  copied.any(checksum => original.has(checksum)) and first_difference(copied, original) is none
}

// The two mustn't be at odds.
pub fn add_all(edit known: Checksums, more: Checksums) {
  claim every checksum: Checksum {
    known.has(checksum) == ((old known).has(checksum) or more.has(checksum))
  }

  for checksum in more { known.push_unique(checksum) }
  put_in_order(edit known)
}

pub fn algorithms_of(checksums: [Checksum]) -> List<Algorithm> {
  checksums.map(checksum => checksum.algorithm)
}

test "case doesn't matter, but the algorithm does" {
  checksum = Checksum.read("XXH64:0123456789ABCDEF")
  expect checksum == Checksum { algorithm: :xxh64, digest: "0123456789abcdef" }
  expect checksum != Checksum.read("xxh3:0123456789abcdef")
}

test "a checksum reads back as it's shown" {
  algorithm = each(Algorithm.all)
  checksum = Checksum { algorithm, digest: "0f".repeat(algorithm.hex_digits / 2) }
  expect Checksum.read(checksum.text()) == checksum
}

test "what isn't a whole checksum is refused" {
  text = each(
    "0123456789abcdef",
    "xxh64:",
    "xxh64:0123456789abcde",
    "xxh64:0123456789abcdef0",
    "xxh64:0123456789abcdeg",
    "xxh64:0000000000000000",
    "crc32:01234567",
  )

  expect Checksum.read(text) is none
}
