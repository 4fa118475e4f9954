// Some of these end in others, and sort on both sides of a slash.
table Word | text: Str {
  a        | "a"
  ba       | "ba"
  dotted   | "b.a"
  accented | "é"
}

data Key { card: Word, folders: List<Word>, name: Word }

fn Key.words(self) -> List<Word> { [@card] + @folders.first_items(2) + [@name] }

fn Key.text(self) -> Text { @words().map(word => word.text).join("/") }

// How many names the key's path, without its card, shares with the end of the other.
fn Key.shared_with(self, path: Key) -> Int {
  (mine, theirs) = (@words()[1..].reversed(), path.words().reversed())
  var shared = 0
  while mine.get(shared) is some(word) and word == theirs.get(shared) { shared += 1 }
  shared
}

test "the closest keys are those that a look at each one finds" (
  keys: List<Key>,
  card: Word?,
  path: Key,
) {
  candidates = keys.filter(key => card is none or key.card == card)
  most = candidates.map(key => key.shared_with(path)).max()
  expect Lookalikes(keys.map(key => key.text())).closest(card?.text, path.text()).sorted()
    == candidates.filter(key => key.shared_with(path) == most).map(key => key.text()).sorted()
}
