// Chooses among files that have one name, or one content, without looking at each of them.
import ./names { endings }

// Both lists have the same keys, of the form card/path. Keys that end alike are together in
// `by_ending`, and so they are within each card's part of `by_card`.
pub type Lookalikes { pub readonly by_ending: List<Text>, by_card: List<Text> }
  claim every key in @by_card { @by_ending.has(key) }

pub fn Lookalikes.new(keys: [Text]) -> Lookalikes {
  claim every key in result.by_ending { keys.has(key) }

  by_ending = keys.sorted_by(key => key.bytes.reversed())
  Lookalikes { by_ending, by_card: by_ending.sorted_by(key => card_of(key)) }
}

// Returns the keys on the card, if one is given, that share the most names with the end of the
// path, even if that's none.
pub fn Lookalikes.closest(self, card: Str?, path: Str) -> [Text] {
  claim every key in result { @by_ending.has(key) }

  keys = if card is some(name) { on_card(@by_card, name) } else { @by_ending[..] }
  if keys.size <= 1 { return keys }

  for ending in endings(path) {
    found = ending_in(keys, "/{ending}")
    if not found.is_empty() { return found }
  }

  keys
}

fn on_card(by_card: [Text], card: Str) -> [Text] {
  rest = by_card[by_card.partition_point(key => card_of(key) < card)..]
  rest[..rest.partition_point(key => card_of(key) == card)]
}

fn ending_in(by_ending: [Text], suffix: Str) -> [Text] {
  from by_ending

  backward = suffix.bytes.reversed()
  rest = by_ending[by_ending.partition_point(key => key.bytes.reversed() < backward)..]
  rest[..rest.partition_point(key => key.ends_with(suffix))]
}

fn card_of(key: Str) -> Str { key.cut('/').0 }
