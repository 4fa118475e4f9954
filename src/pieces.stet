// Checks that a clip is whole, and safe, across all of its cards.
import ./clips { Clip, belongs_by_name, belongs_to, is_footage }
import ./names { Name }
import ./shoot { Shoot }
import ./tallies { Needed, has_traced_copies, is_backed_up }

// What the piece of a clip on one card lacks. `copies` holds the files that fall short.
pub type Lack = listing | footage | copies(List<Name>)

pub data Gap { clip: Clip, card: Name, lack: Lack }

pub spec fn has_piece(shoot: Shoot, clip: Clip, card: Name) -> Bool {
  shoot.cards.get(card.key) is some(listed) and any file in listed.files {
    belongs_to(file, clip, card, shoot.clips) and is_footage(file)
  }
}

// Whether none of the files that the card's listing was found to lack is part of the clip.
spec fn is_piece_listed(shoot: Shoot, clip: Clip, card: Name) -> Bool {
  every omission in shoot.omissions {
    if omission.card == card.key { not belongs_by_name(omission.path, clip, card, shoot.clips) }
  }
}

pub spec fn is_piece_backed_up(shoot: Shoot, clip: Clip, card: Name, needed: Int) -> Bool {
  is_piece_listed(shoot, clip, card)
    and shoot.cards.get(card.key) is some(listed)
    and every file in listed.files {
      if belongs_to(file, clip, card, shoot.clips) { is_backed_up(shoot, file, needed) }
    }
}

// The rule for a clip, leaving aside the copies of the piece on `own_card`.
pub spec fn is_whole_and_safe(shoot: Shoot, clip: Clip, own_card: Name, needed: Int) -> Bool {
  every card in clip.cards {
    has_piece(shoot, clip, card)
      and (card.key == own_card.key or is_piece_backed_up(shoot, clip, card, needed))
  }
}

// When a piece has to pass.
pub spec fn has_traced_piece(shoot: Shoot, clip: Clip, card: Name, needed: Int) -> Bool {
  has_piece(shoot, clip, card)
    and is_piece_listed(shoot, clip, card)
    and every file in shoot.files_on(card) {
      if belongs_to(file, clip, card, shoot.clips) { has_traced_copies(shoot, file, needed) }
    }
}

pub spec fn has_gap_for_each_missing_piece(gaps: [Gap], shoot: Shoot, clip: Clip) -> Bool {
  every card in clip.cards {
    has_piece(shoot, clip, card) or any gap in gaps { gap.clip == clip and gap.card == card }
  }
}

// Copies aren't counted for the piece on `own_card`, whose verdict counts them for all its files.
pub fn gaps_in(shoot: Shoot, clip: Clip, own_card: Name, needed: Needed) -> List<Gap> {
  claim if result.is_empty() { is_whole_and_safe(shoot, clip, own_card, needed) }
  claim has_gap_for_each_missing_piece(result, shoot, clip)
  claim if every card in clip.cards { has_traced_piece(shoot, clip, card, needed) } {
    result.is_empty()
  }

  var gaps = List<Gap>()
  for card in clip.cards {
    if lack_of(shoot, clip, card, own_card, needed) is some(lack) {
      gaps.push(Gap { clip, card, lack })
    }
  }

  gaps
}

fn lack_of(shoot: Shoot, clip: Clip, card: Name, own_card: Name, needed: Needed) -> Lack? {
  claim (result is some(:listing | :footage)) == not has_piece(shoot, clip, card)
  claim if result is none and card.key != own_card.key {
    is_piece_backed_up(shoot, clip, card, needed)
  }

  claim if has_traced_piece(shoot, clip, card, needed) { result is none }

  listed = shoot.cards.get(card.key) else return :listing
  if not listed.files.any(file => shoot.roster.is_part_of(file, clip, card) and is_footage(file)) {
    return :footage
  }

  if card.key == own_card.key { return none }

  (short, unlisted) = (short_files(shoot, clip, card, needed), unlisted_files(shoot, clip, card))
  if short.is_empty() and unlisted.is_empty() { none } else { :copies(short + unlisted) }
}

fn short_files(shoot: Shoot, clip: Clip, card: Name, needed: Needed) -> List<Name> {
  claim every file in shoot.files_on(card) {
    if result.is_empty() and belongs_to(file, clip, card, shoot.clips) {
      is_backed_up(shoot, file, needed)
    }
  }

  claim if has_traced_piece(shoot, clip, card, needed) { result.is_empty() }

  var paths = List<Name>()
  for file in shoot.files_on(card) {
    if shoot.roster.is_part_of(file, clip, card)
        and not tallies.tally(shoot, file).is_enough(needed) {
      paths.push(file.path)
    }
  }

  paths
}

// No copy can count for these, since there's nothing to match it with.
fn unlisted_files(shoot: Shoot, clip: Clip, card: Name) -> List<Name> {
  claim result.is_empty() == is_piece_listed(shoot, clip, card)

  omitted = shoot.omitted_from(card)
  var paths = List<Name>()
  for at, omission in omitted {
    invariant paths.is_empty()
      == every done in omitted[..at] { not belongs_by_name(done.path, clip, card, shoot.clips) }

    if shoot.roster.is_part_by_name(omission.path, clip, card) { paths.push(omission.path) }
  }

  paths
}
