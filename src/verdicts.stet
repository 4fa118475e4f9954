// Decides whether a card is safe to wipe.
import ./names { Name }
import ./shoot { Shoot }
import ./tallies { Needed, Tally, is_backed_up }

// `files` is empty if no listing has the card.
pub data Verdict { card: Name, needed: Needed, files: List<Tally> }

pub fn Verdict.is_safe(self) -> Bool {
  not @files.is_empty() and @files.all(tally => tally.is_enough(@needed))
}

// The rule for a card.
pub spec fn may_be_wiped(shoot: Shoot, card: Name, needed: Int) -> Bool {
  shoot.cards.get(card.key) is some(listed)
    and listed.files.size > 0
    and every file in listed.files { is_backed_up(shoot, file, needed) }
}

pub fn judge(shoot: Shoot, card: Name, needed: Needed) -> Verdict {
  claim result.card == card and result.needed == needed
  claim if result.is_safe() { may_be_wiped(shoot, card, needed) }

  Verdict { card, needed, files: shoot.files_on(card).map(file => tallies.tally(shoot, file)) }
}
