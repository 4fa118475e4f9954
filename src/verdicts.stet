// Decides whether a card is safe to wipe.
import ./names { Name }
import ./omissions { Omission }
import ./pieces { Gap, has_gap_for_each_missing_piece, has_traced_piece, is_whole_and_safe }
import ./shoot { Shoot }
import ./tallies { DeviceCount, Needed, Tally, has_traced_copies, holds_traced_copy, is_backed_up }

// `files` is empty if no listing has the card. `is_reported` says whether a camera report has it.
pub data Verdict {
  card: Name,
  needed: Needed,
  files: List<Tally>,
  counted: List<DeviceCount>,
  gaps: List<Gap>,
  omissions: List<Omission>,
  is_reported: Bool,
}

pub fn Verdict.is_safe(self) -> Bool {
  not @files.is_empty()
    and @files.all(tally => tally.is_enough(@needed))
    and @gaps.is_empty()
    and @omissions.is_empty()
}

spec fn is_fully_listed(shoot: Shoot, card: Name) -> Bool {
  every omission in shoot.omissions { omission.card != card.key }
}

// The rule for a card.
pub spec fn may_be_wiped(shoot: Shoot, card: Name, needed: Int) -> Bool {
  shoot.cards.get(card.key) is some(listed)
    and listed.files.size > 0
    and is_fully_listed(shoot, card)
    and (every file in listed.files { is_backed_up(shoot, file, needed) })
    and every clip in shoot.clips {
      if clip.is_on(card) { is_whole_and_safe(shoot, clip, card, needed) }
    }
}

// When a card has to pass: the same rule, met by the backups that were traced to its files.
pub spec fn must_pass(shoot: Shoot, card: Name, needed: Int) -> Bool {
  shoot.cards.get(card.key) is some(listed)
    and listed.files.size > 0
    and is_fully_listed(shoot, card)
    and (every file in listed.files { has_traced_copies(shoot, file, needed) })
    and every clip in shoot.clips {
      if clip.is_on(card) {
        every other in clip.cards { has_traced_piece(shoot, clip, other, needed) }
      }
    }
}

// Whether these are just the devices on which the card's own files count, with how many do.
spec fn are_counts_for(counted: [DeviceCount], shoot: Shoot, card: Name) -> Bool {
  (every count in counted {
    count.files > 0
      and count.files
        == shoot.files_on(card).count(file => holds_traced_copy(shoot, count.device, file))
  })
    and every file in shoot.files_on(card) {
      every device: Text {
        if holds_traced_copy(shoot, device, file) {
          any count in counted { count.device == device }
        }
      }
    }
}

pub fn judge(shoot: Shoot, card: Name, needed: Needed) -> Verdict {
  claim result.card == card and result.needed == needed
  claim if result.is_safe() { may_be_wiped(shoot, card, needed) }
  claim if must_pass(shoot, card, needed) { result.is_safe() }
  claim are_counts_for(result.counted, shoot, card)
  claim every file in shoot.files_on(card) {
    any tally in result.files { tally.file == file and tally.has_traced_backups(shoot) }
  }

  claim every clip in shoot.clips {
    if clip.is_on(card) { has_gap_for_each_missing_piece(result.gaps, shoot, clip) }
  }

  files = shoot.files_on(card).map(file => tallies.tally(shoot, file))

  // A tally's own devices are the ones that the rule for a file asks for.
  prove every tally in files {
    if tally.is_enough(needed) { is_backed_up(shoot, tally.file, needed) }
  }

  // The files and the listing are settled first, which leaves only the clips for the claims.
  prove if must_pass(shoot, card, needed) {
    files.all(tally => tally.is_enough(needed)) and shoot.omitted_from(card).is_empty()
  }

  counted = tallies.count_by_device(files)
  var gaps = List<Gap>(), is_reported = false
  for at, clip in shoot.clips {
    // With no gap so far, each of the card's clips so far is whole and safe.
    invariant every done in shoot.clips[..at] {
      if gaps.is_empty() and done.is_on(card) { is_whole_and_safe(shoot, done, card, needed) }
    }

    if not clip.is_on(card) { continue }

    is_reported = true
    gaps.append(pieces.gaps_in(shoot, clip, card, needed))
  }

  Verdict { card, needed, files, counted, gaps, omissions: shoot.omitted_from(card), is_reported }
}
