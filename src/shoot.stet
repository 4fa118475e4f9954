// All that's known about a shoot, read from its sheets.
import ./backups { Backup }
import ./cards { Cards, Original }
import ./clips { Clip, Roster }
import ./devices { Devices }
import ./losses
import ./names { Name }
import ./omissions { Omission }
import ./sheets { BadInput, Sheet }
import ./tracing { Trails }

pub data Paperwork {
  listings: List<Sheet>,
  reports: List<Sheet> = [],
  manifests: List<Sheet>,
  device_list: Sheet,
}

pub type Shoot {
  pub readonly cards: Cards,
  pub readonly clips: List<Clip>,
  pub readonly roster: Roster,
  pub readonly backups: List<Backup>,
  pub readonly devices: Devices,
  pub readonly trails: Trails,
  pub readonly omissions: ProofOnly<List<Omission>>,
  omissions_by_card: Map<Text, List<Omission>>,
}
  claim every omission in @omissions {
    @omissions_by_card.get(omission.card) is some(group) and group.has(omission)
  }
  claim every card, group in @omissions_by_card {
    every omission in group { omission.card == card and @omissions.has(omission) }
  }
  claim @roster.clips == @clips

  // The device list knows of every card, and takes nothing else for one.
  claim every key: Text { @devices.cards.has(key) == is_card(@cards, @clips, key) }
  claim are_losses_on_listed_volumes(@backups, @devices)
  claim every position, backup in @backups { @trails.follows_paths(@cards, backup, position) }
  claim every position, backup in @backups { @trails.accounts_for(@cards, backup, position) }

// Whether a listing or a camera report names this card.
pub spec fn is_card(listed: Cards, reported: [Clip], key: Text) -> Bool {
  (any _, card in listed { card.name.key == key }) or any clip in reported {
    any card in clip.cards { card.key == key }
  }
}

pub fn read_shoot(paperwork: Paperwork, now: Moment) -> Shoot {
  // All of the paperwork is read, and nothing is changed afterward.
  claim if succeeds {
    identical(result.cards, cards.read_listings(paperwork.listings))
      and result.clips == clips.read_reports(paperwork.reports)
      and result.backups
        == backups.read_manifests(paperwork.manifests, now, result.devices.read_back)
      and result.omissions == omissions.find_omissions(result.cards, result.backups)
  }

  claim if succeeds {
    any devices.read_devices(list, _) returned drives {
      list == paperwork.device_list and identical(drives, result.devices)
    }
  }

  listed = cards.read_listings(paperwork.listings)
  reported = clips.read_reports(paperwork.reports)
  drives =
    devices.read_devices(paperwork.device_list, card_names(listed, reported).map(name => name.key))
  found = backups.read_manifests(paperwork.manifests, now, drives.read_back)
  check_volumes_of_losses(found, drives)
  trails = tracing.trace_backups(listed, found)
  omitted = omissions.find_omissions(listed, found)
  Shoot {
    cards: listed,
    clips: reported,
    roster: Roster(reported),
    backups: found,
    devices: drives,
    trails,
    omissions: proof_only(omitted),
    omissions_by_card: omitted.group_by(omission => omission.card),
  }
}

spec fn are_losses_on_listed_volumes(found: [Backup], drives: Devices) -> Bool {
  every backup in found {
    every record in backup.records {
      if record.is_own_loss() { drives.lists(backup.volume) }
    }
  }
}

// If a loss's volume is misspelled, the copies that it was meant for would go on counting.
fn check_volumes_of_losses(found: [Backup], drives: Devices) {
  claim if succeeds { are_losses_on_listed_volumes(found, drives) }

  unlisted = losses.find_losses(found).filter(loss => not drives.lists(found[loss.backup].volume))
  first = unlisted.min_by(loss => loss.order) else return
  volume = found[first.backup].volume.shown
  message = "this row says {first.status.name}, but its volume {volume} isn't in the device list"
  fail BadInput { line: first.line, message }
}

// Every card that a listing or a camera report names, with repeats.
fn card_names(listed: Cards, reported: [Clip]) -> List<Name> {
  claim every key: Text {
    result.any(name => name.key == key) == is_card(listed, reported, key)
  }

  listed.map((_, card) => card.name) + reported.flat_map(clip => clip.cards)
}

// A card that no listing has is given no files.
pub fn Shoot.files_on(self, card: Name) -> [Original] {
  if @cards.get(card.key) is some(listed) { listed.files } else { [] }
}

pub fn Shoot.omitted_from(self, card: Name) -> [Omission] {
  claim every omission in result { omission.card == card.key and @omissions.has(omission) }
  claim every omission in @omissions {
    if omission.card == card.key { result.has(omission) }
  }

  if @omissions_by_card.get(card.key) is some(group) { group } else { [] }
}

// Returns the cards that were asked for, or else all of them, once each and in order of name.
pub fn Shoot.chosen_cards(self, asked: [Name]) -> List<Name> {
  claim every card in result {
    if asked.is_empty() { is_card(@cards, @clips, card.key) } else { asked.has(card) }
  }

  claim every card in asked {
    any name in result { name.key == card.key }
  }

  claim every key: Text {
    if asked.is_empty() and is_card(@cards, @clips, key) {
      any name in result { name.key == key }
    }
  }

  var chosen = if asked.is_empty() { card_names(@cards, @clips) } else { copy asked }
  chosen.sort_by(name => name.key[..])
  chosen.dedup_by(name => name.key[..])
  chosen
}
