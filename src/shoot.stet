// All that's known about a shoot, read from its sheets.
import ./backups { Backup }
import ./cards { Cards, Original }
import ./devices { Devices }
import ./names { Name }
import ./sheets { Sheet }
import ./tracing { Trails }

pub data Paperwork { listings: List<Sheet>, manifests: List<Sheet>, device_list: Sheet }

pub data Shoot { cards: Cards, backups: List<Backup>, devices: Devices, trails: Trails }

pub fn read_shoot(paperwork: Paperwork) -> Shoot {
  listed = cards.read_listings(paperwork.listings)
  found = backups.read_manifests(paperwork.manifests)
  drives = devices.read_devices(paperwork.device_list, listed.keys())
  trails = tracing.trace_backups(listed, found)
  Shoot { cards: listed, backups: found, devices: drives, trails }
}

// A card that no listing has is given no files.
pub fn Shoot.files_on(self, card: Name) -> [Original] {
  if @cards.get(card.key) is some(listed) { listed.files } else { [] }
}

// Returns the cards that were asked for, or else all of them, once each and in order of name.
pub fn Shoot.chosen_cards(self, asked: [Name]) -> List<Name> {
  var chosen = if asked.is_empty() { @cards.map((_, card) => card.name) } else { copy asked }
  chosen.sort_by(name => name.key[..])
  chosen.dedup_by(name => name.key[..])
  chosen
}
