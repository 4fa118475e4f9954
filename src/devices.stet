// Which physical device each volume is on.
import ./names { Name }
import ./sheets { BadInput, Line, Sheet }

// `card_keys` has the names of the camera cards, and of the devices that they're listed on.
pub type Devices { by_volume: Map<Text, Name>, card_keys: Set<Text> }

// Where a volume is. Only a drive can keep a backup, since every card is going to be wiped.
pub type Home = drive(Name) | camera_card | unlisted

pub fn Devices.home(self, volume: Name) -> Home {
  if @card_keys.has(volume.key) { return :camera_card }
  device = @by_volume.get(volume.key) else return :unlisted
  if @card_keys.has(device.key) { :camera_card } else { :drive(device) }
}

data Entry { volume: Name, device: Name, line: Line }

// `cards` has the key of each camera card's name.
pub fn read_devices(list: Sheet, cards: [Text]) -> Devices {
  var entries = List<Entry>()
  list.each_row(["volume", "device"], row => {
    entries.push(Entry { volume: row.name("volume"), device: row.name("device"), line: row.line })
  })

  var by_volume = Map<Text, Name>()
  for entry in entries {
    device = by_volume.get_or_insert(entry.volume.key, entry.device)
    if device.key != entry.device.key {
      fail entry.mistake("{entry.volume.shown} is already listed on {device.shown}")
    }
  }

  // With "B is on A" and "A is on Disk", the volumes A and B would seem to be on two devices.
  for entry in entries {
    if by_volume.get(entry.device.key) is some(outer) and outer.key != entry.device.key {
      fail entry.mistake("{entry.device.shown} isn't a device, but a volume on {outer.shown}")
    }
  }

  card_devices = cards.filter_map(card => by_volume.get(card).map(device => device.key))
  Devices { by_volume, card_keys: Set.of(cards + card_devices) }
}

fn Entry.mistake(self, message: Str) -> BadInput { BadInput { line: @line, message } }
