// Which physical device each volume is on.
import ./names { Name }
import ./sheets { BadInput, Line, Row, Sheet }

// One row of the device list.
pub data DeviceEntry { volume: Name, device: Name, is_read_back: Bool, line: Line }

// `cards` has the key of each camera card's name, and `card_keys` adds the devices that they're on.
// `read_back` has the key of each volume whose tool reads every copy back.
pub type Devices {
  pub readonly entries: ProofOnly<List<DeviceEntry>>,
  pub readonly cards: ProofOnly<List<Text>>,
  pub readonly read_back: Set<Text>,
  by_volume: Map<Text, Name>,
  spellings: Map<Text, Text>,
  card_keys: Set<Text>,
}
  claim is_consistent(@entries)
  claim every entry in @entries { @by_volume.get(entry.volume.key)?.key == entry.device.key }
  claim every volume, device in @by_volume { puts_on(@entries, volume, device.key) }
  claim every key: Text { @card_keys.has(key) == is_card_media(@entries, @cards, key) }
  claim every entry in @entries { @read_back.has(entry.volume.key) == entry.is_read_back }
  claim every volume in @read_back { @by_volume.has(volume) }

pub spec fn puts_on(entries: [DeviceEntry], volume: Text, device: Text) -> Bool {
  any entry in entries { entry.volume.key == volume and entry.device.key == device }
}

// No volume is on two devices, and no device is a volume on another.
pub spec fn is_consistent(entries: [DeviceEntry]) -> Bool {
  every entry in entries {
    every other in entries {
      if other.volume.key == entry.volume.key or other.volume.key == entry.device.key {
        other.device.key == entry.device.key
      }
    }
  }
}

// No volume has both answers under `read_back`.
spec fn has_one_answer_each(entries: [DeviceEntry]) -> Bool {
  every entry in entries {
    every other in entries {
      if other.volume.key == entry.volume.key { other.is_read_back == entry.is_read_back }
    }
  }
}

// Whether this names a camera card, or a device that one is on.
pub spec fn is_card_media(entries: [DeviceEntry], cards: [Text], key: Text) -> Bool {
  cards.has(key) or any entry in entries { cards.has(entry.volume.key) and entry.device.key == key }
}

// The rule for where a backup may be, in terms of the list's rows.
pub spec fn Devices.is_on_drive(self, volume: Name, device: Text) -> Bool {
  puts_on(@entries, volume.key, device) and not is_card_media(@entries, @cards, device)
}

// Where a volume is. Only a drive can keep a backup, since every card is going to be wiped.
pub type Home = drive(Name) | camera_card | unlisted

pub fn Devices.home(self, volume: Name) -> Home {
  claim every device: Text {
    @is_on_drive(volume, device) == (result is :drive(drive) and drive.key == device)
  }

  if @card_keys.has(volume.key) { return :camera_card }
  device = @by_volume.get(volume.key) else return :unlisted
  if @card_keys.has(device.key) { :camera_card } else { :drive(device) }
}

pub fn Devices.lists(self, volume: Name) -> Bool {
  claim result == any entry in @entries { entry.volume.key == volume.key }

  @by_volume.has(volume.key)
}

// How the list first spells a device, which has to be one of its own.
pub fn Devices.spelling(self, device: Text) -> Text { @spellings[device] }

// `cards` has the key of each camera card's name.
pub fn read_devices(list: Sheet, cards: [Text]) -> Devices {
  claim if succeeds { result.cards == cards }

  // Every row is read, and the entries are just those rows.
  claim if succeeds { Sheet.each_row(list, _, _) returned _ }
  claim if succeeds {
    read_device_entry.calls.size == Sheet.row_at.calls.size and read_device_entry never failed
  }

  claim if succeeds {
    every read_device_entry(_) returned entry { result.entries.has(entry) }
  }

  claim if succeeds {
    every entry in result.entries {
      any read_device_entry(_) returned row { row == entry }
    }
  }

  var entries = List<DeviceEntry>()
  list.each_row(["volume", "device"], row => entries.push(read_device_entry(row)))
  Devices(entries, cards)
}

fn read_device_entry(row: Row) -> DeviceEntry {
  entry = DeviceEntry {
    volume: row.name("volume"),
    device: row.name("device"),
    is_read_back: read_answer(row),
    line: row.line,
  }

  // A "?" says that nobody knows, so the volume may well share a device with another.
  if entry.device.is_only_punctuation() {
    fail entry.mistake("the device \"{entry.device.shown}\" has only punctuation for a name")
  }

  entry
}

fn read_answer(row: Row) -> Bool {
  word = row.cell("read_back") else return false
  match word.lower_ascii()[..] {
    "yes" => true
    "no" => false
    else => fail row.mistake("the read_back \"{word}\" isn't yes, no or blank")
  }
}

fn Devices.new(entries: [DeviceEntry], cards: [Text]) -> Devices {
  claim succeeds == (is_consistent(entries) and has_one_answer_each(entries))
  claim if succeeds { result.entries == entries and result.cards == cards }

  var by_volume = Map<Text, Name>()
  for entry in entries {
    device = by_volume.get_or_insert(entry.volume.key, entry.device)
    if device.key != entry.device.key {
      fail entry.mistake("{entry.volume.shown} is already listed on {device.shown}")
    }
  }

  // With "B is on A" and "A is on Disk", the volumes A and B would seem to be on two devices.
  for entry in entries {
    if by_volume.get(entry.device.key) is some(outer) and outer.key != entry.device.key {
      fail entry.mistake("{entry.device.shown} isn't a device, but a volume on {outer.shown}")
    }
  }

  read_back = read_back_volumes(entries)
  var spellings = Map<Text, Text>()
  for entry in entries {
    _ = spellings.get_or_insert(entry.device.key, entry.device.shown)
  }

  card_devices = cards.filter_map(card => by_volume.get(card).map(device => device.key))
  prove every key in card_devices { is_card_media(entries, cards, key) }

  card_keys = Set.of(cards + card_devices)
  Devices {
    entries: proof_only(entries),
    cards: proof_only(cards),
    read_back,
    by_volume,
    spellings,
    card_keys,
  }
}

fn read_back_volumes(entries: [DeviceEntry]) -> Set<Text> {
  claim succeeds == has_one_answer_each(entries)
  claim if succeeds {
    every volume: Text {
      result.has(volume)
        == any entry in entries { entry.volume.key == volume and entry.is_read_back }
    }
  }

  var volumes = Set<Text>()
  for entry in entries {
    if entry.is_read_back { volumes.add(entry.volume.key) }
  }

  for entry in entries {
    if not entry.is_read_back and volumes.has(entry.volume.key) {
      fail entry.mistake(
        "{entry.volume.shown} has yes under read_back in another row, but not here"
      )
    }
  }

  volumes
}

fn DeviceEntry.mistake(self, message: Str) -> BadInput { BadInput { line: @line, message } }
