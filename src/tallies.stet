// Counts the independent copies of one file.
import ./backups { Backup }
import ./cards { Original }
import ./copies { Standing, is_verified_copy, must_be_named }
import ./devices { puts_on }
import ./shoot { Shoot, is_card }

// How many copies each file has to have.
pub type Needed = Int where it >= 1

// `backup` is a position in the shoot's backups.
pub data Judged { backup: Size, standing: Standing }

// `devices` has the key of each device that holds a copy that counts.
pub data Tally { file: Original, backups: List<Judged>, devices: Set<Text> }

pub fn Tally.is_enough(self, needed: Needed) -> Bool { @devices.size >= needed }

pub spec fn is_copy_on(shoot: Shoot, backup: Backup, file: Original, device: Text) -> Bool {
  is_verified_copy(backup, file) and shoot.devices.is_on_drive(backup.volume, device)
}

pub spec fn holds_copy(shoot: Shoot, device: Text, file: Original) -> Bool {
  any backup in shoot.backups { is_copy_on(shoot, backup, file, device) }
}

// The rule for a file. It doesn't depend on how backups are traced.
pub spec fn is_backed_up(shoot: Shoot, file: Original, needed: Int) -> Bool {
  any devices: Set<Text> {
    devices.size >= needed and every device in devices { holds_copy(shoot, device, file) }
  }
}

pub spec fn holds_traced_copy(shoot: Shoot, device: Text, file: Original) -> Bool {
  any position, backup in shoot.backups {
    shoot.trails.is_traced_to(position, file) and is_copy_on(shoot, backup, file, device)
  }
}

// When a file has to pass: the rule is met by the backups that were traced to it.
pub spec fn has_traced_copies(shoot: Shoot, file: Original, needed: Int) -> Bool {
  any devices: Set<Text> {
    devices.size >= needed and every device in devices { holds_traced_copy(shoot, device, file) }
  }
}

// Whether each backup that was traced to the file is in its tally, and a bad one has a fault there.
pub spec fn Tally.has_traced_backups(self, shoot: Shoot) -> Bool {
  every position, backup in shoot.backups {
    if shoot.trails.is_traced_to(position, @file) {
      any judged in @backups {
        judged.backup == position
          and judged.standing == copies.standing(backup, @file, shoot.devices)
          and if must_be_named(backup, @file) {
            judged.standing is :refused(fault, _) and fault is not :renamed
          }
      }
    }
  }
}

pub fn tally(shoot: Shoot, file: Original) -> Tally {
  claim result.file == file
  claim every device in result.devices { holds_copy(shoot, device, file) }
  claim every device: Text {
    result.devices.has(device) == holds_traced_copy(shoot, device, file)
  }

  claim every needed: Needed {
    if has_traced_copies(shoot, file, needed) { result.is_enough(needed) }
  }

  // Each backup that was traced to the file is judged, and each good one is counted.
  claim result.has_traced_backups(shoot)
  claim result.backups.map(judged => judged.backup) == shoot.trails.of(file)
  claim every judged in result.backups {
    judged.standing == copies.standing(shoot.backups[judged.backup], file, shoot.devices)
  }

  claim every judged in result.backups {
    if judged.standing is :counts(device) { result.devices.has(device.key) }
  }

  var backups = List<Judged>(), devices = Set<Text>()
  for backup in shoot.trails.of(file) {
    standing = copies.standing(shoot.backups[backup], file, shoot.devices)
    if standing is :counts(device) { devices.add(device.key) }
    backups.push(Judged { backup, standing })
  }

  prove every position, backup in shoot.backups {
    if shoot.trails.is_traced_to(position, file)
        and copies.standing(backup, file, shoot.devices) is :counts(device) {
      devices.has(device.key)
    }
  }

  prove every device: Text {
    if holds_traced_copy(shoot, device, file) { devices.has(device) }
  }

  // Any set of devices that hold traced copies is part of this one, and so is no larger.
  prove every others: Set<Text> {
    if every device in others { devices.has(device) } { others.size <= devices.size }
  } by {
    if every device in others { devices.has(device) } {
      // A set has no device twice.
      pigeonhole(others.keys(), device => device, devices.keys())
    }
  }

  Tally { file, backups, devices }
}

// A device's key, and how many of a card's files have a copy that counts on it.
pub data DeviceCount { device: Text, files: Int }

// Returns the devices in order of name.
pub fn count_by_device(tallies: [Tally]) -> List<DeviceCount> {
  claim every count in result {
    count.files > 0 and count.files == tallies.count(each => each.devices.has(count.device))
  }

  claim every each in tallies {
    every device in each.devices {
      any count in result { count.device == device }
    }
  }

  var counts = Map<Text, Int>()
  for at, each in tallies {
    invariant every device: Text {
      (counts.get(device) else 0) == tallies[..at].count(done => done.devices.has(device))
    }

    for device in each.devices { counts.get_or_insert(device, 0) += 1 }
  }

  devices = counts.keys().sorted()
  prove every each in tallies {
    every device in each.devices { counts.has(device) }
  }

  prove every device, _ in counts { devices.has(device) }

  devices.map(device => DeviceCount { device, files: counts[device] })
}

// The harm to rule out: however the lost devices are chosen, a good copy outlives them.
pub proof fn survives_lost_devices(shoot: Shoot, file: Original, needed: Int, lost: [Text]) {
  require is_backed_up(shoot, file, needed), lost.size < needed

  claim any device: Text { not lost.has(device) and holds_copy(shoot, device, file) }

  // If all of a set's devices were lost, the set is no larger than the list.
  prove every devices: Set<Text> {
    if every device in devices { lost.has(device) } { devices.size <= lost.size }
  } by {
    if every device in devices { lost.has(device) } {
      pigeonhole(devices.keys(), device => device, lost)
    }
  }
}

// Another harm: wiping a card, even one that only a camera report names, takes no counted copy.
pub proof fn no_copy_is_on_a_card(
  shoot: Shoot,
  backup: Backup,
  file: Original,
  device: Text,
  card: Text,
) {
  require is_copy_on(shoot, backup, file, device), is_card(shoot.cards, shoot.clips, card)

  claim backup.volume.key != card and device != card
  claim not puts_on(shoot.devices.entries, card, device)
}

// And a third: two volumes that the list puts on one device never count as two.
pub proof fn one_device_counts_once(shoot: Shoot, backup: Backup, file: Original, device: Text) {
  require is_copy_on(shoot, backup, file, device)

  claim every listed: Text {
    if puts_on(shoot.devices.entries, backup.volume.key, listed) { listed == device }
  }

  claim every outer: Text {
    if puts_on(shoot.devices.entries, device, outer) { outer == device }
  }
}
