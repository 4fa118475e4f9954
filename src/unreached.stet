// Finds the failed and missing rows that reach no copy. Their paths may be misspelled, and then the
// copies that they were meant for still count.
import ./backups { Backup }
import ./losses { Loss, has_losses_of }
import ./lost_folders { is_below }
import ./names { folder_key, folders_of }
import ./shoot { Shoot }

// Whether a row puts a file at the path. A rename only says that one has left.
fn has_copy(backup: Backup) -> Bool {
  claim result == any record in backup.records { record.status() is some(:verified | :unverified) }

  backup.records.any(record => record.status() is some(:verified | :unverified))
}

// The rule for the backup at this position: it isn't taken for a listed file or named like one, and
// its volume has no copy at or below its path.
pub spec fn reaches_nothing(shoot: Shoot, position: Size, backup: Backup) -> Bool {
  not shoot.trails.is_explained(shoot.cards, position)
    and not has_copy(backup)
    and every other in shoot.backups {
      if is_below(other, backup.volume, backup.path) { not has_copy(other) }
    }
}

// Returns the rows in the order read.
pub fn find_unreached(shoot: Shoot) -> List<Loss> {
  claim every position, backup in shoot.backups {
    if reaches_nothing(shoot, position, backup) { has_losses_of(result, position, backup) }
  }

  has_copies = shoot.backups.map(backup => has_copy(backup))
  var found = losses.find_losses(shoot.backups)
  found.retain(loss => not has_copies[loss.backup])
  if found.is_empty() { return [] }

  explained = shoot.trails.explained(shoot.cards)
  filled = folders_with_copies(shoot.backups)
  found.retain(loss => {
    backup = shoot.backups[loss.backup]
    not explained.has(loss.backup) and not filled.has((backup.volume.key, folder_key(backup.path)))
  })

  found.sort_by_int(loss => loss.order)
  found
}

// Returns the keys of each volume and each folder on it that a copy is below.
fn folders_with_copies(backups: [Backup]) -> Set<(Text, Text)> {
  claim every place in result {
    any backup in backups {
      has_copy(backup) and backup.volume.key == place.0 and folders_of(backup.path.key).has(place.1)
    }
  }

  var places = Set<(Text, Text)>()
  for backup in backups {
    if not has_copy(backup) { continue }

    for folder in folders_of(backup.path.key) { places.add((backup.volume.key, folder)) }
  }

  places
}
