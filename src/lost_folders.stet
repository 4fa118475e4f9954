// Applies a folder's failed or missing rows to the copies below it.
import ./backups { Backup }
import ./losses { Loss }
import ./names { Name, folder_key, folders_of }
import ./records { Record, Status }

// Whether one of the records has this status, and this time or a later one.
pub spec fn has_loss(records: [Record], status: Status, time: Moment?) -> Bool {
  any record in records {
    record.status() == status and is_no_earlier(record.time, time)
  }
}

spec fn is_no_earlier(time: Moment?, other: Moment?) -> Bool {
  if other is some(lost) { time is some(written) and lost <= written } else { time is none }
}

// Spaces at either end of a folder's path don't matter, even where a mount point came before it.
pub spec fn is_below(backup: Backup, volume: Name, folder: Name) -> Bool {
  backup.volume.key == volume.key and folders_of(backup.path.key).has(folder.key.trim())
}

pub fn spread_to_copies(edit backups: List<Backup>) {
  claim backups.size == (old backups).size
  claim every position, backup in backups {
    earlier = (old backups)[position]
    backup.volume == earlier.volume
      and backup.path == earlier.path
      and every record in earlier.records { backup.records.has(record) }
  }

  // Only folders' losses are added.
  claim every position, backup in backups {
    every record in backup.records {
      record.kind is :lost_with_folder(_) or (old backups)[position].records.has(record)
    }
  }

  claim every folder in old backups {
    every loss in folder.records {
      every backup in backups {
        if loss.kind is :own(row)
            and row.status is :failed | :missing
            and is_below(backup, folder.volume, folder.path) {
          has_loss(backup.records, row.status, loss.time)
        }
      }
    }
  }

  by_folder = losses_by_folder(backups)
  if by_folder.is_empty() { return }

  for edit backup in backups { add_folders_losses(edit backup, by_folder) }
}

fn add_folders_losses(edit backup: Backup, by_folder: Map<(Text, Text), List<Loss>>) {
  claim backup.volume == (old backup).volume and backup.path == (old backup).path
  claim every record in (old backup).records { backup.records.has(record) }
  claim every record in backup.records {
    record.kind is :lost_with_folder(_) or (old backup).records.has(record)
  }

  claim every place, found in by_folder {
    if place.0 == backup.volume.key and folders_of(backup.path.key).has(place.1) {
      every loss in found { backup.records.has(record_below(loss)) }
    }
  }

  for folder in folders_of(backup.path.key) {
    found = by_folder.get((backup.volume.key, folder)) else continue
    for loss in found { backup.records.push(record_below(loss)) }
  }
}

fn record_below(loss: Loss) -> Record {
  Record { line: loss.line, time: loss.time, kind: :lost_with_folder(loss.status) }
}

// Goes by the keys of a volume and a path. Nothing says which paths are folders, so it has them
// all.
fn losses_by_folder(backups: [Backup]) -> Map<(Text, Text), List<Loss>> {
  claim every backup in backups {
    every record in backup.records {
      if record.kind is :own(row) and row.status is :failed | :missing {
        result.get((backup.volume.key, folder_key(backup.path))) is some(found)
          and any loss in found {
            loss.status == row.status and is_no_earlier(loss.time, record.time)
          }
      }
    }
  }

  var by_folder = Map<(Text, Text), List<Loss>>()
  all_losses = losses.find_losses(backups)
  for at, loss in all_losses {
    invariant every done in all_losses[..at] {
      backups.get(done.backup) is some(folder)
        and by_folder.get((folder.volume.key, folder_key(folder.path))) is some(found)
        and any kept in found { covers(kept, done) }
    }

    folder = backups[loss.backup]
    add_loss(edit by_folder.get_or_insert((folder.volume.key, folder_key(folder.path)), []), loss)
  }

  by_folder
}

// Keeps at most four for a folder, since each goes to every copy below it.
fn add_loss(edit found: List<Loss>, loss: Loss) {
  claim any kept in found { covers(kept, loss) }
  claim every kept in found { kept == loss or (old found).has(kept) }
  claim every earlier in old found {
    any kept in found { covers(kept, earlier) }
  }

  if found.any(kept => covers(kept, loss)) { return }

  found.retain(kept => not covers(loss, kept))
  found.push(loss)
}

// Whether the loss says what the other does, and stands for at least as long.
fn covers(loss: Loss, other: Loss) -> Bool {
  claim result == (loss.status == other.status and is_no_earlier(loss.time, other.time))

  is_later = loss.time is some(written) and other.time is some(earlier) and earlier < written
  loss.status == other.status and (loss.time == other.time or is_later)
}
