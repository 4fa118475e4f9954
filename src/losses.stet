// Gathers the rows that say that something failed or is missing, and applies a folder's to the
// copies below it.
import ./backups { Backup }
import ./devices { Devices }
import ./names { Name, folders_of }
import ./records { Lost, Record, Status }
import ./sheets { BadInput, Line }

// A failed or missing row. `backup` is the position of the one that has the row's own path.
pub data LossRow { backup: Size, order: Int, status: Status, line: Line }

// Whether each loss that was read for this very backup is among the rows.
pub spec fn has_losses_of(rows: [LossRow], position: Int, backup: Backup) -> Bool {
  every record in backup.records {
    if record.is_own_loss() {
      any row in rows {
        row.backup == position and row.status == record.status() and row.line == record.line
      }
    }
  }
}

pub fn in_order_read(backups: [Backup]) -> List<LossRow> {
  claim every position, backup in backups { has_losses_of(result, position, backup) }

  var rows = List<LossRow>()
  for position, backup in backups {
    for record in backup.records {
      if record.kind is :own(own) and own.status is :failed | :missing {
        rows.push(LossRow {
          backup: position,
          order: own.order,
          status: own.status,
          line: record.line,
        })
      }
    }
  }

  rows.sort_by_int(row => row.order)
  rows
}

pub spec fn are_on_listed_volumes(backups: [Backup], devices: Devices) -> Bool {
  every backup in backups {
    every record in backup.records {
      if record.is_own_loss() { devices.lists(backup.volume) }
    }
  }
}

// If a loss's volume is misspelled, the copies that it was meant for would go on counting.
pub fn check_volumes(backups: [Backup], devices: Devices) {
  claim if succeeds { are_on_listed_volumes(backups, devices) }

  for row in in_order_read(backups) {
    volume = backups[row.backup].volume
    if not devices.lists(volume) {
      message =
        "this row says {row.status.name}, but its volume {volume.shown} isn't in the device list"
      fail BadInput { line: row.line, message }
    }
  }
}

// Rows about losses, by the keys of their volume and their path.
type Losses = Map<(Text, Text), List<Record>>

// Whether one of the records has this status, and this time or a later one.
pub spec fn has_loss(records: [Record], status: Status, time: Moment?) -> Bool {
  any record in records {
    record.status() == status
      and if time is some(lost) {
        record.time is some(written) and lost <= written
      } else {
        record.time is none
      }
  }
}

pub spec fn is_below(backup: Backup, volume: Name, folder: Name) -> Bool {
  backup.volume.key == volume.key and folders_of(backup.path.key).has(folder.key.trim())
}

spec fn has_only_losses(losses: Losses) -> Bool {
  every _, rows in losses {
    every row in rows { row.is_loss() }
  }
}

pub fn spread_to_copies(edit backups: List<Backup>) {
  claim backups.size == (old backups).size
  claim every position, backup in backups {
    earlier = (old backups)[position]
    backup.volume == earlier.volume
      and backup.path == earlier.path
      and every record in earlier.records { backup.records.has(record) }
  }

  // Only losses are added.
  claim every position, backup in backups {
    every record in backup.records {
      record.is_loss() or (old backups)[position].records.has(record)
    }
  }

  claim every folder in old backups {
    every loss in folder.records {
      every backup in backups {
        if loss.kind is :own(own)
            and own.status is :failed | :missing
            and is_below(backup, folder.volume, folder.path) {
          has_loss(backup.records, own.status, loss.time)
        }
      }
    }
  }

  losses = find_losses(backups)
  if losses.is_empty() { return }

  for edit backup in backups { add_folders_rows(edit backup, losses) }
}

fn add_folders_rows(edit backup: Backup, losses: Losses) {
  claim backup.volume == (old backup).volume and backup.path == (old backup).path
  claim every record in (old backup).records { backup.records.has(record) }
  claim if has_only_losses(losses) {
    every record in backup.records { record.is_loss() or (old backup).records.has(record) }
  }

  claim every place, rows in losses {
    if place.0 == backup.volume.key and folders_of(backup.path.key).has(place.1) {
      every row in rows { backup.records.has(row) }
    }
  }

  for folder in folders_of(backup.path.key) {
    if losses.get((backup.volume.key, folder)) is some(rows) { backup.records.extend(rows) }
  }
}

fn find_losses(backups: [Backup]) -> Losses {
  claim has_only_losses(result)
  claim every backup in backups {
    every record in backup.records {
      if record.kind is :own(own) and own.status is :failed | :missing {
        result.get((backup.volume.key, backup.path.key.trim())) is some(rows)
          and has_loss(rows, own.status, record.time)
      }
    }
  }

  var losses: Losses = Map()
  for backup in backups {
    for record in backup.records {
      :own(own) = record.kind else continue
      status = Lost.of(own.status) else continue

      // A folder's size, checksum and source aren't those of the files in it.
      loss = Record { line: record.line, time: record.time, kind: :lost_with_folder(status) }
      add_loss(edit losses.get_or_insert((backup.volume.key, backup.path.key.trim()), []), loss)
    }
  }

  losses
}

// Keeps at most four rows for a folder, since each goes to every copy below it.
fn add_loss(edit rows: List<Record>, loss: Record) {
  claim if loss.status() is some(status) { has_loss(rows, status, loss.time) }
  claim every row in rows { row == loss or (old rows).has(row) }
  claim every status: Status {
    every time: Moment? {
      if has_loss(old rows, status, time) { has_loss(rows, status, time) }
    }
  }

  if rows.any(row => covers(row, loss)) { return }

  rows.retain(row => not covers(loss, row))
  rows.push(loss)
}

// Whether the row says what the other does, and stands for at least as long.
fn covers(row: Record, other: Record) -> Bool {
  row.status() == other.status() and (row.time == other.time or other.is_before(row))
}
