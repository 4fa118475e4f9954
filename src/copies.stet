// Decides whether one backup counts as a copy of one file on a card.
import ./backups { Backup }
import ./cards { Original }
import ./checksums { Algorithm, Checksum, are_at_odds, are_matching }
import ./devices { Devices }
import ./names { Name }
import ./records { Record }
import ./sheets { Line }

// Why a backup doesn't count.
pub type Fault =
  | missing
  | renamed
  | wrong_size(Int)
  | wrong_checksum(copied: Checksum, original: Checksum)
  | failed
  | never_verified
  | carried(Text)                      // It was never verified, and its list is at this path too.
  | not_comparable                     // The row or the card has no checksum.
  | other_algorithms(List<Algorithm>)  // The row has only these, and the card has only others.
  | unlisted_volume
  | on_camera_card

// A backup counts toward the device that it's on, or is refused because of one of its rows.
pub type Standing = counts(device: Name) | refused(Fault, Line)

// Whether the row says that the original is at its path.
spec fn shows_original(record: Record, file: Original) -> Bool {
  record.kind is :own(row)
    and row.size == file.size
    and are_matching(row.checksums, file.checksums)
    and row.status is :verified | :unverified
}

// The rule for a copy, wherever it's kept.
pub spec fn is_verified_copy(backup: Backup, file: Original) -> Bool {
  (any record in backup.records { backup.stands(record) and record.status() is some(:verified) })
    and every record in backup.records {
      shows_original(record, file) or backup.is_verified_since(record)
    }
}

// The rule for which backups the wrangler is told of: one that a row shows to be bad, and any other
// that isn't a verified copy, unless it may be the file that was renamed.
pub spec fn must_be_named(backup: Backup, file: Original) -> Bool {
  (any record in backup.records { backup.stands(record) and is_bad_row(record, file) })
    or not (is_verified_copy(backup, file)
      or any record in backup.records { backup.stands(record) and record.kind is :renamed_away(_) })
    or is_left_unverified(backup, file)
}

// Whether it was never verified, and all that was renamed from its path was some other file.
spec fn is_left_unverified(backup: Backup, file: Original) -> Bool {
  (any record in backup.records {
    backup.stands(record) and record.status() is some(:unverified)
  })
    and every record in backup.records {
      if backup.stands(record) {
        record.status() is some(:unverified)
          or (record.kind is :renamed_away(moved) and are_at_odds(moved, file.checksums))
      }
    }
}

spec fn is_bad_row(record: Record, file: Original) -> Bool {
  match record.kind {
    :own(row) => row.status is :failed | :missing
      or (row.size is some(size)
        and (size != file.size or are_at_odds(row.checksums, file.checksums)))
    :renamed_away(_) => false
    :lost_with_folder(_) => true
  }
}

pub fn standing(backup: Backup, file: Original, devices: Devices) -> Standing {
  claim (result is :counts(_))
    == (is_verified_copy(backup, file) and devices.home(backup.volume) is :drive(_))
  claim if result is :counts(device) { devices.home(backup.volume) == :drive(device) }
  claim if must_be_named(backup, file) { result is :refused(fault, _) and fault is not :renamed }

  // The harm to rule out, whichever rows stand: a row didn't find the original at this path, and
  // nobody has read the original back from there since.
  claim every row in backup.records {
    if result is :counts(_) and not shows_original(row, file) {
      row.time is some(lost) and any record in backup.records {
        record.status() is some(:verified)
          and shows_original(record, file)
          and record.time is some(verified)
          and lost < verified
      }
    }
  }

  // Another harm: one algorithm shows that it's another file, whatever the others say.
  claim every record in backup.records {
    if result is :counts(_) and backup.stands(record) and record.kind is :own(row) {
      every copied in row.checksums {
        every original in file.checksums {
          if copied.algorithm == original.algorithm { copied.digest == original.digest }
        }
      }
    }
  }

  records = backup.current_records()
  for record in records {
    if damage(record, file) is some(fault) { return :refused(fault, record.line) }
  }

  // This comes after damage, since a row with no time may be about a file that was written to the
  // old path after the rename. If another file was renamed, an unverified row has to be.
  if records.first_where(record => record.kind is :renamed_away(_)) is some(renaming) {
    if records.all(record => record.status() is some(:unverified) or moves_another(record, file))
        and records.first_where(record => record.status() is some(:unverified)) is some(written) {
      return unverified(written)
    }

    return :refused(:renamed, renaming.line)
  }

  verified = records.first_where(record => record.status() is some(:verified))
    else return unverified(records[0])

  for record in records {
    if record.kind is :own(row) and not record.matches(file.size, file.checksums) {
      if row.checksums.is_empty() or file.checksums.is_empty() {
        return :refused(:not_comparable, record.line)
      }

      return :refused(:other_algorithms(checksums.algorithms_of(row.checksums)), record.line)
    }
  }

  // The verified row may have no time, and so be from before a loss that another row replaced.
  if backup.unmended_loss() is some(loss) {
    return :refused(if loss.status() is some(:missing) { :missing } else { :failed }, loss.line)
  }

  match devices.home(backup.volume) {
    // It may also be from before the copy was overwritten or renamed away, and then made again.
    :drive(_) if backup.has_unmended_change(file.size, file.checksums) => {
      latest = records.first_where(record => record.time is not none)
      unverified(latest else panic("only a row with a time can have replaced the change"))
    }
    :drive(device) => :counts(device)
    :camera_card => :refused(:on_camera_card, verified.line)
    :unlisted => :refused(:unlisted_volume, verified.line)
  }
}

fn unverified(record: Record) -> Standing {
  if record.kind is :own(row) and row.also_at is some(path) {
    return :refused(:carried(path), record.line)
  }

  :refused(:never_verified, record.line)
}

// Returns what this row shows to be wrong with the copy, if anything.
fn damage(record: Record, file: Original) -> Fault? {
  if record.status() is some(:missing) { return :missing }
  if record.kind is :own(row) and row.size is some(size) {
    if size != file.size { return :wrong_size(size) }
    if checksums.first_difference(row.checksums, file.checksums) is some((copied, original)) {
      return :wrong_checksum(copied, original)
    }
  }

  if record.status() is some(:failed) { :failed } else { none }
}

fn moves_another(record: Record, file: Original) -> Bool {
  record.kind is :renamed_away(moved)
    and checksums.first_difference(moved, file.checksums) is not none
}
