// Decides whether one backup counts as a copy of one file on a card.
import ./backups { Backup, Record }
import ./cards { Original }
import ./checksums { Algorithm, Checksum, are_at_odds, are_matching }
import ./devices { Devices }
import ./names { Name }
import ./sheets { Line }

// Why a backup doesn't count.
pub type Fault =
  | missing
  | renamed
  | wrong_size(Int)
  | wrong_checksum(copied: Checksum, original: Checksum)
  | failed
  | never_verified
  | carried(Text)                      // It was never verified, and its list is at this path too.
  | not_comparable                     // The row or the card has no checksum.
  | other_algorithms(List<Algorithm>)  // The row has only these, and the card has only others.
  | unlisted_volume
  | on_camera_card

// A backup counts toward the device that it's on, or is refused because of one of its rows.
pub type Standing = counts(device: Name) | refused(Fault, Line)

// Whether the row says that the original is at its path.
spec fn shows_original(record: Record, file: Original) -> Bool {
  record.size == file.size
    and are_matching(record.checksums, file.checksums)
    and record.status is :verified | :unverified
}

// The rule for a copy, wherever it's kept.
pub spec fn is_verified_copy(backup: Backup, file: Original) -> Bool {
  (any record in backup.records { backup.stands(record) and record.status is :verified })
    and every record in backup.records {
      shows_original(record, file) or backup.is_verified_since(record)
    }
}

// The rule for which backups the wrangler is told of: one that a row shows to be bad, and any other
// that isn't a verified copy, unless it may be the file that was renamed.
pub spec fn must_be_named(backup: Backup, file: Original) -> Bool {
  (any record in backup.records { backup.stands(record) and is_bad_row(record, file) })
    or not (is_verified_copy(backup, file)
      or any record in backup.records { backup.stands(record) and record.status is :renamed })
    or is_left_unverified(backup, file)
}

// Whether it was never verified, and all that was renamed from its path was some other file.
spec fn is_left_unverified(backup: Backup, file: Original) -> Bool {
  (any record in backup.records { backup.stands(record) and record.status is :unverified })
    and every record in backup.records {
      if backup.stands(record) {
        record.status is :unverified
          or (record.status is :renamed and are_at_odds(record.moved, file.checksums))
      }
    }
}

spec fn is_bad_row(record: Record, file: Original) -> Bool {
  record.status is :failed | :missing
    or (record.size is some(size)
      and (size != file.size or are_at_odds(record.checksums, file.checksums)))
}

pub fn standing(backup: Backup, file: Original, devices: Devices) -> Standing {
  claim (result is :counts(_))
    == (is_verified_copy(backup, file) and devices.home(backup.volume) is :drive(_))
  claim if result is :counts(device) { devices.home(backup.volume) == :drive(device) }
  claim if must_be_named(backup, file) { result is :refused(fault, _) and fault is not :renamed }

  // The harm to rule out, whichever rows stand: a row didn't find the original at this path, and
  // nobody has read the original back from there since.
  claim every row in backup.records {
    if result is :counts(_) and not shows_original(row, file) {
      row.time is some(lost) and any record in backup.records {
        record.status is :verified
          and shows_original(record, file)
          and record.time is some(verified)
          and lost < verified
      }
    }
  }

  // Another harm: one algorithm shows that it's another file, whatever the others say.
  claim every record in backup.records {
    every copied in record.checksums {
      every original in file.checksums {
        if result is :counts(_)
            and backup.stands(record)
            and copied.algorithm == original.algorithm {
          copied.digest == original.digest
        }
      }
    }
  }

  records = backup.current_records()
  for record in records {
    if damage(record, file) is some(fault) { return :refused(fault, record.line) }
  }

  // This comes after damage, since a row with no time may be about a file that was written to the
  // old path after the rename. If another file was renamed, an unverified row has to be.
  if records.first_where(record => record.status is :renamed) is some(renaming) {
    if records.all(record => record.status is :unverified or moves_another(record, file))
        and records.first_where(record => record.status is :unverified) is some(written) {
      return unverified(written)
    }

    return :refused(:renamed, renaming.line)
  }

  verified =
    records.first_where(record => record.status is :verified) else return unverified(records[0])

  if records.first_where(record => not record.matches(file.size, file.checksums)) is some(record) {
    if record.checksums.is_empty() or file.checksums.is_empty() {
      return :refused(:not_comparable, record.line)
    }

    return :refused(:other_algorithms(checksums.algorithms_of(record.checksums)), record.line)
  }

  // The verified row may have no time, and so be from before a loss that another row replaced.
  if backup.unmended_loss() is some(loss) {
    return :refused(if loss.status is :missing { :missing } else { :failed }, loss.line)
  }

  match devices.home(backup.volume) {
    // It may also be from before the copy was overwritten or renamed away, and then made again.
    :drive(_) if backup.has_unmended_change(file.size, file.checksums) => {
      latest = records.first_where(record => record.time is not none)
      unverified(latest else panic("only a row with a time can have replaced the change"))
    }
    :drive(device) => :counts(device)
    :camera_card => :refused(:on_camera_card, verified.line)
    :unlisted => :refused(:unlisted_volume, verified.line)
  }
}

fn unverified(record: Record) -> Standing {
  :refused(if record.also_at is some(path) { :carried(path) } else { :never_verified }, record.line)
}

// Returns what this row shows to be wrong with the copy, if anything.
fn damage(record: Record, file: Original) -> Fault? {
  if record.status is :missing { return :missing }
  if record.size is some(size) and size != file.size { return :wrong_size(size) }
  if record.size is not none
      and checksums.first_difference(record.checksums, file.checksums) is some((copied, original)) {
    return :wrong_checksum(copied, original)
  }

  if record.status is :failed { :failed } else { none }
}

fn moves_another(record: Record, file: Original) -> Bool {
  checksums.first_difference(record.moved, file.checksums) is not none
}
