// Decides whether one backup counts as a copy of one file on a card.
import ./backups { Backup }
import ./cards { Original }
import ./checksums { Algorithm, Checksum, Checksums, are_at_odds, are_matching }
import ./contents { Content }
import ./devices { Devices }
import ./names { Name }
import ./records { Record }
import ./sheets { Line }

// Why a backup doesn't count.
pub type Fault =
  | missing
  | renamed
  | wrong_size(Int)
  | wrong_checksum(copied: Checksum, original: Checksum)
  | failed
  | never_verified
  | carried(Text)                      // It was never verified, and its list is at this path too.
  | not_comparable                     // The row or the card has no checksum.
  | other_algorithms(List<Algorithm>)  // The row has only these, and the card has only others.
  | unlisted_volume
  | on_camera_card

// A backup counts toward the device that it's on, or is refused because of one of its rows.
pub type Standing = counts(device: Name) | refused(Fault, Line)

// Whether the row says that the original is at its path.
spec fn shows_original(record: Record, file: Original) -> Bool {
  record.kind is :own(row)
    and row.size == file.size
    and are_matching(row.checksums, file.checksums)
    and row.status is :verified | :unverified
}

// The rule for a copy, wherever it's kept.
pub spec fn is_verified_copy(backup: Backup, file: Original) -> Bool {
  (any record in backup.records { backup.stands(record) and record.status() is some(:verified) })
    and every record in backup.records {
      shows_original(record, file) or backup.is_verified_since(record)
    }
}

// The rule for which backups the wrangler is told of: one that a row shows to be bad, and any other
// that isn't a verified copy, unless it may be the file that was renamed.
pub spec fn must_be_named(backup: Backup, file: Original) -> Bool {
  (any record in backup.records { backup.stands(record) and is_bad_row(record, file) })
    or not (is_verified_copy(backup, file)
      or any record in backup.records { backup.stands(record) and record.kind is :renamed_away(_) })
    or is_left_unverified(backup, file)
}

// Whether it was never verified, and all that was renamed from its path was some other file.
spec fn is_left_unverified(backup: Backup, file: Original) -> Bool {
  (any record in backup.records {
    backup.stands(record) and record.status() is some(:unverified)
  })
    and every record in backup.records {
      if backup.stands(record) {
        record.status() is some(:unverified)
          or (record.kind is :renamed_away(moved) and are_at_odds(moved, file.checksums))
      }
    }
}

spec fn is_bad_row(record: Record, file: Original) -> Bool {
  match record.kind {
    :own(row) => row.status is :failed | :missing
      or (row.size is some(size)
        and (size != file.size or are_at_odds(row.checksums, file.checksums)))
    :renamed_away(_) => false
    :lost_with_folder(_) => true
  }
}

pub fn standing(backup: Backup, file: Original, devices: Devices) -> Standing {
  claim (result is :counts(_))
    == (is_verified_copy(backup, file) and devices.home(backup.volume) is :drive(_))
  claim if result is :counts(device) { devices.home(backup.volume) == :drive(device) }
  claim if must_be_named(backup, file) { result is :refused(fault, _) and fault is not :renamed }

  // The harm to rule out, whichever rows stand: a row didn't find the original at this path, and
  // nobody has read the original back from there since.
  claim every row in backup.records {
    if result is :counts(_) and not shows_original(row, file) {
      row.time is some(lost) and any record in backup.records {
        record.status() is some(:verified)
          and shows_original(record, file)
          and record.time is some(verified)
          and lost < verified
      }
    }
  }

  // Another harm: one algorithm shows that it's another file, whatever the others say.
  claim every record in backup.records {
    if result is :counts(_) and backup.stands(record) and record.kind is :own(row) {
      every copied in row.checksums {
        every original in file.checksums {
          if copied.algorithm == original.algorithm { copied.digest == original.digest }
        }
      }
    }
  }

  // Nothing can have mended the last verification, so in a verified copy it shows the original.
  spec verifications = backup.records.filter(record => record.status() is some(:verified))
  spec last_verified = verifications.filter_map(record => record.time).max()
  prove every record in backup.records {
    if record.status() is some(:verified) and record.time == last_verified {
      not backup.is_verified_since(record)
    }
  }

  match condition(backup, file.size, file.checksums) {
    :bad(fault, line) => :refused(fault, line)
    :good(verified) => placed(backup, verified, devices)

    // This is the last fault to be given. Its line says "never verified" of a copy that a row does
    // call verified, and reading the copy back wouldn't help on a card or an unlisted volume.
    :made_again(verified) => match placed(backup, verified, devices) {
      :counts(_) => {
        latest = backup.latest_record()
        :refused(unverified(latest), latest.line)
      }
      refusal => refusal
    }
  }
}

// Whether the backup is a verified copy of whatever has this content, wherever it's kept.
pub fn is_good_copy(backup: Backup, content: Content) -> Bool {
  claim every file: Original {
    if content.0 == file.size and content.1 == file.checksums {
      result == is_verified_copy(backup, file)
    }
  }

  condition(backup, content.0, content.1) is :good(_)
}

// What a backup's rows show of it. `verified` is the first standing row that says so.
type Condition =
  | good(verified: Line)
  | made_again(verified: Line)  // It wasn't read back after an overwrite or a rename.
  | bad(Fault, Line)

// This is the only code that decides whether a copy is good. It gives the first fault it finds.
fn condition(backup: Backup, size: Int, original: Checksums) -> Condition {
  claim every file: Original {
    if file.size == size and file.checksums == original {
      (result is :good(_)) == is_verified_copy(backup, file)
        and if must_be_named(backup, file) { result is not :good(_) | :bad(:renamed, _) }
    }
  }

  records = backup.current_records()
  for record in records {
    if damage(record, size, original) is some(fault) { return :bad(fault, record.line) }
  }

  // This comes after damage, since a row with no time may be about a file that was written to the
  // old path after the rename. If another file was renamed, an unverified row has to be.
  if records.first_where(record => record.kind is :renamed_away(_)) is some(renaming) {
    only_others_left = records.all(record => {
      record.status() is some(:unverified) or moves_another(record, original)
    })

    written = records.first_where(record => record.status() is some(:unverified))
    if only_others_left and written is some(record) { return :bad(unverified(record), record.line) }

    return :bad(:renamed, renaming.line)
  }

  verified = records.first_where(record => record.status() is some(:verified))
    else return :bad(unverified(records[0]), records[0].line)

  for record in records {
    if record.kind is :own(row) and not record.matches(size, original) {
      if row.checksums.is_empty() or original.is_empty() {
        return :bad(:not_comparable, record.line)
      }

      return :bad(:other_algorithms(checksums.algorithms_of(row.checksums)), record.line)
    }
  }

  // The standing rows are all good, but they may have replaced one that isn't mended.
  unmended = backup.unmended(size, original)
  if unmended.first_where(record => record.is_loss()) is some(loss) {
    return :bad(if loss.status() is some(:missing) { :missing } else { :failed }, loss.line)
  }

  if unmended.is_empty() { :good(verified.line) } else { :made_again(verified.line) }
}

// How a verified copy stands, by where it's kept.
fn placed(backup: Backup, take verified: Line, devices: Devices) -> Standing {
  match devices.home(backup.volume) {
    :drive(device) => :counts(device)
    :camera_card => :refused(:on_camera_card, verified)
    :unlisted => :refused(:unlisted_volume, verified)
  }
}

fn unverified(record: Record) -> Fault {
  if record.kind is :own(row) and row.also_at is some(path) {
    :carried(path)
  } else {
    :never_verified
  }
}

// Returns what this row shows to be wrong with the copy, if anything.
fn damage(record: Record, size: Int, original: Checksums) -> Fault? {
  if record.status() is some(:missing) { return :missing }
  if record.kind is :own(row) and row.size is some(copied_size) {
    if copied_size != size { return :wrong_size(copied_size) }
    if checksums.first_difference(row.checksums, original) is some((copied, listed)) {
      return :wrong_checksum(copied, listed)
    }
  }

  if record.status() is some(:failed) { :failed } else { none }
}

fn moves_another(record: Record, original: Checksums) -> Bool {
  record.kind is :renamed_away(moved) and checksums.first_difference(moved, original) is not none
}
