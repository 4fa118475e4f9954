// What one row of a manifest says about one path.
import ./checksums { Checksums }
import ./names { Name }
import ./sheets { Line }

// How a copy stood when its row was written. It's `verified` if it was read back from the volume.
pub type Status = verified | unverified | failed | missing

pub type Lost = Status where it is :failed | :missing

// A row leaves a record at its own path, and may leave others. Each has the row's line and time.
pub data Record { line: Line, time: Moment?, kind: Kind }

pub type Kind =
  | own(OwnRow)              // The row is about this very path.
  | renamed_away(Checksums)  // The row moved a file with these checksums from this path to its own.
  | lost_with_folder(Lost)   // The row is about a folder that this path is below.

pub data OwnRow {
  order: Int,  // How many rows were read before it.
  status: Status,
  size: Int?,
  checksums: Checksums,
  source: Name?,               // The CARD/PATH that it was copied from.
  renamed_from: Size? = none,  // The position of the backup that has its old path.
  also_at: Text?,              // The first other place that has its hash list.
}

// A rename gives no status to the path that it leaves.
pub fn Record.status(self) -> Status? {
  // Only a path's own row can put a copy there, or verify one.
  claim if @kind is :own(row) {
    result == row.status
  } else {
    result is not some(:verified | :unverified)
  }

  claim if @kind is :lost_with_folder(status) { result == status }

  match @kind {
    :own(row) => row.status
    :renamed_away(_) => none
    :lost_with_folder(status) => status
  }
}

// What the output calls it.
pub fn Record.word(self) -> Str { @status()?.name else "renamed" }

// Only a path's own row can say where its file was copied from.
pub fn Record.source(self) -> read Name? {
  if @kind is :own(row) { row.source } else { none }
}

// Whether the copy failed or is missing, alone or with its folder.
pub fn Record.is_loss(self) -> Bool { @status() is some(:failed | :missing) }

// Whether the row says that this very path failed or is missing.
pub spec fn Record.is_own_loss(self) -> Bool {
  @kind is :own(row) and row.status is :failed | :missing
}

// Whether the row is about this path, and matches a file that has this size and these checksums.
pub fn Record.matches(self, size: Int, original: Checksums) -> Bool {
  @kind is :own(row) and row.size == size and checksums.agree(row.checksums, original)
}

// Only times can show this.
pub fn Record.is_before(self, other: Record) -> Bool {
  @time is some(written) and other.time is some(later) and written < later
}
