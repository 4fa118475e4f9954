// What the backup manifests say about the files on each volume.
import time
import ./checksums { Checksum }
import ./names { Name }
import ./sheets { Line, Row, Sheet }

// How a copy stood when its row was written. It's `verified` if it was read back from the volume.
// No row says `renamed`, which is recorded for the path that a file has left.
pub type Status = verified | unverified | failed | missing | renamed

// One row of a manifest.
pub data Record {
  line: Line,
  status: Status,
  size: Int? = none,
  checksum: Checksum? = none,
  time: Moment? = none,
  source: Name? = none,        // The CARD/PATH that it was copied from.
  renamed_from: Size? = none,  // The position of the backup that has its old path.
}

// One path on one volume, with every row about it. They're judged together, since a row that says
// "verified" is worth nothing once the file has been overwritten or has failed a check.
pub data Backup { volume: Name, path: Name, records: List<Record> } where records.size > 0

// A row stands until one that's known to be later replaces it. The order of rows and of manifests
// says nothing about that, so rows with no time, or the same time, all stand together.
pub spec fn Backup.stands(self, record: Record) -> Bool {
  every other in @records {
    not (record.time is some(written) and other.time is some(later) and written < later)
  }
}

pub fn Backup.current_records(self) -> List<Record> {
  claim result.size > 0
  claim every record in result { @records.has(record) and @stands(record) }
  claim every record in @records {
    if @stands(record) { result.has(record) }
  }

  latest = @records.filter_map(record => record.time).max()
  @records.filter(record => record.time is none or record.time == latest)
}

pub fn read_manifests(manifests: [Sheet], now: Moment) -> List<Backup> {
  var catalog = Catalog {}
  for manifest in manifests {
    manifest.each_row(["volume", "path", "size", "checksum", "status"], row => {
      (volume, path) = (row.name("volume"), row.path("path"))
      var record = read_record(row, now)

      // Whatever was said of the old path, the file isn't there any more.
      if row.optional_path("renamed_from") is some(old_path) and old_path.key != path.key {
        vacated = Record { line: record.line, status: :renamed, time: record.time }
        record.renamed_from = catalog.add(volume, old_path, vacated)
      }

      _ = catalog.add(volume, path, record)
    })
  }

  catalog.backups
}

type Catalog { backups: List<Backup> = [], positions: Map<(Text, Text), Size> = Map() }

// Returns the position of the backup that the record is about.
fn Catalog.add(edit self, volume: Name, path: Name, take record: Record) -> Size {
  position = @positions.get_or_insert((volume.key, path.key), @backups.size)
  if position == @backups.size {
    @backups.push(Backup { volume, path, records: [record] })
  } else {
    @backups[position].records.push(record)
  }

  position
}

fn read_record(row: Row, now: Moment) -> Record {
  status = read_status(row)

  // A file that couldn't be found or read may have no size.
  is_sizeless = status is :failed | :missing and row.cell("size") is none
  size = if is_sizeless { none } else { some(row.size()) }
  Record {
    line: row.line,
    status,
    size,
    checksum: row.checksum(),
    source: row.optional_path("source"),
    time: read_time(row, now),
  }
}

fn read_status(row: Row) -> Status {
  word = row.cell("status") else return :unverified
  if Status.from_name(word.lower_ascii()) is some(status) and status is not :renamed {
    return status
  }

  fail row.mistake("the status \"{word}\" isn't verified, unverified, failed or missing")
}

// A row from a computer whose clock is ahead would outrank a failure that was found after it.
fn read_time(row: Row, now: Moment) -> Moment? {
  cell = try row.cell("time")
  written = time.parse(cell)
    else fail row.mistake("the time \"{cell}\" isn't in the form 2026-05-04T18:30:00+02:00")
  if written > now {
    fail row.mistake("the time {cell} is in the future, so a clock is wrong")
  }

  written
}
