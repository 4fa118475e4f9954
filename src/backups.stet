// What the backup manifests say about the files on each volume.
import ./checksums { Checksum }
import ./names { Name }
import ./sheets { Line, Row, Sheet }

// How a copy stood when its row was written. It's `verified` if it was read back from the volume.
pub type Status = verified | unverified | failed | missing

// One row of a manifest. `source` is the CARD/PATH that it was copied from, if the row says.
pub data Record { line: Line, status: Status, size: Int?, checksum: Checksum?, source: Name? }

// One path on one volume, with every row about it. They're judged together, since a row that says
// "verified" is worth nothing once the file has been overwritten or has failed a check.
pub data Backup { volume: Name, path: Name, records: List<Record> } where records.size > 0

pub fn read_manifests(manifests: [Sheet]) -> List<Backup> {
  var backups = Map<(Text, Text), Backup>()
  for manifest in manifests {
    manifest.each_row(["volume", "path", "size", "checksum", "status"], row => {
      add_record(edit backups, row.name("volume"), row.path("path"), read_record(row))
    })
  }

  backups.values()
}

fn add_record(
  edit backups: Map<(Text, Text), Backup>,
  volume: Name,
  path: Name,
  take record: Record,
) {
  place = (volume.key, path.key)
  if edit backups.get(place) is some(backup) {
    backup.records.push(record)
  } else {
    backups[place] = Backup { volume, path, records: [record] }
  }
}

fn read_record(row: Row) -> Record {
  status = read_status(row)

  // A file that couldn't be found or read may have no size.
  is_sizeless = status is :failed | :missing and row.cell("size") is none
  size = if is_sizeless { none } else { some(row.size()) }
  Record {
    line: row.line,
    status,
    size,
    checksum: row.checksum(),
    source: row.optional_path("source"),
  }
}

fn read_status(row: Row) -> Status {
  word = row.cell("status") else return :unverified
  Status.from_name(word.lower_ascii())
    else fail row.mistake("the status \"{word}\" isn't verified, unverified, failed or missing")
}
