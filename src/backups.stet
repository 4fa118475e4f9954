// What the backup manifests say about the files on each volume.
import time
import ./checksums { Checksums }
import ./lost_folders { has_loss, is_below }
import ./names { Name }
import ./records { OwnRow, Record, Status }
import ./sheets { Line, Row, Sheet }
import ./trust { Trust, is_in_two_places, trusted_status }

// One path on one volume, with every row about it. They're judged together, since a row that says
// "verified" is worth nothing once the file has been overwritten or has failed a check.
pub data Backup { volume: Name, path: Name, records: List<Record> } where records.size > 0

// A row stands until one that's known to be later replaces it. The order of rows and of manifests
// says nothing about that, so rows with no time, or the same time, all stand together.
pub spec fn Backup.stands(self, record: Record) -> Bool {
  every other in @records {
    not (record.time is some(written) and other.time is some(later) and written < later)
  }
}

pub fn Backup.current_records(self) -> List<read Record> {
  claim result.size > 0
  claim every record in result { @records.has(record) and @stands(record) }
  claim every record in @records {
    if @stands(record) { result.has(record) }
  }

  latest = @latest_time(_ => true)
  var current = List<read Record>()
  for record in @records {
    if record.time is none or record.time == latest { current.push(record) }
  }

  current
}

// Any later row replaces a bad one, but only a later verification makes it good.
pub spec fn Backup.is_verified_since(self, row: Record) -> Bool {
  any record in @records { record.status() is some(:verified) and row.is_before(record) }
}

// Returns the records that didn't find a file with this size and these checksums at the path, if
// nobody has read the copy back since. Each is a loss, a rename, or a row that doesn't match.
pub fn Backup.unmended(self, size: Int, original: Checksums) -> List<read Record> {
  from self

  claim every record: Record {
    result.has(record)
      == (@records.has(record)
        and (record.is_loss() or not record.matches(size, original))
        and not @is_verified_since(record))
  }

  latest = @latest_time(record => record.status() is some(:verified))
  var found = List<read Record>()
  for record in @records {
    is_mended = record.time is some(written) and latest is some(verified) and written < verified
    if not is_mended and (record.is_loss() or not record.matches(size, original)) {
      found.push(record)
    }
  }

  found
}

fn Backup.latest_time(self, counts: fn(Record) -> Bool) -> Moment? {
  claim result is none or any record in @records { counts(record) and record.time == result }
  claim every record in @records {
    if counts(record) and record.time is some(written) { result is some(last) and written <= last }
  }

  var latest: Moment? = none
  for record in @records {
    written = record.time else continue
    if counts(record) { latest = max(written, latest else written) }
  }

  latest
}

// Returns the first of those with the latest time, or the very first if none has a time.
pub fn Backup.latest_record(self) -> read Record {
  var latest: read Record = @records[0]
  for record in @records[1..] {
    written = record.time else continue
    if latest.time is not some(last) or last < written { latest = record }
  }

  latest
}

// What one row says. `old_path` is its renamed_from cell.
data ManifestEntry {
  volume: Name,
  path: Name,
  line: Line,
  own: OwnRow,
  time: Moment?,
  old_path: Name?,
}

// Whether a backup at this place has the record, whatever it was renamed from.
spec fn is_kept(backups: [Backup], volume: Name, path: Name, record: Record) -> Bool {
  any backup in backups {
    backup.volume.key == volume.key
      and backup.path.key == path.key
      and any kept in backup.records { without_old_path(kept) == without_old_path(record) }
  }
}

spec fn without_old_path(record: Record) -> Record {
  :own(row) = record.kind else return record
  Record { ..record, kind: :own(OwnRow { ..row, renamed_from: none }) }
}

// A row that renames a file also says that the old path is empty.
spec fn is_recorded(backups: [Backup], entry: ManifestEntry) -> Bool {
  record = Record { line: entry.line, time: entry.time, kind: :own(entry.own) }
  is_kept(backups, entry.volume, entry.path, record)
    and if entry.old_path is some(old_path) and old_path.key != entry.path.key {
      vacated = Record { ..record, kind: :renamed_away(entry.own.checksums) }
      is_kept(backups, entry.volume, old_path, vacated)
    }
}

// If two backups had one place, the rows of one couldn't count against the other.
spec fn has_each_place_once(backups: [Backup]) -> Bool {
  every i, backup in backups {
    every j, other in backups {
      if backup.volume.key == other.volume.key and backup.path.key == other.path.key { i == j }
    }
  }
}

spec fn is_in_one_place(manifests: [Sheet], name: Text) -> Bool {
  any at, manifest in manifests {
    manifest.name == name and not is_in_two_places(manifests, at)
  }
}

// Whether a row of the manifest with this name is kept as verified.
spec fn verifies(sheet: Text, backups: [Backup]) -> Bool {
  any backup in backups {
    any record in backup.records { is_verified_by(record, sheet) }
  }
}

spec fn is_verified_by(record: Record, sheet: Text) -> Bool {
  record.status() is some(:verified) and record.line.sheet == sheet
}

// `read_back` has the key of each volume whose tool reads every copy back.
pub fn read_manifests(
  manifests: [Sheet],
  now: Moment,
  read_back: Set<Text> = Set(),
) -> List<Backup> {
  // Every row of every manifest is read, and is kept with all the others about its place.
  claim if succeeds {
    every manifest in manifests { Sheet.each_row(manifest, _, _) returned _ }
  }

  claim if succeeds {
    read_manifest_entry.calls.size == Sheet.row_at.calls.size and read_manifest_entry never failed
  }

  claim if succeeds {
    every read_manifest_entry(_, _, _, _) returned entry { is_recorded(result, entry) }
  }

  claim if succeeds { has_each_place_once(result) }

  // The harm to rule out: a list that may have come from another drive verifies a copy on this one.
  claim if succeeds {
    every sheet: Text {
      if verifies(sheet, result) { is_in_one_place(manifests, sheet) }
    }
  }

  // A row that finds a folder missing or failed is also kept with each copy below it.
  claim if succeeds {
    every read_manifest_entry(_, _, _, _) returned entry {
      every backup in result {
        if entry.own.status is :failed | :missing and is_below(backup, entry.volume, entry.path) {
          has_loss(backup.records, entry.own.status, entry.time)
        }
      }
    }
  }

  var ledger = Ledger {}
  trusts = trust.weigh(manifests, read_back)
  for at, manifest in manifests {
    invariant every read_manifest_entry(_, _, _, _) returned entry { ledger.entries.has(entry) }

    // No list that's been read so far verifies a copy if it's in two places.
    invariant every sheet: Text {
      if verifies(sheet, ledger.backups) { is_in_one_place(manifests, sheet) }
    }

    ledger.add_manifest(manifest, trusts[at], now)
  }

  var backups = take ledger.backups
  lost_folders.spread_to_copies(edit backups)
  backups
}

// The backups so far. `positions` goes by the keys of a volume and a path.
type Ledger {
  backups: List<Backup> = [],
  positions: Map<(Text, Text), Size> = Map(),
  rows_read: Int = 0,
  entries: ProofOnly<List<ManifestEntry>> = proof_only([]),
}
  claim every entry in @entries { is_recorded(@backups, entry) }
  claim every position, backup in @backups {
    @positions.get((backup.volume.key, backup.path.key)) == position
  }
  claim every place, position in @positions {
    position < @backups.size
      and place == (@backups[position].volume.key, @backups[position].path.key)
  }

fn Ledger.add_manifest(edit self, manifest: Sheet, trusted: Trust, now: Moment) {
  claim if succeeds {
    every entry in old @entries { @entries.has(entry) }
  }

  claim if succeeds {
    every read_manifest_entry(_, _, _, _) returned entry { @entries.has(entry) }
  }

  claim if succeeds {
    every sheet: Text {
      if verifies(sheet, @backups) and not verifies(sheet, old @backups) {
        sheet == manifest.name and trusted is not :carried(_)
      }
    }
  }

  manifest.each_row(["volume", "path", "size", "checksum", "status"], row => {
    @add_entry(read_manifest_entry(row, @rows_read, trusted, now))
    @rows_read += 1
  })
}

fn Ledger.add_entry(edit self, take entry: ManifestEntry) {
  claim identical(@entries, old @entries + [old entry])
  claim every sheet: Text {
    if verifies(sheet, @backups) {
      verifies(sheet, old @backups)
        or ((old entry).own.status is :verified and (old entry).line.sheet == sheet)
    }
  }

  var own = take entry.own

  // Whatever was said of the old path, the file isn't there any more.
  if entry.old_path is some(old_path) and old_path.key != entry.path.key {
    vacated = Record { line: entry.line, time: entry.time, kind: :renamed_away(own.checksums) }
    own.renamed_from = @add(entry.volume, old_path, vacated)
  }

  record = Record { line: take entry.line, time: entry.time, kind: :own(own) }
  _ = @add(entry.volume, entry.path, record)
  @entries = proof_only(@entries + [old entry])
}

// Returns the position of the backup that the record is about.
fn Ledger.add(edit self, volume: Name, path: Name, take record: Record) -> Size {
  claim is_kept(@backups, volume, path, old record)
  claim every at, earlier in old @backups {
    @backups.get(at) is some(backup)
      and backup.volume == earlier.volume
      and backup.path == earlier.path
      and every kept in earlier.records { backup.records.has(kept) }
  }

  claim every sheet: Text {
    if verifies(sheet, @backups) {
      verifies(sheet, old @backups) or is_verified_by(old record, sheet)
    }
  }

  position = @positions.get_or_insert((volume.key, path.key), @backups.size)
  if position == @backups.size {
    @backups.push(Backup { volume, path, records: [record] })
  } else {
    @backups[position].records.push(record)
  }

  position
}

fn read_manifest_entry(row: Row, order: Int, trusted: Trust, now: Moment) -> ManifestEntry {
  claim if succeeds { result.line == row.line and result.own.order == order }

  claim if succeeds and trusted is :carried(_) { result.own.status is not :verified }

  volume = row.name("volume")
  ManifestEntry {
    volume,
    path: read_place(row, "path", volume),
    line: row.line,
    own: read_own_row(row, order, trusted),
    time: read_time(row, now),
    old_path: row.cell("renamed_from").map(_ => read_place(row, "renamed_from", volume)),
  }
}

// A file on another volume, or on a card, mustn't be counted for this one too.
fn read_place(row: Row, column: Str, volume: Name) -> Name {
  (written, path) = (row.required_cell(column), row.path(column))
  if names.is_on_another_volume(written, path, volume) {
    fail row.mistake("the {column} \"{written}\" isn't on the volume {volume.shown}")
  }

  names.within_volume(path, volume)
}

fn read_own_row(row: Row, order: Int, trusted: Trust) -> OwnRow {
  status = trusted_status(read_status(row), trusted)

  // A file that couldn't be found or read may have no size.
  is_sizeless = status is :failed | :missing and row.cell("size") is none
  size = if is_sizeless { none } else { some(row.size()) }
  OwnRow {
    order,
    status,
    size,
    checksums: row.checksums(),
    source: row.optional_path("source"),
    also_at: if trusted is :carried(path) { some(path) } else { none },
  }
}

fn read_status(row: Row) -> Status {
  word = row.cell("status") else return :unverified
  Status.from_name(word.lower_ascii())
    else fail row.mistake("the status \"{word}\" isn't verified, unverified, failed or missing")
}

// A row from a computer whose clock is ahead would outrank a failure that was found after it.
fn read_time(row: Row, now: Moment) -> Moment? {
  cell = try row.cell("time")
  written = time.parse(cell)
    else fail row.mistake("the time \"{cell}\" isn't in the form 2026-05-04T18:30:00+02:00")
  if written > now {
    fail row.mistake("the time {cell} is in the future, so a clock is wrong")
  }

  written
}
