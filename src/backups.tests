import ./helpers { refusal, sheet, xxh }

const header = "volume,path,size,checksum,status"

fn summary(backup: Backup) -> Text {
  statuses = backup.records.map(record => record.status.name)
  "{backup.volume.shown}:{backup.path.shown} {statuses.join(" ")}"
}

test "rows about one file on one volume are gathered from every manifest" {
  offload = sheet([header, "RAID,A001/a.mov,5,{xxh(1)},", "Shuttle,A001/a.mov,5,{xxh(1)},Verified"])
  audit = sheet([header, `raid,\a001\A.MOV,,,failed`, "RAID,A001/b.mov,,,missing"])
  expect read_manifests([offload, audit]).map(summary) == [
    "RAID:A001/a.mov unverified failed",
    "Shuttle:A001/a.mov verified",
    "RAID:A001/b.mov missing",
  ]
}

fn mistake_in(row: Str) -> Text {
  refusal(() => { _ = read_manifests([sheet([header, row])]) })
}

test mistake_in {
  "RAID,a.mov,5,,ok"      => `test.csv:2: the status "ok" isn't verified, unverified, failed or missing`
  "RAID,a.mov,,,verified" => "test.csv:2: the size is blank"
  ",a.mov,5,,verified"    => "test.csv:2: the volume is blank"
}
