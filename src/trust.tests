import ./helpers { hash_list, sheet, today }
import ./backups

// A list with a row for each kind of action. Lists with one label have the same text.
fn list_at(path: Str, label: Str) -> Sheet {
  actions = ["", "action='original'", "action='verified'", "action='failed'"]
  rows = actions.map(action => "<hash><path size='5'>{label}</path><md5 {action}/></hash>")
  hash_list("backups/{path}", "2.0", rows)
}

// Returns the statuses of each backup's rows, when Media's tool reads its copies back.
fn statuses(manifests: [Sheet]) -> List<Text> {
  backups.read_manifests(manifests, today(), Set.of(["media"]))
    .map(backup => { backup.records.map(record => record.word()).join(" ") })
}

test "read_back verifies the rows of its own volume's lists, unless they failed" {
  expect statuses([list_at("MEDIA/a.mhl", "x"), list_at("Shuttle/Media/a.mhl", "y")])
    == ["verified verified verified failed", "unverified unverified verified failed"]
}

test "read_back changes no CSV row, wherever its file is" {
  manifest = sheet(["volume,path,size,checksum,status", "Media,x,5,,", "Media,x,5,,unverified"])
  expect statuses([Sheet { ..manifest, name: "backups/Media/a.csv" }]) == ["unverified unverified"]
}

test "lists with the same text verify nothing, even on one volume, and still report failures" {
  other = each("Media/old/b.MHL", "Shuttle/a.mhl")
  expect statuses([list_at("Media/a.mhl", "x"), list_at("Media/c.mhl", "y"), list_at(other, "x")])
    == [
      "unverified unverified unverified failed",
      "verified verified verified failed",
      "unverified unverified unverified failed",
    ]
}

test "a CSV file may be in two places" {
  manifest = sheet(["volume,path,size,checksum,status", "Media,x,5,,verified"])
  expect statuses([manifest, Sheet { ..manifest, name: "again.csv" }]) == ["verified verified"]
}

test "each list is given the first of the others, in order of path" {
  lists = ["Tape/a.mhl", "Shuttle/a.mhl", "media/a.mhl"].map(path => list_at(path, "x"))
  expect weigh(lists, Set()) == [
    :carried("backups/media/a.mhl"),
    :carried("backups/media/a.mhl"),
    :carried("backups/Shuttle/a.mhl"),
  ]
}
