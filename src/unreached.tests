// Draws rows that go wherever a wrangler might send them, and checks that no loss is dropped
// without a word.
import ./answers
import ./helpers { Few, Outcome, hash_list, refusal, time_cell, xxh }
import ./names { Name }
import ./paperwork { devices_of, listing_of, manifest_of, shoot_from }
import ./sheets { Sheet }

// Card A has a.mov, and both B and C have a twin.mov. Only A is judged.
fn lines_for(manifests: [Sheet]) -> List<Text> {
  sheets = [
    listing_of(["A,a.mov,5,{xxh(1)}", "B,twin.mov,5,{xxh(2)}", "C,twin.mov,5,{xxh(3)}"]),
    devices_of(["Media,RAID", "Shuttle,SSD", "B,CFast"]),
  ]

  answers.answer(shoot_from(sheets + manifests), [Name("A")], 1).lines
}

const heading = "These rows say that something failed or is missing, but reach no copy:"

// Returns the lines under the heading, which a blank line and the total have to follow.
fn named_in(manifests: [Sheet]) -> List<Text> {
  lines = lines_for(manifests)
  at = lines.find(heading) else return []
  expect at + 1 < lines.size - 2 and lines[lines.size - 2] == ""
  lines[at + 1..lines.size - 2]
}

// A path is known if it's a listed file's, or has the name of one.
table Spot  | path: Str      | is_known: Bool {
  top       | "E:"           | false
  card      | "A"            | false
  clip      | "A/a.mov"      | true
  unlisted  | "A/b.mov"      | false
  neighbor  | "A0"           | false
  mount     | "mnt/ssd"      | false
  mounted   | "mnt/ssd/A"    | false
  ambiguous | "mnt/twin.mov" | true
}

fn Spot.holds(self, other: Spot) -> Bool { self is :top or "{other.path}/".starts_with("{@path}/") }

table Volume | is_listed: Bool {
  media      | true
  shuttle    | true
  b          | true
  shutle     | false
  ssd        | false
  c          | false
}

// A row that `is_clip` has the content of a.mov.
data Drawn { volume: Volume, spot: Spot, outcome: Outcome, is_clip: Bool, hours_ago: Few? }

fn Drawn.text(self) -> Text {
  checksum = xxh(if @is_clip { 1 } else { 9 })
  "{@volume.name},{@spot.path},5,{checksum},{@outcome.name},{time_cell(@hours_ago)}"
}

// The manifests aren't in order of name, since that needn't be the order in which they're read.
fn as_manifests(first: [Drawn], second: [Drawn]) -> List<Sheet> {
  [("z.csv", first), ("a.csv", second)].map(((name, rows)) => {
    manifest_of(rows.map(row => row.text()), more: "time", name: name)
  })
}

test "the first loss on a volume that the device list lacks is refused, and no other row is" (
  rows: List<Drawn>,
) {
  message = refusal(() => { _ = lines_for(as_manifests(rows, [])) })
  if rows.find_where(row => row.outcome.is_loss() and not row.volume.is_listed) is some(at) {
    expect message.starts_with("backups/z.csv:{at + 2}: ")
  } else {
    expect message == "nothing was refused"
  }
}

test "each loss is about a listed file, or reaches another row's copy, or is named once, in order" (
  earlier: List<Drawn>,
  later: List<Drawn>,
) {
  first = earlier.filter(row => row.volume.is_listed)
  second = later.filter(row => row.volume.is_listed)
  all_rows = first + second
  var expected = List<Text>()
  for (name, rows) in [("z.csv", first), ("a.csv", second)] {
    for at, row in rows {
      below = all_rows.filter(other => other.volume == row.volume and row.spot.holds(other.spot))
      is_known = row.spot.is_known or below.any(other => other.spot == row.spot and other.is_clip)
      if not is_known and below.all(other => other.outcome.is_loss()) {
        place = "{row.volume.name}:{row.spot.path}"
        expected.push("  {place} ({row.outcome.name} at backups/{name}:{at + 2})")
      }
    }
  }

  expect named_in(as_manifests(first, second)) == expected
}

test "a hash list's failed row is refused too, if the device list lacks its volume" {
  rows = ["original", "failed"].map(
    action => "<hash><path size='5'>x</path><md5 action='{action}'/></hash>"
  )
  expect refusal(() => {
    _ = lines_for([hash_list("backups/Shutle/a.mhl", "2.0", rows)])
  }).starts_with("backups/Shutle/a.mhl:3: this row says failed, but its volume Shutle ")
}

fn manifest(rows: [Text]) -> List<Sheet> { [manifest_of(rows, more: "source,renamed_from")] }

test "a loss isn't named here if its source or an old name is a listed file's" {
  origin = each("A/a.mov,", "twin.mov,", ",A/a.mov", ",old/twin.mov")
  expect named_in(manifest(["Media,take 1,,,failed,{origin}"])).is_empty()
}

test "a path that a rename has left holds no copy, unless a row put one there" {
  rows: List<Text> = ["Media,new/x,5,,verified,,old/x", "Media,old,,,missing,,"]
  expect named_in(manifest(rows)) == ["  Media:old (missing at backups/b.csv:3)"]
  expect named_in(manifest(rows + ["Media,old/x,5,,,,"])).is_empty()
}

test "the rows of a hash list are named in order, even if they share a line" {
  rows = ["x", "y", "x"].map(path => "<hash><path>{path}</path><md5 action='failed'/></hash>")
  expect named_in([hash_list("backups/Media/a.mhl", "2.0", [rows.join("")])])
    == ["x", "y", "x"].map(path => "  Media:{path} (failed at backups/Media/a.mhl:2)")
}

test "the rows come after the strays, just before the total" {
  expect lines_for(manifest(["Media,x,,,failed,,", "Media,B/a.mov,,,missing,,"])).last_items(7) == [
    "These backups are named like files on these cards, but match none and don't count:",
    "  Media:B/a.mov (missing at backups/b.csv:3)",
    "",
    heading,
    "  Media:x (failed at backups/b.csv:2)",
    "",
    "0 of 1 card can be wiped.",
  ]
}
