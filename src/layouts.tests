// Copies a shoot's files in each of the ways that people lay out a backup, and compares the answer
// with what each copy really is. model.tests is about what later happens at one path, and this is
// about knowing a copy for what it is, with or without a source.
import ./answers { Answer }
import ./helpers { CopyCount, md5, today, xxh }
import ./names { Name }
import ./paperwork { devices_of, listing_of, manifest_of, report_of, shoot_from }

// The clip "long" spans both cards, where its pieces have one name and its sidecars are identical.
// Each card also has an empty file.
table File  | card: Str | file_name: Str | size: Int | digest: Int {
  short     | "A"       | "short.mov"    | 5         | 1
  short_xml | "A"       | "short.xml"    | 5         | 2
  start     | "A"       | "long.mov"     | 5         | 3
  start_xml | "A"       | "long.xml"     | 5         | 4
  lock      | "A"       | "lock"         | 0         | 5
  end       | "B"       | "long.mov"     | 5         | 6
  end_xml   | "B"       | "long.xml"     | 5         | 4
  marker    | "B"       | "marker"       | 0         | 5
}

fn File.is_twin_of(self, other: File) -> Bool { @digest == other.digest }

// Whether the card can't be wiped without this file.
fn File.holds(self, card: Str) -> Bool { @card == card or @file_name.starts_with("long.") }

table Volume | drive: Str {
  media      | "RAID"
  mirror     | "RAID"
  shuttle    | "SSD"
  tape       | "LTO"
}

// What a copy's row has to say where it came from, besides its content.
type Layout = source | whole_path | copied_again | card_folder | name_alone | nothing

// A copy that's `failed` or `missing` was verified first. One that's `half_right` agrees with the
// card in one algorithm, and differs in the other.
table State  | words: Str {
  good       | ""
  unverified | "was never verified"
  wrong_size | "disagrees"
  scrambled  | "disagrees"
  half_right | "disagrees"
  emptied    | "disagrees"
  failed     | "failed its verification"
  missing    | "was found to be missing"
}

// Which checksums a copy's rows have. The listing has both.
type Hashed = xxh64 | md5 | both

data Copied {
  file: File,
  volume: Volume,
  layout: Layout,
  state: State,
  hashed: Hashed,
  is_renamed_later: Bool,
}

fn Copied.checksums(self, digest: Int) -> Text {
  match (@state, @hashed) {
    (:half_right, :md5) => "{md5(9)} {xxh(digest)}"
    (:half_right, _) => "{md5(digest)} {xxh(9)}"
    (_, :xxh64) => xxh(digest)
    (_, :md5) => md5(digest)
    (_, :both) => "{md5(digest)} {xxh(digest)}"
  }
}

// Each copy has its own folder, so none overwrites another.
fn Copied.first_path(self, folder: Int) -> Text {
  match @layout {
    :whole_path | :copied_again => "{folder}/{@file.card}/clip/{@file.file_name}"
    :card_folder => "{folder}/{@file.card}/{@file.file_name}"
    :name_alone => "{folder}/{@file.file_name}"
    :source | :nothing => "{folder}/take"
  }
}

fn Copied.path(self, folder: Int) -> Text {
  if @is_renamed_later { "{folder}/synced" } else { @first_path(folder) }
}

fn Copied.rows(self, folder: Int) -> List<Text> {
  source = match @layout {
    :source => "/Volumes/{@file.card}/clip/{@file.file_name}"
    :copied_again => "/Volumes/Media/incoming"
    else => ""
  }

  (size, digest) = match @state {
    :wrong_size => (4, @file.digest)
    :scrambled => (@file.size, 9)
    :emptied => (0, File.lock.digest)
    else => (@file.size, @file.digest)
  }

  content =
    "{size},{@checksums(digest)},{if @state is :unverified { "unverified" } else { "verified" }}"
  (first, last) = (@first_path(folder), @path(folder))
  var rows: List<Text> = ["{first},{content},{source},,{today() - 3h}"]
  if @is_renamed_later { rows.push("{last},{content},,{first},{today() - 2h}") }
  if @state is :failed | :missing { rows.push("{last},,,{@state.name},,,{today() - 1h}") }

  rows.map(row => "{@volume.name},{row}")
}

fn Copied.is_damaged(self) -> Bool { @state is :wrong_size | :scrambled | :half_right | :emptied }

// An emptied copy is a good copy of an empty file, so it's kept on a drive that has those already.
fn Copied.settled(self) -> Copied {
  if @state is not :emptied { return self }
  if @file.size == 0 { Copied { ..self, state: :good } } else { Copied { ..self, volume: :mirror } }
}

// Whether the rows leave it open that this is a copy of the file. A damaged copy has only its
// names to go by, and a whole one that was renamed has only its content.
fn Copied.could_be(self, file: File) -> Bool {
  if not @is_damaged() and not @file.is_twin_of(file) { return false }
  if not @is_damaged() and @is_renamed_later { return true }

  match @layout {
    :source | :whole_path | :copied_again | :card_folder => file == @file
    :name_alone => file.file_name == @file.file_name
    :nothing => not @is_damaged()
  }
}

// Every file but one begins with good copies on two drives, so that a few more can tip a verdict.
data Day {
  first: [Layout; 8],
  second: [Layout; 8],
  hashed: [Hashed; 2],
  left_out: File?,
  more: List<Copied>,
}

fn Day.copies(self) -> List<Copied> {
  var copies = List<Copied>()
  for index, file in File.all {
    first = Copied {
      file,
      volume: :media,
      layout: @first[index],
      state: :good,
      hashed: @hashed[0],
      is_renamed_later: false,
    }

    copies.push(first)
    if file != @left_out {
      copies.push(Copied { ..first, volume: :shuttle, layout: @second[index], hashed: @hashed[1] })
    }
  }

  copies + @more.map(copied => copied.settled())
}

fn Day.answer(self, card: Str, needed: CopyCount, unlisted: [File] = []) -> Answer {
  listed = File.all.filter(file => not unlisted.has(file))
  files = listed.map(
    file => "{file.card},clip/{file.file_name},{file.size},{md5(file.digest)} {xxh(file.digest)}"
  )
  var rows = List<Text>()
  for folder, copied in @copies() { rows.append(copied.rows(folder)) }

  known = shoot_from([
    listing_of(files),
    report_of(["short,A", "long,A+B"]),
    manifest_of(rows, more: "source,renamed_from,time"),
    devices_of(["media,RAID", "mirror,RAID", "shuttle,SSD", "tape,LTO"]),
  ])

  answers.answer(known, [Name(card)], needed)
}

test "however its copies are laid out, a card passes just when they're on enough drives" (
  day: Day,
  needed: CopyCount,
) {
  good = day.copies().filter(copied => copied.state is :good)
  for card in ["A", "B"] {
    is_covered = File.all.filter(file => file.holds(card)).all(file => {
      Set.of(good.filter(copied => copied.could_be(file)).map(copied => copied.volume.drive)).size
        >= needed
    })

    expect day.answer(card, needed).is_safe == is_covered
  }
}

test "a card that passes names just the drives that have its own files, and a held one names none" (
  day: Day,
  needed: CopyCount,
) {
  good = day.copies().filter(copied => copied.state is :good)
  for card in ["A", "B"] {
    counts = ["LTO", "RAID", "SSD"].filter_map(drive => {
      kept = good.filter(copied => copied.volume.drive == drive)
      count =
        File.all.count(file => file.card == card and kept.any(copied => copied.could_be(file)))
      if count == 0 { none } else { some("{drive} ({count.with_noun("file")})") }
    })

    answer = day.answer(card, needed)
    expect answer.lines.count(line => line.contains("counted on"))
      == if answer.is_safe { 1 } else { 0 }
    if answer.is_safe { expect answer.lines[1] == "  counted on {counts.join(", ")}" }
  }
}

// What's said of the copy under a file of this card, or after the verdicts.
fn Copied.expected_words(self, card: Str) -> Str? {
  originals = File.all.filter(file => @could_be(file))
  if @state is :good or not originals.any(file => file.card == card) { return none }
  if @is_damaged() and originals.size > 1 { "(verified at" } else { @state.words }
}

test "however they're laid out, just the bad copies of a card's files are named as bad" (
  day: Day,
  needed: CopyCount,
) {
  for card in ["A", "B"] {
    lines = day.answer(card, needed).lines
    for folder, copied in day.copies() {
      place = "{copied.volume.name}:{copied.path(folder)} "
      said = lines.filter_map(line => line.trim().strip_prefix(place))
      faults = said.filter(
        text => not text.starts_with("counts, on") and not text.ends_with("adds nothing")
      )
      if copied.expected_words(card) is some(words) {
        expect not faults.is_empty() and faults.all(text => text.starts_with(words))
        expect faults == said or copied.state is :emptied
      } else {
        expect faults.is_empty()
      }
    }
  }
}

test "neither a sidecar nor a backup stands in for footage that a listing lacks" (
  day: Day,
  unlisted: List<File>,
) {
  for card in ["A", "B"] {
    answer = day.answer(card, 1, unlisted)
    for file in unlisted.filter(file => file.file_name.ends_with(".mov") and file.holds(card)) {
      gap = "  clip {file.file_name.trim_suffix(".mov")} is missing its piece on {file.card}: "
      expect not answer.is_safe and answer.lines.any(line => line.starts_with(gap))
    }
  }
}

test "a listing that lacks any file holds its card, if a copy has that file as its source" (
  day: Day,
  unlisted: File,
) {
  is_known = day.copies().any(copied => copied.file == unlisted and copied.layout is :source)
  words = "  Volumes/{unlisted.card}/clip/{unlisted.file_name} isn't in the listing"
  for card in ["A", "B"] {
    answer = day.answer(card, 1, [unlisted])
    if is_known and card == unlisted.card {
      expect not answer.is_safe and answer.lines.count(line => line.starts_with(words)) == 1
    } else {
      expect not answer.lines.any(line => line.contains("isn't in the listing"))
    }
  }
}
