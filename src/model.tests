// Acts out a day on set with pretend drives, writes the manifest that each step would leave, and
// compares the verdicts with what's really on the drives at the end.
import ./helpers { CopyCount, today, xxh }
import ./names { Name }
import ./output
import ./paperwork { devices_of, listing_of, manifest_of, report_of, shoot_from }
import ./shoot { Shoot }
import ./verdicts

// The clip "long" starts on card A and ends on card B.
table File | card: Str | path: Str   | digest: Int {
  short    | "A"       | "short.mov" | 1
  start    | "A"       | "long.mov"  | 2
  end      | "B"       | "long.mov"  | 3
}

// The volume named b is card B itself, and the device list leaves out `stray`.
table Volume | drive: Str? {
  media      | "RAID"
  mirror     | "RAID"
  shuttle    | "SSD"
  tape       | "LTO"
  stray      | none
  b          | none
}

// One folder's name begins with another's.
table Slot | path: Str {
  x        | "a/x"
  y        | "a/b/y"
  z        | "a0/z"
}

table Folder | path: Str {
  top        | ""
  outer      | "a"
  inner      | "a/b"
  neighbor   | "a0"
  elsewhere  | "b"
}

table holds(folder: Folder, slot: Slot) -> Bool {
  :top      | _        => true
  :outer    | :x or :y => true
  :inner    | :y       => true
  :neighbor | :z       => true
  _         | _        => false
}

data Place { volume: Volume, slot: Slot }
type Damage = intact | cut_short | scrambled
data Stored { file: File, damage: Damage, is_verified: Bool }

type Step =
  | write(Place, Stored)
  | verify(Place)
  | fail_check(Place)
  | lose(Place)
  | fail_folder(Volume, Folder)
  | lose_folder(Volume, Folder)
  | rename(Place, Slot)

// Where a tool starts its paths from. The day's tools take turns to write its rows.
type Root = volume | mac | windows

type Day {
  drives: Map<Place, Stored> = Map(),
  rows: List<Text> = [],
  has_times: Bool,
  roots: List<Root>,
}

// The top of a volume has no path from itself, so it's written as a Mac would.
fn Day.spelled(self, volume: Volume, path: Str) -> Text {
  root = if @roots.is_empty() { Root.volume } else { @roots[@rows.size % @roots.size] }
  match root {
    :volume if not path.is_empty() => "{path}"
    :volume | :mac => "/Volumes/{volume.name.upper_ascii()}/{path}"
    :windows => "{Char(u8('D' + @rows.size % 3))}:\\{path}"
  }
}

// Whether the step writes a failed or missing row for `stray`, which the program would refuse.
fn Step.is_refused(self) -> Bool {
  match self {
    :fail_check(place) | :lose(place) => place.volume is :stray
    :fail_folder(volume, _) | :lose_folder(volume, _) => volume is :stray
    :write(_, _) | :verify(_) | :rename(_, _) => false
  }
}

fn Day.act(edit self, step: Step) {
  match step {
    :write(place, stored) => @store(place, stored)
    :verify(place) => if @drives.get(place) is some(stored) {
      @store(place, Stored { ..stored, is_verified: true })
    }
    :fail_check(place) => if @drives.swap_remove(place) is not none { @log(place, ",,failed,,") }
    :lose(place) => if @drives.swap_remove(place) is not none { @log(place, ",,missing,,") }
    :fail_folder(volume, folder) => @drop_folder(volume, folder, "4096,,failed,,")
    :lose_folder(volume, folder) => @drop_folder(volume, folder, ",,missing,,")
    :rename(from, slot) => if @drives.swap_remove(from) is some(stored) {
      @store(Place { ..from, slot }, stored, renamed_from: @spelled(from.volume, from.slot.path))
    }
  }
}

fn Day.store(edit self, place: Place, stored: Stored, renamed_from: Str = "") {
  @drives[place] = stored
  size = if stored.damage is :cut_short { 4 } else { 5 }
  checksum = xxh(if stored.damage is :scrambled { 9 } else { stored.file.digest })
  status = if stored.is_verified { "verified" } else { "unverified" }
  @log(place, "{size},{checksum},{status},{stored.file.card}/{stored.file.path},{renamed_from}")
}

fn Day.drop_folder(edit self, volume: Volume, folder: Folder, cells: Str) {
  @drives.retain((place, _) => place.volume != volume or not holds(folder, place.slot))
  @log_path(volume, folder.path, cells)
}

fn Day.log(edit self, place: Place, cells: Str) { @log_path(place.volume, place.slot.path, cells) }

fn Day.log_path(edit self, volume: Volume, path: Str, cells: Str) {
  time = if @has_times { "{today() - 12h + 1s * @rows.size}" } else { "" }
  @rows.push("{volume.name},{@spelled(volume, path)},{cells},{time}")
}

// The day begins with each file on two drives, so that a few steps can tip a verdict either way.
fn day_of(steps: [Step], has_times: Bool, roots: [Root] = []) -> Day {
  var day = Day { has_times, roots }
  for volume in [Volume.media, :shuttle] {
    for index, file in File.all {
      day.store(
        Place { volume, slot: Slot.all[index] },
        Stored { file, damage: :intact, is_verified: true },
      )
    }
  }

  for step in steps {
    if not step.is_refused() { day.act(step) }
  }

  day
}

fn Day.as_shoot(self, is_reversed: Bool) -> Shoot {
  shoot_from([
    listing_of(File.all.map(file => "{file.card},{file.path},5,{xxh(file.digest)}")),
    report_of(["short,A", "long,A+B"]),
    manifest_of(
      if is_reversed { @rows.reversed() } else { @rows },
      more: "source,renamed_from,time",
    ),
    devices_of(["media,RAID", "mirror,RAID", "shuttle,SSD", "tape,LTO", "b,CFast"]),
  ])
}

// Whether all the footage that depends on the card is on enough drives.
fn Day.is_covered(self, card: Str, needed: Int, must_be_verified: Bool) -> Bool {
  File.all.all(file => {
    drives = ["RAID", "SSD", "LTO"].count(drive => @drives.any((place, stored) => {
      place.volume.drive == drive
        and stored.file == file
        and stored.damage is :intact
        and (stored.is_verified or not must_be_verified)
    }))

    drives >= needed or (card == "B" and file is :short)
  })
}

test "with times, a card passes just when its footage is verified on enough drives" (
  steps: List<Step>,
  needed: CopyCount,
  is_reversed: Bool,
  roots: List<Root>,
) {
  day = day_of(steps, has_times: true, roots: roots)
  known = day.as_shoot(is_reversed)
  for card in ["A", "B"] {
    expect verdicts.judge(known, Name(card), needed).is_safe()
      == day.is_covered(card, needed, must_be_verified: true)
  }
}

// Without times, nothing shows whether a good copy was written again after it was verified.
test "without times, a card still never passes unless its footage is on enough drives" (
  steps: List<Step>,
  needed: CopyCount,
  is_reversed: Bool,
  roots: List<Root>,
) {
  day = day_of(steps, has_times: false, roots: roots)
  known = day.as_shoot(is_reversed)
  for card in ["A", "B"] {
    if verdicts.judge(known, Name(card), needed).is_safe() {
      expect day.is_covered(card, needed, must_be_verified: false)
    }
  }
}

test "every damaged or unverified copy is named under its card" (
  steps: List<Step>,
  needed: CopyCount,
) {
  day = day_of(steps, has_times: true)
  known = day.as_shoot(is_reversed: false)
  for place, stored in day.drives {
    printed =
      output.describe(known, [verdicts.judge(known, Name(stored.file.card), needed)]).join("\n")
    name = "{place.volume.name}:{place.slot.path}"
    if stored.damage is not :intact {
      expect printed.contains("{name} disagrees")
    } else if not stored.is_verified {
      expect printed.contains("{name} was never verified")
    }
  }
}
