# Safe to Wipe the Card

This command tells a media wrangler whether a camera card can be erased. A card is safe to wipe when
everything on it has enough complete, verified copies on different physical devices. The program works from
card listings, camera reports, backup manifests and a list of devices. It never reads the footage and writes
no files, so it knows only what those say. Read its [known limits](#known-limits) before you rely on it.

## Check a first card

Build the program, and ask it about card A001 of the small shoot in [example/](example):

    stet build -o tmp/safe-to-wipe
    tmp/safe-to-wipe example A001

It prints:

    SAFE TO WIPE  A001: 2 files with at least 2 copies
      counted on RAID (2 files), SSD 1 (2 files)

    1 of 1 card can be wiped.

The second line names each device on which copies of the card's own files count, and how many of those files
count there. Check that they really are different devices.

To check a card of your own, make a folder like that one. Each file in it is a CSV file in UTF-8, with a
header row, or a [hash list](#hash-lists) from your offload tool. Each of the three folders may hold any
number of files, and other columns are ignored.

| Where | One row for each | Columns | Optional columns |
|-|-|-|-|
| `cards/` | file on a card | `card`, `path`, `size`, `checksum` | `clip` |
| `reports/` | clip that was shot | `clip`, `card` | |
| `backups/` | copy that was made or checked | `volume`, `path`, `size`, `checksum`, `status` | `source`, `renamed_from`, `time` |
| `devices.csv` | backup volume | `volume`, `device` | `read_back` |

- **A status** is `verified` if the copy was read back from its volume. Otherwise it's `unverified` (or
  blank), `failed` or `missing`. Only a verified copy counts.
- **A size** is in bytes. **A checksum** is `ALGORITHM:HEX`, with md5, sha1, sha256, sha512, xxh64,
  xxh3 or xxh128. A row may have one in each algorithm, with spaces between them.
- **A copy has to match the card's file.** It does if their sizes agree, they share an algorithm, and every
  shared one agrees.
- **A path** starts at the top of its card or its volume, as `CLIPS/A001C001.mov` and
  `A001/CLIPS/A001C001.mov` do.
- **Every backup volume** has to be in `devices.csv`, even one that has a device to itself, or its copies
  don't count. Copies on one device count as one.
- **A card's name** stands for one load, as a roll number does, so a reused card needs a new one.

## Read the answer

Name as many cards as you like, or none to judge all that a listing or a report names. Each file needs two
copies, unless you ask for another number, as in `--copies 3`. So `tmp/safe-to-wipe example` prints:

    SAFE TO WIPE  A001: 2 files with at least 2 copies
      counted on RAID (2 files), SSD 1 (2 files)

    DO NOT WIPE   A002: 1 gap in its clips; 1 file with at least 2 copies
      clip A002C001 has a piece on A003 that's short of 2 copies (reports/day1.csv:4)
        A003/CLIPS/A002C001.mov

    DO NOT WIPE   A003: 1 of 1 file short of 2 copies
      CLIPS/A002C001.mov has 1 copy, and needs 2
        Media:A003/CLIPS/A002C001.mov counts, on RAID
        Mirror:A003/CLIPS/A002C001.mov is on RAID too, so it adds nothing
        Shuttle:A003/CLIPS/A002C001.mov was never verified (backups/shuttle.csv:5)

    DO NOT WIPE   B001: 1 gap in its clips; 1 of 2 files short of 2 copies
      CLIP/C0002.MP4 has 1 copy, and needs 2
        Media:B001/CLIP/C0002.MP4 counts, on RAID
        Shuttle:B001/CLIP/C0002.MP4 disagrees: it has xxh64:bae60998ffe4923b, and the card has xxh64:1dd57c1909bec71e (backups/shuttle.csv:7)
      clip C0003 is missing its piece on B001: that card's listing has no footage for it (reports/day1.csv:7)

    1 of 4 cards can be wiped.

A bad copy is named, with the file and line of its row, but it doesn't hold a card that has enough good ones.
One mistake in any input file stops the run with its file and line, and no card gets a verdict.

The program exits with 0 if every card that it judged is safe, 1 if one isn't, 2 if the input can't be used,
and 3 if the verdicts couldn't be printed.

## The rules for the input

These are grouped by subject, and [NOTES.md](NOTES.md) has the finer ones.

### Card listings

- **A listing has to be whole.** If a backup's `source` is a file that its card's listing lacks, the card is
  held. So are the other cards of a clip that the file is part of, for which it's like a listed file with
  no `clip` and no copies. It never shows that a clip is on a card.
- **A file that's listed several times** has all of those rows' checksums. Every two of the rows have to
  match or be identical, or else the card may have been reused, and it's refused. If only some of them
  give a `clip`, as when a CSV listing sits beside a hash list, the file takes that clip, whichever row
  comes first. Two different clips are refused.
- **A card's name** is refused if it has a slash, a plus, a comma, a semicolon or an ampersand.

### Clips

- **A clip's files** are those named after it, or in a folder that is, with or without an extension. A clip is
  looked for only on the cards that its report gives.
- **A clip that spans cards** has them all in its report's `card` cell, as in `A002+A003`. It holds all of them
  until each piece has enough copies.
- **A clip's short name will do.** It also finds a file or a folder whose name goes on with an
  underscore. So A001C001 finds A001C001_260504_R1AB.mxf, or the frames in A001C001_260504_R1AB, but not
  A001C0010_260504.mxf, A001C001-2.mov or XA001C001_260504.mxf.
- **A pickup doesn't stand in for its scene.** Where two clips are reported on a card, and one's name begins
  with the other's and an underscore, a file there that both find belongs only to the longer. So with SC12
  and SC12_PU reported, SC12_PU.mov doesn't show that SC12 is there, or hold SC12's other cards.
- **A file that has a `clip`** belongs to that clip alone, whatever its name. Fill in that column of the
  listing if your camera names its files in some other way.
- **Only footage shows that a clip is on a card.** An empty or hidden file, a sidecar or a proxy doesn't, even
  with a `clip`, but it still needs its copies. A sidecar has one of the extensions in src/clips.stet, such as
  .xml. A proxy is any file below a folder named Proxy, Proxies, Sub, Thumbnails or THMBNL, in any case.

### Copies that are checked again or renamed

- **Several rows about one copy** all have to agree with the original, and one has to be verified. To
  let a later row replace an earlier one, as when a failed copy is made again, give both a `time`,
  such as `2026-05-04T18:30:00+02:00`. Each row that failed, is missing, doesn't match the original or
  renames the copy away needs a `verified` row with a later time.
- **A renamed copy** is known by the file that it matches. To have a damaged one named too, give its
  `source` as `CARD/PATH`. If it's renamed later on its volume, add a row with the new `path`, and the
  old one in `renamed_from`.

### Copies that failed or are missing

- **A `failed` or `missing` row** needs no size or checksum. It's refused if its volume isn't in `devices.csv`.
- **Such a row for a folder** is also a row about each copy below it on that volume, with just its status,
  line and time. For a whole volume, write `/Volumes/VOLUME` or a drive letter.
- **Such a row that reaches no copy is named, but changes no ruling or exit code.** That's one that's taken
  for no listed file and isn't named like one, if its volume has only such statuses at or below its path.
  Whichever cards are judged, these come just before the total:

      These rows say that something failed or is missing, but reach no copy:
        Shuttle:mnt/shuttle/A001 (missing at backups/b.csv:4)

### Volumes and devices

- **A backup's path** may also start with `/Volumes/VOLUME/` or a drive letter. Rows that start anywhere else
  aren't known to be about the same copy.
- **A row is refused if its `path` or `renamed_from` begins with `/Volumes/NAME`,** with either slash, and
  NAME isn't its volume. That doesn't apply to a `source`. A tape that keeps another drive's paths can leave
  off the first slash, as in `Volumes/Media/A001/C1.mov`.
- **A device's name** can't be only punctuation and spaces, as `?` is.

### Hash lists

A file that ends in `.mhl` is a Media Hash List, of version 1.x or 2.x. It's a listing below
`cards/CARD/`, and a manifest below `backups/VOLUME/`. Any further folders say where it sat on that card
or volume. Its paths start from its own folder, or from the one above if that's named `ascmhl`. Lists
and CSV files mix freely. [example-lists/](example-lists) has these:

    cards/A001/card.mhl                       the card, with md5 and xxh64
    reports/day1.csv
    backups/Media/day1/A001/ascmhl/0001.mhl   xxh64, with action="verified"
    backups/Tape/A001/tape.mhl                md5, with no action
    backups/Shuttle/A001/a.mhl                xxh64, with action="verified"
    backups/Spare/A001/a.mhl                  the same text as Shuttle's
    devices.csv                               Tape has yes under read_back

`tmp/safe-to-wipe example-lists` prints:

    SAFE TO WIPE  A001: 1 file with at least 2 copies
      counted on LTO (1 file), RAID (1 file)
      CLIPS/A001C001.mov has 2 copies, which is enough
        Shuttle:A001/CLIPS/A001C001.mov was never verified: its list is also at backups/Spare/A001/a.mhl (backups/Shuttle/A001/a.mhl:4)
        Spare:A001/CLIPS/A001C001.mov was never verified: its list is also at backups/Shuttle/A001/a.mhl (backups/Spare/A001/a.mhl:4)

    1 of 1 card can be wiped.

**Keep each list only under the volume that it was made on.** Lists get dragged along with footage, and
then say nothing of the new drive. If several below `backups/` have exactly the same text, none of them
verifies a copy.

Each `hash` element is a row, cited by the line where it starts. Other elements, such as folders' hashes,
are ignored, and so is `ascmhl_chain.xml`.

| Cell | Version 1.x | Version 2.x |
|-|-|-|
| path | `file` | `path` |
| size | `size` | the `size` attribute of `path` |
| checksums | `md5`, `sha1`, `xxhash64be` (xxh64) | `md5`, `sha1`, `xxh64`, `xxh3`, `xxh128` |
| time | `hashdate` | its latest `hashdate` attribute |
| renamed_from | | `previousPath` |

- **A row's status** is `failed` if any `action` in it is, and else `verified` if one is. With only
  `original`, or none, it's unverified, unless its volume has `yes` under `read_back`.
- **`read_back`** is your word that the volume's tool reads every copy back. It's yes, no or blank (no),
  and changes no CSV row.
- **A list is refused** if it's malformed or cut short, has no CARD or VOLUME folder, or has another
  version, another `action` or an absolute path. Below `cards/`, so is one with a failed row or a
  `hashlistreference`, since that listing may be wrong or partial.

## Known limits

### A card can pass when it shouldn't

Read all that's printed, even when a card passes. Some of these leave a line, and others leave no sign.

| How | What to do |
|-|-|
| A misspelled device counts as a second one, so RAID and RIAD are two. `unknown` and `#N/A` count too. | Read the card's `counted on` line. |
| A card that's reused under its old name passes on its old listing, if its clips' names repeat. | Give each load its own name. |
| A `failed` or `missing` row misses the copies that it meant if its path starts elsewhere, as `/mnt/shuttle/A001` does, has a wildcard, or is in a hash list that's filed in the wrong folder. It's named, but they still count. | Correct each such row, and run again. |
| A space at the start of a name matters in the middle of a path, but a hash list's path loses it. If a list in `A001` verifies " C1.mov", a `missing` row for `A001/ C1.mov` is named as reaching no copy, and the copy still counts. | Write that row without the space, or for the folder. |
| Renaming a folder doesn't take away the copies below it. They count under their old paths, even if the new folder is then found missing. | Give each file a row with `renamed_from`. |
| A row from a clock that's behind looks older than it is, so its failure seems to have been mended. | Set the clocks, or leave that row's `time` blank. |
| A hash list that was carried from a card or from outside the shoot, or whose twin differs even in line endings, is taken at its word. | Keep each list only under the volume that it was made on. |
| Any `action` or `hashdate` in a `hash` counts, even on an ignored checksum or in a tool's own metadata. So an old check can seem to mend a newer failure. | If your tool writes those, add the failure as a CSV row with no `time`, which outranks them. |
| A listing that lacks a file is taken as whole, unless a report or a `source` shows the gap. A hash list has no `source`, and its `ignore` patterns aren't read. A source such as `A001/101/C1.mov` is taken for a listed `C1.mov`. | List the whole card with nothing ignored, and compare the number of files with the card's. |
| Other files can stand in for a clip's footage: a proxy or a sound file outside the proxy folders, `C1_thumb.jpg`, or a file in a hidden folder such as `.Trashes`. | Give those files a `clip` that's in no report. |
| A span that's written as `A002 A003`, or as two rows, doesn't tie its cards together. | Write `A002+A003` in one row. |
| A CSV file that's cut short, even within a row, or padded with zero bytes, can be taken as whole. Two lone `"` marks, such as ditto marks, hide the rows after the first up to the second. | Check each file's last row, and use no ditto marks. |
| A hidden file, a misspelled optional heading such as `renamed-from`, and a folder's hash that failed are passed over. | Check the names, and give a failed folder a CSV row. |
| A card whose hash list has no rows isn't judged unless it's reported or asked for, so the run can exit with 0. | Name the card on the command line. |

### Limits that pass no card wrongly

- **These hold a card.** A folder's `source`, such as `A001/CLIPS`, is taken for a file that the listing
  lacks, so leave it blank. If the folder is named after a clip, that clip's other cards are held too. A clip
  that's reported under both its short and its full name leaves the short one with no footage, so use one.
- **These refuse input.** Two columns can't have the same name, even if both would be ignored. A header with
  semicolons can be misread if a heading has several commas.
- **These blame the wrong file.** A wiped card's backups may be named as bad copies of newer files with the
  same names, so keep its listing. A good, unrelated file is named as a bad copy of each file that went through
  the same temporary name.
- **These are slow.** Renumbering 32,000 frames by one, so that each takes the next one's name, takes about
  three minutes. So do 100,000 files that went through one temporary name. A bad copy is named under each
  identical file that it could be, so 2,500 identical sidecars that are renamed, unverified and have no `source`
  print 400 MB.

## What's proved, and what's tested

### Proved

The proofs are about the rows as they were read. Reading cells, telling when two names or paths are the
same, and what a line says beyond its ruling and card are [only tested](#only-tested). A *backup* is one path
on one volume, with all of its rows. *Tracing* works out which listed file it's a copy of.

**When a card passes**

- **A card passes only if** all of these hold:
  - It has a listing, which wasn't found to lack a file.
  - Each listed file has a copy that counts on as many different devices as were asked for. So if fewer
    devices than that are lost, such a copy is left.
  - Each clip that a report puts on it has footage on every one of the clip's cards, and all of the clip's
    listed files have enough copies. None of those cards' listings was found to lack a file that's
    part of the clip.
- **A card does pass** if those hold with the backups that were traced to the files.
- **A listing is found to lack a file** whenever a row's `source` is CARD/PATH or /Volumes/CARD/PATH, and
  nothing in that card's listing could be that file. A listed file could be if the row matches it, if
  its path ends in PATH, or if PATH ends in its path.

**When a copy counts**

- **A backup that's traced to a file counts exactly when** all of these hold. A row *stands* unless another
  about that backup has a later time, so one with no time always stands.
  - Its volume is in the device list, and isn't a camera card or on a device with one.
  - A standing row says that it was verified.
  - Every standing row matches the original, and none says that it failed, is missing or was renamed away.
    So in those rows, a checksum that matches never outweighs one that differs.
  - Each row, standing or not, that failed, is missing, doesn't match the original or renames the copy away
    has a `verified` one with a later time, which does match.
- **A volume's device is the one that the device list gives it.** A list that puts a volume on two
  devices, or a device on another, is refused. No copy counts on a card that a listing or a report
  names, or on a device that such a card is on.
- **A folder's loss reaches its copies.** A `failed` or `missing` row for a folder counts against each
  backup below it on that volume. Which folders a path is below, and that the row brings nothing else and
  reaches no other backup, are only tested.
- **A `failed` or `missing` row is refused** if the device list lacks its volume.
- **A hash list verifies no copy if another below `backups/` has exactly the same text.** Which files are
  lists is only tested.
- **Only a hash list is chosen for `read_back`,** and only if its volume has yes in the device list. A
  volume with both answers is refused. Telling a list's volume from its folder, and what `read_back` then
  does to its rows, are only tested.

**Files and clips**

- **Every row that's read is kept,** unless it's blank, and each input file that's found is read to its end.
  If a file or a row can't be read, no verdict is printed.
- **A listed file has just its rows' checksums.** Every two of those rows match, or have the same size and
  checksums.
- **A listed file has the `clip` that any of its rows gives,** and has none unless one does. So rows that
  give it two different clips are refused.
- **A file that has a `clip` is part of that clip and no other,** whatever its name.
- **Any other file is part of a clip exactly when** its name, or a folder's, is the clip's name and then
  nothing, an extension, or an underscore and anything, and no clip on that card whose name goes on from
  this one's with an underscore finds it too. So a short name never finds a name that goes on in another way.
- **Each backup is traced to a listed file, or else is kept as a *stray*.** One whose `source`, or with no
  source its path, is exactly a listed CARD/PATH is traced to that file.

**What you're told**

- **Each card that's judged gets a ruling.** Those are the cards that were asked for, or else all that a
  row of a listing or a report names. A line begins with SAFE TO WIPE only for a card that passes, and no
  name can add a line of its own.
- **The exit code is 0 exactly when** all of those cards pass and the answer was printed, apart from `--help`.
- **The devices that are counted for a card** are exactly those on which a backup that was traced to
  one of its own files counts, each with the number of those files. Their spelling and order, and the
  line that shows them, are only tested.
- **These faults each get a line,** even if the card passes:
  - Each card on which one of its clips has no footage listed.
  - Each backup traced to its files that disagrees, failed, is missing or was never verified. At a path that
    a rename has left, that's only if a standing row shows it bad, or it was never verified and a checksum
    of the rename differs.
  - Each stray with the name of one of its files.
- **Each `failed` or `missing` row that reaches no copy gets a line,** unless its backup was traced to a listed
  file, or is a stray with the name of one. The copies that it meant still count.
- **Other faults may get no line.** A row that a later one replaced may not.
- **The program changes no files.**

### Only tested

Tests check the following, and no proof does.

- The files in the folder are found and split into rows, each cell is read, names and paths are compared, and
  the shoot has nothing but its rows. Generated rows are saved as many kinds of CSV file and read back.
- A hash list that's in only one place gets the verdicts that its rows would get in CSV, and the right lists
  are refused. Generated rows are written both ways, and the answers are compared line by line. The
  XML is read by src/tags.stet, since this copy of Stet has no library for it.
- Rows that list one file are accepted whenever every two of them match and they give no more
  than one clip, and a refusal cites the right rows.
- A backup that gives no exact CARD/PATH is traced to the right file. A wrong guess can't make a bad copy
  count, but it could hold a card, or leave a bad copy unnamed. One test acts out generated days on set,
  in which copies are overwritten, renamed and lost, alone or with their folders. Another lays copies out
  by source, path, name or content alone, with identical files and sidecars. Both compare the answer with
  what's really on their pretend drives.
- A path below another volume's `/Volumes/NAME` is refused. Generated names are spelled in many ways.
- A loss isn't refused if its volume is listed, and that refusal cites the right row. Only the rows
  that reach no copy are said to, each of them once, in the order read.
- Footage is told from sidecars and proxies.
- A listing is found short only by the rule above, and each file that it lacks is named.
- Each line says the right thing beyond its ruling and card, such as which backup it names and why, and the
  lines are ordered and joined as shown.
- A feature film takes seconds. A script checks 400 cards with 600,000 copies, which takes about 4 seconds
  and 650 MB, and again with a whole volume lost. As many in hash lists take about 5 seconds and 800 MB. Other
  scripts have 160,000 files with one name and content, 100,000 clips with only their short names, and
  50,000 spans that each have a pickup and an unlisted piece.

Indexes and sums are checked as the program runs. The proofs are about runs that finish, and one that
fails such a check stops with the exit code 101.

### Running the checks

`stet prove --thorough` proves the claims, and `stet test --thorough --scripts` runs the tests. A module's
tests are beside it in src/. Those that run the whole command are in src/main.tests and, by subject, in
src/command/. src/paperwork.tests sets up a shoot for any test, and the scripts in test/ run the built program.
