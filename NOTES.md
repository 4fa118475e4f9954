# Notes

## Rules that must always hold

1. A card never passes if nothing lists its files, or while any of them falls short. Nor does it pass while
   a piece of one of its clips is missing or falls short, even if that piece is on another card.
2. A copy counts only if it matches the card's original, however many other copies agree with it: their
   sizes agree, they share an algorithm, and every shared one agrees. A checksum that matches never
   outweighs one that differs.
3. A copy that was never verified doesn't count. One that was overwritten, renamed away, or found missing
   or failed, alone or with its folder, doesn't count until a later row verifies it. Two
   [known limits](README.md#known-limits) fall short of this: a space at the start of a name matters in the
   middle of a path, and renaming a folder doesn't take away the copies below it.
4. Two copies on one physical device count as one, and a copy on a camera card doesn't count. So
   with two copies, losing any one drive after a wipe loses no footage.
5. I'm told of every missing piece, disagreeing copy and backup that was never verified.
6. Checking changes none of my files, and input that can't be understood passes no card.
7. A passing card names exactly the devices on which its files' copies count.
8. A hash list that's in two places among my backups verifies no copy. Any other gets the verdicts that its
   rows would get in CSV. The [known limit](README.md#known-limits) about a space at the start of a name falls
   short of this too.
9. A clip's short name never finds a name that goes on with anything but an underscore or its extension.
10. A file's `clip`, from any of its rows, outranks its name.

## Other rules

### Reading the input

- `cards/`, `reports/` and `backups/` all have to exist. Every file below them is read, whatever its
  extension, unless it's hidden or is `ascmhl_chain.xml`. A link that leads out of one of them is refused.
- Cells may be separated by commas, semicolons, tabs or bars. A cell that looks blank is blank.
- A checksum of all zeros, a time in the future and a shoot with no cards are refused.
- Names, paths and headings are compared without regard to case, how accents are encoded, invisible
  characters or spaces at either end. Any run of spaces, of any kind, is one space. In the middle of a path,
  spaces around a name do matter, unless it's the NAME of /Volumes/NAME, a source's CARD or a proxy folder.
- A path may use either slash, and can't contain `..`.

### Cards and clips

- Cards are judged in order of name.
- A card needs no camera report. It can pass on its listing alone, with a warning.
- A file whose listing has no checksum holds its card.
- A file that's listed differently is refused with the first earlier row that differs. A third row with both
  md5 and xxh64 doesn't join a row with only one to a row with only the other.
- Each row of a report is a clip of its own. One file does for two rows with the same name and card.
- A name's extension starts at its last dot, so C1 doesn't find C1.old.mov.
- A file with no `clip` is part of every clip that finds it, unless it belongs to a longer one. So
  SC12/SC12_PU.mov is only SC12_PU's, but SC12/SC14.mov is part of both.
- The pieces of a clip that spans cards needn't be on the same devices.
- A `source` under `/mnt` or a drive letter holds no card, and matching an empty file doesn't show that a
  source is listed. Under a clip's other cards, an unlisted file comes after the listed ones, spelled as its
  `source` has it.

### Devices

- A volume is a camera card if it or its device has a card's name, or it shares a device with a card.
- Of the `failed` or `missing` rows on volumes that the device list lacks, the first is the one that's refused,
  even in a hash list, or if the volume has a card's or a device's name.
- In a device's name, ASCII signs such as `+` and `~` are punctuation, but an emoji isn't.
- A volume with `yes` under `read_back` in one row and a blank in another has both answers.
- The devices under a passing card are in order of name, and spelled as the `device` column first
  spells them. A held card has no such line.

### Which file a backup is taken for

- A backup whose `source`, or else path, ends in a listed CARD/PATH is taken for that file alone. A `source`
  that leads to no listed file gives way to the backup's own path.
- Any other is taken for the file that it matches. If it matches several, the path chooses among them, and
  where it can't, the one backup counts for each. Further good ones on its volume are shown under only one.
- A backup that matches no file, or only an empty one, is blamed on the file with its name, or a name that it
  had, and the closest path. If there's no one such file, it's named once after the verdicts.
- Any other backup with neither the name nor the content of a listed file, such as an editor's project, is
  ignored. So is a renamed one with no `source` that agrees with a file in one algorithm and differs in another.

### What's said of a copy

- A row with no checksum, or none in an algorithm of the card's, spoils a verified copy as any row that doesn't
  match does. If the row or the card has none at all, the copy "has no checksum to compare". Otherwise its line
  names the algorithms of both.
- A copy that disagrees in several algorithms is shown with the alphabetically first.
- A copy's own rows are cited before its folders'. Of a folder's rows with one status, only the latest,
  and the first with no time, are cited. Verifying a folder brings no copy back.
- A copy that's stopped only by an overwrite or a rename that no later row verifies "was never verified".
  That cites its latest row, or the first of several with that time.
- A renamed copy is verified only if a row for its new path says so. Without times, its old path doesn't count,
  and an unverified row there is taken for the file that was renamed, unless a checksum of the rename differs.
  So a second unverified copy of the same file at the old path isn't named.
- A row that reaches no copy is named even if a later one replaced it, and with its path as the first row
  about that path spells it. A `renamed_from` isn't a status at that path, so it doesn't keep a row unnamed.
  It's named like a listed file if its path, its `source` or a name that it had is, on any card.

### Hash lists

- A `hash` is a row at any depth, and its cells are its own children. Outside a `hash`, an `action` or a
  `hashdate` is ignored. So are namespaces, and times and previous paths in a list below `cards/`.
- A list is malformed if a `hash` is inside another, or has two elements for one cell. An `action` has to
  be in lower case. A path is absolute if it begins with either slash or a drive letter.
- A list is read as UTF-8, whatever it declares. It's refused if it has a DOCTYPE with declarations.
- `ascmhl` and `ascmhl_chain.xml` may be in any case. `cards/ascmhl/` and `backups/ascmhl/` are not a CARD
  or VOLUME folder for the lists in them. A `.mhl` file below `reports/` is read as CSV.
- Lists with the same text verify nothing even if they're on one volume, and their failed rows still
  fail. The other list that's named is the first by path, without regard to case.
