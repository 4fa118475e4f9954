# Notes

## Open questions about the spec

- **Which formats?** The spec names none, so every input is a CSV file. MHL and ALE files have to be
  converted first.
- **How many copies are enough?** Two, unless the wrangler asks for another number.
- **Is a volume that's left off the device list independent?** It's taken as unknown, and its copies
  don't count. Otherwise one misspelled name would turn one drive into two.
- **Does a bad copy hold a card that has enough good ones?** No. It's named, and the card passes.
- **Does a clip that spans cards hold all of them?** Yes, until each piece has enough copies. The
  pieces needn't be on the same devices, since two cards often go to different drives.
- **Does a card need a camera report?** No. It can pass on its listing alone, with a warning.
- **Without times, is a row about a renamed file's old path from before the rename or after it?**
  Nothing says. That path doesn't count, and it's named if a row shows it bad. If it's only
  unverified, it's taken for the file that was renamed, which is judged under its new name, unless
  the rename has another checksum. Naming it always would be a false alarm after each "copy, rename,
  verify", but as it is, a second unverified copy of the same file at the old path isn't named.
- **Are two report rows with one clip name and one card two clips?** One file does for both, since
  reports overlap. So a card that's reused under its old name, with the same clip names and no new
  listing, passes on its old one. The alternative is to refuse such rows.
- **Should a row with no checksum, or another algorithm's, spoil a verified copy?** It does, unless
  times show that the verified row is later. It could be passed over instead, if its size agrees.
- **Should a `source` that a listing lacks hold the card, or only warn?** It holds it. That's only
  seen if the source starts at the card, so not under `/mnt` or a drive letter.
- **Should a bad copy that could be any of several identical files be named under each?** It is. So
  2,500 identical sidecars that are renamed, unverified and have no `source` print 400 MB. They could
  be named once after the verdicts, but then a card's own lines wouldn't have them.

## Rules that must always hold

1. A card never passes while any of its files falls short, or if nothing lists its files.
2. A copy counts only if its size and checksum match the card's original, however many other copies
   agree with it.
3. A copy that was never verified doesn't count, and nor does one that has since been overwritten.
   One that was found missing or failed, alone or with its folder, doesn't count unless a later row
   verifies it.
4. Two copies on one physical device count as one, and a copy on a camera card doesn't count. So
   with two copies, losing any one drive after a wipe loses no footage.
5. A card never passes while a piece of one of its clips is missing or falls short, even if that
   piece is on another card.
6. I'm told of every missing piece, disagreeing copy and backup that was never verified.
7. Checking changes none of my files, and input that can't be understood passes no card.
8. A passing card names exactly the devices on which its files' copies count.

## Other rules

- Names, paths and headings are compared without regard to case, how accents are encoded, invisible
  characters or spaces at either end. Any run of spaces, of any kind, is one space.
- A path may use either slash, and can't contain `..`. In a listing or a report, a card's name has no
  slash, plus, comma, semicolon or ampersand.
- Cells may be separated by commas, semicolons, tabs or bars. A cell that looks blank is blank.
- `cards/`, `reports/` and `backups/` all have to exist. Every file below them is read, whatever its
  extension, unless it's hidden. A link that leads out of one of them is refused.
- One mistake in any file stops the run, with its file and line. Besides a cell that can't be read,
  that's a file listed in two different ways, a volume on two devices, a device that's itself a volume
  on another, a checksum of all zeros, or a time in the future. A shoot with no cards is refused too.
- A file whose listing has no checksum holds its card. A `failed` or `missing` row needs no size.
- Without CARD, every card that a listing or a report names is judged, in order of name.
- The devices under a passing card are in order of name, and spelled as the `device` column first
  spells them. A held card has no such line.
- In a device's name, ASCII signs such as `+` and `~` are punctuation, but an emoji isn't.
- A volume is a camera card if it or its device has a card's name, or it shares a device with a card.
- Each row of a report is a clip of its own, so two rows with one name don't make a span.
- An empty or hidden file, or a sidecar such as an .xml, doesn't show that a clip is on a card. It
  still needs its copies. The extensions are listed in src/clips.stet.
- A copy's own rows are cited before its folders'. Of a folder's rows with one status, only the latest,
  and the first with no time, are cited.
- Only a `failed` or `missing` row reaches below a folder. Verifying the folder brings no copy back.
- A renamed copy is verified only if a row for its new path says so.
- A backup whose `source`, or else path, ends in a listed CARD/PATH is taken for that file alone.
  Any other is taken for the file with its size and checksum. If several files have those, the path
  chooses among them, and where it can't, the one backup counts for each. Further good ones on its
  volume are shown under only one of them.
- A `source` that leads to no listed file gives way to the backup's own path.
- A backup that matches no file, or only an empty one, is blamed on the file with its name, or a name
  that it had, and the closest path. If there's no one such file, it's named once after the verdicts.
  So keep the listings of wiped cards, or their backups may be reported as bad copies of newer files
  with the same names.
- A `source` of the form CARD/PATH or /Volumes/CARD/PATH holds that card if its listing lacks the
  file. It has it if one path ends in the other, or it has the row's size and checksum and isn't empty.
- Any other backup with neither the name nor the content of a listed file, such as an editor's
  project, is ignored.
