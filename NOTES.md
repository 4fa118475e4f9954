# Notes

## Open questions about the spec

- **Which formats?** The spec names none, so every input is a CSV file. MHL and ALE files have to be
  converted first.
- **Should a row in another algorithm spoil a verified copy?** It does, unless times show that the
  verified row is later. It could be passed over instead, if its size agrees.

## Rules that must always hold

1. A card never passes while any of its files falls short, or if nothing lists its files.
2. A copy counts only if its size and checksum match the card's original, however many other copies
   agree with it.
3. A copy that was never verified doesn't count, and nor does one that has since been overwritten.
   One that was found missing or failed, alone or with its folder, doesn't count unless a later row
   verifies it.
4. Two copies on one physical device count as one, and a copy on a camera card doesn't count. So
   with two copies, losing any one drive after a wipe loses no footage.
5. A card never passes while a piece of one of its clips is missing or falls short, even if that
   piece is on another card.
6. I'm told of every missing piece, disagreeing copy and backup that was never verified.
7. Checking changes none of my files, and input that can't be understood passes no card.
8. A passing card names exactly the devices on which its files' copies count.

## Other rules

- Names, paths and headings are compared without regard to case, how accents are encoded, invisible
  characters or spaces at either end. Any run of spaces, of any kind, is one space.
- A path may use either slash, and can't contain `..`. In a listing or a report, a card's name has no
  slash, plus, comma, semicolon or ampersand.
- Cells may be separated by commas, semicolons, tabs or bars. A cell that looks blank is blank.
- `cards/`, `reports/` and `backups/` all have to exist. Every file below them is read, whatever its
  extension, unless it's hidden. A link that leads out of one of them is refused.
- One mistake in any file stops the run, with its file and line. Besides a cell that can't be read,
  that's a file listed in two different ways, a volume on two devices, a device that's itself a volume
  on another, a checksum of all zeros, or a time in the future. A shoot with no cards is refused too.
- A file whose listing has no checksum holds its card. A `failed` or `missing` row needs no size.
- Without CARD, every card that a listing or a report names is judged, in order of name.
- The devices under a passing card are in order of name, and spelled as the `device` column first
  spells them. A held card has no such line.
- In a device's name, ASCII signs such as `+` and `~` are punctuation, but an emoji isn't.
- A bad copy doesn't hold a card that has enough good ones. It's named, and the card passes.
- A row with no checksum spoils a verified copy, unless times show that the verified row is later.
- A volume that's left off the device list is taken as unknown, and its copies don't count.
- A volume is a camera card if it or its device has a card's name, or it shares a device with a card.
- A card needs no camera report. It can pass on its listing alone, with a warning.
- Each row of a report is a clip of its own, so two rows with one name don't make a span. One file does
  for both if they have one card. So a card that's reused under its old name, with the same clip names
  and no new listing, passes on its old one.
- A clip that spans cards holds all of them until each piece has enough copies. The pieces needn't be
  on the same devices.
- An empty or hidden file, or a sidecar such as an .xml, doesn't show that a clip is on a card. It
  still needs its copies. The extensions are listed in src/clips.stet.
- A copy's own rows are cited before its folders'. Of a folder's rows with one status, only the latest,
  and the first with no time, are cited.
- Only a `failed` or `missing` row reaches below a folder. Verifying the folder brings no copy back.
- A renamed copy is verified only if a row for its new path says so.
- Without times, a renamed file's old path doesn't count, and it's named if a row shows it bad. If it's
  only unverified, it's taken for the file that was renamed, unless the rename has another checksum.
  So a second unverified copy of the same file at the old path isn't named.
- A backup whose `source`, or else path, ends in a listed CARD/PATH is taken for that file alone.
  Any other is taken for the file with its size and checksum. If several files have those, the path
  chooses among them, and where it can't, the one backup counts for each. Further good ones on its
  volume are shown under only one of them.
- A bad copy that could be any of several identical files is named under each, so 2,500 identical
  sidecars that are renamed, unverified and have no `source` print 400 MB.
- A `source` that leads to no listed file gives way to the backup's own path.
- A backup that matches no file, or only an empty one, is blamed on the file with its name, or a name
  that it had, and the closest path. If there's no one such file, it's named once after the verdicts.
  So keep the listings of wiped cards, or their backups may be reported as bad copies of newer files
  with the same names.
- A `source` of the form CARD/PATH or /Volumes/CARD/PATH holds that card if its listing lacks the
  file. It has it if one path ends in the other, or it has the row's size and checksum and isn't empty.
  A source under `/mnt` or a drive letter holds no card.
- Any other backup with neither the name nor the content of a listed file, such as an editor's
  project, is ignored.
