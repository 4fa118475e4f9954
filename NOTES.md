# Notes

## Open questions about the spec

- **Should a space at the start of a name matter in the middle of a path?** It does, though a hash list's
  path is trimmed before its folder is put in front. So if a list in `A001` verifies " C1.mov", a `missing`
  row for `A001/ C1.mov` is about another path. That row is named as reaching no copy, but the copy still
  counts, against rules 3 and 10. Ignoring such spaces everywhere would make one file of two that differ.
- **Should renaming a folder take away the copies below it?** It doesn't, since only a `failed` or `missing`
  row reaches below a folder. They count under their old paths, even if the new folder is then found missing.
  Rule 3 holds for a rename only if each file has its own row.

## Rules that must always hold

1. A card never passes while any of its files falls short, or if nothing lists its files.
2. A copy counts only if it matches the card's original, however many other copies agree with it: their
   sizes agree, they share an algorithm, and every shared one agrees. A checksum that matches never
   outweighs one that differs.
3. A copy that was never verified doesn't count. One that was overwritten, renamed away, or found missing
   or failed, alone or with its folder, doesn't count until a later row verifies it.
4. Two copies on one physical device count as one, and a copy on a camera card doesn't count. So
   with two copies, losing any one drive after a wipe loses no footage.
5. A card never passes while a piece of one of its clips is missing or falls short, even if that
   piece is on another card.
6. I'm told of every missing piece, disagreeing copy and backup that was never verified.
7. Checking changes none of my files, and input that can't be understood passes no card.
8. A passing card names exactly the devices on which its files' copies count.
9. A hash list that's in two places among my backups verifies no copy.
10. Any other hash list gets the verdicts that its rows would get in CSV.
11. A clip's short name never finds a name that goes on with anything but an underscore or its extension.
12. A file's `clip`, from any of its rows, outranks its name.

## Other rules

- Names, paths and headings are compared without regard to case, how accents are encoded, invisible
  characters or spaces at either end. Any run of spaces, of any kind, is one space.
- Spaces around the NAME of /Volumes/NAME, or around a source's CARD, don't matter. Around any other folder
  or file in the middle of a path, they do.
- A path may use either slash, and can't contain `..`. In a listing or a report, a card's name has no
  slash, plus, comma, semicolon or ampersand.
- Cells may be separated by commas, semicolons, tabs or bars. A cell that looks blank is blank.
- `cards/`, `reports/` and `backups/` all have to exist. Every file below them is read, whatever its
  extension, unless it's hidden or is `ascmhl_chain.xml`. A link that leads out of one of them is refused.
- One mistake in any file stops the run, with its file and line. Besides a cell that can't be read,
  that's a file listed in two different ways, a volume on two devices, a device that's itself a volume
  on another, a checksum of all zeros, or a time in the future. A shoot with no cards is refused too.
- A file whose listing has no checksum holds its card. A `failed` or `missing` row needs no size.
- Without CARD, every card that a listing or a report names is judged, in order of name.
- The devices under a passing card are in order of name, and spelled as the `device` column first
  spells them. A held card has no such line.
- In a device's name, ASCII signs such as `+` and `~` are punctuation, but an emoji isn't.
- A bad copy doesn't hold a card that has enough good ones. It's named, and the card passes.
- A row with no checksum, or none in an algorithm of the card's, spoils a verified copy, unless times
  show that the verified row is later. If the row or the card has none at all, the copy "has no checksum
  to compare". Otherwise its line names the algorithms of both.
- A copy that disagrees in several algorithms is shown with the alphabetically first.
- Every two rows that list one file have to match or be identical, so a third row with both md5 and
  xxh64 doesn't join a row with only one to a row with only the other.
- A file that's listed differently is refused with the first earlier row that differs. A row with no
  `clip` doesn't differ from one that has one.
- A volume that's left off the device list is taken as unknown, and its copies don't count. Its first
  `failed` or `missing` row is refused, even in a hash list, or if the volume has a card's or a device's name.
- A volume is a camera card if it or its device has a card's name, or it shares a device with a card.
- A card needs no camera report. It can pass on its listing alone, with a warning.
- Each row of a report is a clip of its own, so two rows with one name don't make a span. One file does
  for both if they have one card. So a card that's reused under its old name, with the same clip names
  and no new listing, passes on its old one.
- A name's extension starts at its last dot, so C1 doesn't find C1.old.mov. Anything, or nothing, may
  follow the underscore after a short name. A file with no `clip` is part of every clip that finds it,
  unless it belongs to a longer one. So SC12/SC12_PU.mov is only SC12_PU's, but SC12/SC14.mov is part of both.
- A clip that spans cards holds all of them until each piece has enough copies. The pieces needn't be
  on the same devices.
- An empty or hidden file, or a sidecar such as an .xml, doesn't show that a clip is on a card. It
  still needs its copies. The extensions are listed in src/clips.stet.
- A copy's own rows are cited before its folders'. Of a folder's rows with one status, only the latest,
  and the first with no time, are cited.
- Only a `failed` or `missing` row reaches below a folder. Verifying the folder brings no copy back.
- A copy that's stopped only by an overwrite or a rename that no later row verifies "was never verified".
  That cites its latest row, or the first of several with that time.
- A row that reaches no copy is named even if a later one replaced it, and with its path as the first row
  about that path spells it. A `renamed_from` isn't a status at that path, so it doesn't keep a row unnamed.
  It's named like a listed file if its path, its `source` or a name that it had is, on any card.
- A renamed copy is verified only if a row for its new path says so.
- Without times, a renamed file's old path doesn't count, and it's named if a row shows it bad. If it's
  only unverified, it's taken for the file that was renamed, unless a checksum of the rename differs.
  So a second unverified copy of the same file at the old path isn't named.
- A backup whose `source`, or else path, ends in a listed CARD/PATH is taken for that file alone.
  Any other is taken for the file that it matches. If it matches several, the path
  chooses among them, and where it can't, the one backup counts for each. Further good ones on its
  volume are shown under only one of them.
- A bad copy that could be any of several identical files is named under each, so 2,500 identical
  sidecars that are renamed, unverified and have no `source` print 400 MB.
- A `source` that leads to no listed file gives way to the backup's own path.
- A backup that matches no file, or only an empty one, is blamed on the file with its name, or a name
  that it had, and the closest path. If there's no one such file, it's named once after the verdicts.
  So keep the listings of wiped cards, or their backups may be reported as bad copies of newer files
  with the same names.
- A `source` of the form CARD/PATH or /Volumes/CARD/PATH holds that card if its listing lacks the
  file. It has it if one path ends in the other, or the row matches a file that isn't empty.
  A source under `/mnt` or a drive letter holds no card.
- Under a clip's other cards, an unlisted file comes after the listed ones, spelled as its `source` has it.
- Any other backup with neither the name nor the content of a listed file, such as an editor's
  project, is ignored. So is a renamed one with no `source` that agrees with a file in one algorithm and
  differs in another, since it doesn't match.
- In a hash list, a `hash` is a row at any depth, and its cells are its own children. An `action` or a
  `hashdate` attribute counts anywhere in it, even on a checksum that's ignored, such as `c4`. Outside a
  `hash` they're ignored, and so are namespaces.
- A list is malformed if a `hash` is inside another, or has two elements for one cell. An `action` has to
  be in lower case. A path is absolute if it begins with either slash or a drive letter.
- A list is read as UTF-8, whatever it declares. It's refused if it has a DOCTYPE with declarations.
- A list below `cards/` has no use for times or previous paths, as a CSV listing hasn't.
- `ascmhl` and `ascmhl_chain.xml` may be in any case. `cards/ascmhl/` and `backups/ascmhl/` are not a CARD
  or VOLUME folder for the lists in them. A `.mhl` file below `reports/` is read as CSV.
- Lists with the same text verify nothing even if they're on one volume, and their failed rows still
  fail. The other list that's named is the first by path, without regard to case.
- A volume with `yes` under `read_back` in one row and a blank in another has both answers.
