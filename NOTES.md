# Notes

## Open questions about the spec

- **Which formats?** The spec names none, so every input is a CSV file. MHL and ALE files have to be
  converted first.
- **How many copies are enough?** Two, unless the wrangler asks for another number.
- **Is a volume that's left off the device list independent?** It's taken as unknown, and its copies
  don't count. Otherwise one misspelled name would turn one drive into two.
- **Does a bad copy hold a card that has enough good ones?** No. It's named, and the card passes.
- **Does a clip that spans cards hold all of them?** Yes, until each piece has enough copies. The
  pieces needn't be on the same devices, since two cards often go to different drives.
- **Does a card need a camera report?** No. It can pass on its listing alone, with a warning.

## Rules that must always hold

1. A card never passes while any of its files falls short, or if nothing lists its files.
2. A copy counts only if its size and checksum match the card's original, however many other copies
   agree with it.
3. A copy that was never verified doesn't count, and nor does one that has since failed a check or
   been overwritten.
4. Two copies on one physical device count as one, and a copy on a camera card doesn't count. So
   with two copies, losing any one drive after a wipe loses no footage.
5. A card never passes while a piece of one of its clips is missing or falls short, even if that
   piece is on another card.
6. I'm told of every missing piece, disagreeing copy and backup that was never verified.
7. Checking changes none of my files, and input that can't be understood passes no card.
