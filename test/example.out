SAFE TO WIPE  A001: 2 files with at least 2 copies
  counted on RAID (2 files), SSD 1 (2 files)

DO NOT WIPE   A002: 1 gap in its clips; 1 file with at least 2 copies
  clip A002C001 has a piece on A003 that's short of 2 copies (reports/day1.csv:4)
    A003/CLIPS/A002C001.mov

DO NOT WIPE   A003: 1 of 1 file short of 2 copies
  CLIPS/A002C001.mov has 1 copy, and needs 2
    Media:A003/CLIPS/A002C001.mov counts, on RAID
    Mirror:A003/CLIPS/A002C001.mov is on RAID too, so it adds nothing
    Shuttle:A003/CLIPS/A002C001.mov was never verified (backups/shuttle.csv:5)

DO NOT WIPE   B001: 1 gap in its clips; 1 of 2 files short of 2 copies
  CLIP/C0002.MP4 has 1 copy, and needs 2
    Media:B001/CLIP/C0002.MP4 counts, on RAID
    Shuttle:B001/CLIP/C0002.MP4 disagrees: it has xxh64:bae60998ffe4923b, and the card has xxh64:1dd57c1909bec71e (backups/shuttle.csv:7)
  clip C0003 is missing its piece on B001: that card's listing has no footage for it (reports/day1.csv:7)

1 of 4 cards can be wiped.
