SAFE TO WIPE  A001: 1 file with at least 2 copies
  counted on LTO (1 file), RAID (1 file)
  CLIPS/A001C001.mov has 2 copies, which is enough
    Shuttle:A001/CLIPS/A001C001.mov was never verified: its list is also at backups/Spare/A001/a.mhl (backups/Shuttle/A001/a.mhl:4)
    Spare:A001/CLIPS/A001C001.mov was never verified: its list is also at backups/Shuttle/A001/a.mhl (backups/Spare/A001/a.mhl:4)

1 of 1 card can be wiped.
