# Reviews

## 2027-01-09, of fb3ce6e

I read the code, and ran the built program on about 90 small shoots: rows with and without times, renames,
lost folders, spans, short names, carried lists, links, odd encodings and options. A hash list that was cut
at each byte was always refused, and 6,000 randomly damaged files gave no panic. One card with 300,000
frames took 6 seconds, and one with 20,000 reported stills took 3. Short names found just what README.md
says that they do.

Each case below starts from this shoot, which passes. X1, X2 and X3 stand for `xxh64:0000000000000001`
and so on, and T9, T10 and T11 for `2026-05-04T09:00:00Z` and so on. The rows that a case adds go in
`backups/x.csv`, under the header `volume,path,size,checksum,status,time,source,renamed_from`.

    cards/c.csv      card,path,size,checksum
                     A001,C1.mov,100,X1
    reports/r.csv    clip,card
                     C1,A001
    devices.csv      volume,device
                     Media,RAID
                     Shuttle,SSD
                     Tape,LTO
    backups/m.csv    volume,path,size,checksum,status
                     Media,A001/C1.mov,100,X1,verified
                     Shuttle,A001/C1.mov,100,X1,verified

### Bugs, worst first

**1. A copy that was overwritten, and then made again without being verified, counts.** Add:

    Shuttle,A001/C1.mov,50,X2,verified,T10,,
    Shuttle,A001/C1.mov,100,X1,unverified,T11,,

- Right: A001 is held, with a line for Shuttle's copy. Nothing shows that it was read back after it was
  overwritten, and NOTES.md's rule 3 says that such a copy doesn't count. The card is held with the first
  row alone, with `failed` in that row, or with an earlier time on the verified row in m.csv.
- Got: `SAFE TO WIPE  A001`, `counted on RAID (1 file), SSD (1 file)`, no warning, and the exit code 0.
- It also passes if the first row is `Shuttle,b.mov,100,X1,unverified,T9,,A001/C1.mov`, which renames the
  verified file away. Then neither of Shuttle's files is shown to be verified.

**2. A card passes while its clip has a piece with no good copy, if the other card's listing lacks that
piece.** Add `A002,C1_2.mov,100,X2` to the listing, change the report's row to `C1,A001+A002`, and add:

    Media,A002/C1_2.mov,100,X2,verified,,,
    Shuttle,A002/C1_2.mov,100,X2,verified,,,
    Media,A002/C1_3.mov,100,X3,failed,,A002/C1_3.mov,

- Right: both cards are held. C1_3.mov is part of C1, is known to be on A002, and has only a failed copy.
  Rule 5 holds a card for a piece that's missing or falls short, "even if that piece is on another card".
  A001 is held once C1_3.mov is listed.
- Got: A002 is held because `A002/C1_3.mov isn't in the listing`, but A001 is `SAFE TO WIPE`. Asked about
  A001 alone, the program says nothing of the piece, and exits with 0.

**3. A folder's `source` is taken for a file that the listing lacks.** Change the listing's path to
`CLIPS/C1.mov`, and add:

    Tape,A001/CLIPS,,,failed,,A001/CLIPS,

- Right: A001 passes, as it does with that `source` left blank. README.md allows a `failed` row for a
  folder, and holds a card only if a `source` is "a file that its card's listing lacks". This listing is whole.
- Got: `DO NOT WIPE   A001: 1 file missing from its listing` and `A001/CLIPS isn't in the listing`. Copying
  the folder again and verifying it at a later time doesn't release the card.

**4. Renumbering a sequence of frames by one takes minutes.** Add this row for each N from 31999 down to 0,
with a checksum of its own. These frames are on no card, so they should just be ignored.

    Media,VFX/f{N+1}.exr,100,CHECKSUM,verified,T9,,VFX/f{N}.exr

- Right: a verdict in under a second. The same rows take 0.1 seconds if the new names begin with `g`.
- Got: the right verdict after 158 seconds. 8,000 frames take 8 seconds, and 16,000 take 36. A card's own
  frames slow down in the same way if their renames have no checksums: 4,000 take 5 seconds.

### Gaps, for the owner to decide

Most of these are deliberate, and README.md or NOTES.md gives them. I ran each, and the card passed. It
passed with no warning, unless one is mentioned.

- **A loss that reaches no copy is dropped.** `SSD,/Volumes/SSD,,,missing,,,` names the device and not its
  volume, and `Shutle,A001,,,missing,,,` has a typo. Neither volume is in devices.csv, but neither row is
  refused or mentioned, and Shuttle still counts. The same goes for Shuttle's `/mnt/shuttle/A001`,
  `/Volumes/Shuttle 1/A001` and `A001/*`. A `failed` row for `/mnt/shuttle/A001/C1.mov` is at least named.
  Of these gaps, I'd close this one first.
- **A renamed folder isn't followed.** Rename Shuttle's `A001` to `Day1`, and then find `Day1` missing. The
  copies still count under their old paths.
- **A carried list can still verify.** The card's own list, dragged to a volume with `read_back`, verifies
  that volume's copies, though the same text is in `cards/`. Two lists that differ only in line endings
  both verify.
- **Only a `source` or a report shows that a listing is short,** and a hash list has no `source`. A `failed`
  row for Media's `A001/C2.mov`, which isn't listed or reported, is ignored. A listing whose `ignore`
  pattern is `*.wav` is taken as whole. With only `C1.mov` listed, a source of `A001/101/C1.mov` with
  other content is named as a bad copy of it, and holds nothing.
- **A card that's reused under its old name passes on its old listing,** if its clips' names repeat. The new
  load's backup is only named as a copy that disagrees.
- **Other things can stand in for a clip's footage:** `C1_thumb.jpg`, which the short name now finds, or a
  file in a hidden folder, such as `C1_x/.thumbs/f.jpg` or `.Trashes/501/C1.mov`. Take_2.mov does for both
  Take and Take_2, which is NOTES.md's open question.
- **Ditto marks hide a report's rows.** With a lone `"` in the notes of C1's row and of C2's, CSV makes one
  row of them, so nobody looks for C2.
- **A span written `A001 A002`** lets A001 pass, with the warning that no report has it.
- **Some input is passed over:** a hidden manifest with a `missing` row, and a folder's hash with
  `action="failed"`. A card whose hash list has no rows isn't judged unless it's reported or asked for, so
  the run can exit with 0.
