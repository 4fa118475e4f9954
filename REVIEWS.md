# Reviews

Each review is of the program as it was then. Bugs 1, 2 and 5 have since been fixed, and so have the gaps about
a loss that reaches no copy, Take_2.mov, and a path on another volume. Bug 6's row is now named, but its copy
still counts. The others are open.

## 2027-01-09, of fb3ce6e

I read the code, and ran the built program on about 90 small shoots: rows with and without times, renames,
lost folders, spans, short names, carried lists, links, odd encodings and options. A hash list that was cut
at each byte was always refused, and 6,000 randomly damaged files gave no panic. One card with 300,000
frames took 6 seconds, and one with 20,000 reported stills took 3. Short names found just what README.md
says that they do.

Each case below starts from this shoot, which passes. X1, X2 and X3 stand for `xxh64:0000000000000001`
and so on, and T9, T10 and T11 for `2026-05-04T09:00:00Z` and so on. The rows that a case adds go in
`backups/x.csv`, under the header `volume,path,size,checksum,status,time,source,renamed_from`.

    cards/c.csv      card,path,size,checksum
                     A001,C1.mov,100,X1
    reports/r.csv    clip,card
                     C1,A001
    devices.csv      volume,device
                     Media,RAID
                     Shuttle,SSD
                     Tape,LTO
    backups/m.csv    volume,path,size,checksum,status
                     Media,A001/C1.mov,100,X1,verified
                     Shuttle,A001/C1.mov,100,X1,verified

### Bugs, worst first

**1. A copy that was overwritten, and then made again without being verified, counts.** Add:

    Shuttle,A001/C1.mov,50,X2,verified,T10,,
    Shuttle,A001/C1.mov,100,X1,unverified,T11,,

- Right: A001 is held, with a line for Shuttle's copy. Nothing shows that it was read back after it was
  overwritten, and NOTES.md's rule 3 says that such a copy doesn't count. The card is held with the first
  row alone, with `failed` in that row, or with an earlier time on the verified row in m.csv.
- Got: `SAFE TO WIPE  A001`, `counted on RAID (1 file), SSD (1 file)`, no warning, and the exit code 0.
- It also passes if the first row is `Shuttle,b.mov,100,X1,unverified,T9,,A001/C1.mov`, which renames the
  verified file away. Then neither of Shuttle's files is shown to be verified.

**2. A card passes while its clip has a piece with no good copy, if the other card's listing lacks that
piece.** Add `A002,C1_2.mov,100,X2` to the listing, change the report's row to `C1,A001+A002`, and add:

    Media,A002/C1_2.mov,100,X2,verified,,,
    Shuttle,A002/C1_2.mov,100,X2,verified,,,
    Media,A002/C1_3.mov,100,X3,failed,,A002/C1_3.mov,

- Right: both cards are held. C1_3.mov is part of C1, is known to be on A002, and has only a failed copy.
  Rule 5 holds a card for a piece that's missing or falls short, "even if that piece is on another card".
  A001 is held once C1_3.mov is listed.
- Got: A002 is held because `A002/C1_3.mov isn't in the listing`, but A001 is `SAFE TO WIPE`. Asked about
  A001 alone, the program says nothing of the piece, and exits with 0.

**3. A folder's `source` is taken for a file that the listing lacks.** Change the listing's path to
`CLIPS/C1.mov`, and add:

    Tape,A001/CLIPS,,,failed,,A001/CLIPS,

- Right: A001 passes, as it does with that `source` left blank. README.md allows a `failed` row for a
  folder, and holds a card only if a `source` is "a file that its card's listing lacks". This listing is whole.
- Got: `DO NOT WIPE   A001: 1 file missing from its listing` and `A001/CLIPS isn't in the listing`. Copying
  the folder again and verifying it at a later time doesn't release the card.

**4. Renumbering a sequence of frames by one takes minutes.** Add this row for each N from 31999 down to 0,
with a checksum of its own. These frames are on no card, so they should just be ignored.

    Media,VFX/f{N+1}.exr,100,CHECKSUM,verified,T9,,VFX/f{N}.exr

- Right: a verdict in under a second. The same rows take 0.1 seconds if the new names begin with `g`.
- Got: the right verdict after 158 seconds. 8,000 frames take 8 seconds, and 16,000 take 36. A card's own
  frames slow down in the same way if their renames have no checksums: 4,000 take 5 seconds.

### Gaps, for the owner to decide

Most of these are deliberate, and README.md or NOTES.md gives them. I ran each, and the card passed. It
passed with no warning, unless one is mentioned.

- **A loss that reaches no copy is dropped.** `SSD,/Volumes/SSD,,,missing,,,` names the device and not its
  volume, and `Shutle,A001,,,missing,,,` has a typo. Neither volume is in devices.csv, but neither row is
  refused or mentioned, and Shuttle still counts. The same goes for Shuttle's `/mnt/shuttle/A001`,
  `/Volumes/Shuttle 1/A001` and `A001/*`. A `failed` row for `/mnt/shuttle/A001/C1.mov` is at least named.
  Of these gaps, I'd close this one first.
- **A renamed folder isn't followed.** Rename Shuttle's `A001` to `Day1`, and then find `Day1` missing. The
  copies still count under their old paths.
- **A carried list can still verify.** The card's own list, dragged to a volume with `read_back`, verifies
  that volume's copies, though the same text is in `cards/`. Two lists that differ only in line endings
  both verify.
- **Only a `source` or a report shows that a listing is short,** and a hash list has no `source`. A `failed`
  row for Media's `A001/C2.mov`, which isn't listed or reported, is ignored. A listing whose `ignore`
  pattern is `*.wav` is taken as whole. With only `C1.mov` listed, a source of `A001/101/C1.mov` with
  other content is named as a bad copy of it, and holds nothing.
- **A card that's reused under its old name passes on its old listing,** if its clips' names repeat. The new
  load's backup is only named as a copy that disagrees.
- **Other things can stand in for a clip's footage:** `C1_thumb.jpg`, which the short name now finds, or a
  file in a hidden folder, such as `C1_x/.thumbs/f.jpg` or `.Trashes/501/C1.mov`. Take_2.mov does for both
  Take and Take_2, which is NOTES.md's open question.
- **Ditto marks hide a report's rows.** With a lone `"` in the notes of C1's row and of C2's, CSV makes one
  row of them, so nobody looks for C2.
- **A span written `A001 A002`** lets A001 pass, with the warning that no report has it.
- **Some input is passed over:** a hidden manifest with a `missing` row, and a folder's hash with
  `action="failed"`. A card whose hash list has no rows isn't judged unless it's reported or asked for, so
  the run can exit with 0.

## 2027-01-09, again, of 0dd3794

The code is as it was, so bugs 1 to 4 stand, and I number on from them. I ran about 75 small shoots where the
first review didn't look: spaces inside paths, paths that are used twice, odd headers and line endings, odd
times, file names that aren't UTF-8, a full disk, and CSV files cut at each byte. I also acted out 4,000 random
days, with a time on every row, and with renames, overwrites and lost folders. No card passed without two good
copies on the pretend drives, and neither shuffling the rows nor asking for one card changed a ruling.

Each case starts from the first review's shoot, and uses its shorthand.

### More bugs, worst first

**5. A lost copy counts if its volume's name begins or ends with a space.** A Mac allows such a name, and
then writes it in every path. Add:

    Shuttle ,/Volumes/Shuttle /A001,,,missing,,,

- Right: A001 is held, since Shuttle's copy is missing (NOTES.md's rule 3). The path is README.md's
  `/Volumes/VOLUME/`, spelled just as the row spells its volume, and NOTES.md says that spaces at either end
  of a name don't matter. The card is held if the path is `/Volumes/Shuttle/A001`, with the same `volume`.
- Got: `SAFE TO WIPE  A001`, `counted on RAID (1 file), SSD (1 file)`, no warning, and the exit code 0.
- With the file's own path, the program prints `was found to be missing`, and still counts SSD.
- A card's name does the same. `Media,A001/C2.mov,100,X2,failed,,/Volumes/A001 /C2.mov,` shows a file that
  the listing lacks and that has no good copy, but A001 passes with no warning. Without the space, it's held.

**6. A lost copy counts if a hash list verified it and its name begins with a space.** Take Shuttle's row out
of m.csv, and write `backups/Shuttle/A001/a.mhl`:

    <hashlist version="2.0"><hash><path size="100"> C1.mov</path>
    <xxh64 action="verified">0000000000000001</xxh64></hash></hashlist>

Then add:

    Shuttle,A001/ C1.mov,,,missing,,,

- Right: A001 is held, by rules 3 and 10. Both rows are about the file " C1.mov" in Shuttle's A001. It's held
  if the list's row is in CSV, or if the list is at the top of the volume and says `A001/ C1.mov`.
- Got: `SAFE TO WIPE  A001`, counted on SSD, no warning, and the exit code 0. A `failed` row does the same.

**7. A good, unrelated file is called a bad copy if it went through the same temporary name.** Add these,
where T12 is an hour after T11:

    Tape,offload.tmp,100,X1,unverified,T9,,
    Tape,A001/C1.mov,100,X1,verified,T10,,offload.tmp
    Tape,offload.tmp,7,X2,unverified,T11,,
    Tape,notes.pdf,7,X2,verified,T12,,offload.tmp

- Right: notes.pdf is ignored. The times show that C1.mov had left that path before it came, so it never had
  the name or the content of a listed file, and NOTES.md says that such a backup is ignored.
- Got: the right ruling, but under C1.mov, `Tape:notes.pdf disagrees: it has 7 bytes, and the card has 100`.
- Each such file is blamed on each of the card's. With 1,000 frames and 1,000 other files, all of them good,
  that's 1,000,000 false lines and 92 MB, in which a real bad copy couldn't be found.

**8. A card whose files all went through one temporary name takes minutes.** List 100,000 frames on A001, each
with a checksum of its own and a verified copy on Media. For each frame, add these, a second apart:

    Tape,offload.tmp,100,CHECKSUM,unverified,TIME,,
    Tape,A001/C2/f{N}.dng,100,CHECKSUM,verified,TIME,,offload.tmp

- Right: a verdict in seconds. It takes 1.7 if each frame has a temporary name of its own.
- Got: the right verdict after 173 seconds. 32,000 frames take 21. Unlike bug 4, there's no chain of renames,
  and every row matches a listed file.

**9. A column that should be ignored can stop the run.** Replace the report with:

    clip,card,filter,filter
    C1,A001,ND3,Pola

- Right: A001 passes. README.md says that other columns are ignored, and a camera can have two filters.
- Got: `reports/r.csv:1: two columns have the same name`, and the exit code 2. `Notes,notes` is refused too.
- The header `clip;card;scene, shot, take, cam`, over the row `C1;A001;1, 2, 3, A`, is refused with
  `there's no clip column`, though NOTES.md allows semicolons.

### More gaps, for the owner to decide

I ran each, and the card passed. It passed with no warning, unless one is mentioned.

- **A path on another volume counts for the row's own.** Change the path of Media's row to
  `/Volumes/Shuttle/A001/C1.mov`, as when a column is filled down, and one file counts as two copies. So does
  `/Volumes/A001/C1.mov`, which is the card itself. And a copy on Media that's `renamed_from`
  `/Volumes/Shuttle/A001/C1.mov` leaves Shuttle's counting. Of these gaps, I'd close this one first.
- **A CSV file that's cut short can be taken as whole,** even in the middle of a row. `…,X1,failed` cut after
  its last comma is an unverified row, and `C1,A001+A002` cut at the plus is no span. Zero bytes, such as a
  crash leaves, are taken for invisible characters, so 4,096 of them in a report's notes are accepted.
- **A clock that's behind hides a failure.** With T9 on the verified rows, a `failed` row dated 1970 or 0001
  is taken as mended, and gets no line. Only a time in the future is refused.
- **A span that's reported as two rows,** `C1,A001` and `C1,A002`, lets A001 pass while the piece on A002 has
  no copies. Asked about A001 alone, the program says nothing of A002.
- **A hash list's status and time can come from different elements.** A checksum that was verified at T9,
  beside a `c4` that's `original` at T11, mends a failure at T10. An `action="verified"` in a tool's own
  `metadata`, in another namespace, verifies a copy whose checksum is only `original`.
- **A failed list that's filed in the wrong folder spoils nothing.** With a re-check of A001 saved as
  `backups/Shuttle/A001/MHL/a.mhl`, its failed row is named, but SSD still counts.
- **A misspelled optional heading is ignored.** Under `renamed-from`, a copy that's renamed and then found
  missing still counts at its old path. The missing file is named.
- **`unknown` and `#N/A` are taken for devices,** though `?` is refused. They show in the `counted on` line.
