#!/bin/sh
# Checks a whole feature film: 400 cards of 250 clips, each with a sidecar, on three volumes. Every
# card uses the same file names, its last clip runs on to the next card, and one volume has all its
# files renamed. A single copy is damaged.
set -eu
. "$(dirname "$0")/helpers.sh"

mkdir -p shoot/cards shoot/reports shoot/backups
printf 'volume,device\nMedia,RAID\nMirror,RAID\nShuttle,SSD\n' > shoot/devices.csv
awk -v cards="${CARDS:-400}" -v clips="${CLIPS:-250}" 'BEGIN {
  listing = "shoot/cards/all.csv"
  report = "shoot/reports/all.csv"
  manifest = "shoot/backups/all.csv"
  print "card,path,size,checksum" > listing
  print "clip,card" > report
  print "volume,path,size,checksum,status,source" > manifest
  for (card = 1; card <= cards; card++) {
    for (clip = 1; clip <= clips; clip++) {
      span = clip == clips && card < cards ? "+A" (card + 1) : ""
      print "C" clip ",A" card span > report
      for (is_sidecar = 0; is_sidecar <= 1; is_sidecar++) {
        path = "PRIVATE/CLIP/C" clip (is_sidecar ? ".XML" : ".MP4")
        checksum = sprintf("xxh64:%016x", ++files)
        size = card == 7 && clip == clips && !is_sidecar ? 12 : 5000
        print "A" card "," path ",5000," checksum > listing
        print "Media,A" card "/" path ",5000," checksum ",verified," > manifest
        print "Mirror,roll " card "/" path ",5000," checksum ",verified," > manifest
        source = size == 12 ? "A" card "/" path : ""
        print "Shuttle,take " files "," size "," checksum ",verified," source > manifest
      }
    }
  }
}'

expect_exit 1 "$PROGRAM" shoot

# The damaged piece holds its own card, and the two whose clips have a piece in the same file.
test "$(grep 'DO NOT WIPE' out | cut -d: -f1 | tr -s ' \n' ' ')" \
  = 'DO NOT WIPE A6 DO NOT WIPE A7 DO NOT WIPE A8 '
test "$(grep -c 'disagrees: it has 12 bytes' out)" = 1
test "$(grep -c 'SAFE TO WIPE' out)" = $((${CARDS:-400} - 3))

# An audit that says 10,000 times that a volume is gone takes each of its copies away, just once.
# The damaged copy is still named for its size.
{ echo volume,path,size,checksum,status; yes Shuttle,E:,,,missing | head -n 10000; } \
  > shoot/backups/audit.csv
expect_exit 1 timeout 60 "$PROGRAM" shoot
test "$(grep -c 'missing (backups/audit.csv:2)' out)" \
  = $(($(grep -c ^Shuttle shoot/backups/all.csv) - 1))
rm shoot/backups/audit.csv

# With another algorithm, Mirror's copies have only their names to go by, and every card has those.
# Each is named once, and not once for every card.
sed '/^Mirror/s/xxh64/xxh3/' shoot/backups/all.csv > rehashed
mv rehashed shoot/backups/all.csv
expect_exit 1 "$PROGRAM" shoot
test "$(grep -c Mirror: out)" = "$(grep -c ^Mirror shoot/backups/all.csv)"
