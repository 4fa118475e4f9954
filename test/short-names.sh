#!/bin/sh
# Checks a feature film whose reports have only short names: 400 cards of 250 clips, each with a
# sidecar, on three volumes. Many of a card's names begin with another, as A1C10 does with A1C1.
set -eu
. "$(dirname "$0")/helpers.sh"

cards=${CARDS:-400}
mkdir -p shoot/cards shoot/reports shoot/backups
printf 'volume,device\nMedia,RAID\nMirror,RAID\nShuttle,SSD\n' > shoot/devices.csv
awk -v cards="$cards" 'BEGIN {
  listing = "shoot/cards/all.csv"
  report = "shoot/reports/all.csv"
  manifest = "shoot/backups/all.csv"
  print "card,path,size,checksum" > listing
  print "clip,card" > report
  print "volume,path,size,checksum,status" > manifest
  split("Media Mirror Shuttle", volumes)
  for (card = 1; card <= cards; card++) {
    for (clip = 1; clip <= 250; clip++) {
      print "A" card "C" clip ",A" card > report
      for (is_sidecar = 0; is_sidecar <= 1; is_sidecar++) {
        path = "Clip/A" card "C" clip "_260504_R1AB" (is_sidecar ? ".xml" : ".mxf")
        file = path sprintf(",5000,xxh64:%016x", ++files)
        print "A" card "," file > listing
        for (at = 1; at <= 3; at++) print volumes[at] ",A" card "/" file ",verified" > manifest
      }
    }
  }
}'

expect_exit 0 timeout 60 "$PROGRAM" shoot
test "$(grep -c 'SAFE TO WIPE' out)" = "$cards"

# A second listing gives every file its clip, but puts the footage of A7C1 in another.
awk -F, 'NR == 1 { print $0 ",clip"; next }
  { split($2, words, "[/_]"); print $0 "," ($2 ~ /A7C1_.*mxf/ ? "Interview" : words[2]) }' \
  shoot/cards/all.csv > shoot/cards/clips.csv
expect_exit 1 timeout 60 "$PROGRAM" shoot
test "$(grep -c 'SAFE TO WIPE' out)" = $((cards - 1))
test "$(grep 'is missing its piece' out | cut -d: -f1)" = '  clip A7C1 is missing its piece on A7'
