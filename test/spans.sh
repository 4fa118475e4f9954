#!/bin/sh
# Checks a feature film in which every scene spans two cards and has a pickup: 400 cards of 250
# scenes. Then each scene gets a failed copy of a piece that no listing has.
set -eu
. "$(dirname "$0")/helpers.sh"

cards=${CARDS:-400}
scenes=${SCENES:-250}
mkdir -p shoot/cards shoot/reports shoot/backups
printf 'volume,device\nMedia,RAID\nShuttle,SSD\n' > shoot/devices.csv
awk -v cards="$cards" -v scenes="$scenes" '
function shoot(card, name,   file) {
  file = "Clip/" name sprintf("_260504.mxf,5000,xxh64:%016x", ++files)
  print card "," file > listing
  print "Media,/Volumes/Media/" card "/" file ",verified" > manifest
  print "Shuttle," card "/" file ",verified" > manifest
}
BEGIN {
  listing = "shoot/cards/all.csv"
  report = "shoot/reports/all.csv"
  manifest = "shoot/backups/all.csv"
  print "card,path,size,checksum" > listing
  print "clip,card" > report
  print "volume,path,size,checksum,status" > manifest
  print "volume,path,size,checksum,status,source" > "audit.csv"
  for (pair = 1; pair <= cards / 2; pair++) {
    for (scene = 1; scene <= scenes; scene++) {
      print "SC" scene ",A" pair "+B" pair > report
      print "SC" scene "_PU,B" pair > report
      shoot("A" pair, "SC" scene)
      shoot("B" pair, "SC" scene)
      shoot("B" pair, "SC" scene "_PU")
      piece = "B" pair "/Clip/SC" scene "_3.mxf"
      print "Media," piece ",,,failed," piece > "audit.csv"
    }
  }
}'

expect_exit 0 timeout 60 "$PROGRAM" shoot
test "$(grep -c 'SAFE TO WIPE' out)" = "$cards"

mv audit.csv shoot/backups
expect_exit 1 timeout 60 "$PROGRAM" shoot
test "$(grep -c 'DO NOT WIPE' out)" = "$cards"

# Each piece is named once under the scene's other card, and each row once before the total.
test "$(grep -c '^    B[0-9]*/Clip/SC[0-9]*_3.mxf$' out)" = $((cards / 2 * scenes))
test "$(grep -c '^  Media:.* (failed at backups/audit.csv:' out)" = $((cards / 2 * scenes))
