#!/bin/sh
# Checks a feature film that's known only by its hash lists: 400 cards of 500 files, on three
# volumes. The cards have two checksums, Media and Tape have one each, and Tape has one long list.
set -eu
. "$(dirname "$0")/helpers.sh"

cards=${CARDS:-400}
mkdir -p shoot/reports shoot/backups/Tape
for card in $(seq "$cards"); do
  mkdir -p "shoot/cards/A$card" "shoot/backups/Media/A$card/ascmhl" "shoot/backups/Shuttle/A$card"
done

printf 'volume,device,read_back\nMedia,RAID,\nShuttle,SSD,\nTape,LTO,yes\n' > shoot/devices.csv
awk -v cards="$cards" 'BEGIN {
  old = "<hashlist version=\"1.1\">"
  new = "<hashlist version=\"2.0\"><hashes>"
  date = "2026-05-04T09:00:00Z"
  tape = "shoot/backups/Tape/all.mhl"
  print old > tape
  for (card = 1; card <= cards; card++) {
    listing = "shoot/cards/A" card "/card.mhl"
    media = "shoot/backups/Media/A" card "/ascmhl/0001.mhl"
    shuttle = "shoot/backups/Shuttle/A" card "/a.mhl"
    print old > listing
    print new > media
    print old > shuttle
    for (clip = 1; clip <= 500; clip++) {
      path = "CLIP/C" clip ".MP4"
      md5 = sprintf("<md5>%032x</md5>", ++files)
      xxh = sprintf("%016x", files)
      rest = "</file><size>5000</size><hashdate>" date "</hashdate>" md5
      print "<hash><file>" path rest "<xxhash64be>" xxh "</xxhash64be></hash>" > listing
      print "<hash><file>" path rest "</hash>" > shuttle
      print "<hash><file>take " files rest "</hash>" > tape
      print "<hash><path size=\"5000\">" path "</path>" > media
      print "<xxh64 action=\"verified\" hashdate=\"" date "\">" xxh "</xxh64></hash>" > media
    }
    print "</hashlist>" > listing
    print "</hashes></hashlist>" > media
    print "</hashlist>" > shuttle
    close(listing); close(media); close(shuttle)
  }
  print "</hashlist>" > tape
}'

# Nothing says that Shuttle's copies were verified, but the other two are enough.
expect_exit 0 timeout 60 "$PROGRAM" shoot
test "$(grep -c 'counted on LTO (500 files), RAID (500 files)$' out)" = "$cards"
test "$(grep -c 'Shuttle:.* was never verified (' out)" = $((cards * 500))

# Media's lists are carried to Shuttle, and then verify neither.
rm -r shoot/backups/Shuttle
cp -R shoot/backups/Media shoot/backups/Shuttle
expect_exit 1 timeout 60 "$PROGRAM" shoot
test "$(grep -c 'DO NOT WIPE' out)" = "$cards"
test "$(grep -c 'Media:.* its list is also at backups/Shuttle/' out)" = $((cards * 500))
