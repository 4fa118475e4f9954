#!/bin/sh
# Checks 400 cards of 400 clips, each with the same look.cube in its folder. No path has its card's
# name, so each copy has to be told from 160,000 files with its name and content. That takes a few
# seconds, and would take minutes if each were compared with all of them.
set -eu
. "$(dirname "$0")/helpers.sh"

mkdir -p shoot/cards shoot/reports shoot/backups
printf 'volume,device\nMedia,RAID\n' > shoot/devices.csv
awk 'BEGIN {
  print "card,path,size,checksum" > "shoot/cards/all.csv"
  print "volume,path,size,checksum,status" > "shoot/backups/all.csv"
  for (card = 1; card <= 400; card++) {
    for (clip = 1; clip <= 400; clip++) {
      file = "A" card "C" clip "/look.cube,5,xxh64:0123456789abcdef"
      print "A" card "," file > "shoot/cards/all.csv"
      print "Media,roll " card "/" file ",verified" > "shoot/backups/all.csv"
    }
  }
}'

expect_exit 0 timeout 30 "$PROGRAM" shoot --copies 1
test "$(grep -c 'SAFE TO WIPE' out)" = 400

# Once they're renamed, each copy could be any of the files.
mv shoot/backups/all.csv manifest
sed 's|/look.cube|.lut|' manifest > shoot/backups/all.csv
expect_exit 0 timeout 30 "$PROGRAM" shoot --copies 1
test "$(grep -c 'SAFE TO WIPE' out)" = 400

# With no checksums, the copies have only their paths to go by.
sed 's/xxh64:[0-9a-f]*,verified/,unverified/' manifest > shoot/backups/all.csv
expect_exit 1 timeout 30 "$PROGRAM" shoot --copies 1
test "$(grep -c 'was never verified' out)" = 160000

# Half of the cards are listed with md5 and half with xxh64, and the renamed copies have both.
md5=md5:0123456789abcdef0123456789abcdef
mv shoot/cards/all.csv listing
sed "/^A[0-9]*[02468],/s/xxh64:.*/$md5/" listing > shoot/cards/all.csv
sed "s|/look.cube|.lut|; s/,verified/ $md5,verified/" manifest > shoot/backups/all.csv
expect_exit 0 timeout 30 "$PROGRAM" shoot --copies 1
test "$(grep -c 'SAFE TO WIPE' out)" = 400

# A faulty tool gives every file one xxh64, so only their md5s tell them apart.
add_md5='NR > 1 { $4 = $4 sprintf(" md5:%032x", NR) } { print }'
awk -F, -v OFS=, "$add_md5" listing > shoot/cards/all.csv
sed 's|/look.cube|.lut|' manifest | awk -F, -v OFS=, "$add_md5" > shoot/backups/all.csv
expect_exit 0 timeout 30 "$PROGRAM" shoot --copies 1
test "$(grep -c 'SAFE TO WIPE' out)" = 400

# If the cards have no md5, each of those rows matches every file.
cp listing shoot/cards/all.csv
expect_exit 0 timeout 30 "$PROGRAM" shoot --copies 1
test "$(grep -c 'SAFE TO WIPE' out)" = 400
