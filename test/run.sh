#!/bin/sh
# Tests the output and exit codes of the built program, $PROGRAM. It runs in an empty folder.
set -eu
. "$(dirname "$0")/helpers.sh"

sum=xxh64:0123456789abcdef
mkdir -p shoot/cards shoot/reports shoot/backups
printf 'card,path,size,checksum\nA001,a.mov,5,%s\n' $sum > shoot/cards/a.csv
printf 'volume,path,size,checksum,status\nMedia,a.mov,5,%s,verified\n' $sum > shoot/backups/a.csv
printf 'volume,device\nMedia,RAID\n' > shoot/devices.csv

expect_exit 1 "$PROGRAM" shoot
expect_text out 'DO NOT WIPE   A001'

expect_exit 0 "$PROGRAM" --copies 1 shoot A001
expect_text out 'SAFE TO WIPE  A001'

expect_exit 2 "$PROGRAM" missing
expect_text err 'no such file or folder'

expect_exit 0 "$PROGRAM" --help
expect_text out usage
