#!/bin/sh
# Usage: limits.sh PROGRAM
# Runs each command on a file with the most records that one may have. It takes about a minute, 2 GB
# of disk and 6 GB of memory.
set -eu
program=$1
site=$(mktemp -d)
trap 'rm -r "$site"' EXIT

mkdir "$site/records"
printf 'name,groups,page_size,threshold,growth\nBIG,1000003,2048,1600,0\n' > "$site/catalog.csv"
awk 'BEGIN {
  print "key,length,accesses"
  for (i = 0; i < 100000000; i++) printf "%d,%d,%d\n", i, i % 50 ? 40 + i % 211 : 5000, i % 80
}' > "$site/records/BIG.csv"

"$program" plan "$site" --window 1000h --disk 100G | grep 'The copies match the predictions'
"$program" layouts "$site" BIG | grep 'Each one listed'
"$program" simulate "$site" BIG --groups 100000000 | grep 'The copies match the predictions'

echo one-more,1,0 >> "$site/records/BIG.csv"
"$program" layouts "$site" BIG 2>&1 | grep "can't have more than 100,000,000 records"
