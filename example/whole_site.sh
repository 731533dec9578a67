#!/bin/sh
# Usage: whole_site.sh DIR [RECORDS] [SEED]
# Makes up a site of 200 files in DIR, whose sizes fall off as 1/rank. It's the load that the
# program is timed on. They have 20 million records in all, which take 340 MB, unless you say less.
set -eu
mkdir -p "$1/records"
awk -v dir="$1" -v total="${2:-20000000}" -v seed="${3:-1}" '
  # Each awk has its own rand(), but this gives the same numbers in all of them.
  function draw() { seed = seed * 48271 % 2147483647; return seed / 2147483647 }
  BEGIN {
    for (rank = 1; rank <= 200; rank++) { shares += 1 / rank; draw() }
    catalog = dir "/catalog.csv"
    print "name,groups,page_size,threshold,growth" > catalog
    for (rank = 1; rank <= 200; rank++) {
      name = sprintf("FILE%03d", rank)
      path = dir "/records/" name ".csv"
      usual = 60 * 15 ^ draw()
      accesses = 5 + 55 * draw()
      page_size = 1024 * 2 ^ int(3 * draw())
      threshold = int(page_size * 4 / 5)
      bytes = 0
      print "key,length,accesses" > path
      for (i = int(total / shares / rank); i > 0; i--) {
        key = sprintf("%c%c*%07d", 65 + rank % 26, 65 + rank / 26, i)
        size = int(usual * (0.5 + draw()))
        if (draw() < 0.02) size *= 40
        printf "%s,%d,%d\n", key, size, accesses / (0.002 + 10 * draw()) > path
        bytes += 10 + length(key) + (size > threshold ? 4 : size)
      }
      close(path)
      load = 0.6 * (8 / 0.6) ^ draw()
      printf "%s,%d,%d,%d,%.2f\n", name, 1 + bytes / (page_size - 8) / load, page_size, threshold,
        5 * draw() > catalog
    }
  }'
