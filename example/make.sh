#!/bin/sh
# Usage: make.sh DIR [SCALE]
# Makes up a system of five files in DIR. They have 100,000 records in all, times SCALE.
set -eu
dir=$1
scale=${2:-1}
mkdir -p "$dir/records"
echo name,groups,page_size,threshold,growth > "$dir/catalog.csv"

# Arguments: name, records, usual length, long records per 1,000, usual accesses, and then the
# catalog's groups, page size, threshold and growth.
make_file() {
  echo "$1,$(($6 * scale)),$7,$8,$9" >> "$dir/catalog.csv"
  awk -v name="$1" -v count="$(($2 * scale))" -v usual="$3" -v long="$4" -v accesses="$5" '
    # Each awk has its own rand(), but this gives the same numbers in all of them.
    function draw() { seed = seed * 48271 % 2147483647; return seed / 2147483647 }
    BEGIN {
      seed = count
      print "key,length,accesses"
      for (i = 1; i <= count; i++) {
        size = usual * (0.5 + draw())
        if (draw() * 1000 < long) size *= 40
        printf "%s*%d,%d,%d\n", substr(name, 1, 3), i, size, accesses / (0.02 + 10 * draw())
      }
    }' > "$dir/records/$1.csv"
}

make_file ORDERS    40000 300 20 30 1009 2048 1600  4
make_file CUSTOMERS 15000 600 50 20 2003 1024 8000  1
make_file PARTS     10000 120  0 60  307 2048 1600  0
make_file HISTORY   34000 900 10  1 1499 4096 3200  6
make_file CODES      1000  40  0 90   53 4096 3200  0
