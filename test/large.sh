#!/bin/sh
# Plans a made-up system of two million records, and checks the printed plan against the allowances.
set -eu
sh "$(dirname "$0")/../example/make.sh" site 20

"$PROGRAM" plan site --window 100m --disk 1600M > plan
grep -q '^Rebuild 3 of 5 files tonight' plan
grep -q '^search  *the best choice' plan
grep -q '^The copies match the predictions' plan

# This works out the time and the disk again, from the pages that the copies were measured to have.
tr -d , < plan | awk '$2 == "present" { name = $1 } $1 == "rebuilt" && $2 != "copy" { print name, $2, $3, $4 }' > chosen
while read -r name groups page_size threshold; do
  "$PROGRAM" simulate site "$name" --groups "$groups" --page-size "$page_size" --threshold "$threshold"
done < chosen | tr -d , | awk '
  ($1 == "present" || $1 == "rebuilt") && $2 != "predicted" { page_size[$1] = $3 }
  $2 == "predicted" { layout = $1 }
  $1 == "measured" {
    bytes = ($2 + $3 + $4) * page_size[layout]
    seconds += bytes / 4194304 + ($3 + $4) * 0.008
    read_time = $5 * (0.008 + page_size[layout] / 4194304)
    if (layout == "present") { old_reads = $5; old_time = read_time; next }
    disk += bytes
    files++
    if ($5 > old_reads || read_time > old_time) slower++
  }
  END {
    print files " files, " seconds " s, " disk " bytes, " slower + 0 " slower"
    exit !(files == 3 && seconds <= 6000 && disk <= 1600 * 1048576 && !slower)
  }'

"$PROGRAM" layouts site ORDERS | grep -q '^Tested .* Each one listed'

# An export that's still being written. The writer may be held up for a whole run, so it has several.
timeout 60 sh -c 'i=0; while echo "more$((i += 1)),1,0"; do :; done' >> site/records/ORDERS.csv &
writer=$!
code=0
for _ in $(seq 20); do
  "$PROGRAM" layouts site ORDERS > out 2> err || { code=$?; break; }
done
kill "$writer"
[ "$code" = 2 ]
[ ! -s out ]
grep -Fqx 'hashplan: records/ORDERS.csv: it changed while it was being read' err

# The most bytes that a file may have, in the longest records.
mkdir -p huge/records
printf 'name,groups,page_size,threshold,growth\nBLOBS,1,16384,1073741824,0\n' > huge/catalog.csv
awk 'BEGIN { print "key,length,accesses"; for (i = 100; i < 356; i++) print i ",1073741811,15625000" }' \
  > huge/records/BLOBS.csv
"$PROGRAM" plan huge --window 1000h --disk 1T > plan
grep -q '^Rebuild 1 of 1 file tonight' plan
grep -q '^The copies match the predictions' plan
