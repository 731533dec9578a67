#!/bin/sh
# Usage: musts.sh PROGRAM
# Plans a whole site on which all 200 files must be rebuilt, at the edge of what fits. That has too
# many choices to settle, so it's where each of the three answers can be seen. It takes 340 MB of disk.
set -eu
program=$1
site=$(mktemp -d)
trap 'rm -r "$site"' EXIT

sh "$(dirname "$0")/../example/whole_site.sh" "$site"
sed '1s/$/,rebuild/; 2,$s/$/,must/' "$site/catalog.csv" > "$site/ruled.csv"
mv "$site/ruled.csv" "$site/catalog.csv"

expect_plan() {
  code=0
  "$program" plan "$site" --window 53839412ms --disk "$1" > "$site/out" 2>&1 || code=$?
  [ "$code" = "$2" ]
  grep -Fx "$3" "$site/out"
}

expect_plan 15968M 0 'Rebuild 200 of 200 files tonight.'
expect_plan 15966M 1 \
  'hashplan: found no way to fit the files that must be rebuilt, though there may be one'
expect_plan 15900M 1 "hashplan: the files that must be rebuilt don't fit the time and disk together"
