#!/bin/sh
# Plans a tenth of the site that the program is timed on. The checksums are of the reports that it
# prints when it's made to take every layout through every record. So this notices any change to a
# large report. It's worked_out.stet that says whether a changed one is right.
set -eu
sh "$(dirname "$0")/../example/whole_site.sh" site 2000000

expect_plan() {
  "$PROGRAM" plan site --window "$1" --disk "$2" > plan
  [ "$(cksum < plan)" = "$3" ] || { echo "the plan for $1 and $2 has changed:"; cat plan; exit 1; }
}

expect_plan 24m 400M '1143700289 25018'
expect_plan 48m 2G '3645767181 32228'

export STET_CORES=1
expect_plan 24m 400M '1143700289 25018'
