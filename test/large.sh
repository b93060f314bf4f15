#!/bin/sh
# Moves large machines with the built program, $PROGRAM, and compares their reads with awk's.
set -eu

# Takes the count of pages, and then the options. The trace mixes a scan, hot pages and random ones.
check() {
  awk -v pages="$1" 'BEGIN {
    srand(1)
    printf "pages %d\n", pages
    for (i = 0; i < 300000; i++) {
      page = i % 3 == 0 ? (pages / 2 + i) % pages : i % 3 == 1 ? rand() * 500 : rand() * (pages - 1)
      if (i % 5 == 0) printf "write %d %d %d\n", page, i % 8, i
      else printf "read %d %d\n", page, i % 8
    }
  }' > trace
  shift
  awk '
    $1 == "write" { written[$2, $3] = $4 }
    $1 == "read" { printf "%d\n", (($2, $3) in written) ? written[$2, $3] : $2 * 100 + $3 }
  ' trace > expected
  "$PROGRAM" trace --reads "$@" > out
  cmp expected out
}

check 200000 --loss 30 --duplication 30 --jitter 50 --outage 1000 5000 --outage 90000 1000000000
check 16777216
check 200000 --precopy 250000 --loss 30 --duplication 30 --jitter 50 --outage 240000 20000
check 16777216 --precopy 150000
check 16777216 --precopy 250000 --cancel 150000 --loss 30 --duplication 30 --jitter 50
