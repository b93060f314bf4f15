#!/bin/bash
# Checks that an option doesn't make the built program, $PROGRAM, much slower when it has no more
# pages to send. It compares processor time, so a slow or busy machine doesn't matter.
set -eu

# Takes a trace, the options of a plain run, and more options that may cost up to four times as much.
check() {
  local TIMEFORMAT=%0U seconds limit
  seconds=$({ time "$PROGRAM" "$1" $2 > out; } 2>&1)
  limit=$((4 * (seconds + 1)))
  (ulimit -c 0 -t "$limit"; exec "$PROGRAM" "$1" $2 $3 > out) || {
    echo "$1 $2 $3: failed, or took over $limit s"
    exit 1
  }

  grep -q '^Move *finished' out
}

# On a slow link that loses confirmations, demands that have been met pile up at the source.
awk 'BEGIN {
  srand(1)
  print "pages 3000000"
  for (i = 0; i < 3000000; i++) printf "read %d 0\n", rand() * 2999999
}' > random
check random "--loss 50" "--page-interval 100"

# Eight scans take turns, slowly enough that the source has sent all that it can predict.
awk 'BEGIN {
  print "pages 1000000"
  for (i = 0; i < 125000; i++) {
    for (scan = 0; scan < 8; scan++) printf "read %d 0\ncompute 1\n", scan * 125000 + i
  }
}' > scans
check scans "" "--lookahead 4096"

# The machine keeps writing to two pages that are far apart, so the sweep has to skip all the rest.
awk 'BEGIN {
  print "pages 2000000"
  for (i = 0; i < 3000000; i++) printf "write %d 0 1\n", i % 2 * 1999999
}' > hot
check hot "" "--precopy 1000000000"
