#!/bin/sh
# Runs the built program, $PROGRAM, with little room for open files. It runs in an empty folder.
set -eu

export STET_CORES=4
mkdir sounds
cat > show <<'END'
title "Test"
rate 100
channels 1
room -40
limit loudness -30
limit sound-jump 15
limit brightness 800
limit light-jump 50
allow sound-cut 1
END
for n in $(seq 130); do
  printf '\000\100' > "sounds/$n.raw"
  echo "$((n / 60)):$((n % 60)) sound S$n $n.raw \"A click\"" >> show
done
echo '3:00 end' >> show

"$PROGRAM" plan show sounds out > expected
for limit in $(seq 32 180); do
  (ulimit -n "$limit" && "$PROGRAM" plan show sounds "out$limit") > report 2> err &&
    cmp expected report || { echo "with a limit of $limit: $(cat err)"; exit 1; }
done
