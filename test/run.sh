#!/bin/sh
# Tests the output and exit codes of the built program, $PROGRAM. It runs in an empty folder.
set -eu

# Runs a command, saves what it prints in the files out and err, and checks its exit code.
expect_exit() {
  expected_code=$1
  shift
  code=0
  "$@" > out 2> err || code=$?
  if [ "$code" != "$expected_code" ]; then
    echo "$*: expected exit code $expected_code, but got $code: $(cat err)"
    exit 1
  fi
}

expect_text() {
  grep -qF -- "$2" "$1" || { echo "expected '$2' in $1, but got: $(cat "$1")"; exit 1; }
}

mkdir sounds
printf '\000\100%.0s' $(seq 4800) > sounds/bang.raw
cat > show <<'END'
title "Test"
rate 48000
channels 1
room -40
limit loudness -12
limit sound-jump 15
limit brightness 800
limit light-jump 50
allow sound-cut 9
0:01 sound S1 bang.raw "A bang"
0:05 end
END
expect_exit 0 "$PROGRAM" measure show sounds
expect_text out '-6.0 dB  0:01.09'

expect_exit 0 "$PROGRAM" plan show sounds relaxed
expect_text relaxed/show.txt 'sound S1 bang.raw level -9 fade 0 "A bang"'
expect_text relaxed/guide.txt '0:01 to 0:02  Sudden sound: A bang'
expect_exit 3 "$PROGRAM" plan show sounds relaxed

expect_exit 2 "$PROGRAM" measure missing sounds
expect_text err 'no such file or folder'

expect_exit 0 "$PROGRAM" --help
expect_text out usage
