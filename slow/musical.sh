#!/bin/sh
# Times a built program on the two-hour musical, which needs 2 GB of temporary space.
# Usage: slow/musical.sh PROGRAM
set -eu

folder=$(mktemp -d)
trap 'rm -r "$folder"' EXIT
python3 "$(dirname "$0")/make_musical.py" "$folder"
time "$1" measure "$folder/show.txt" "$folder/sounds" > "$folder/report"
time "$1" plan "$folder/show.txt" "$folder/sounds" "$folder/out" >> "$folder/report"

# This sum came from a planner that mixed every step in full, and separate scripts then put back its
# needless changes and gave each bang one line.
sum=$(cat "$folder/report" "$folder/out/show.txt" "$folder/out/guide.txt" | cksum)
[ "$sum" = "3451551642 2452149" ] || { echo "the answers have changed"; exit 1; }

# With level cues and stops, it should plan in at most three times as long.
time "$1" plan "$folder/levels.txt" "$folder/sounds" "$folder/levels" > "$folder/report"
"$1" measure "$folder/levels/show.txt" "$folder/sounds" > "$folder/measured"
sed '1,/^AS REVISED$/d' "$folder/report" | cmp - "$folder/measured"

# On four cores, each of these should take at most 20 s.
for songs in 27 30; do
  time timeout 20 "$1" plan "$folder/tracks$songs.txt" "$folder/sounds" "$folder/$songs" > /dev/null
done
