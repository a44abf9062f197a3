#!/bin/sh
# Plans the demo with the built program, $PROGRAM, and compares its guide with demo/guide.txt.
# README.md has to quote its report and its guide as they are.
set -eu

demo=$(dirname "$0")/../demo
python3 "$demo/make_sounds.py" sounds
"$PROGRAM" plan "$demo/show.txt" sounds relaxed > report
diff "$demo/guide.txt" relaxed/guide.txt

quoted() { sed -n "/^\`\`\`$1\$/,/^\`\`\`\$/p" "$demo/../README.md" | sed '1d;$d'; }
quoted report > quoted-report
quoted guide > quoted-guide
sed -n '/^CHANGES$/,$p' report | diff quoted-report -
grep -A2 '^The storm' relaxed/guide.txt | diff quoted-guide -
