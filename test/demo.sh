#!/bin/sh
# Plans the demo with the built program, $PROGRAM, and compares its guide with demo/guide.txt.
set -eu

demo=$(dirname "$0")/../demo
python3 "$demo/make_sounds.py" sounds
"$PROGRAM" plan "$demo/show.txt" sounds relaxed > report
diff "$demo/guide.txt" relaxed/guide.txt
