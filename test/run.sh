#!/bin/sh
# Tries the built program, $PROGRAM, in an empty folder.
set -eu

expect_text() {
  grep -qF -- "$2" "$1" || { echo "expected '$2' in $1, but got: $(cat "$1")"; exit 1; }
}

"$PROGRAM" example > launch.json

# Policies run on several cores, which mustn't change the report.
"$PROGRAM" compare launch.json --weeks 1 --warm-up 2 > first
"$PROGRAM" compare launch.json --weeks 1 --warm-up 2 > second
diff first second
expect_text first 'Late-night parties'

# Widening trades lopsided games for shorter waits, so for everyone the best rate is in between.
"$PROGRAM" sweep launch.json slow 0 40 2000 --weeks 1 --warm-up 4 > swept
grep -m 1 'Most fair games' swept > verdict
echo 'Most fair games: 40/min.' | diff - verdict

code=0
"$PROGRAM" compare missing.json 2> error || code=$?
[ "$code" = 2 ]
expect_text error 'no such file or folder'

code=0
"$PROGRAM" example > /dev/full 2> error || code=$?
[ "$code" = 3 ]
expect_text error 'output was lost'
