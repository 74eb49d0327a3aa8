#!/bin/sh
# Tries the built program, $PROGRAM, in an empty folder.
set -eu

"$PROGRAM" example > launch.json
grep -q '"policies"' launch.json
