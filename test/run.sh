#!/bin/sh
# Tests the exit codes of the built program, $PROGRAM. It runs in an empty folder.
set -e

"$PROGRAM" --help | grep -q usage
"$PROGRAM" check "$(dirname "$0")/../example" | grep -q 'no mistakes'

code=0
"$PROGRAM" check missing 2> err || code=$?
[ "$code" = 2 ]
grep -q 'no such file or folder' err
