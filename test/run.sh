#!/bin/sh
# Tests the output and exit codes of the built program, $PROGRAM. It runs in an empty folder.
set -eu

printf 'page: Home\n| Yes | -> Food\npage: Food\n| Pizza\n' > board.txt
"$PROGRAM" board.txt > out
grep -q Food out
