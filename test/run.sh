#!/bin/sh
# Runs the built program, $PROGRAM, on real files. It starts in an empty folder.
set -eu

mkdir bay
printf 'LIST 1\nA\nB\nC\nEND 1\n' > bay/list.txt
printf 'LOAD A\nLOAD B\n' > bay/scans.log
"$PROGRAM" bay
grep -qF '1. FETCH C' bay/instructions.txt

# A named pipe in place of a file doesn't hang it.
mkdir piped
mkfifo piped/list.txt piped/scans.log
timeout 20 "$PROGRAM" piped
grep -qF "STOP: the scan log can't be read" piped/instructions.txt
