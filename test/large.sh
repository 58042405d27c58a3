#!/bin/sh
# Nothing limits a list or a log, so this gives $PROGRAM far more than any truck holds. Work that
# grew with the square of the size would run into the time limit.
set -eu

pallets=${PALLETS:-300000}
mkdir bay
{ echo 'LIST 1'; echo P1; seq -f 'P%.0f' "$pallets" -1 2; echo 'END 1'; } > bay/list.txt
{
  seq -f 'LOAD P%.0f' "$pallets"
  seq -f 'UNLOAD P%.0f' "$pallets" -1 1
  seq -f 'LOAD P%.0f' "$pallets"
} > bay/scans.log

timeout 50 "$PROGRAM" bay --once

{
  seq -f 'UNLOAD P%.0f and SET ASIDE to reload' "$pallets" -1 2
  seq -f 'RELOAD P%.0f' "$pallets" -1 2
} | nl -w1 -s'. ' > expected
sed '1,/^$/d' bay/instructions.txt | cmp - expected
