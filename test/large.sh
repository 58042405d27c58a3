#!/bin/sh
# Nothing limits a list or a log, so this gives $PROGRAM far more than any truck holds. Work that
# grew with the square of the size would run into the time limit.
set -eu

pallets=${PALLETS:-300000}
mkdir bay
{ echo 'LIST 1'; echo P1; seq -f 'P%.0f' "$pallets" -1 2; echo 'END 1'; } > bay/list.txt
{
  seq -f 'LOAD P%.0f' "$pallets"
  seq -f 'UNLOAD P%.0f' "$pallets" -1 1
  seq -f 'LOAD P%.0f' "$pallets"
} > bay/scans.log

timeout 50 "$PROGRAM" bay --once

{
  seq -f 'UNLOAD P%.0f and SET ASIDE to reload' "$pallets" -1 2
  seq -f 'RELOAD P%.0f' "$pallets" -1 2
} | nl -w1 -s'. ' > expected
sed '1,/^$/d' bay/instructions.txt | cmp - expected

# The truck leaves under a list that has none of its pallets. The second run starts from the record.
{ echo 'LIST 2'; seq -f 'Q%.0f' "$pallets"; echo 'END 2'; } > bay/list.txt
printf 'SEAL S7\nDEPART S7\n' >> bay/scans.log
loaded=$(seq -s' ' -f 'P%.0f' "$pallets")
cat > expected << END
List: revision 2
Loaded, front first: $loaded
Set aside: no pallets
Seal: S7
Listed but not loaded: $(seq -s' ' -f 'Q%.0f' "$pallets")
Loaded but not listed: $loaded

GONE: the truck left without matching revision 2.
END

for _ in 1 2; do
  timeout 50 "$PROGRAM" bay --once
  cmp bay/manifest.txt expected
  rm bay/manifest.txt
done
