#!/bin/sh
# Runs the built program, $PROGRAM, with real files, events and signals, in an empty folder.
set -eu
. "$(dirname "$0")/helpers.sh"
cd -P .

start_watcher() {
  timeout --foreground 120 "$PROGRAM" bay &
  watcher=$!
  trap '[ -z "$watcher" ] || kill "$watcher"' EXIT
}

mkdir bay
start_watcher
wait_for "STOP: there's no valid list yet"
printf 'LIST 1\nA\nB\nC\nEND 1\n' > bay/list.txt
wait_for '1. FETCH A'
"$PROGRAM" bay --once 2>&1 | grep -qF 'another loadwatch is using bay'

# The scanner keeps its log open, and writes a line in two pieces.
exec 3>> bay/scans.log
printf 'LOAD A\nLOAD B' >&3
wait_for '1. FETCH B'
printf '\n' >&3
wait_for '1. FETCH C'
exec 3>&-

# One save is cut short, and the next arrives by a rename.
printf 'LIST 2\nA\n' > bay/list.txt
wait_for 'may be half saved'
wait_for '1. FETCH C'
printf 'LIST 2\nA\nC\nB\nEND 2\n' > draft
mv draft bay/list.txt
wait_for '1. UNLOAD B'

# A list that's patched in place looks whole, and for a while has X at the front.
exec 3<> bay/list.txt
printf 'LIST 3\nX\nC\nB\nEND 3\n' >&3
wait_for 'a program is still writing it'
wait_for 'List: revision 2'
printf 'LIST 3\nA' 1<> bay/list.txt
exec 3>&-
wait_for 'List: revision 3'
wait_for '2. FETCH C'

# A list is refused, and the save that mends it dies with D in place of C.
printf 'LIST 4\nD\nD\nB\nEND 4\n' > bay/list.txt
wait_for 'it has D twice'
printf 'LIST 4\nA\n' 1<> bay/list.txt
wait_for 'half saved over a refused list'
wait_for 'List: revision 3'

kill "$watcher"
expect_exit 143
wait_for "STOP: loadwatch isn't following"

# The watcher ends when its folder is filed away.
echo 'UNLOAD B' >> bay/scans.log
start_watcher
wait_for 'Set aside: B'
mv bay departed
expect_exit 1
grep -qF "STOP: loadwatch isn't following" departed/instructions.txt

# A truck leaves, and a folder is in the manifest's way until it's removed.
mkdir bay bay/manifest.txt
printf 'LIST 1\nA\nEND 1\n' > bay/list.txt
printf 'LOAD A\nSEAL S7\n' > bay/scans.log
start_watcher
wait_for 'Seal: S7'
echo 'DEPART S7' >> bay/scans.log
wait_for "STOP: loadwatch isn't following"
rmdir bay/manifest.txt
wait_for 'GONE: the truck left matching revision 1.'
cp bay/manifest.txt shipped

# A link in its place is replaced, and isn't written through.
ln -sf ../departed/list.txt bay/manifest.txt
printf 'LIST 2\nEND 2\n' > bay/list.txt
wait_for 'list.txt is ignored, as the truck has left'
kill "$watcher"
expect_exit 143
cmp shipped bay/manifest.txt
grep -qF 'LIST 4' departed/list.txt
rm -r bay

# A truck leaves while a new list is still open, and the manifest says so even once it's closed.
mkdir bay
printf 'LIST 1\nA\nEND 1\n' > bay/list.txt
printf 'LOAD A\nSEAL S7\n' > bay/scans.log
"$PROGRAM" bay --once
exec 3> bay/list.txt
printf 'LIST 2\nD\nEND 2\n' >&3
echo 'DEPART S7' >> bay/scans.log
"$PROGRAM" bay --once 3>&-
exec 3>&-
mv bay/manifest.txt shipped
grep -qxF 'Note: list.txt is ignored, as a program is still writing it.' shipped
"$PROGRAM" bay --once
cmp shipped bay/manifest.txt
rm -r bay

# A full path works by the folder's real name, or the one that it was given by. Others are refused,
# with nothing on standard error.
mkdir bay
ln -s bay alias
printf 'LIST 1\nA\nEND 1\n' > bay/list.txt
echo 'LOAD A' | tee outside.log > bay/today.log
for target in "$PWD/bay/today.log" "$PWD/alias/today.log"; do
  ln -sf "$target" bay/scans.log
  "$PROGRAM" alias --once
  wait_for DONE
done
for target in ../bay/today.log "$PWD/alias/today.log" "$PWD/outside.log"; do
  ln -sf "$target" bay/scans.log
  "$PROGRAM" bay --once 2>&1 | diff /dev/null -
  wait_for "STOP: the scan log can't be read (its link's path leaves the folder)."
done
rm -r bay

# A named pipe in place of a file doesn't hang it.
mkdir bay
mkfifo bay/list.txt bay/scans.log
timeout 20 "$PROGRAM" bay --once
wait_for "STOP: the scan log can't be read"
