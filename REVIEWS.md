# Reviews

Each review describes the program at its commit. The three bugs below have since been dealt with, as have the wrong label, the cleared folder and the links' messages. README.md says what holds today.

## 2027-01-08, at 5b85a98

One bug, in a rare kind of save. `/` stands for a newline below.

### Bug: half a save that first makes the file longer can send the driver to unload

**Input.** `LIST 1/A/B/C/END 1/` is in force, and A, B and C are loaded. A planner saves a list with a mistyped `END`, whose last line is a comment with no newline. loadwatch sees it finished, and refuses it. The next save, `LIST 3/# Sam/A/B/C/D/E/F/END 3/`, reserves its 31 bytes without emptying the file, writes the first 10, and dies.

```sh
mkdir bay
printf 'LIST 1\nA\nB\nC\nEND 1\n' > bay/list.txt
printf 'LOAD A\nLOAD B\nLOAD C\n' > bay/scans.log
tmp/main bay --once
printf 'LIST 2\nA\nB\nC\nEND 3\n# Pat' > bay/list.txt
tmp/main bay --once
truncate -s 31 bay/list.txt
printf 'LIST 3\n# S' 1<> bay/list.txt
tmp/main bay --once
cat bay/instructions.txt
```

**The right answer** is revision 1 still in force, a note that list.txt is ignored, and no moves. SPEC.md says that "a half-saved list never sends anyone to unload", as does rule 5 in NOTES.md. It's neither of the two kinds that README.md excepts: the refused file was seen finished (it's in kept/refused.txt), its `END 3` was a line of its own, and the save wrote from the start. Every list that anyone meant to save begins A B C.

**The program** puts in force a list that nobody wrote, with no note:

```text
List: revision 3
Loaded, front first: A B C
Set aside: no pallets

1. UNLOAD C and SET ASIDE to reload
2. UNLOAD B and SET ASIDE to stay behind
3. UNLOAD A and SET ASIDE to stay behind
4. RELOAD C
```

It's the same from a watcher, and with `posix_fallocate` in place of `truncate`. The answer is right if the file isn't made longer, or if `# Pat` has its newline.

### For the owner to decide

These follow from what README.md or NOTES.md says, so they aren't counted as bugs. Each was tried, and could hurt someone.

1. **A save after the truck has left can make its manifest clean.** A B C are sealed under revision 1, and `LIST 1/A/D/C/END 1/` has been refused. With loadwatch not running, log `DEPART S7`, put the old list back, and run it. The manifest says `left matching revision 1` with no note, despite rule 13. Likewise a truck that left with the wrong load has `left matching revision 2` if that's saved afterward to fit. Should the manifest say when a changed list and the departure were found together?
2. **A scan between two comments is lost in silence,** despite rule 8. With the list A B, the log `LOAD A/LOAD B/# teaUNLOAD B# back/` gives DONE, and then `left matching`, with B on the dock.
3. **A pallet written as `#4471` is a comment.** `LIST 1/A/B/#4471/END 1/` with A and B loaded gives DONE, and then `left matching`, with nothing missing and no note.
4. **README.md's two kinds of half save do send the driver to unload.** Each gave the four moves above: `LIST 3/# S` over a `LIST 2/A/B/C/END 3/` that loadwatch hadn't seen, and `END 2/` and then `LIST 2/# S` over the two ends of revision 1.
5. **An unended line can still be misread.** With A B listed and loaded, `TRAILER A B# ok/` tells the driver to unload `ok` and `B#`. A stray `UN` before `LOAD B/` leaves B counted as set aside, in the manifest too.
6. **A killed watcher's DONE stays.** After SIGKILL and a save of revision 2, the instructions still say DONE, and nothing shows that they're stale.
7. **Removing kept/shipment.json rewrites the manifest without a word.** One that said `left matching revision 1`, with a note, became `left without matching revision 2`, with none, by a list saved after GONE.
8. **Another load's manifest.txt stays until this truck leaves.** If it's copied into a new folder, it goes on saying GONE while the truck is at the dock.

### Smaller things

- If list.txt or scans.log is a link out of the folder, the instructions say `access is denied`, and standard error has advice about package.stet that's meant for a programmer.
- A scans.log that's a link to a missing file counts as a log that has never existed, so a mistyped link gets FETCH moves and no warning.
- A program that opens list.txt with `O_NONBLOCK` while the watcher is looking can get `EWOULDBLOCK`. That was 13 opens in 5.6 million.

### What else was tried, and was right

All of it was on the built program.

- 17,500 random saves and scans, with 178 departures, against a model written for this review. Every move and manifest agreed.
- 23 states of list.txt at a departure, including empty, missing, open for writing, a folder, a pipe, links, a link to instructions.txt, UTF-16, two lists in one file, the largest revision and a 100,000-byte ID. The manifest's note was always the dock's, and the manifest came back the same after it was removed.
- 300 kills at random moments around a departure, each followed by a new list. No manifest changed, and no stray file was left.
- A rotated and mended log, a record cut short, a second run, one truck's folder inside another, odd folder names and paths, and a limit on file size.
- A full pipe and a paused terminal as standard error, 25 s of nonstop saves, and a linked log among nonstop other changes.
- test/large.sh with 1,000,000 pallets, which took 13 s in all.

Not tried: a watcher that isn't root, a network share and a real power cut.

## 2027-01-08, second review, at 6ca94f0

The code is the same as above, so that bug and those questions still stand. This review looked mostly at how loadwatch gets on with the system and with other programs, and found two more bugs. Both need an unusual setup.

### Bug 1: a watcher that's stopped while a file is holding it up leaves a false DONE

**Input.** A B C are loaded for revision 1. Another program has a write lease on scans.log, and is slow to give it up, as a file server may be when its client has dropped off the network. A planner saves revision 2, and the watcher is sent SIGTERM.

```sh
mkdir bay
printf 'LIST 1\nA\nB\nC\nEND 1\n' > bay/list.txt
printf 'LOAD A\nLOAD B\nLOAD C\n' > bay/scans.log
tmp/main bay & watcher=$!
sleep 1
python3 -c 'import fcntl, signal, time
signal.signal(signal.SIGIO, signal.SIG_IGN)
log = open("bay/scans.log")
fcntl.fcntl(log, fcntl.F_SETLEASE, fcntl.F_WRLCK)
time.sleep(10)' &
sleep 0.5
printf 'LIST 2\nA\nD\nC\nEND 2\n' > bay/list.txt
sleep 1; kill $watcher; wait
cat bay/instructions.txt
```

**The right answer** is `STOP: loadwatch isn't following this truck.`, or no file. NOTES.md says that a watcher that exits leaves one of those, and that SIGTERM counts as an exit. README.md calls it proved that such a watcher tries to withdraw the instructions. The folder can be written the whole time.

**The program** prints `stopped: the grace period after a signal ran out`, and dies of the signal. It leaves `List: revision 1` and `DONE: the trailer matches the list.`, with no note, until someone runs it again. The truck would leave with B in place of D.

- It's the same with the lease on list.txt or instructions.txt, and `UNLOAD C` logged in place of the save.
- SIGTERM also left DONE on a disk that took 6 s for each sync, which was made with `strace -e inject=fsync:delay_enter=6000000`. At 1 s it left STOP, and at 2 s or 3 s no file.
- With no signal, and a lease that's never given up, the false DONE stood for 45 s, until Linux broke the lease. The watcher said nothing meanwhile.

### Bug 2: some links to a file in the folder are refused

**Input.** list.txt links to the file beside it, by a full path that passes through a link to the folder.

```sh
loadwatch=$PWD/tmp/main
mkdir -p trucks/17
ln -s trucks/17 bay
cd bay
printf 'LIST 1\nA\nEND 1\n' > rev1.txt
ln -s "$PWD/rev1.txt" list.txt
"$loadwatch" . --once
cat list.txt instructions.txt
```

**The right answer** is revision 1, and `1. FETCH A and load it`. NOTES.md says that "list.txt and scans.log may be symbolic links to other files in the folder", and `cat` reads this one.

**The program** says `Note: list.txt is ignored, as it can't be read (access is denied).` and `STOP: there's no valid list yet.` Standard error says that the link points outside its folder, which isn't so. The same folder works if it's given as `bay`, and fails as `trucks/17`. In a folder that isn't a link, `ln -s ../plain/today.log plain/scans.log` likewise gives `STOP: the scan log can't be read (access is denied).` The driver is told, so this holds up a load, but doesn't spoil one.

### For the owner to decide

These follow from what README.md or NOTES.md says, so they aren't counted as bugs. Each was tried, and could hurt someone. Unless it says otherwise, `LIST 1/A/B/C/END 1/` is in force, and A, B and C are loaded.

1. **Scanning the wrong label can ship an extra pallet under "left matching".** The list becomes just A. The driver takes out C, but scans `UNLOAD B`. Both count as set aside, with no doubt, and the manifest says `left matching revision 2` with B still inside. Should unloading a pallet that isn't at the door stop the driver, as loading one that's further in does?
2. **A `DEPART` that's scanned too early leaves a clean, wrong manifest.** After `SEAL S7/DEPART S7/UNSEAL S7/UNLOAD C/SEAL S8/DEPART S8/`, it shows A B C under seal S7, and `left matching`. Only the instructions mention the later scans.
3. **A folder that's cleared with `rm bay/*` gives the next truck the last one's manifest,** since kept/ survives. With the same standing list and the new log `LOAD A/SEAL S9/DEPART S9/`, both files say that A B C `left matching revision 1` under seal S7. Neither has a note.
4. **Two planners who save at once, with the same number, can put a blend in force.** Both empty the file. One writes `LIST 2/A/`, the other `LIST 2/X/B/C/END 2/`, and the first goes on with `B/D/END 2/`. The driver is told to unload everything for X B D, which neither wrote. With different numbers, a revision 3 that's saved while the other planner has the file open is ignored, and then lost when they write revision 2. That ends in DONE, with no note. Saving by rename avoids the blend.
5. **A refused list that couldn't be copied to kept/ doesn't guard against a half save.** While the watcher couldn't write, it saw `LIST 2/D/D/C/END 2/`, and then `LIST 2/A/` was written over that. Once it recovered, it told the driver to unload C and B. README.md's exception only speaks of a file that the watcher never saw finished.
6. **A last scan with no newline doesn't hold back DONE or the moves.** `UNLOAD C` gives DONE, and `SEAL S7` and a new list give four moves. Both have the note about the unended line.
7. **Ctrl-Z leaves DONE up, as SIGKILL does.** A suspended watcher (tried with SIGSTOP) also keeps the folder, so no other run can correct it.

A smaller thing: a list.txt with mode 600 is copied to a kept/list.txt that anyone can read.

### What else was tried, and was right

All of it was on the built program.

- 120,000 random saves, about half of them cut short, over whole, refused and half-saved lists. Each had a higher number, and either emptied the file, shortened it or wrote over it. Every list that came into force had just the pallets that its save had before `END`.
- A departure with SIGTERM, EIO, EINTR or ESTALE at each file call in turn, and ENOENT at each open, which was about 1,250 runs. No manifest changed, and one that missed the new list always had its note.
- Saves by vim, ed, `sed -i`, `cp`, `install` and `dd`, and a byte at a time with the watcher's lease denied, as it is for one that doesn't own list.txt.
- Subfolders made, moved and removed nonstop, a path of 6,000 bytes, names that aren't UTF-8, and the manifest, the instructions or a save's hidden file removed nonstop.
- Other programs' `flock` and `fcntl` locks on the list, the log and the instructions, and leases that are given up promptly.
- `nohup`, closed standard streams, and the message about an outside link sent to a full pipe, a full socket and a paused terminal.
- 300,000 `TRAILER` lines, 900,000 doubts and 2,000,000 `END` lines, each in under a second, and 100 MB of junk as list.txt in 3 s.

Not tried: another user's watcher, a real file server or network share, and a real power cut.
