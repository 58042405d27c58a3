# Reviews

## 2027-01-08, at 5b85a98

One bug, in a rare kind of save. `/` stands for a newline below.

### Bug: half a save that first makes the file longer can send the driver to unload

**Input.** `LIST 1/A/B/C/END 1/` is in force, and A, B and C are loaded. A planner saves a list with a mistyped `END`, whose last line is a comment with no newline. loadwatch sees it finished, and refuses it. The next save, `LIST 3/# Sam/A/B/C/D/E/F/END 3/`, reserves its 31 bytes without emptying the file, writes the first 10, and dies.

```sh
mkdir bay
printf 'LIST 1\nA\nB\nC\nEND 1\n' > bay/list.txt
printf 'LOAD A\nLOAD B\nLOAD C\n' > bay/scans.log
tmp/main bay --once
printf 'LIST 2\nA\nB\nC\nEND 3\n# Pat' > bay/list.txt
tmp/main bay --once
truncate -s 31 bay/list.txt
printf 'LIST 3\n# S' 1<> bay/list.txt
tmp/main bay --once
cat bay/instructions.txt
```

**The right answer** is revision 1 still in force, a note that list.txt is ignored, and no moves. SPEC.md says that "a half-saved list never sends anyone to unload", as does rule 5 in NOTES.md. It's neither of the two kinds that README.md excepts: the refused file was seen finished (it's in kept/refused.txt), its `END 3` was a line of its own, and the save wrote from the start. Every list that anyone meant to save begins A B C.

**The program** puts in force a list that nobody wrote, with no note:

```text
List: revision 3
Loaded, front first: A B C
Set aside: no pallets

1. UNLOAD C and SET ASIDE to reload
2. UNLOAD B and SET ASIDE to stay behind
3. UNLOAD A and SET ASIDE to stay behind
4. RELOAD C
```

It's the same from a watcher, and with `posix_fallocate` in place of `truncate`. The answer is right if the file isn't made longer, or if `# Pat` has its newline.

### For the owner to decide

These follow from what README.md or NOTES.md says, so they aren't counted as bugs. Each was tried, and could hurt someone.

1. **A save after the truck has left can make its manifest clean.** A B C are sealed under revision 1, and `LIST 1/A/D/C/END 1/` has been refused. With loadwatch not running, log `DEPART S7`, put the old list back, and run it. The manifest says `left matching revision 1` with no note, despite rule 13. Likewise a truck that left with the wrong load has `left matching revision 2` if that's saved afterward to fit. Should the manifest say when a changed list and the departure were found together?
2. **A scan between two comments is lost in silence,** despite rule 8. With the list A B, the log `LOAD A/LOAD B/# teaUNLOAD B# back/` gives DONE, and then `left matching`, with B on the dock.
3. **A pallet written as `#4471` is a comment.** `LIST 1/A/B/#4471/END 1/` with A and B loaded gives DONE, and then `left matching`, with nothing missing and no note.
4. **README.md's two kinds of half save do send the driver to unload.** Each gave the four moves above: `LIST 3/# S` over a `LIST 2/A/B/C/END 3/` that loadwatch hadn't seen, and `END 2/` and then `LIST 2/# S` over the two ends of revision 1.
5. **An unended line can still be misread.** With A B listed and loaded, `TRAILER A B# ok/` tells the driver to unload `ok` and `B#`. A stray `UN` before `LOAD B/` leaves B counted as set aside, in the manifest too.
6. **A killed watcher's DONE stays.** After SIGKILL and a save of revision 2, the instructions still say DONE, and nothing shows that they're stale.
7. **Removing kept/shipment.json rewrites the manifest without a word.** One that said `left matching revision 1`, with a note, became `left without matching revision 2`, with none, by a list saved after GONE.
8. **Another load's manifest.txt stays until this truck leaves.** If it's copied into a new folder, it goes on saying GONE while the truck is at the dock.

### Smaller things

- If list.txt or scans.log is a link out of the folder, the instructions say `access is denied`, and standard error has advice about package.stet that's meant for a programmer.
- A scans.log that's a link to a missing file counts as a log that has never existed, so a mistyped link gets FETCH moves and no warning.
- A program that opens list.txt with `O_NONBLOCK` while the watcher is looking can get `EWOULDBLOCK`. That was 13 opens in 5.6 million.

### What else was tried, and was right

All of it was on the built program.

- 17,500 random saves and scans, with 178 departures, against a model written for this review. Every move and manifest agreed.
- 23 states of list.txt at a departure, including empty, missing, open for writing, a folder, a pipe, links, a link to instructions.txt, UTF-16, two lists in one file, the largest revision and a 100,000-byte ID. The manifest's note was always the dock's, and the manifest came back the same after it was removed.
- 300 kills at random moments around a departure, each followed by a new list. No manifest changed, and no stray file was left.
- A rotated and mended log, a record cut short, a second run, one truck's folder inside another, odd folder names and paths, and a limit on file size.
- A full pipe and a paused terminal as standard error, 25 s of nonstop saves, and a linked log among nonstop other changes.
- test/large.sh with 1,000,000 pallets, which took 13 s in all.

Not tried: a watcher that isn't root, a network share and a real power cut.
