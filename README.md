# loadwatch

Planners keep revising a truck's loading list while a forklift driver works through it. The trailer is loaded in one line from one door, so changing an early pallet means taking out those behind it. loadwatch follows the list and the log of pallet scans, and keeps a file of just the moves that the driver needs to catch up. When the truck leaves, it records what left. It runs on Linux.

## Try it

Build it with `stet release -o out/loadwatch`. In this example, a driver loads three pallets, and then a planner swaps B for D.

```sh
mkdir bay
printf 'LIST 1\nA\nB\nC\nEND 1\n' > bay/list.txt
out/loadwatch bay &
printf 'LOAD A\nLOAD B\nLOAD C\n' >> bay/scans.log
printf 'LIST 2\nA\nD\nC\nEND 2\n' > bay/list.txt
sleep 1; cat bay/instructions.txt
```
```text
List: revision 2
Loaded, front first: A B C
Set aside: no pallets

1. UNLOAD C and SET ASIDE to reload
2. UNLOAD B and SET ASIDE to stay behind
3. FETCH D and load it
4. RELOAD C
```

The driver makes those moves and seals the trailer, and the truck leaves.

```sh
printf 'UNLOAD C\nUNLOAD B\nLOAD D\nLOAD C\nSEAL S7\nDEPART S7\n' >> bay/scans.log
sleep 1; cat bay/manifest.txt
kill $!
```
```text
List: revision 2
Loaded, front first: A D C
Set aside: B
Seal: S7
Listed but not loaded: no pallets
Loaded but not listed: no pallets

GONE: the truck left matching revision 2.
```

## Everyday use

**Use a new folder for each load,** and run one loadwatch on it. It watches until it gets a signal, or with `--once` writes the instructions and exits. It exits with 1 if it can't use the folder, and with 2 for a wrong command line. Its subfolder kept/ has the copies and the record that let it carry on after a restart.

### The planner saves list.txt

The list has `LIST` and a revision number, then one pallet ID on each line, starting at the front of the trailer, and then `END` and the same number. A line that begins with `#` is a comment, here and in the log.

**Give every save a higher number,** even one that mends a refused list, since that's how a whole list is told from a half-saved one. Where you can, **save by renaming a finished file over list.txt.** While the file is unfinished, wrong or missing, it's ignored: the last valid list stays in force, and a note in the instructions says why. To go back to a lower number, remove kept/list.txt before the truck leaves.

### The scanner adds to scans.log

The log may only grow, and a line counts once its newline is written.

| Line | Meaning |
|-|-|
| `LOAD A` | A went in at the door. |
| `UNLOAD A` | A came out, and was set aside. |
| `TRAILER A B C` | Someone looked inside, and found these, front first. |
| `SEAL S7` | Seal S7 was put on, whether or not the load is right. |
| `UNSEAL S7` | Seal S7 was taken off. |
| `DEPART S7` | The truck left under seal S7, right or not. |

While a seal is on, the instructions name it and give no moves. It also comes off at a good `TRAILER` line, and at a `LOAD` or `UNLOAD` that changes what's inside.

### The driver reads instructions.txt

This file is replaced whole whenever it changes. Below its heading are numbered moves, `DONE` when the trailer matches the list, `GONE` once the truck has left, or `STOP`. **No instruction file means STOP too.**

| It says STOP because | To go on |
|-|-|
| there's no valid list yet | Save one. |
| there's a *doubt*: a scan is garbled, unloads a pallet that wasn't at the door, or can't be true, as when it names the wrong seal | Look in the trailer, and add a `TRAILER` line. |
| the log was removed, emptied, rotated or edited | Make it kept/scans.log, followed by just the scans that came after those. |
| the log can't be read | Mend what it names, such as the permissions or a link. |
| the trailer matches the list in force, but list.txt is ignored | Ask the planner to mend or close it, as the note says. Any moves or other STOP come first. |
| a seal is on, but the trailer doesn't match the list | Ask the planner, or break the seal and log `UNSEAL`. |
| loadwatch isn't following the truck | See its standard error, and start it again if it has exited. |

### The truck leaves, and gets manifest.txt

The manifest is the shipping record. It's written before the instructions say GONE, and they say STOP while it can't be saved. It stays when loadwatch exits. If it's removed or altered, it's put back within three seconds, or by the next run. Both files end with the first of these lines that applies.

| The last line | When |
|-|-|
| `GONE: the truck left, and its load wasn't confirmed.` | There was a doubt, or no list. |
| `GONE: the truck left matching revision 3.` | The trailer held just that list's pallets, in its order. |
| `GONE: the truck left without matching revision 3.` | It held anything else. |

If list.txt was ignored when the departure was recorded, the manifest has a `Note:` line with the reason that the instructions would have given. The load is still judged by the list in force, so **a truck that "left matching" with this note may lack a planner's change.**

From then on, no list comes into force and no scan counts. The instructions only gain a note when list.txt changes, the log has later scans, or it's no longer this truck's log. The next load sees that last note after `rm bay/*`, which leaves kept/.

## Limits

**Saving a list**
- Two kinds of half save can't be told from a whole one, and could send a driver to unload. One dies while writing over a file, without emptying it, when its `END` and number are already in that file, and the watcher never saw that file finished or they weren't a line of their own. The other writes its last line before its middle, and then dies or can't be seen to have the file open.
- A refused list that couldn't be kept, as on a full disk, isn't remembered. Half a save over it is then like the first kind.
- Two planners who save into the file at once can leave a blend of their lists, which comes into force if they used the same number. With different numbers, one save can be lost, with no note.
- Saving by a rename rules out half saves and blends. Failing that, run loadwatch as the owner of list.txt or as root, on a local disk, so that Linux tells it whether a program has the file open for writing. That catches a save that's still going on, but not one that has died.
- A new list is refused if it has a zero byte anywhere, even in a comment.
- A pallet that's written as `#4471` is skipped as a comment, with no note.

**Scans**
- A comment that lacks its newline swallows the next scan. So a comment in the log is garbled if one of its words ends in `TRAILER`, or its last word but one ends in `LOAD`, `SEAL` or `DEPART`, even in a log that was already kept. That means that a scan can't be commented out: `#LOAD B` and `# UNLOAD B` raise a doubt, though `# load B` doesn't.
- A `#` inside a word is part of that word, so a comment that runs on from an unended scan can be misread. `TRAILER A B# ok` reads as three pallets, and `# teaLOAD B# back` as one comment.
- An unended line and the next scan are misread if together they spell one scan, as `UN` does with `LOAD A` or `SEAL S7`, or `LOAD A` with a bare `TRAILER`.
- A last scan that lacks its newline gets a note, but doesn't hold back the moves or DONE.

**Departures**
- If loadwatch finds a new list and the departure together, the list comes first. So a list that's saved after the truck has left, while loadwatch isn't running, is the one that the load is judged by, or that gets the note.
- The departure is recorded in kept/shipment.json. Leave that alone unless loadwatch reports that it's damaged. If it's removed, the departure is found afresh, with whatever list is there by then.
- A record from a loadwatch that didn't yet write the manifest's note still opens, and its manifest stays as it was. That older loadwatch reports a record with a note as damaged, so run the newer one on it, and don't remove it.

**Links and permissions**
- list.txt and scans.log may be symbolic links, but only to files in the folder or below it. Write the target as seen from the folder, as in `ln -s today.log bay/scans.log`. A full path works if it begins with the folder's real path, or spells the folder as the command line does.
- A link can't be read if it leads to nothing (`no such file or folder`). Nor can one that leads outside, goes out and back in as `../bay/today.log` does, or goes by any other name for the folder (`its link's path leaves the folder`). If such a path also has the folder as the command line spells it, standard error may get advice about package.stet, which you can ignore.
- The copies in kept/ don't take on the originals' permissions, so others may be able to read a private list there.

**Leases, disks and signals**
- Another program's lease on one of the truck's files, such as a file server's, holds up everything, even recording a departure or putting back a manifest. If that lasts a second, a watcher's instructions say STOP or are gone within five seconds of any change, and are right again within three seconds of its release. `--once` waits for up to a minute, and then fails.
- A program that opens list.txt with `O_NONBLOCK` while loadwatch is looking at it can, rarely, get `EWOULDBLOCK`.
- SIGINT, SIGTERM, SIGHUP, SIGQUIT and SIGXCPU leave STOP or no file, even under a lease or with slow syncs. Any other signal that kills or suspends loadwatch, a power cut or running out of memory leaves the last instructions, even DONE, until it runs again.
- The last instructions also stay on a disk that won't even remove a file, because it's read-only or has stopped answering. loadwatch says so on standard error if the disk answers, and a signal gives up on it after five seconds.
- With no signal, slow syncs just make the instructions late, and cause no STOP.
- A message can hold loadwatch up if standard error is a file on a disk that has stopped answering, or the system refused a second descriptor for it at the start.

## What's proved

The proofs are about one refresh, in which loadwatch reads the folder and brings its files up to date. They start from the bytes that it read, and don't rule out a crash.

- **The moves take the trailer that the scans describe to exactly the list,** through the one door, and no shorter series does. They never unload a pallet if it and all those in front of it are right, fetch one that's already here, or leave a listed one behind. While the list stays the same, scanning the first move leaves one fewer.
- **The driver reads just those moves, or DONE if there are none,** until the truck leaves. They read STOP instead exactly when one of the first six reasons in its table applies, so there's never a move while a seal is on.
- **Until a departure is recorded, a list comes into force exactly when it's valid and newer, and shows no sign of being half saved.** Those signs are a zero byte, an end that looks left over from a refused list, a writer that Linux reports, and a second reading that differs. Otherwise the same list stays in force, and list.txt counts as ignored unless it gives exactly that list.
- **Every whole line of a log that has only grown counts,** in order, up to a departure. With any other log, the kept scans count. Unloading a pallet from further in raises a doubt that only a `TRAILER` line can end. Without such a line or a doubt, no pallet is counted out unless its own label was scanned.
- **The record of a departure has exactly the pallets that were inside when its seal went on,** going by the scans. It's only saved if there's none yet, it reads back as it was saved, and no list comes into force after it.
- **The manifest is written from that record, before the instructions say GONE.** Both say "left matching" or "wasn't confirmed" exactly as the table above has it. The manifest of a new record has a note unless list.txt gave exactly the list in force.
- **Nothing is told to the driver before the list, scans or record behind it are in kept/.** Every save writes a draft, syncs it, renames it into place and then syncs the saved file's own folder. A file that can't be read is never taken for a missing one.
- **A run that had the folder tries to withdraw its instructions before it returns,** unless it's a `--once` that succeeded. It only chooses to wait for standard error once they're withdrawn.

## What's only tested

- Half a save never looks like a whole list, apart from the kinds under Limits. The tests cut saves at every byte.
- list.txt isn't called ignored while it's still the list in force.
- A scan that runs on from an unended scan or comment is spotted, apart from the cases under Limits.
- A scan under older instructions counts, with a planner and a driver working at once. The watcher also agrees with a plain model, on generated saves, scans and power cuts.
- What one refresh keeps is what the next one reads, so the manifest never changes once GONE has been read. The tests kill a run, or cut the power, at each file operation.
- The watcher follows each change, keeps to its own folder, locks out other runs, and gets over a full disk or a full pipe for its messages. It meets the time limits above for manifests, leases and signals.
- The headings, the notes, the reasons for STOP and the manifest's differences and revision number are right, and nothing in the files can add a line that reads as a move.
- Each file has the right name, and links are followed or refused as described.

## Working on it

Check a change with `stet prove --thorough`, and then `stet test --thorough --scripts`. NOTES.md has the rules that must always hold, and the finer ones that aren't given here.

Start reading at src/refresh.stet, which calls on the other modules for each step of a refresh. Every time limit is in src/timing.stet. The tests in src/scenes/ run the whole program on a simulated machine, with a file for each subject. The scripts in test/ run the built program, and one needs Python and strace.
