# loadwatch

Planners keep revising a truck's loading list while a forklift driver works through it. loadwatch follows that list and the log of pallet scans, and keeps a file of just the moves that the driver needs to catch up. When the truck leaves, it records what left. It runs on Linux, with one watcher for each truck's folder.

Build it with `stet release -o out/loadwatch`, and try it:

```sh
mkdir bay
printf 'LIST 1\nA\nB\nC\nEND 1\n' > bay/list.txt
out/loadwatch bay &
printf 'LOAD A\nLOAD B\nLOAD C\n' >> bay/scans.log
printf 'LIST 2\nA\nD\nC\nEND 2\n' > bay/list.txt
sleep 1; cat bay/instructions.txt
kill $!
```
```text
List: revision 2
Loaded, front first: A B C
Set aside: no pallets

1. UNLOAD C and SET ASIDE to reload
2. UNLOAD B and SET ASIDE to stay behind
3. FETCH D and load it
4. RELOAD C
```

It runs until it gets a signal, or with `--once` writes the instructions and exits. It exits with 1 if it can't use the folder, and with 2 for a wrong command line.

## A truck's folder

**list.txt** has `LIST` and a revision number, then one pallet ID on each line, starting at the front of the trailer, and then `END` and the same number. **Give every save a higher number,** even one that mends a refused list. That's how a whole list is told from one that was cut short, or that only partly overwrote the last. A new list is also refused if it has a zero byte anywhere, even in a comment. While the file is unfinished, wrong or missing, the last valid list stays in force, and a note in the instructions says why. To go back to a lower number, as after a mistyped one, remove kept/list.txt before the truck leaves.

Two kinds of half save can't be told from a whole one by their bytes, and could send a driver to unload:
1. one that dies while writing over a file, without emptying it, and whose `END` and number are already in that file, if the watcher never saw that file finished or they weren't a line of their own;
2. one that writes its last line before its middle, and then dies or can't be seen to have the file open.

There are two more limits:
- **Two planners saving at once** into the file itself can leave a blend of their lists, which comes into force if they used the same number. With different numbers, one save can be lost under the other, with no note.
- **A refused list that couldn't be kept,** as on a full disk, isn't remembered. Half a save over it is then like the first kind above, though the watcher saw the file finished.

So, where you can:
- **Save by renaming a finished file over list.txt.** That rules out both kinds of half save, and a blend, since list.txt is then never half written.
- **Run loadwatch as the owner of list.txt.** On a local disk, Linux then tells it, as it does root, whether a program has the file open for writing. That rules out taking a save that's still going on for a whole one, but not a save that has died.

**scans.log** may only grow. A line counts once its newline is written.

| Line | Meaning |
|-|-|
| `LOAD A` | A went in at the door |
| `UNLOAD A` | A came out, and was set aside |
| `TRAILER A B C` | Someone looked inside, and found these, front first |
| `SEAL S7` | Seal S7 was put on, whether or not the load is right |
| `UNSEAL S7` | Seal S7 was taken off |
| `DEPART S7` | The truck left under seal S7, right or not |

A seal is spelled like a pallet ID. It also comes off at a good `TRAILER` line, and at a `LOAD` or `UNLOAD` that changes what's inside. While one is on, the instructions name it in their heading, and give no moves.

A line that begins with `#` is a comment. One that lacks its newline swallows the next scan, so **a comment in the log is garbled if one of its words ends in `TRAILER`, or its last word but one ends in `LOAD`, `SEAL` or `DEPART`.** It stops the driver until a later `TRAILER` line, even in a log that was already kept. Case matters, and the word with the `#` counts, so a scan can't be commented out: `#LOAD B` and `# UNLOAD B` are garbled, but `# load B` isn't. Other comments in the log, and all those in the list, are skipped.

A `#` inside a word is part of that word, so **a comment that runs on from an unended scan can be misread.** `TRAILER A B# ok` reads as three pallets, and `# teaLOAD B# back` as one comment.

**Either file may be a symbolic link** to another file in the folder, or below it. **Write the target as seen from the folder,** as in `ln -s today.log bay/scans.log`. A full path works too, if it begins with the folder's real path, or spells the folder as the command line does. A link can't be read if:
- it leads to nothing (`no such file or folder`);
- it leads outside, goes out and back in as `../bay/today.log` does, or goes by any other name for the folder (`its link's path leaves the folder`). If such a path also has the folder as the command line spells it, standard error may get advice about package.stet, which you can ignore.

**instructions.txt** is replaced whole whenever it changes. It has numbered moves, `DONE`, `GONE` (below), or `STOP` and one of these reasons:

| It says STOP because | To go on |
|-|-|
| there's no valid list yet | save one |
| a line of the log is garbled, unloads a pallet that wasn't at the door, or can't be true, as when it names the wrong seal | look in the trailer, and add a `TRAILER` line |
| the log was emptied, rotated or edited | make it kept/scans.log, followed by just the scans that came after those |
| the log can't be read | mend what it names, such as the permissions or a link |
| the trailer matches the list in force, but list.txt is ignored | ask the planner to mend or close it, as the note says. Any moves or other STOP come first |
| a seal is on, but the trailer doesn't match the list | ask the planner, or break the seal and log `UNSEAL` |
| loadwatch isn't following the truck | see its standard error, and start it again if it has exited |

**No instruction file means STOP too.** If another program's lease on one of the truck's files holds a watcher up for a second, as a file server's can, the instructions say STOP or are gone within five seconds of any change. They're right again within three seconds of its release. Recording a departure and putting back a manifest wait for that too. `--once` just waits, for up to a minute.

A signal that counts as an exit (NOTES.md) leaves STOP or no file, even under a lease or with slow syncs. There are two limits:
- **On a disk that won't even remove a file,** because it's read-only or has stopped answering, the last instructions stay, even DONE. loadwatch says so on standard error if the disk answers, and a signal gives up on it after five seconds.
- With no signal, slow syncs just make the instructions late, and cause no STOP.

**kept/** has loadwatch's copies of the list in force, the counted scans and a refused list whose end a later save could inherit, and its record of what left, so that they outlast a restart. Use a new folder for each load.

## Once the truck has left

No list comes into force, and no later scan counts. The instructions keep their heading, and end with the first of these that applies, even if the log is then lost:

| The last line | When |
|-|-|
| `GONE: the truck left, and its load wasn't confirmed.` | There was a doubt, or no list |
| `GONE: the truck left matching revision 3.` | The trailer held just that list's pallets, in its order |
| `GONE: the truck left without matching revision 3.` | Otherwise |

Three notes can follow the heading, in this order. They say that:
1. list.txt is ignored, while it doesn't give exactly the list in force;
2. the log has later scans, which don't count;
3. scans.log is no longer the log of the truck that left, while it's missing or doesn't begin with kept/scans.log. That's what the next load sees after `rm bay/*`, which leaves kept/. A log that can't be read doesn't get this note.

**manifest.txt** is the shipping record. It's written whole, before the instructions say GONE, and stays when they're withdrawn. If it's removed or altered, it's put back within three seconds, or by the next run. While it can't be saved, the instructions are withdrawn.

```text
List: revision 2
Loaded, front first: A B C
Set aside: no pallets
Seal: S7
Listed but not loaded: D
Loaded but not listed: B
Note: list.txt is ignored, as a change needs a revision number above 2.

GONE: the truck left without matching revision 2.
```

**The `Note:` line is only there if list.txt was ignored when the departure was recorded,** because it was refused, still being written, missing or unreadable. It gives the reason in the words that the instructions use at the dock, and no later save changes it. It can go with any GONE line. The other lines judge the load by the list in force, so **a truck that "left matching" with this note may lack a planner's change.**

**If loadwatch finds a new list and the departure together, the list comes first.** It can't tell which happened first. So a list that's saved after the truck has left, but before loadwatch has recorded that, as when it wasn't running, is the one that the load is judged by, or that gets the note if it's ignored.

The departure is recorded in kept/shipment.json, and removing kept/list.txt no longer changes anything. Leave that record alone, unless loadwatch reports that it's damaged. If it's removed, the departure is found afresh, with whatever list is there by then. A record from a loadwatch that didn't yet write the note still opens, and its manifest stays as it was. That older loadwatch reports a record that has a note as damaged, so run the newer one on it, and don't remove it.

## What's proved

The proofs are about one refresh, in which loadwatch reads the folder and brings its files up to date. They start from the bytes that it read, and don't rule out a crash. Below, a doubt is a scan that's garbled, is impossible or unloads a pallet from further in, with no good `TRAILER` line after it, and the record is kept/shipment.json.

**The moves,** for any log and any list, until the truck leaves:
- If there's a list in force, and the log isn't unreadable, rewritten or in doubt, the text below the heading is exactly the planned moves, numbered in order, while the trailer doesn't match and no seal is on. Once it matches it's DONE, unless list.txt is ignored. In every other case it begins with STOP, so there's never a move while a seal is on.
- Those moves only unload the pallet at the door, and take the trailer that the scans describe to exactly the list. No shorter series of loadings and unloadings does.
- A pallet isn't unloaded if it and all those in front of it are right.
- Nobody is sent to fetch a pallet that's in the trailer or set aside, or told that a listed one stays behind.
- While the list stays the same, scanning the first move raises no doubt and leaves one move fewer.

**The list,** until a departure is recorded:
- A list comes into force, in the order of its lines, exactly when it passes these four checks. Some half saves pass them too (see below).
  1. It has the same number at both ends, and a different pallet on each line between.
  2. That number is above the one in force, and the file has no zero byte.
  3. Its end doesn't look left over from the refused file in kept/. It does if that file, cut to the list's size, ends with the same `END` number and the same byte. A list that's longer than that file always passes.
  4. Its save seems to be over: Linux doesn't report a writer, and a second reading after that gives the same bytes.
- Any other file leaves the same list in force. A refused one that has a newer `END` number is copied to kept/ once its save is over, and forgotten when list.txt is the list in force again.
- list.txt counts as ignored whenever it can't be read, or doesn't give exactly the list in force. If it's only busy, the refresh fails instead.

**The scans:**
- If the log begins with the scans that were kept, every whole line of it counts, in order, up to a departure. No later line does, and nor does one without its newline. Otherwise the kept scans count, and the driver is stopped unless the truck has left.
- What's in the trailer, what's set aside, which seal is on, whether there's a doubt and whether the truck has left follow from those lines alone, by the rules in NOTES.md, which `after_scan` in src/scans.stet states. Spotting a `TRAILER` line or a comment that a scan has run on from is only tested. A `TRAILER` line sets aside the pallets that it leaves out.
- Unloading a pallet that's inside, but not at the door, raises a doubt that only a `TRAILER` line can end. Without such a line or a doubt, no pallet is counted out of the trailer unless its own label was scanned.
- Splitting either file into words drops only blank lines, a byte-order mark and comments that aren't garbled.

**What left:**
- Going by the scans, a truck only leaves under a seal, and holds exactly the pallets that were inside when that seal went on.
- The record has those pallets, that seal, the list in force, whether there was a doubt, and any reason that the refresh gave for ignoring list.txt. It reads back as it was saved.
- A record is only saved if there's none yet and the log has a departure. The log is read before the list.
- A new record has a reason for ignoring list.txt unless that file was read, and gave exactly the recorded revision and order.
- A refresh that finds a record brings no list into force.
- Once there's a departure or a record, the text below the heading is just the GONE line. It says "left matching" exactly when there was a list, the pallets were that list's, in order, and there was no doubt. It says "wasn't confirmed" exactly when there was a doubt or no list.
- manifest.txt is only written from the record, after that's in kept/. It begins with the record's heading, and ends with the same GONE line. It has the note above that line just when the record has a reason, and gives that reason.
- GONE is only written to instructions.txt once the manifest is in place.

**The files:**
- A refresh that succeeds leaves that text in instructions.txt, and only writes it after the list and the scans, or the record of what left, are in kept/. The only other text that's written there is the STOP that withdraws it.
- Every save writes a draft, syncs it, renames it into place and then syncs a folder. A file that can't be read is never taken for a missing one, and nor is a scans.log that was found to be a link.
- A watcher that ends by a signal that it handles (NOTES.md) or by a failure, and a `--once` that fails, try to withdraw the instructions before they return, if they had the folder. That they get that far in the five seconds that a signal allows is only tested.
- A run that has had the folder only chooses to wait for standard error while its instructions stand withdrawn. Its other messages go through `send_what_fits` in src/outbox.stet, and it's only tested that this doesn't wait.

## What's only tested

- **That half a save never looks like a whole list.** The tests cut a save at every byte, over the list in force and over a refused or half-saved one that the watcher has seen, which the save may first shorten or lengthen. The two kinds that are described under list.txt, above, can still pass.
- **That list.txt isn't called ignored while it's still the list in force,** which would hold back DONE and put a false note in the manifest. Also that the reason given for ignoring a list is the true one.
- **That a line which was never ended can't turn the next scan into a false one.** The tests join scans to every part of another, and to generated comments. The next scan is still misread where the two spell a single scan, as `UN` does with `LOAD A` or `SEAL S7`, or `LOAD A` and a bare `TRAILER`.
- **That the manifest never changes once GONE has been read.** The proofs stop at one refresh. The tests kill a run, or cut the power, at each file operation of a departure, and then save a new list and lose the log. Others cut, extend, rewrite and remove the log at random.
- That the watcher refreshes after each change, puts a manifest back in time, and recovers from a failure.
- **That a lease leaves no out-of-date moves or DONE for more than five seconds,** and that a signal leaves STOP or no file under a lease or slow syncs. test/held_up.py tries those on the built program, and needs Python and strace.
- That it carries on while standard error is a full pipe (test/blocked.sh). A write can still wait if standard error is a file on a disk that has stopped answering, or the system refused a second descriptor for it at the start.
- The heading, the notes and the reason after STOP, and that none of them can add a line that reads as a move.
- The pallets that the record has as set aside, and how the manifest spells out the record: its heading, its two lines of differences and the revision number after GONE, and that its note has the same words as the one at the dock.
- That each file has the right name and is in the folder that was opened, that only the list and the log may be links, which links are refused and why, and that what one refresh keeps is what the next one reads.
- That a scan under older instructions counts, with a planner and a driver working at once. src/main.tests also compares the running watcher with a plain model, on generated saves, scans, seals, departures and power cuts.
- Everything that the system does: events, the lock, signals, kills, power cuts and a full disk. src/main.tests simulates those, and test/ runs the built program, on up to 300,000 pallets.
