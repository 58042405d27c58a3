# loadwatch

Planners keep revising a truck's loading list while a forklift driver works through it. loadwatch follows that list and the log of pallet scans, and keeps a file of just the moves that the driver needs to catch up. It runs on Linux, with one watcher for each truck's folder.

Build it with `stet release -o out/loadwatch`, and try it:

```sh
mkdir bay
printf 'LIST 1\nA\nB\nC\nEND 1\n' > bay/list.txt
out/loadwatch bay &
printf 'LOAD A\nLOAD B\nLOAD C\n' >> bay/scans.log
printf 'LIST 2\nA\nD\nC\nEND 2\n' > bay/list.txt
sleep 1; cat bay/instructions.txt
kill $!
```
```text
List: revision 2
Loaded, front first: A B C
Set aside: no pallets

1. UNLOAD C and SET ASIDE to reload
2. UNLOAD B and SET ASIDE to stay behind
3. FETCH D and load it
4. RELOAD C
```

It runs until it gets a signal, or with `--once` writes the instructions and exits. It exits with 1 if it can't use the folder, and with 2 for a wrong command line.

## A truck's folder

**list.txt** has `LIST` and a revision number, then one pallet ID on each line, starting at the front of the trailer, and then `END` and the same number. **Give every save a higher number,** even one that mends a refused list. That's how a whole list is told from one that was cut short, or that only partly overwrote the last. While the file is unfinished, wrong or missing, the last valid list stays in force, and a note in the instructions says why.

**scans.log** may only grow. A line counts once its newline is written.

| Line | Meaning |
|-|-|
| `LOAD A` | A went in at the door |
| `UNLOAD A` | A came out, and was set aside |
| `TRAILER A B C` | Someone looked inside, and found these, front first |

**instructions.txt** is replaced whole whenever it changes. It has numbered moves, `DONE`, or `STOP` and one of these reasons:

| It says STOP because | To go on |
|-|-|
| there's no valid list yet | save one |
| a scan is garbled, or can't be true | look in the trailer, and add a `TRAILER` line |
| the log was emptied, rotated or edited | put the contents of kept/scans.log back at its start |
| the log can't be read | mend what it names, such as the permissions |
| loadwatch isn't following the truck | see its standard error, and start it again if it has exited |

**kept/** has loadwatch's copies of the list in force, the counted scans and a refused list whose end a later save could inherit, so that they outlast a restart. Use a new folder for each load.

## What's proved

For any trailer and any order:
- The planned moves only unload the pallet at the door, and end in exactly that order. No shorter series of loadings and unloadings does.
- A pallet isn't unloaded if it and all those in front of it are right.
- Nobody is sent to fetch a pallet that's in the trailer or set aside, or told that a listed one stays behind.

Of lists and scans:
- Loading a pallet that's outside the trailer puts it at the door. Unloading one takes out just it and those behind it.
- The list in force is only replaced by one that has a higher number at both ends, and no pallet twice. A file that's ignored leaves it in force.
- Moves are planned for that list whenever there is one, unless the log is unreadable, rewritten or in doubt.
- The scans that count always begin with those that were kept before.

## What's only tested

- Splitting the files into lines and words, replaying the log, wording the instructions, and passing each step's result to the next.
- That a save which stops at any byte gives the whole new list or none of it, and that a list waits for its writer to close it.
- That a scan under older instructions counts, with a planner and a driver working at once.
- Everything that touches the system: events, the lock, signals, kills, power cuts and a full disk. src/main.tests simulates those, and test/ runs the built program, on up to 300,000 pallets.
