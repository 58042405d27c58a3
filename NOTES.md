# Notes

## Open questions
None.

## Rules that must always hold
1. If I follow the instructions before the truck leaves, the trailer ends up in exactly the order of the latest valid list, and I never have to reach past a pallet.
2. I'm never given more moves than it takes to catch up, so I'm never told to unload a pallet that's right, with only right pallets in front of it.
3. What I scanned before the truck left counts as what happened, whichever instructions I was following.
4. A scan that runs on from a comment is never lost in silence.
5. A half-saved list never sends me to unload. The last valid list stays in force.
6. A restart or a power cut forgets neither that list nor a counted scan, and I never see half an instruction file.
7. I'm told DONE only when the trailer matches the list in force and list.txt isn't being ignored.
8. I'm never given a move while a seal is on, or after the truck has left.
9. After I unload a pallet that wasn't at the door, I get no move, DONE or "left matching" until someone has looked inside.
10. A watcher never leaves me with out-of-date moves or DONE while it waits to write a message, or for more than five seconds while another program holds it up.
11. The manifest shows exactly the pallets that were inside when its seal went on, and says "left matching" only if they were that revision's, in order and beyond doubt.
12. Once anyone has read GONE, no later save, scan, other change to the log, restart or power cut changes what the manifest says.
13. If my truck left without a change of mine because list.txt was ignored, the manifest tells me so, and why.

## Other rules

### Both files
- A pallet ID or a seal is one word of visible ASCII, and its case matters. Both files may have blank lines, CR LF and a byte-order mark.
- A change that Linux doesn't report, as on a network share, is found in about two seconds.

### The list
- A list with no pallets is valid, and empties the trailer. One that has a pallet twice is refused.
- A revision that's saved over before the watcher has read it never comes into force.
- The last refused file that has an `END` line with a number above the one in force is remembered, once its save is over, until list.txt is the list in force again. A list is refused if that file is at least as long and, cut to the list's size, ends with the same `END` number and the same byte, even if the list was saved by a rename.
- A zero byte is only the reason for refusing a list that's otherwise valid and newer, and comes before ending like the remembered file. It doesn't count against the list in force, in list.txt or in kept/.

### The scans
- A log that has never existed means that nothing is loaded.
- Loading the pallet that's at the door, or unloading one that's set aside, is a double scan and changes nothing.
- Unloading a pallet from further in also sets aside those behind it.
- Loading a pallet that's already further in, unloading one that was never loaded, naming another seal while one is on, or `DEPART` with none on, can't be true. It raises a doubt and changes nothing else.
- The instructions give the latest doubt. A seal goes on or comes off during one, and no `SEAL`, `UNSEAL` or `DEPART` ends it.
- Repeating the `SEAL` that's on, or any `UNSEAL` with none on, changes nothing.
- Pallets that were thought to be inside, and that a `TRAILER` line leaves out, count as set aside.
- A `TRAILER` line is garbled if another scan may have run on from it: one of its IDs ends in `TRAILER`, or its last but one ends in `LOAD`, `SEAL` or `DEPART`. If those really are the IDs, end the line before that pallet and log the rest with `LOAD`.

### The departure
- A `DEPART` in a log that doesn't begin with kept/scans.log doesn't count until the log is mended.
- A manifest.txt that's there before the truck leaves is left alone until then. One that's a folder, or can't be read or replaced, is a failed save.
- After GONE, the instructions' notes come in the order that README.md names them.
  - The first is there unless list.txt gives exactly the list in force, so always if the truck left with no list.
  - The second is for a later whole line that isn't blank, a skipped comment or the same `DEPART`. It stays if the log is then lost.
  - The third is there while scans.log is missing or doesn't begin with kept/scans.log, but not while it can't be read.

### The folder and the run
- A file that loadwatch replaces keeps its permissions.
- Nothing is written through a link: one at instructions.txt is removed, one at manifest.txt is replaced by the manifest, and one at kept/ is an error.
- A run keeps to the folder that it opened. A watcher exits with 1 if that folder or its kept/ is moved or removed, or its path comes to lead elsewhere.
- A watcher that exits or can't save replaces the instructions with STOP, even after GONE, or removes the file if even that can't be written. If a lease or a slow disk holds that up for half a second, it removes the file, and gives STOP four more seconds. After a failed save it keeps trying.
- A watcher whose standard error isn't being read, such as a full pipe or a paused terminal, writes its messages in order once there's room. A run that's exiting lets go of the folder and waits for them to be read. It drops those that don't fit if a signal ended it, or it couldn't withdraw the instructions.
