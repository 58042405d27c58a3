# Notes

## Open questions
None.

## Rules that must always hold
1. If I follow the instructions before the truck leaves, the trailer ends up in exactly the order of the latest valid list, and I never have to reach past a pallet.
2. I'm never told to unload a pallet that's already right, with only right pallets in front of it.
3. I'm never given more moves than it takes to catch up.
4. What I scanned before the truck left counts as what happened, whichever instructions I was following.
5. A half-saved list never sends me to unload. The last valid list stays in force.
6. A restart or a power cut forgets neither that list nor a counted scan, and I never see half an instruction file.
7. I'm told DONE only when the trailer matches the list in force and list.txt isn't being ignored.
8. A scan that runs on from a comment is never lost in silence.
9. A watcher that's waiting to write a message never leaves me with out-of-date moves or DONE.
10. I'm never given a move while a seal is on, or after the truck has left.
11. The manifest shows exactly the pallets that were inside when its seal went on, and says "left matching" only if they were that revision's, in order and beyond doubt.
12. Once anyone has read GONE, no later save, scan, restart or power cut changes what the manifest says.
13. If my truck left without a change of mine because list.txt was ignored, the manifest tells me so, and why.
14. After I unload a pallet that wasn't at the door, I get no move, DONE or "left matching" until someone has looked inside.
15. A watcher that another program holds up never leaves me with out-of-date moves or DONE for more than five seconds.
16. Nothing that I do to the log after GONE changes the manifest.

## Other rules
- A pallet ID or a seal is one word of visible ASCII, and its case matters. Both files may have blank lines, comment lines that begin with `#`, CR LF and a byte-order mark.
- A list with no pallets is valid, and empties the trailer. A log that has never existed means that nothing is loaded.
- A list doesn't count while a program has it open for writing. Linux only tells that to the file's owner or root, on a local disk. Elsewhere the list's two ends decide alone, which is enough for a save that has a new number and is written from start to end.
- The last refused file that has an `END` line with a number above the one in force is remembered. A list is refused if that file, cut to the list's size, ends with the same `END` number and the same byte, even if the list was saved by a rename. A file isn't remembered for this while a program has it open for writing, and it's forgotten once list.txt is the list in force again.
- A valid, newer list is refused if it has a zero byte, even in a comment. That's the reason given even if it also ends like the remembered file. A zero byte doesn't count against the list in force, in list.txt or in kept/.
- A revision that's saved over before the watcher has read it never comes into force.
- Loading the pallet that's at the door, or unloading one that's set aside, is a double scan and changes nothing.
- Unloading a pallet from further in also sets aside those behind it, and stops the driver, since the wrong label may have been scanned. That goes for a log that was already kept, but changes no recorded departure.
- Loading a pallet that's already further in, or unloading one that was never loaded, can't be true, and stops the driver.
- Pallets that were thought to be inside, and that a `TRAILER` line leaves out, count as set aside.
- A `TRAILER` line is garbled if another scan may have run on from it: one of its IDs ends in `TRAILER`, or its last but one ends in `LOAD`, `SEAL` or `DEPART`. If those really are the IDs, end the line before that pallet and log the rest with `LOAD`.
- A seal goes on whether or not the load is right or in doubt. Repeating the `SEAL` that's on, or any `UNSEAL` with none on, changes nothing.
- Naming any other seal while one is on, or `DEPART` with none on, can't be true. It changes nothing, and stops the driver. No `SEAL`, `UNSEAL` or `DEPART` ends a doubt.
- A `LOAD` or `UNLOAD` that changes what's inside takes the seal off, as does any good `TRAILER` line. A double scan, or one that can't be true, leaves it on.
- Once the truck has left, the instructions have a note about list.txt unless it gives exactly the list in force. So there's always one if the truck left with no list.
- Once the truck has left, the instructions have a note about later scans if a later whole line isn't blank, a skipped comment or the same `DEPART`. It stays if the log is then lost.
- Once the truck has left, the instructions' last note is that scans.log is no longer its log, while that's missing or doesn't begin with kept/scans.log. A log that can't be read doesn't get it.
- A departure doesn't wait for list.txt, except under a lease. If that's refused, still being written, missing or unreadable just then, the truck is judged by the list in force, and may be said to have left matching it. The manifest then has the note that the instructions would have had at the dock.
- The manifest's note is settled when the departure is recorded, by rule 12. No later save adds, rewords or removes it, and a departure that an older loadwatch recorded has none.
- A `DEPART` in a log that doesn't begin with kept/scans.log doesn't count until the log is mended.
- A manifest.txt that's there before the truck leaves is left alone until then. One that's a folder, or can't be read or replaced, is a failed save.
- A change that Linux doesn't report, as on a network share, is found in about two seconds.
- list.txt and scans.log may be symbolic links to other files in the folder. One that leads to nothing can't be read, and isn't a log that has never existed. Nor can one whose path leaves the folder, even to come back.
- Nothing is written through a link: one at instructions.txt is removed, one at manifest.txt is replaced by the manifest, and one at kept/ is an error.
- A run keeps to the folder that it opened. A watcher exits with 1 if that folder or its kept/ is moved or removed, or its path comes to lead elsewhere.
- A watcher that exits or can't save replaces the instructions with STOP, even after GONE, or removes the file if even that can't be written. If a lease or a slow disk holds that up for half a second, it removes the file, and gives STOP four more seconds. After a failed save it keeps trying. SIGINT, SIGTERM, SIGHUP, SIGQUIT and SIGXCPU count as exits. Any other signal that kills or suspends it, a power cut or running out of memory leaves the last instructions until it starts again.
- A file that another program has a lease on isn't unreadable. It holds up everything, even the recording of a departure. After a second of that, a watcher withdraws the instructions, as for a failed save, and keeps trying. `--once` waits for up to a minute, and then fails.
- A watcher whose standard error isn't being read, such as a full pipe or a paused terminal, carries on, and writes its messages in order once there's room. A run that's exiting lets go of the folder and waits for them to be read. It drops those that don't fit if a signal ended it, or it couldn't withdraw the instructions.
