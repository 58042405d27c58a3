# Notes

## Open questions
- **What do the planners' and scanners' real files look like?** SPEC.md gives no formats, so this program has plain-text ones of its own.
- **Can planners number their revisions?** A save that dies while it writes over the old list can leave a believable mix of the two. So a list has its revision number on its first and last lines, and a change only counts under a higher number. A planner who forgets is refused, and that shows only in the instructions and the watcher's log.
- **Should the driver stop when the scans can't all be true?** Here they do, until someone checks the trailer, because a guess could unload a correct pallet.

## Rules that must always hold
1. If I follow the instructions, the trailer ends up in exactly the order of the latest valid list, and I never have to reach past a pallet.
2. I'm never told to unload a pallet that's already right, with only right pallets in front of it.
3. I'm never given more moves than it takes to catch up.
4. What I scanned counts as what happened, whichever instructions I was following.
5. A half-saved list never sends me to unload. The last valid list stays in force.
6. A restart or a power cut forgets neither that list nor a counted scan, and I never see half an instruction file.
