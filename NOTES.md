# Notes

## Open questions about the spec
- **How is a folder marked as one observation?** The spec doesn't say. Here it's marked by holding an entry named `.observation`, and `--marker` chooses another name.
- **What if a folder is marked after the survey, and a boundary is already inside it?** Moving the boundary would lose files whenever one node lists before the mark and its neighbor after it. So the nodes with such a boundary refuse to list, and ask for a new survey.
- **What does opening an entry cost?** The spec gives no figure. Here it costs as much as reading 1 MiB, which is a millisecond at a gigabyte a second, and `--open-cost` changes that.
- **What if ROOT is itself inside an observation?** Nothing above ROOT is looked at, so that part of the observation is split. The alternative is to look in ROOT's parents too, which the program's limits now forbid.
- **Should a plan record its marker?** It doesn't, since a node gets only two boundaries. A `list` that isn't given the survey's `--marker` still lists the right paths, but looks for the wrong name, so it can miss a late mark or refuse a good share.
- **Must a boundary of any length work?** Linux passes no argument of 128 KiB or more, so a node can't be started with a boundary that long, though the survey succeeds. That takes over 170 nested folders with the longest names. The alternative is to let `list` read its share from the plan.
- **Should a sparse file be priced by its length?** It is, as that's what a node would read. So one empty file with a huge length can take a node to itself, or at 8 EiB stop the survey. The alternative is the space that it takes on the disk.
- **Will the tree be on NFS?** There, a folder that another machine removes during a walk can give "stale file handle". That counts as unreadable, so a survey of a busy tree may need `--allow-unreadable`. Taking it to mean "removed" could hide a lost mount.

## Rules that must always hold
1. Every path belongs to exactly one node, even one that's created after the survey.
2. No other way of cutting the ordered paths has a lighter heaviest share.
3. An observation is never split between nodes.
4. A node lists everything in its share and nothing else, or says that it couldn't.
5. A node with a plan's boundaries never opens a folder below ROOT that can't hold a path of its share.
6. Paths are ordered component by component as raw bytes, whatever the language settings.
7. Nothing is changed but the plan that the user asked to save, and no link in the tree is followed.

## Other rules
- A file is priced once for each of its hard links.
- Links, pipes and devices cost only their opening. ROOT itself may be a link, and other disks that are mounted in the tree are entered.
- A marker may be any kind of entry, and is priced and listed like any other. An observation inside another is part of the outer one.
- When a giant unit sets the heaviest share, the rest are still spread out: the heaviest share of more than one unit is as light as it can be.
- Nodes that are left over come last, and get the empty range from `end` to `end`.
- An entry that's removed during a walk is no error. One that's created during a walk may be missed by that walk.
- A folder that's there but won't open counts as unreadable, whatever the system's reason. If that reason could mean that it has only just been put there, it's first tried 32 times.
- With `--allow-unreadable`, a folder that can't be read or checked for a marker is kept whole, and whatever can't be read costs only its opening.
- In a boundary, any byte but `%` and `/` may also stand for itself.
- `list` fails if it can't check the folders above its boundaries for a marker.
- Without `--null`, `list` leaves out a path that has a newline in it, says so, and exits with 1.
- `owner` takes paths from the top of the tree, refuses absolute ones and `..`, and prints a share's number for each.
- A survey fails if the costs add up to 8 EiB or more. A folder that's nested deeper than the hard limit on open files counts as unreadable.
