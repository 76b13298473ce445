# Notes

## Rules that must always hold
1. Every path belongs to exactly one node, even one that's created after the survey.
2. Between them, a plan's shares list every entry that isn't excluded exactly once. No other cutting of those entries that keeps observations whole has a lighter heaviest share.
3. An observation is never split between nodes. That includes a folder with an observation's name that's made after the survey, and one that another node began, which a spare node may not finish.
4. A node lists everything in its share that isn't excluded, and nothing else, or says that it couldn't. With `--after PATH`, it still prints no path outside its share, and if it exits with 0, it has left out nothing after PATH that it would have printed without the option.
5. A node never opens a folder that can't hold a path of its share. A folder's own path counts as one that it holds.
6. Paths are ordered component by component as raw bytes, whatever the language settings.
7. Nothing is changed but the plan that the user asked to save, and no link in the tree is followed.
8. No command opens an excluded folder.
9. With the PATH that an `--after` refusal gives, the same run prints everything that's in that observation and the rest of the share, as its options allow.
10. `paths` never passes off an empty ROOT as a finished share of a tree that the plan divides.
11. Whatever couldn't be read is named in full. So is any other path in the tree that a message is about.

## Other rules
These are the ones that neither SPEC.md nor README.md gives.

### The tree
- ROOT itself may be a link, and other disks that are mounted in the tree are entered.
- An entry that's removed during a walk is no error. One that's created during a walk may be missed by that walk.
- A folder that's there but won't open counts as unreadable, whatever the system's reason, even NFS's "stale file handle" or being nested deeper than the hard limit on open files. If that reason could mean that it has only just been put there, it's first tried 32 times.

### Observations and exclusions
- A marker may be any kind of entry, and is priced and listed like any other. An observation inside another is part of the outer one.
- The survey doesn't look for a marker in a folder whose name matches `--observation`. A matching file or link is an ordinary entry.
- Nothing above ROOT is looked at, so if ROOT is inside an observation, that part of it may be split. No pattern matches ROOT's own name.
- Nothing at or below an excluded name is an observation, or is reported as unreadable. An excluded marker still marks its folder.

### Arguments
- A pattern that's empty, or ends in a lone `\`, is refused.
- The value of `--observation`, `--exclude` or `--after` may start with a dash.
- An option that can't be repeated is named and refused in any spelling, even with the same value, and nothing is printed or saved. Repeating a flag, such as `--files`, changes nothing.
- In a boundary, any byte but `%` and `/` may also stand for itself.
- `owner` refuses an absolute path, and one with `..`. It places an excluded path like any other.

### Surveys and plans
- A file is priced once for each of its hard links. A sparse file is priced by its length.
- A survey fails if the costs add up to 8 EiB or more.
- With `--allow-unreadable`, a folder that can't be read or checked for a marker is kept whole, and whatever can't be read costs only its opening.
- When a giant file or observation sets the heaviest share, the rest are still spread out: the heaviest share that could be divided is as light as it can be.
- Idle nodes, for which no entry is left, come last and get the empty range from `end` to `end`.
- Before its header, a plan has `#marker` if that isn't the default, then each `#observation`, then each `#exclude`, in the order given. A tab and the value follow, with `%` and every byte outside `!` to `~` as `%XX`, in capitals.
- A plan's `#` lines are read in any order. An unknown one, a second marker or a bad value makes the plan damaged. A value is bad unless a survey could have written it just so, which rules out a bare space, `%c3`, `%41` and `%00`.

### Listing a share
- Unless ROOT is empty, `paths` does just what `list` would do with a share's boundaries, of any length, so what's said of `list` here goes for both. It takes no marker or pattern, and fails as `bounds` does on a bad share number or a damaged plan.
- If no path can be left to print, `list` opens no folder, not even ROOT, checks neither the boundaries nor ROOT, prints nothing and exits with 0. That's so if the range is empty, if `--after`'s PATH is at or past `to`, or if `to` is PATH's child `%01`, which is the very next path. With any other PATH, both of the share's own boundaries are checked.
- `list` refuses a boundary below an observation's name whether or not that folder exists. It checks the names first, and the marks only if they pass. Its refusal names the folder, says to survey the tree again and start every node over with the new plan, and comes before any path is printed.
- `list` fails if it can't check the folders above its boundaries for a marker, or those above an `--after` PATH that's in the share.
- When `paths` refuses an empty ROOT, it names ROOT, says that it "is empty" and prints no path. An excluded entry counts as an entry, and so does another share's. If the check can't list ROOT, that's reported as for any unreadable folder.
- Without `--null`, `list` leaves out a path that has a newline in it, says so, and exits with 1.
- `--after`'s PATH may be excluded, and extra slashes and `.` parts after ROOT are ignored. One that doesn't lead down from ROOT as it's spelled, such as `t` for the ROOT `t/`, is refused even if the share is empty. One in the share that's below an observation's folder is refused only if more of that observation would be printed, and the message gives the outermost such folder, even if it has a newline or a control character. Either refusal names `--after` and prints no path.
