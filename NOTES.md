# Notes

## Open questions about the spec
None.

## Rules that must always hold
1. Every path belongs to exactly one node, even one that's created after the survey.
2. Between them, a plan's shares list every entry that isn't excluded exactly once. No other cutting of those entries that keeps observations whole has a lighter heaviest share.
3. An observation is never split between nodes. That includes a folder with an observation's name that's made after the survey, and one that another node began, which a spare node may not finish.
4. A node lists everything in its share that isn't excluded, and nothing else, or says that it couldn't. With `--after PATH`, it still prints no path outside its share, and if it exits with 0, it has left out nothing after PATH that it would have printed without the option.
5. A node never opens a folder that can't hold a path of its share. A folder's own path counts as one that it holds.
6. Paths are ordered component by component as raw bytes, whatever the language settings.
7. Nothing is changed but the plan that the user asked to save, and no link in the tree is followed.
8. No command opens an excluded folder.
9. With the PATH that an `--after` refusal gives, the same run prints everything that's in that observation and the rest of the share, as its options allow.
10. `paths` never passes off an empty ROOT as a finished share of a tree that the plan divides.
11. Whatever couldn't be read is named in full. So is any other path in the tree that a message is about.

## Other rules
- A file is priced once for each of its hard links. A sparse file is priced by its length.
- Links, pipes and devices cost only their opening. ROOT itself may be a link, and other disks that are mounted in the tree are entered.
- A marker may be any kind of entry, and is priced and listed like any other. An observation inside another is part of the outer one.
- Nothing above ROOT is looked at, so if ROOT is inside an observation, that part of it may be split.
- A pattern matches one whole name, as raw bytes, at any depth, but never ROOT's own. `*` matches any run of bytes, `?` one byte, and `\` makes the next byte stand for itself. One that's empty, holds `/`, has an unescaped `[` or ends in a lone `\` is refused with exit 2. No pattern makes a run hang.
- A repeated `--marker`, `--after`, `--nodes`, `--open-cost` or `--out`, in any spelling and even with the same value, is named and refused with exit 2, and nothing is printed or saved. Repeating a flag, such as `--files`, changes nothing.
- The argument after `--observation` or `--exclude` is the pattern, even if it starts with a dash.
- A folder whose name matches `--observation` is an observation, and the survey doesn't look for a marker in it. A matching file or link is an ordinary entry.
- An entry whose name matches `--exclude` is left out with all that's below it, even inside an observation. It isn't priced, counted, listed or reported as unreadable, and nothing at or below it is an observation. An excluded marker still marks its folder, and `owner` still places an excluded path.
- `list` refuses a boundary inside a marked folder, or below an observation's name whether or not that folder exists. It names the folder, says to survey the tree again and start every node over with the new plan, prints no path and exits with 2. It checks the names first, and the marks only if they pass.
- With an empty range, `list` opens no folder, not even ROOT, checks no observation, prints nothing and exits with 0.
- Unless ROOT is empty, `paths` does just what `list` would do with a share's boundaries, of any length, and the plan's options. It takes no marker or pattern, and fails as `bounds` does on a bad share number or a damaged plan.
- If ROOT holds no entry at all, and the plan has a boundary other than `.` and `end`, `paths` names ROOT, says that it "is empty", prints no path and exits with 2. An excluded entry counts as one, and so does another share's. A run that has no need to open ROOT, as with an empty range, doesn't check. If the check can't list ROOT, that's reported as for any unreadable folder.
- With `--after PATH`, `list` and `paths` print only the share's paths that come after PATH, which include what's in it. PATH needn't exist, and may be excluded. If it's before the share, the option changes nothing. If it's at or past the share's `to`, the run is like one with an empty range. Otherwise both of the share's own boundaries are checked as usual.
- PATH is raw bytes: ROOT just as it's spelled in this run, or a path below that. After ROOT, extra slashes and `.` parts are ignored. Any other PATH, such as `t` for the ROOT `t/`, or one with a `..` part after ROOT, is refused with exit 2 and a message that names `--after`, even if the share is empty. PATH may start with a dash.
- If PATH is in the share and below an observation's folder, and more of that observation would be printed, the run prints no path and exits with 2. Its message names `--after`, and ends with `PATH: `, the outermost such folder and a newline. The folder is given byte for byte as the run would list it, ROOT included, even if it has a newline or a control character. If none of the observation is left to print, the run goes on.
- PATH may be an observation's own folder. The spare node then gets all that's in it, and only the folder's own entry stays with the first node.
- Before its header, a plan has `#marker` if that isn't the default, then each `#observation`, then each `#exclude`, in the order given. A tab and the value follow, with `%` and every byte outside `!` to `~` as `%XX`, in capitals.
- A plan's `#` lines are read in any order. An unknown one, a second marker or a bad value makes the plan damaged. A value is bad unless a survey could have written it just so, which rules out a bare space, `%c3`, `%41` and `%00`.
- When a giant unit sets the heaviest share, the rest are still spread out: the heaviest share of more than one unit is as light as it can be.
- Nodes that are left over come last, and get the empty range from `end` to `end`.
- An entry that's removed during a walk is no error. One that's created during a walk may be missed by that walk.
- A folder that's there but won't open counts as unreadable, whatever the system's reason, even NFS's "stale file handle". If that reason could mean that it has only just been put there, it's first tried 32 times.
- With `--allow-unreadable`, a folder that can't be read or checked for a marker is kept whole, and whatever can't be read costs only its opening.
- In a boundary, any byte but `%` and `/` may also stand for itself.
- `list` fails if it can't check the folders above its boundaries for a marker, or those above an `--after` PATH that's in the share.
- Without `--null`, `list` leaves out a path that has a newline in it, says so, and exits with 1.
- `owner` takes paths from the top of the tree, refuses absolute ones and `..`, and prints a share's number for each.
- A survey fails if the costs add up to 8 EiB or more. A folder that's nested deeper than the hard limit on open files counts as unreadable.
