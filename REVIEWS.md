# Reviews

## 2027-01-07, at 34a2c18

### Bug: the folder that an `--after` refusal names can make the spare node skip files
```sh
mkdir -p 't/night 1/L1.ms' 't/night 2' && cd t
touch 'night 1/L1.ms/east' 'night 1/L1.ms/west' 'night 2/x' z
shares survey . -n 1 --observation '*.ms' -o ../plan
shares paths . ../plan 1 --files --after './night 1/L1.ms/east'
shares paths . ../plan 1 --files --after ./night%201/L1.ms   # the folder that the refusal names
```
**Right answer.** The refusal tells the user which folder to give as PATH, so it should name
`./night 1/L1.ms`, since PATH is raw bytes and starts with ROOT. README.md says that the spare then
gets all that's in the folder. With that PATH, all four files are printed.

**What it did.** It said `--after falls inside the observation ./night%201/L1.ms, so shorten PATH to
that folder to redo it`. With that PATH, the run printed only `./z`, gave no warning and exited
with 0. So no node does `west` or `night 2/x`. The second run follows the rules for PATH, and it's
the advice that's wrong.

Files are only lost if ROOT is like `.` and the path has a byte that's escaped, such as a space.
With the ROOT `t`, the folder that's named is itself refused as PATH, with exit 2.

### For the owner to decide
I saw each of these. The project's pages allow them, but they could hurt.
1. **A spare node can't resume inside an observation.** The ticket has no such exception. The whole
   observation has to be redone, so its finished files are processed twice.
2. **A marker that's made while nodes run doesn't stop them.** Two nodes each printed their part of
   the newly marked folder and exited with 0. Only a node that started later was refused.
3. **ROOT's own name never makes it an observation.** `survey L1.ms -n 2 --observation '*.ms'` splits
   it with no warning.
4. **A listing that fails with "no such file or folder" passes for a whole one.** With that error
   injected for a folder that was still there, `list` left out its files and exited with 0.
5. **An empty ROOT passes for a finished share.** `paths` prints nothing and exits with 0, as it would
   on a node where the scratch disk isn't mounted.
6. **`owner` accepts what other commands print, and takes it for another path.** It gave share 3 for
   `t/a/1`, which share 1 lists, and for `./night%201/1`, which `bounds` gave as the start of share 2.
7. **`--files` can still lead the next program into a folder.** It prints a link to one, which
   `grep -r` followed into another node's share. It also printed a file that had become a folder
   during the walk.

### Tried, with nothing else found
- 17,000 random trees against a separate model, with odd bytes in names, ROOT, markers and patterns,
  nested observations, links and pipes. I compared the heaviest share, each column of the plan,
  `paths`, `list`, `owner`, `--files` and `--after`.
- 1,949 single failures of system calls in `survey` and `list`. Only "no such file or folder" changed
  an answer without a warning, and a saved plan was always the old one or the whole new one.
- A plan cut at every byte, doubled, with CRLF, piped from `survey` and saved through a link. A ROOT
  behind a link, a folder renamed or swapped for a link during a walk, and a slow reader of the output.
- A million files with 64 nodes and with a million, 100 patterns, and 5,000 nested folders. No run
  took over 4 seconds.

A cluster file system wasn't tried, and permission errors were only injected.
