# Reviews

## 2027-01-07, at 34a2c18

### Bug: the folder that an `--after` refusal names can make the spare node skip files
```sh
mkdir -p 't/night 1/L1.ms' 't/night 2' && cd t
touch 'night 1/L1.ms/east' 'night 1/L1.ms/west' 'night 2/x' z
shares survey . -n 1 --observation '*.ms' -o ../plan
shares paths . ../plan 1 --files --after './night 1/L1.ms/east'
shares paths . ../plan 1 --files --after ./night%201/L1.ms   # the folder that the refusal names
```
**Right answer.** The refusal tells the user which folder to give as PATH, so it should name
`./night 1/L1.ms`, since PATH is raw bytes and starts with ROOT. README.md says that the spare then
gets all that's in the folder. With that PATH, all four files are printed.

**What it did.** It said `--after falls inside the observation ./night%201/L1.ms, so shorten PATH to
that folder to redo it`. With that PATH, the run printed only `./z`, gave no warning and exited
with 0. So no node does `west` or `night 2/x`. The second run follows the rules for PATH, and it's
the advice that's wrong.

Files are only lost if ROOT is like `.` and the path has a byte that's escaped, such as a space.
With the ROOT `t`, the folder that's named is itself refused as PATH, with exit 2.

### For the owner to decide
I saw each of these. The project's pages allow them, but they could hurt.
1. **A spare node can't resume inside an observation.** The ticket has no such exception. The whole
   observation has to be redone, so its finished files are processed twice.
2. **A marker that's made while nodes run doesn't stop them.** Two nodes each printed their part of
   the newly marked folder and exited with 0. Only a node that started later was refused.
3. **ROOT's own name never makes it an observation.** `survey L1.ms -n 2 --observation '*.ms'` splits
   it with no warning.
4. **A listing that fails with "no such file or folder" passes for a whole one.** With that error
   injected for a folder that was still there, `list` left out its files and exited with 0.
5. **An empty ROOT passes for a finished share.** `paths` prints nothing and exits with 0, as it would
   on a node where the scratch disk isn't mounted.
6. **`owner` accepts what other commands print, and takes it for another path.** It gave share 3 for
   `t/a/1`, which share 1 lists, and for `./night%201/1`, which `bounds` gave as the start of share 2.
7. **`--files` can still lead the next program into a folder.** It prints a link to one, which
   `grep -r` followed into another node's share. It also printed a file that had become a folder
   during the walk.

### Tried, with nothing else found
- 17,000 random trees against a separate model, with odd bytes in names, ROOT, markers and patterns,
  nested observations, links and pipes. I compared the heaviest share, each column of the plan,
  `paths`, `list`, `owner`, `--files` and `--after`.
- 1,949 single failures of system calls in `survey` and `list`. Only "no such file or folder" changed
  an answer without a warning, and a saved plan was always the old one or the whole new one.
- A plan cut at every byte, doubled, with CRLF, piped from `survey` and saved through a link. A ROOT
  behind a link, a folder renamed or swapped for a link during a walk, and a slow reader of the output.
- A million files with 64 nodes and with a million, 100 patterns, and 5,000 nested folders. No run
  took over 4 seconds.

A cluster file system wasn't tried, and permission errors were only injected.

## 2027-01-07, at e04b412
This one looked where the review above didn't. No code has changed since, so that bug is still there.

### Bug (minor): an unreadable folder with a long path isn't named
```sh
d=t/$(seq -f 'calibration run %03g' -s / 40)
mkdir -p "$d/east" "$d/north" "$d/west" && chmod 0 "$d/east" "$d/west"
shares list t . end --files
```
As root, run `shares` under `setpriv --bounding-set=-dac_override,-dac_read_search --inh-caps=-all`,
so that the modes count.

**Right answer.** Exit 1, with one message that names `east` and one that names `west`, as `find`
gives. README.md says that with exit 1, what was left out is "named on standard error".

**What it did.** It exited with 1, but printed the same line twice, ending in
`/calibration%20run%20037/calibratio...: access is denied`. So the user can't tell which folders were
left out. `paths` and `survey` do the same.

A path is cut after 900 characters of its `%XX` spelling, which few trees will reach. Two folders with
names of 80 Cyrillic letters are enough. Nothing is lost without a warning.

### For the owner to decide
I saw each of these. The project's pages allow them, but they could hurt.
1. **Surveying again, as a refusal advises, can lose files unless every node starts over.** The new
   plan moves other boundaries too, and neither the message nor README.md says so. Here node 1 does
   `a` and `b` by the old plan, and `c` and `d` are in its new share, so no node does them:
   ```sh
   mkdir -p t/m && touch t/a t/b t/c t/d t/m/1 t/m/2 t/m/3 t/m/4 t/z
   shares survey t -n 3 -o plan && touch t/m/.observation
   for k in 1 2 3; do shares paths t plan $k --files; done   # 2 and 3: "survey the tree again"
   shares survey t -n 3 -o plan
   for k in 2 3; do shares paths t plan $k --files; done     # both exit with 0
   ```
2. **A second `--marker` silently replaces the first,** though `--observation` and `--exclude` add up.
   With `--marker .observation --marker DONE`, the survey split a folder that held `.observation`.
3. **On tmpfs, a file that's replaced by a rename during a walk can be missed,** though its name is
   always there. With 5,000 files being rewritten that way, 961 of 963 runs of `list` left some out,
   163 at worst, and exited with 0. `find` missed files too. On ext4, none of 909 runs missed any.
4. **Links to recordings make a lopsided plan that looks even.** A link costs only its opening, but
   `--files` prints it for the next program to read. Four links to 10 GiB files, beside 20 empty
   tables, all went to the first of four nodes.
5. **A long list of patterns slows a survey to minutes.** A million folders took 8 seconds with no
   pattern, 51 with 1,000 plain names as `--exclude`, and 194 with 1,000 like `*_S?000123*`.

### Tried, with nothing else found
- Real permission errors, in 1,200 random trees with folders that can't be read, searched or either.
  Each was surveyed with `--allow-unreadable`, and each share listed with and without `--after`.
- Spreading small entries beside giant ones, in 1,500 folders against a model that tries every
  cutting. 3,600 patterns made from names of up to 255 bytes, against a separate matcher.
- What a cluster might lack, by altering the system's answers: kinds in listings, `openat2`, `statx`,
  locks, attributes, syncing a folder, and quota.
- Twelve signals during `list` and `survey`, limits on memory, file size and open files, closed and
  non-blocking output, and 30 surveys saving one plan at once. No run that was stopped left half a
  path or half a plan.
- ROOT and the plan with 30 odd names, behind links and below a folder that can only be searched.
  Odd share numbers and sizes, costs at 8 EiB, and 21,000 nested folders.

A real cluster file system still hasn't been tried.
