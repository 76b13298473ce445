# Even Shares of Scratch

`shares` cuts a lopsided data tree into contiguous ranges of paths, one for each compute node, so
that the heaviest share is as light as it can be. A node lists its own share without walking the
rest. The ranges cover every possible path, so a file that appears later already has an owner.

It runs on Linux. Build it with `stet build -o shares`, and put that file on your PATH.

## Using it

```sh
mkdir -p scratch/raw scratch/L0101.ms scratch/tables scratch/.snapshot
truncate -s 900M scratch/raw/beam0 scratch/.snapshot/beam0
truncate -s 300M scratch/L0101.ms/east scratch/L0101.ms/west
(cd scratch/tables && seq -w 1500 | xargs touch)

shares survey scratch --nodes 4 --observation '*.ms' --exclude .snapshot --out plan
cat plan
```
```
#observation	*.ms
#exclude	.snapshot
share	from	to	cost	entries	bytes
1	.	./raw/beam0	634388480	5	629145600
2	./raw/beam0	./tables	944766976	1	943718400
3	./tables	./tables/0750	786432000	750	0
4	./tables/0750	end	787480576	751	0
```
Each node then lists its own share. `paths` takes the boundaries, the marker and the patterns from
the plan:
```sh
shares paths scratch plan 2                        # prints scratch/raw/beam0
shares paths scratch plan 4 --files -0 | xargs -0 cat
```
If a node stops partway, a spare node can finish its share. Paste the last path that it finished from
its log, and spell ROOT as it did:
```sh
shares paths scratch plan 4 --files --after scratch/tables/0900   # prints tables 0901 to 1500
```
An observation is never split between nodes, so if the first node stopped in the middle of one, the
spare is refused. The message ends with `PATH: ` and the observation's folder, byte for byte as it's
listed. Pass that to `--after`, and the spare gets all that's in it, and the rest of the share:
```sh
shares paths scratch plan 1 --files --after scratch/L0101.ms/east # exit 2, PATH: scratch/L0101.ms
shares paths scratch plan 1 --files --after scratch/L0101.ms      # prints east and west
```
**Never mix two plans' shares.** A new survey can move every boundary, so if you survey again, start
every node over with the new plan, even those that had finished. And never take `--after`'s PATH from a
run under another plan. Either mistake can leave files undone, or do them twice, while every node exits
with 0.

A node without the plan can use `list`, with its two boundaries and the survey's options. And anyone
can ask who owns a path:
```sh
shares bounds plan 2                               # prints ./raw/beam0 ./tables
shares list scratch ./raw/beam0 ./tables --observation '*.ms' --exclude .snapshot
shares owner plan L0101.ms/north tables/9999       # prints 1 and 4, though neither exists
```

- **Cost.** Each entry costs `--open-cost` (1M, which is 1 MiB), and a regular file its size too.
- **Observations.** A folder is never split if its name matches an `--observation PATTERN`, or if it
  holds an entry named `.observation`. `--marker NAME` chooses another name for that entry. A node
  refuses a boundary that's inside an observation, as happens if one is marked after the survey.
- **Exclusions.** An entry whose name matches an `--exclude PATTERN` is left out, with all that's
  below it, even inside an observation. An excluded folder is never opened.
- **Patterns.** Both options can be repeated. A pattern matches one whole name, as raw bytes, at any
  depth below ROOT. `*` matches any run of bytes, even a leading dot, `?` matches one byte, and `\`
  makes the next byte stand for itself. `/` and an unescaped `[` are refused.
- **Repeated options.** A second `--marker`, `--after`, `--nodes`, `--open-cost` or `--out` is refused.
- **Order.** Paths are compared name by name, as raw bytes, so `a/z` comes before `a-b`.
- **Boundaries.** A share has the path `from`, and stops just before `to`. The top of the tree is
  `.`, `end` is after every path, and unusual bytes are written as `%XX`. They don't depend on where
  a node mounts the tree.
- **Listing.** Paths start with ROOT, as `find`'s do. A folder is an entry of its own, and what's in
  it may be another node's, so pass `--files` if the next program would go into folders.
- **Taking over.** `paths` and `list` both take `--after PATH`. PATH is ROOT or a path below it, as
  raw bytes, with no `..` after ROOT, and it needn't exist. It isn't printed, but what's in it is.
  If it's before the share, the whole share is printed, and if it's at or past `to`, nothing is.
- **A disk that isn't mounted.** `paths` refuses a ROOT that holds no entry at all, if the plan has a
  boundary other than `.` and `end`. Nothing else about a wrong ROOT is noticed, so another tree, or a
  mount point with one stray file in it, passes for the right one. `list` has no such check.
- **Exit codes.** 0 is success. With 1 there's a result, but something was left out and named on
  standard error. 2 is a failure. A survey that can't read part of the tree fails, unless you pass
  `--allow-unreadable`.

On a local disk, a folder of a million files is surveyed in about 3 seconds and 110 MB. A node whose
share is part of it still has to read all its names, which takes half a second.

## What's proved
The proofs cover what a command works out, and stop short of what it prints. So for every rule here,
these are only tested: reading the arguments or a saved plan, which names a pattern matches, printing
the answer, and exiting with the code that the command chose.

**Plans.** The last three rules are about the entries that the survey saw, with the sizes and marks
that they had then.
- In any plan that's made or read, every possible path is in exactly one share's range, and
  `owner`'s search finds that share.
- A survey's plan gives one owner to all of any folder with an observation's name, even one that's
  made later.
- It gives one owner to all of each observation, including names that don't exist yet.
- No plan for that many nodes has a lighter heaviest share, unless it has a boundary inside an
  observation or below an observation's name. No node is idle unless the entries have run out,
  counting each outermost observation as one.
- The cost that's worked out for a share is that of the entries in its range, each counted once.

**Walking.** A walk is how a command goes through the tree. It trusts the system's answers, so if a
folder's listing ends early, with no error or with "no such file or folder", it passes for a whole one.
- A walk visits nothing outside its range, and goes in order, so it visits nothing twice.
- It only opens a folder if some path in it, present or future, is in the range.
- It visits, opens and reports nothing at or below an excluded name.
- It reads each folder's names to the end, or else reports the failure. Excluded names aside, it
  visits each that's in the range, and goes into each folder that the range reaches, at any depth.
- A folder is only passed over if the system says that its name is missing, or is no longer a
  folder's. Any other that won't open is reported.
- Each entry is looked up in the same folder that listed it.

**From the walk to the plan.**
- Each entry that the walk visits is priced once, unless it's gone: at the cost of opening it, plus
  its length if it's a regular file. One that can't be examined is reported.
- A marker of any kind counts. An open folder is only taken to be no observation if the system says
  that the marker is missing. It's only taken to be one if its name matches, the marker is there or
  the look for it fails.
- The plan that's handed on to be printed or saved is the survey's own, made with the user's
  options, and the marker and patterns that go with it are the ones that the survey used.

**Commands.**
- `list` only starts its walk if neither boundary is below an observation's name, and it has looked
  for a marker in every folder above both, and has met none, and no failure. Both checks stop at an
  excluded name.
- That search opens no excluded folder, and none that couldn't hold a path of the node's share. With
  an empty range, `list` opens nothing, lists nothing and exits with 0, unless `--after` is refused.
- `paths` runs `list` with the share's range and the options that were read from the plan.
- If the plan has a boundary other than `.` and `end`, a run of `paths` that has a range to walk only
  exits with 0 if the system has listed some entry. That an empty ROOT gives no path and exit code 2,
  and that no other ROOT is called empty, is only tested.
- With `--after`, the range that's walked has exactly the share's paths that come after PATH. A run
  only exits with 0 if that walk has finished, or no such path is possible. If PATH is at or past
  `to`, it lists nothing and exits with 0.
- If PATH is in the share and below an observation's name, nothing in that observation is listed. The
  folders above PATH are searched for a marker too, but that all of a marked folder is then held back
  is only tested. So is refusing the run before it prints anything, and only if some of the
  observation is left, and that the PATH in the refusal redoes all of it.
- If something was reported as unreadable, neither `list` nor `survey` exits with 0, and `survey`
  writes no plan without `--allow-unreadable`.
- The only call that changes the disk is the one that saves the plan.

**Order.** The comparison of paths puts a folder before its contents, and otherwise goes by the
bytes of the first name that differs.

**Patterns.** Matching a name always ends, and never crashes.

## What's checked on every run
- The survey gets a folder before what's in it, and its paths in order, apart from those inside an
  observation. The proofs about its plan rely on that, so it would stop if it didn't.
- A saved plan starts at the top of the tree, is in order, and has no gap or overlap.

## What's only tested
Besides the gaps named above: following no link, handing each visited entry on to be priced or
printed, `--files`, the other exit codes, how long matching a pattern takes, writing plans and their
options, a plan's `entries` and `bytes` columns, spreading small entries beside a giant one, refusing
a repeated option, that a message gives all of a path, and that a changing tree raises no false alarm.

The tests compare the commands with a model that tries every cutting, and patterns with one that tries
every way to match. They take over each of the model's shares at every path, do as each refusal
advises, and fail the disk while a plan is saved. On a real disk they try every byte in a name, a
pattern and `--after`, very long paths and boundaries, markers of every kind but devices, a folder
that can't be opened, a tree that changes during the walk and a million files, and ask the kernel
which folders a command opened. Nothing has been tried on a cluster file system such as Lustre.
