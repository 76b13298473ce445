# Even Shares of Scratch

A radio telescope's scratch disk mixes a few giant recordings with folders of a million tiny tables.
If compute nodes divide that work by top folder, most of them soon have nothing to do.

`shares` divides it evenly. It surveys the tree, and prices each *entry*, which is a file, a folder or
anything else with a name. Then it writes a *plan* that gives each node a *share*: all the paths
between two *boundaries*, chosen so that the heaviest share is as light as it can be. A node lists its
own share without walking the rest of the tree. The shares cover every possible path, so a file that
appears later already has an owner.

An *observation* is a folder whose files have to be processed together, such as all that the telescope
recorded of one target. You say which folders those are, and a plan never splits one between nodes.

The program runs on Linux. Build it with `stet build -o shares`, and put that file on your PATH.

## Dividing a tree
Run these commands in an empty folder. They make a small tree, and divide it among four nodes. Each
folder whose name ends in `.ms` is an observation, and `.snapshot` is left out. The top of the tree,
which is `scratch` here, is called ROOT below.

```sh
mkdir -p scratch/raw scratch/L0101.ms scratch/tables scratch/.snapshot
truncate -s 900M scratch/raw/beam0 scratch/.snapshot/beam0
truncate -s 300M scratch/L0101.ms/east scratch/L0101.ms/west
(cd scratch/tables && seq -w 1500 | xargs touch)

shares survey scratch --nodes 4 --observation '*.ms' --exclude .snapshot --out plan
cat plan
```
```
#observation	*.ms
#exclude	.snapshot
share	from	to	cost	entries	bytes
1	.	./raw/beam0	634388480	5	629145600
2	./raw/beam0	./tables	944766976	1	943718400
3	./tables	./tables/0750	786432000	750	0
4	./tables/0750	end	787480576	751	0
```
Each node then lists its own share. `paths` takes the boundaries and the survey's options from the
plan:
```sh
shares paths scratch plan 2                        # prints scratch/raw/beam0
shares paths scratch plan 4 --files -0 | xargs -0 cat
```
A node without the plan can use `list`, with its two boundaries and the survey's options. And anyone
can ask who owns a path, given from the top of the tree:
```sh
shares bounds plan 2                               # prints ./raw/beam0 ./tables
shares list scratch ./raw/beam0 ./tables --observation '*.ms' --exclude .snapshot
shares owner plan L0101.ms/north tables/9999       # prints 1 and 4, though neither exists
```

## Taking over from a node that stopped
If a node stops partway, a *spare node* can finish its share. Give `--after` the last path that the
first node finished, and spell ROOT as that node did:
```sh
shares paths scratch plan 4 --files --after scratch/tables/0900   # prints tables 0901 to 1500
```
An observation is never split between nodes, so if the first node stopped in the middle of one, the
spare is refused. The message ends with `PATH: ` and the observation's folder, byte for byte as it's
listed. Pass that to `--after`, and the spare gets all that's in it, and the rest of the share:
```sh
shares paths scratch plan 1 --files --after scratch/L0101.ms/east # exit 2, PATH: scratch/L0101.ms
shares paths scratch plan 1 --files --after scratch/L0101.ms      # prints east and west
```

## Options and output
- **Cost.** Each entry costs `--open-cost` (1M, which is 1 MiB), and a regular file its size too.
- **Observations.** A folder is an observation if its name matches an `--observation PATTERN`, or if it
  holds a *marker*, which is an entry named `.observation`. `--marker NAME` chooses another name. A node
  refuses a boundary that's inside an observation, as happens if one is marked after the survey.
- **Exclusions.** An entry whose name matches an `--exclude PATTERN` is left out, with all that's
  below it, even inside an observation. An excluded folder is never opened.
- **Patterns.** Both options can be repeated. A pattern matches one whole name, as raw bytes, at any
  depth below ROOT. `*` matches any run of bytes, even a leading dot, `?` matches one byte, and `\`
  makes the next byte stand for itself. `/` and an unescaped `[` are refused.
- **Repeated options.** A second `--marker`, `--after`, `--nodes`, `--open-cost` or `--out` is refused.
- **Order.** Paths are compared name by name, as raw bytes, so `a/z` comes before `a-b`.
- **Boundaries.** A share has the path `from`, and stops just before `to`. The top of the tree is
  `.`, `end` is after every path, and unusual bytes are written as `%XX`. They don't depend on where
  a node mounts the tree.
- **Listing.** Paths start with ROOT, as `find`'s do. `--files` leaves out folders, and `-0` or `--null`
  ends each path with NUL in place of a newline.
- **Taking over.** `paths` and `list` both take `--after PATH`. PATH is ROOT or a path below it, as
  raw bytes, with no `..` after ROOT, and it needn't exist. It isn't printed, but what's in it is.
  If it's before the share, the whole share is printed, and if it's at or past `to`, nothing is.
- **Exit codes.** 0 is success. With 1 there's a result, but something was left out and named on
  standard error. 2 is a failure or a refusal. A survey that can't read part of the tree fails, unless
  you pass `--allow-unreadable`.

## Warnings
**Never mix two plans' shares.** A new survey can move every boundary, so if you survey again, start
every node over with the new plan, even those that had finished. And never take `--after`'s PATH from a
run under another plan. Either mistake can leave files undone, or do them twice, while every node exits
with 0.

**Check that ROOT is the right tree.** In case its disk isn't mounted, `paths` refuses a ROOT that holds
no entry at all, if the plan has a boundary other than `.` and `end`. Nothing else about a wrong ROOT is
noticed, so another tree, or a mount point with one stray file in it, passes for the right one. `list`
has no such check.

**Pass `--files` if the next program would go into folders.** A folder is an entry of its own, and
what's in it may be another node's.

## Limits
- A marker that's made while nodes run doesn't stop them, so they may split its folder and exit with 0.
  Only a node that starts later is refused.
- Redoing a begun observation does its finished files twice.
- ROOT's own name never makes it an observation, so `survey L1.ms -n 2 --observation '*.ms'` splits it.
- `owner` takes a path with ROOT in front, or with `%XX`, for another path, and gives that one's share.
  So don't pass it what `paths` or `bounds` prints.
- `--files` prints pipes and links, even links to folders, which the next program may follow into
  another share. A link costs only its opening, so links to large recordings make a lopsided plan that
  looks even.
- A file that's replaced during a walk may be missed, even though its name is always there.
- If the system ends a folder's listing early, with no error or with "no such file or folder", the
  listing passes for a whole one.
- A thousand patterns slow a survey many times over.

On a local disk, a folder of a million files is surveyed in about 3 seconds and 110 MB. A node whose
share is part of it still has to read all its names, which takes half a second.

## What's proved
These rules are proved of what a command works out, between reading its input and printing its answer.
They take the system's answers about the disk to be true.

**Every path has one owner.**
- In any plan that's made or read, every possible path is in exactly one share, and `owner` finds that
  share.
- A folder comes before its contents, and other paths go by the bytes of the first name that differs.

**A plan is as even as it can be,** for the sizes and markers that the survey saw.
- Each entry that the survey comes to is priced once, unless it's gone: at the cost of opening it, plus
  its length if it's a regular file. A share's cost is that of the entries in it.
- No other plan for that many nodes has a lighter heaviest share, unless it has a boundary inside an
  observation or below an observation's name.
- No node is idle unless the entries have run out, counting each outermost observation as one.
- The plan that goes to be printed or saved is that one, with the options that the survey used.

**Observations are kept whole.**
- A survey's plan gives one owner to all of each observation that it saw, including files that come
  later. It does the same for any folder with an observation's name, even one that doesn't exist yet.
- The survey takes a folder that it has opened for an observation just if its name matches, it has a
  marker of any kind, or the look for the marker fails.
- Before a node starts on its share, it checks every folder above its two boundaries, as far down as
  any excluded name. It only goes on if none has an observation's name or a marker, and no check fails.
- If `--after`'s PATH is in the share and below an observation's name, the spare node lists nothing in
  that observation.

**A node goes through all of its share, and nothing else.**
- `paths` goes by the share and the options that it read from the plan.
- A node that finishes has come to each entry of its share once, in order, at any depth, unless the
  entry is excluded or gone, or is in a folder that's reported as unreadable.
- It opens no folder that couldn't hold a path of its share.
- Neither a node nor the survey opens an excluded folder, or comes to anything at or below an excluded
  name.
- With `--after`, a node goes through exactly the part of its share that comes after PATH. It only
  succeeds if it got to the end, or no path could be left.
- If the share is empty, or PATH is at or past its end, the node lists nothing and succeeds, unless its
  arguments are refused.

**Trouble isn't hidden, and no harm is done.**
- A folder that's there but can't be opened or read is reported, as is an entry that can't be priced.
- After such a report, no command succeeds, and `survey` writes no plan without `--allow-unreadable`.
- If the plan has a boundary other than `.` and `end`, a run of `paths` that has anything to look for
  only succeeds once the disk has shown some entry.
- Nothing on the disk is changed, apart from saving the plan.
- Matching a name against a pattern always ends, and never crashes.

## What's checked on every run
- The survey gets a folder before what's in it, and its paths in order, apart from those inside an
  observation. The proofs about its plan rely on that, so it would stop if it didn't.
- A saved plan starts at the top of the tree, is in order, and has no gap or overlap.

## What's only tested
- **Input.** Reading the arguments and a saved plan is only tested, and so is refusing a repeated option.
  The same goes for which names a pattern matches, and how long that takes.
- **Output.** Only tests show that each entry that a command comes to is handed on to be priced or
  printed, and that `--files` leaves out just the folders. They also cover how a plan and its options
  are written, its `entries` and `bytes` columns, the exit codes, and that a message gives all of a path.
- **Evenness.** Spreading the small entries over the other nodes, when a giant one sets the heaviest
  share, is only tested.
- **Taking over.** Only tests show that a spare node lists nothing of a begun observation that has just
  a marker. They also show that it's refused before it prints anything, and only if some of the
  observation is left, and that the PATH in the refusal redoes all of it.
- **An empty ROOT.** Only tests show that it gives no path and exit code 2, and that no other ROOT is
  called empty.
- **Links and changes.** Only tests show that no link is followed, and that a changing tree raises no
  false alarm.

The tests compare the commands with a model that tries every cutting, and patterns with one that tries
every way to match. They take over each of the model's shares at every path, do as each refusal
advises, and fail the disk while a plan is saved. On a real disk they try every byte in a name, a
pattern and `--after`, very long paths and boundaries, markers of every kind but devices, a folder
that can't be opened, a tree that changes during the walk and a million files, and ask the kernel
which folders a command opened. Nothing has been tried on a cluster file system such as Lustre.

To run the proofs and the tests, use `stet prove --thorough` and `stet test --thorough --scripts`.
