# Even Shares of Scratch

`shares` cuts a lopsided data tree into contiguous ranges of paths, one for each compute node, so
that the heaviest share is as light as it can be. A node needs only its two boundaries to list its
share. The ranges cover every possible path, so a file that appears later already has an owner.

It runs on Linux. Build it with `stet build -o shares`, and put that file on your PATH.

## Using it

```sh
mkdir -p scratch/raw scratch/obs1 scratch/tables
truncate -s 900M scratch/raw/beam0
truncate -s 300M scratch/obs1/east scratch/obs1/west
touch scratch/obs1/.observation
(cd scratch/tables && seq -w 1500 | xargs touch)

shares survey scratch --nodes 4 --out plan
cat plan
```
```
share	from	to	cost	entries	bytes
1	.	./raw/beam0	635437056	6	629145600
2	./raw/beam0	./tables	944766976	1	943718400
3	./tables	./tables/0750	786432000	750	0
4	./tables/0750	end	787480576	751	0
```
Each node then lists its own share, and anyone can ask who owns a path:
```sh
shares list scratch ./raw/beam0 ./tables           # by its boundaries
shares list scratch $(shares bounds plan 4) --files -0 | xargs -0 cat
shares owner plan obs1/north tables/9999           # prints 1 and 4, though neither exists
```

- **Cost.** Each entry costs `--open-cost` (1M, which is 1 MiB), and a regular file its size too.
- **Observations.** A folder that holds an entry named `.observation` is never split. To use
  another name, give the same `--marker NAME` to `survey` and `list`.
- **Order.** Paths are compared name by name, as raw bytes, so `a/z` comes before `a-b`.
- **Boundaries.** A share has the path `from`, and stops just before `to`. The top of the tree is
  `.`, `end` is after every path, and unusual bytes are written as `%XX`. They don't depend on where
  a node mounts the tree.
- **Listing.** Paths start with ROOT, as `find`'s do. A folder is an entry of its own, and what's in
  it may be another node's, so pass `--files` if the next program would go into folders.
- **Exit codes.** 0 is success. With 1 there's a result, but something was left out and named on
  standard error. 2 is a failure. A survey that can't read part of the tree fails, unless you pass
  `--allow-unreadable`.

On a local disk, a folder of a million files is surveyed in about 3 seconds and 110 MB. A node whose
share is part of it still has to read all its names, which takes half a second.

## What's proved
**Plans.** The last three are about the entries that the survey saw, with the sizes and marks that
they had then.
- In any plan that's made or read, every possible path is in exactly one share's range, and
  `owner`'s search finds that share.
- A survey's plan gives one owner to all of each observation, including names that don't exist yet.
- No plan for that many nodes that keeps the observations whole has a lighter heaviest share. No
  node is idle unless the entries have run out, counting each outermost observation as one.
- The cost that's worked out for a share is that of the entries in its range, each counted once.

**Walking.** These stop at the system's answers. A listing that ends early without an error can't be
told from a whole one, and the runtime takes "no such file or folder" during a listing as its end.
- A walk visits nothing outside its range, and goes in order, so it visits nothing twice.
- It only opens a folder if some path in it, present or future, is in the range. The test for that
  is exact.
- It reads each folder's names to the end, or else reports the failure. It visits each name that's
  in the range, and goes into each folder that the range reaches, at any depth.
- A folder is only passed over if the system says that its name is missing, or is no longer a
  folder's. Any other that won't open is reported.
- Each question about an entry is put to the right open folder.

**From the walk to the plan.**
- Each entry that the walk visits is priced once, unless it's gone: at the cost of opening it, plus
  its length if it's a regular file. One that can't be examined is reported.
- A marker of any kind counts. An open folder is only taken to be unmarked if the system says that
  the marker is missing, and only taken to be marked if it's there or the look for it fails.
- The plan that's handed on to be printed or saved is the survey's own, made with the user's
  options.

**Commands.**
- `list` only starts its walk after it has looked for a marker in every folder above both
  boundaries, and has met none, and no failure.
- If something was reported as unreadable, neither `list` nor `survey` exits with 0, and `survey`
  writes no plan without `--allow-unreadable`.
- The only call that changes the disk is the one that saves the plan.

**Order.** The comparison of paths puts a folder before its contents, and otherwise goes by the
bytes of the first name that differs.

## What's checked on every run
- The survey gets a folder before what's in it, and its paths in order, apart from those inside an
  observation. The proofs about its plan rely on that, so it would stop if it didn't.
- A saved plan starts at the top of the tree, is in order, and has no gap or overlap.

## What's only tested
Following no link, handing each visited entry on to be priced or printed, `--files`, the other exit
codes, reading boundaries, writing and reading plans, a plan's `entries` and `bytes` columns,
spreading small entries beside a giant one, and that a changing tree raises no false alarm.

The tests compare the commands with a model that tries every cutting, and fail the disk while a plan
is saved. On a real disk they try every byte in a name, very long paths, markers of every kind but
devices, a folder that can't be opened, a tree that changes during the walk and a million files, and
ask the kernel which folders a node opened. Nothing has been tried on a cluster file system such as
Lustre.
