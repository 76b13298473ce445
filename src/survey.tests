import file_details
import system { Disk, FakeDisk, Fs }
import unix { FileControl, FileInfo }
import ./entry_kinds

with Fs, Disk, FileInfo, FileControl = FakeDisk.new()

fn make_files(files: [(Str, Int)]) {
  for (name, size) in files { Fs.write_file("t/{name}", List.filled(size, u8(0))) }
}

// Lists each share's first path, cost, entries and bytes, and then what couldn't be read. Opening
// an entry costs 10.
fn divided(node_count: NodeCount) -> List<Text> {
  made = of_tree(walk.open("t"), 10, NameRules { marker: copy "mark".bytes }).divide(node_count)
  shares = List.filled_by(made.loads.size, k => {
    load = made.loads[k]
    "{made.plan.range(k + 1).from.spelling()} {load.cost} {load.entry_count} {load.byte_count}"
  })

  shares
    + Unreadable.report.calls.map(call => "{call.args.reason.name} {call.args.path.spelling()}")
}

test "many empty files cost as much as one large one" {
  make_files([("big", 20), ("t/1", 0), ("t/2", 0), ("t/3", 0), ("u/1", 0), ("u/2", 0), ("u/3", 0)])
  expect divided(3) == [". 40 2 20", "./t 40 4 0", "./u 40 4 0"]
  expect divided(2) == [". 60 4 20", "./t/2 60 6 0"]
}

test "an observation is one unit, along with any that's inside it" {
  make_files([("o/!", 1), ("o/in/mark", 0), ("o/mark", 0), ("o/z", 2), ("o2/a", 5)])
  expect divided(9) == [". 10 1 0", "./o 63 6 3", "./o2 10 1 0", "./o2/a 15 1 5"]
}

test "a marker may be any kind of entry" {
  make_files([("o/a", 1), ("z", 2)])
  entry_kinds.make_each_kind_of_entry("t/o/mark")
  expect divided(9) == [". 10 1 0", "./o 31 3 1", "./z 12 1 2"]
}

test "a tree that's one observation is one share" {
  make_files([("a", 1), ("mark", 0)])
  expect divided(3) == [". 31 3 1"]
}

test "an empty tree is one share" {
  file_details.make_folder("t", 0o755)
  expect divided(3) == [". 10 1 0"]
}

test "a folder whose mark can't be looked for is kept whole" {
  make_files([("o/a", 1), ("o/b", 1)])
  file_details.chmod("t/o", 0o400)
  expect divided(9) == [". 10 1 0", "./o 30 3 0", "denied ./o", "denied ./o/a", "denied ./o/b"]
}

test "a file whose own cost is too much to count fails the survey" {
  make_files([("a", 1)])
  expect of_tree(walk.open("t"), Int.max_value(), NameRules {
    marker: copy "mark".bytes,
  }) fails TooCostly {}
}

test "a file that's gone by the time it's priced is left out" {
  make_files([("a", 1), ("b", 2)])
  FileInfo.stat.answer_next(:failed(:missing))  // This is the top's mark.
  FileInfo.stat.answer_next(:failed(:missing))
  expect divided(9) == [". 10 1 0", "./b 12 1 2"]
}
