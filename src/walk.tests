import file_details
import system { FakeDisk, Fs }
import unix { FileControl }
import ./entry_kinds
import ./patterns
import ./ranges { between, boundary }

fn sample_disk() -> FakeDisk {
  var disk = FakeDisk.new()
  for file in ["a/x", "a/y/1", "a/y/2", "a-b", "b/z", "c/w"] { disk.write_file("t/{file}", "123") }
  disk.write_file("outside/secret", "")
  disk
}

with Fs, Disk, FileInfo, FileControl = sample_disk()

fn rules() -> NameRules {
  old_names = patterns.parse("*.old") else panic("the pattern is valid")
  NameRules { marker: copy "mark".bytes, exclusions: [old_names] }
}

// Lists what a walk visits and reports, and calls `meanwhile` after each visit.
fn walked(from: Str, to: Str, meanwhile: fn(Str) fails io.Error = do_nothing) -> Text {
  var visited = List<Text>()
  open("t").walk(between(from, to), rules(), entry => {
    visited.push(entry.path.spelling())
    meanwhile(entry.path.spelling())
  })

  reported =
    Unreadable.report.calls.map(call => { "{call.args.reason.name}:{call.args.path.spelling()}" })

  (visited + reported).join(" ")
}

fn do_nothing(_path: Str) {}

test "a walk visits what's in its range, in order" {
  expect walked(".", "end") == ". ./a ./a/x ./a/y ./a/y/1 ./a/y/2 ./a-b ./b ./b/z ./c ./c/w"
  expect walked("./a/y/2", "./b/z") == "./a/y/2 ./a-b ./b"
  expect walked("./a/y/15", "./a/zz") == "./a/y/2"
  expect walked("./a-b/below-a-file", "./b") == ""
  expect walked("end", "end") == ""
}

test "a walk opens only the folders that it needs, and examines nothing" {
  expect walked("./a/y/2", "./b") == "./a/y/2 ./a-b"
  expect Disk.open.calls.size == 3  // These are the top, a and a/y.
  expect FileInfo.stat never called
}

test "an excluded entry of any kind isn't visited, opened or examined" {
  entry_kinds.make_each_kind_of_entry("t/c/x.old")
  (opens, looks) = (Disk.open.calls.size, FileInfo.stat.calls.size)
  expect walked("./c", "end") == "./c ./c/w"
  expect Disk.open.calls.size == opens + 2  // These are the top and c.
  expect FileInfo.stat.calls.size == looks
}

test "a range that starts or ends in an excluded folder leaves it shut" {
  Fs.write_file("t/b/x.old/m", "")
  file_details.chmod("t/b/x.old", each(0, 0o755))
  expect walked("./b/x.old/a", "./c") == "./b/z"
  expect walked("./b", "./b/x.old/z") == "./b"
}

test "a link is an entry, and isn't followed" {
  file_details.make_symlink("../../outside", "t/c/link")
  expect walked("./c", "end") == "./c ./c/link ./c/w"
  expect walked("./c/link/a", "end") == "./c/w"
}

test "another disk that's mounted in the tree is entered" {
  Fs.mount("t/b")
  expect walked("./b", "./c") == "./b ./b/z"
}

test "a folder that can't be read is visited and reported, and the walk goes on" {
  file_details.chmod("t/b", 0)
  (from, expected) = each(
    ("./b", "./b ./c ./c/w denied:./b"),
    ("./b/m", "./c ./c/w denied:./b"),
    ("./c", "./c ./c/w"),
  )

  expect walked(from, "end") == expected
}

test "a listing that fails is reported" {
  FileInfo.read_names.answer_next(:failed(:other))
  expect walked(".", "end") == ". other:."
}

test "a listing that says its folder is missing is reported if the folder is still there" {
  listed = walked("./b", "end", at => if at == "./b" {
    FileInfo.read_names.answer_next(:failed(:missing))
  })

  expect listed == "./b ./c ./c/w missing:./b"
}

test "a folder that's removed during the walk is no failure" {
  expect walked("./a-b", "end", at => if at == "./a-b" { io.remove_tree("t/b") })
    == "./a-b ./c ./c/w"
  expect walked("./c", "end", at => if at == "./c" { io.remove_tree("t/c") }) == "./c"
}

test "a folder that's made again just after its name was opened is no failure" {
  reason = each(FsError.missing, :not_folder)
  expect walked("./a-b", "end", at => if at == "./a-b" { Disk.open.answer_next(:failed(reason)) })
    == "./a-b ./b ./b/z ./c ./c/w"
}

// Opens the top of the tree as usual, and then meddles with the folders below it.
type Meddler =
  | wont_open(FsError)  // No folder opens, though they're all still there.
  | swaps(times: Size)  // That many opens find `other` in the folder's place.

Meddler is Disk {
  fn open(edit self, at: system.At, mode: system.OpenMode, access: system.FileAccess) -> Disk.open {
    :below(parent, _) = at else return Disk.open(at, mode, access)
    match self {
      :wont_open(reason) => :failed(reason)
      :swaps(0) => Disk.open(at, mode, access)
      :swaps(times) => {
        self = :swaps(times - 1)
        Disk.open(:below(parent, copy "other/".bytes), mode, access)
      }
    }
  }

  forward open_like, open_to_change, open_above, save_target, draft, draft_in_turn, draft_like
  forward create_to_replace, publish, copy_range, read_at, read_at_yielding, write_at, sync
  forward sync_yielding, resize, reserve, truncate_and_reopen, size, stat_file, lock, is_locked
  forward sync_parent, unlink, keep_open, free_space, close, real_path
}

test "a folder is no failure, whatever took its place just while it was being opened" {
  if each(true, false) { entry_kinds.make_each_kind_of_entry("t/other") }
  with Disk = Meddler.swaps(each(1, 2, 20)) {
    // A folder that was there instead is empty.
    expected = if Fs.is_folder("t/other") { "./a-b ./b" } else { "./a-b ./b ./b/z" }
    expect walked("./a-b", "./c") == expected
  }
}

// That's how a mount point behaves if the automounter can't mount its disk.
test "a folder that's there, but is missing whenever it's opened, is reported" {
  with Disk = Meddler.wont_open(:missing) {
    expect walked("./a-b", "./c") == "./a-b ./b missing:./b"
  }
}

test "a disk that fails isn't asked again" {
  listed = walked("./a-b", "./c", at => if at == "./a-b" { Disk.open.answer_next(:failed(:other)) })
  expect listed == "./a-b ./b other:./b"
}

test "a folder that's swapped for a link during the walk isn't followed" {
  listed = walked("./a-b", "./c", at => if at == "./a-b" {
    io.remove_tree("t/b")
    file_details.make_symlink("../outside", "t/b")
  })

  expect listed == "./a-b ./b"
}

test "a listing may leave out kinds, and repeat a name" {
  entries = ["b", "a-b", "b"].map(name => unix.Entry { name: copy name.bytes, kind: :unknown })
  FileInfo.read_names.answer_next(:ok(entries))
  FileInfo.read_names.answer_next(:ok([]))
  expect walked(".", "end") == ". ./a-b ./b ./b/z"
}

test "only a regular file has bytes to read" {
  file_details.make_symlink("w", "t/c/link")
  file_details.make_pipe("t/c/pipe", 0o600)
  var counts = List<Int?>()
  open("t/c").walk(ranges.everything(), rules(), entry => counts.push(entry.byte_count()))
  expect counts == [some(0), some(0), some(0), some(3)]
}

test "a folder is a folder even if it can't be read, and a link to one isn't" {
  file_details.chmod("t/b", 0)
  file_details.make_symlink("c", "t/link")
  var folders = List<Text>()
  open("t").walk(ranges.everything(), rules(), entry => {
    if entry.is_folder() { folders.push(entry.path.spelling()) }
  })

  expect folders.join(" ") == ". ./a ./a/y ./b ./c"
}

test "a tree is empty until it has an entry of any kind" {
  io.make_folders("mnt")
  expect open("mnt").is_empty()
  entry_kinds.make_each_kind_of_entry("mnt/.hidden")
  expect not open("mnt").is_empty()
}

fn marked_above(spelling: Str) -> Text? {
  open("t").marked_folder_cut_by(boundary(spelling), rules()).map(folder => folder.spelling())
}

test "only a mark above a boundary counts" {
  Fs.write_file("t/a/y/mark", "")
  Fs.write_file("outside/mark", "")
  file_details.make_symlink("../outside", "t/link")
  file_details.make_symlink("a/y", "t/shortcut")
  expect marked_above("./shortcut/1") is none
  expect marked_above(each("./a/y/1", "./a/y/gone/1")) == "./a/y"
  expect marked_above(each(".", "./a/y", "./a/z", "./gone/1", "./a-b/1", "./link/1", "end")) is none

  Fs.write_file("t/mark", "")
  expect marked_above("./a/y/1") == "."
  expect marked_above(".") is none
}

test "a mark is found at any depth, however far below it the boundary is" {
  folder = "/d".repeat(each(0..10))
  Fs.write_file("t{folder}/mark", "")
  expect marked_above(".{folder}{"/d".repeat(each(1, 10))}") == ".{folder}"
}

test "a mark at or below an excluded name doesn't count, and one above it does" {
  Fs.write_file("t/a/x.old/mark", "")
  Fs.write_file("t/a/x.old/in/mark", "")
  expect marked_above("./a/x.old/in/1") is none

  Fs.write_file("t/a/mark", "")
  expect marked_above(each("./a/x.old", "./a/x.old/in/1")) == "./a"
}

test "a mark of any kind counts" {
  entry_kinds.make_each_kind_of_entry("t/a/y/mark")
  expect marked_above("./a/y/1") == "./a/y"
}

test "a folder that can't be checked for a mark is a failure" {
  file_details.chmod("t/a/y", each(0, 0o400))
  expect marked_above("./a/y/1") fails io.Error { reason: :denied, .. }
  expect marked_above("./a/y") is none
}

test "a mark isn't overlooked because its folder is missing whenever it's opened" {
  Fs.write_file("t/a/mark", "")
  with Disk = Meddler.wont_open(:missing) {
    expect marked_above("./a/x") fails io.Error { reason: :missing, .. }
  }
}
