// Visits the part of a tree that's in a range, in order.
//
// Every call is on one name in an open folder, so no link is followed and no path is too long.
// std's walk isn't used because it examines each subfolder before asking whether to skip it, and a
// node would pay for that a million times in a folder that it shares with others.
part walk_proof

import io
import system { Disk, FileKind, FsError, OpenFile }
import unix { FileInfo }
import ./name_rules { NameRules }
import ./ranges { Boundary, Range }
import ./tree_path { Name, TreePath }

// Hears of each entry that couldn't be read. The work goes on without it.
pub port Unreadable {
  report(path: TreePath, reason: FsError)
}

pub type Tree { top: OpenFile }

// The top itself may be a link.
pub fn open(path: Path) -> Tree { Tree { top: io.Folder.open_to_read(path).into_handle() } }

// Whether the top holds no entry at all.
pub fn Tree.is_empty(self) -> Bool {
  claim before FileInfo.read_names(folder, starts_again) { folder == @top and starts_again }
  claim if succeeds { result != has_seen_an_entry() }

  match FileInfo.read_names(@top, true) {
    :ok(batch) => batch.is_empty()
    :failed(reason) => fail reason
  }
}

// The outermost folder that has the marker in it now, and that the boundary cuts. Nothing at or
// below an excluded name counts.
pub fn Tree.marked_folder_cut_by(self, boundary: Boundary, rules: NameRules) -> TreePath? {
  claim if succeeds and result is some(folder) { boundary.cuts(folder) }

  // A mark that's found is never passed over, and nor is a failure to look for one.
  claim before has_entry(_, name) { name == rules.marker }
  claim if succeeds {
    (result is not none) == (has_entry returned true)
      and has_entry never failed
      and look_up never failed
  }

  // It follows the boundary's names down, and looks in each folder, until the path is excluded or
  // isn't a folder.
  claim before look_up(_, child) {
    boundary is :before(first)
      and first.names.get(look_up.calls.size) == child.name
      and child.kind is :unknown
      and not rules.excludes(child.name)
  }

  claim if succeeds and result is none and boundary is :before(first) {
    has_entry.calls.size == first.names.size
      or last look_up returned :gone | :other
      or (first.names.get(has_entry.calls.size - 1) is some(name) and rules.excludes(name))
  }

  claim before has_entry(folder, _) {
    has_entry.calls.size == look_up.calls.size and @is_deepest_opened(folder)
  }

  // It opens nothing but the folders above the boundary.
  claim before look_up(_, _) {
    boundary is :before(first) and look_up.calls.size + 1 < first.names.size
  }

  claim never uses Disk.open except [look_up]

  claim before look_up(folder, _) { last has_entry(folder) returned false }

  :before(first) = boundary else return none
  var path = tree_path.top(), below_top: OpenFile? = none
  {
    for depth, name in first.names {
      invariant has_entry.calls.size == depth and look_up.calls.size == depth

      folder = if below_top is some(opened) { opened } else { @top }
      if has_entry(folder, rules.marker) { return path }
      path.names.push(name)
      if path == first or rules.excludes(name) { break }
      :folder(next) = look_up(folder, Child { name, kind: :unknown }) else break
      below_top = next
    }
  } catch reason {
    fail io.Error { path: path.spelling(), reason }
  }

  none
}

pub type Entry { pub readonly path: read TreePath, handle: Handle }
type Handle = folder(read OpenFile) | unreadable_folder | in_folder(read OpenFile)

pub fn Entry.is_folder(self) -> Bool { @handle is not :in_folder(_) }

// How much there is to read, which is nothing unless it's a regular file. It's none if it's gone.
pub fn Entry.byte_count(self) -> Int? {
  claim if succeeds {
    every FileInfo.stat(_, _) returned answer {
      match answer {
        :ok(found) => result == some(if found.kind is :file { found.size } else { 0 })
        :failed(reason) => reason is :missing and result is none
      }
    }
  }

  claim before FileInfo.stat(at, _) {
    @handle is :in_folder(parent) and @path.names.last() is some(name) and at == parent.entry(name)
  }

  claim if @is_folder() { succeeds and result == some(0) } else { FileInfo.stat called }

  :in_folder(parent) = @handle else return 0
  found = try examine(parent, @path.names[@path.names.size - 1])
  if found.kind is :file { found.size } else { 0 }
}

// Whether this is a folder that has an entry with that name.
pub fn Entry.holds(self, name: Name) -> Bool {
  claim before has_entry(opened, asked) {
    @handle is :folder(folder) and opened == folder and asked == name
  }

  claim if succeeds and @handle is :folder(_) { last has_entry returned found and found == result }
  claim if @handle is not :folder(_) { succeeds and not result }

  @handle is :folder(folder) and has_entry(folder, name)
}

fn has_entry(folder: OpenFile, name: Name) -> Bool {
  // An entry of any kind counts, and only the system's word that it's missing means that it isn't
  // there.
  claim before FileInfo.stat(at, _) { at == folder.entry(name) }
  claim if succeeds and result { FileInfo.stat returned :ok(_) }
  claim if succeeds and not result { FileInfo.stat returned :failed(:missing) }
  claim if fails { FileInfo.stat never returned :ok(_) }

  examine(folder, name) is not none
}

type Child { name: Name, kind: FileKind }

// An open folder, and the children that are still to be visited, with the next one last.
type Level { folder: OpenFile, pending: List<Child>, path: ProofOnly<TreePath> }

// Calls `visit` for each entry in the range that isn't excluded. One that's removed meanwhile isn't
// reported as unreadable, since that happens all the time in scratch space.
pub fn Tree.walk<E>(take self, range: Range, rules: NameRules, visit: fn(Entry) fails E) {
  // Nothing outside the range is visited.
  claim before show(entry, _) { range.has(entry.path) }

  // Entries come in order, so none comes twice.
  claim before show(entry, _) {
    every show(earlier, _) returned _ { earlier.path.is_before(entry.path) }
  }

  // A folder is only opened, or listed, if it could hold a path that's in the range.
  claim before open_child(_, child, path) {
    range.reaches(path) and path.names.last() == child.name
  }

  claim before enter(_, path, kept, used) {
    range.reaches(path) and kept == range and used == rules
  }

  claim never uses Disk.open except [open_child, visit, Unreadable]

  // Nothing at or below an excluded name is visited, opened or reported.
  claim before show(entry, _) { rules.keeps(entry.path) }
  claim before open_child(_, _, path) { rules.keeps(path) }
  claim before Unreadable.report(path, _) { rules.keeps(path) } except [visit]

  // Nothing else is left out. The walk lists the top, and looks up each child of a folder that it
  // lists. It visits each that's there and in the range, and lists each folder that opens.
  claim if succeeds {
    is_dealt_with(tree_path.top(), range.reaches(tree_path.top()), range)
      and has_dealt_with_all_found(range)
      and has_looked_up_all_but([])
  }

  // Each path goes with the right open folder.
  claim before open_child(parent, _, path) { is_parent_of(parent, path) }
  claim before enter(folder, path, _, _) {
    if path.names.is_empty() {
      folder == @top
    } else {
      last open_child(_, _, path) returned :folder(opened) and opened == folder
    }
  }

  claim before show(entry, _) {
    if entry.path.names.is_empty() {
      entry.handle is :folder(folder) and folder == @top
    } else {
      last open_child(parent, _, entry.path) returned found
        and entry.handle.stands_for(found, parent)
    }
  }

  var path = tree_path.top()
  if not range.reaches(path) { return }
  if range.has(path) { show(Entry { path, handle: :folder(@top) }, visit) }

  var levels: List<Level> = [enter(take @top, path, range, rules)]
  while not levels.is_empty() {
    invariant levels.size <= path.names.size + 1 and rules.keeps(path)
    invariant every k, level in levels {
      level.path.names == path.names[..k] and level.is_in(range, rules)
    }

    invariant every level in levels { is_descending(level.pending) }
    invariant every k, level in levels {
      k == path.names.size or every child in level.pending { path.names[k].less(child.name) }
    }

    invariant every show(earlier, _) returned _ { not path.is_before(earlier.path) }
    invariant is_dealt_with(tree_path.top(), true, range)
    invariant has_dealt_with_all_found(range)
    invariant has_looked_up_all_but(levels)
    invariant every level in levels {
      any enter(folder, listed, _, _) returned _ { folder == level.folder and listed == level.path }
    }

    depth = levels.size - 1
    child = levels[depth].pending.pop() else {
      levels.truncate(depth)
      continue
    }

    spec previous = path
    path.names.truncate(depth)
    path.names.push(child.name)
    prove previous.is_before(path)
    prove every earlier: TreePath {
      if not previous.is_before(earlier) { earlier.is_before(path) and not path.is_before(earlier) }
    } by {
      tree_path.order_is_total(previous, earlier, path)
      tree_path.order_is_total(earlier, path, path)
    }

    found = open_child(levels[depth].folder, child, path)
    if range.has(path) {
      match found {
        :folder(folder) => show(Entry { path, handle: :folder(folder) }, visit)
        :unreadable_folder => show(Entry { path, handle: :unreadable_folder }, visit)
        :other => show(Entry { path, handle: :in_folder(levels[depth].folder) }, visit)
        :gone => {}
      }
    }

    if take found is :folder(folder) { levels.push(enter(folder, path, range, rules)) }
  }
}

// A claim can't name the calls of `visit`, so they all go through here.
fn show<E>(entry: Entry, visit: fn(Entry) fails E) { visit(entry) }

fn open_child(parent: OpenFile, child: Child, path: TreePath) -> Found {
  // A folder that isn't opened is reported, whatever the reason.
  claim before look_up(folder, asked) { folder == parent and asked == child }
  claim match result {
    :folder(folder) => last look_up returned :folder(opened) and opened == folder
    :gone => look_up returned :gone
    :other => look_up returned :other
    :unreadable_folder => Unreadable.report(path) called
  }

  look_up(parent, child) catch reason {
    Unreadable.report(path, reason)
    Found.unreadable_folder
  }
}

fn enter(take folder: OpenFile, path: TreePath, range: Range, rules: NameRules) -> Level {
  claim result.folder == folder and result.path == path
  claim result.is_in(range, rules) and is_descending(result.pending)

  // No child is dropped or altered, unless the failure is reported.
  claim before children_reached(opened, listed, kept, used) {
    opened == folder and listed == path and kept == range and used == rules
  }

  claim every children_reached(_, _, _, _) returned children {
    (every child in children { has_name(result.pending, child.name) })
      and every child in result.pending { children.has(child) }
  }

  claim children_reached returned _ or Unreadable.report(path) called

  // A folder that has just been removed doesn't fail here. It's listed as empty.
  var pending = children_reached(folder, path, range, rules) catch reason {
    Unreadable.report(path, reason)
    []
  }

  pending.sort_by(child => child.name[..])
  pending.dedup_by(child => child.name[..])  // A name that's made again may be listed twice.
  prove every j in 0..pending.size {
    every i in 0..j { pending[i].name.less(pending[j].name) }
  }

  pending.reverse()
  Level { folder, pending, path: proof_only(path) }
}

// The system lists names in no order, so all have to be read. Only those in the range are kept,
// unless they're excluded.
fn children_reached(
  folder: OpenFile,
  path: TreePath,
  range: Range,
  rules: NameRules,
) -> List<Child> {
  claim if succeeds {
    every child in result {
      wants_child(range, rules, path, child.name) and was_listed(child)
    }
  }

  claim before FileInfo.read_names(listed, starts_again) {
    listed == folder and starts_again == (FileInfo.read_names.calls.size == 0)
  }

  // The folder is read to its end, and an entry of any kind is kept if it's wanted.
  claim if succeeds {
    (last FileInfo.read_names returned :ok(batch) and batch.is_empty())
      and has_all_listed(result, path, range, rules)
  }

  var children = List<Child>(), child_path = copy path, is_first_batch = true
  loop {
    // Between batches, the children are just the wanted ones of all that's been listed.
    invariant child_path == path
    invariant every child in children {
      wants_child(range, rules, path, child.name) and was_listed(child)
    }

    invariant has_all_listed(children, path, range, rules)
    invariant is_first_batch == (FileInfo.read_names.calls.size == 0)

    batch = match FileInfo.read_names(folder, is_first_batch) {
      :ok(entries) => entries
      :failed(reason) => fail reason
    }

    if batch.is_empty() { return children }
    is_first_batch = false
    spec earlier = children
    for done, entry in batch {
      invariant earlier.is_prefix_of(children)
        and has_all_reached(children, batch[..done], path, range, rules)
      invariant child_path == path
      invariant every child in children {
        wants_child(range, rules, path, child.name) and was_listed(child)
      }

      child_path.names.push(entry.name)
      if range.reaches(child_path) and not rules.excludes(entry.name) {
        children.push(Child { name: entry.name, kind: entry.kind })
      }

      child_path.names.truncate(path.names.size)
    }
  }
}

type Found = folder(OpenFile) | unreadable_folder | other | gone

// If a name won't open and yet is a folder, it may only just have become one. The reason can't tell
// that from a lasting failure: a mount point whose disk won't mount is "missing" too. Trying again
// can, since the name has to change twice for each try. A program that does nothing but make and
// remove it can keep step for several.
const max_open_tries = 32

// Opens the child if it's a folder. Some file systems don't list kinds, so `:unknown` may be one.
fn look_up(parent: OpenFile, child: Child) -> Found {
  // A name is only passed over on the system's latest word that it's missing, or isn't a folder.
  claim before FileInfo.stat(at, _) { at == parent.entry(child.name) }
  claim before Disk.open(at, _, _) { at == parent.below(concat([child.name, "/"])) }
  claim if succeeds {
    match result {
      :folder(folder) => last Disk.open returned :ok(opened) and opened == folder
      :gone => last FileInfo.stat returned :failed(:missing)
      :other => child.kind is not :folder | :unknown
        or (last FileInfo.stat returned :ok(now) and now.kind is not :folder)
      :unreadable_folder => false
    }
  }

  if child.kind is not :folder | :unknown { return :other }

  var tries = 0
  loop {
    // With the slash, only a folder is opened.
    reason = match Disk.open(parent.below(concat([child.name, "/"])), :read, :default) {
      :ok(folder) => return :folder(folder)
      :failed(reason) => reason
    }

    now = examine(parent, child.name) else return :gone
    if now.kind is not :folder { return :other }
    tries += 1

    // No entry, a file and a link give these reasons. A failing disk could take minutes for each
    // try.
    if tries == max_open_tries or reason is not :missing | :not_folder | :denied { fail reason }
  }
}

fn examine(folder: OpenFile, name: Name) -> unix.Metadata? {
  claim before FileInfo.stat(_, follows_link) { not follows_link }

  match FileInfo.stat(folder.entry(name), false) {
    :ok(metadata) => metadata
    :failed(:missing) => none
    :failed(reason) => fail reason
  }
}
