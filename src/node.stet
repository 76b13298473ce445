// What a node does: it checks that its share still suits the tree, and prints the share's paths.
import cli
import io
import system
import ./messages { Message }
import ./name_rules { NameRules }
import ./observations
import ./omissions { Omissions, Unprintable }
import ./ranges { Boundary, Range }
import ./tree_path { TreePath }
import ./walk { Tree, Unreadable }

// All that a node knows of the plan.
pub data Share {
  range: Range,
  rules: NameRules,
  is_of_divided_tree: Bool,  // whether a plan says that the tree had enough entries to divide
}

pub data Job {
  root: cli.File,
  share: Share,
  last_done: TreePath?,  // where another node stopped, if this is a spare one that takes over
  omits_folders: Bool,
  terminator: u8,  // ends each path
}

// Prints the paths that are left of the share.
pub fn list(job: Job) -> Omissions {
  require not job.share.range.is_backward()
  spec range = job.share.range
  spec rules = job.share.rules
  spec last_done = job.last_done

  // A node walks just its own range, and all of it that's left.
  claim before Tree.walk(_, walked, _, _) {
    (last_done is not none or walked == range)
      and every path: TreePath { walked.has(path) == job.is_left(path) }
  }

  claim if succeeds and Tree.walk never returned _ {
    not any path: TreePath { job.is_left(path) }
  }

  // It only walks once no observation was found above either boundary.
  claim before Tree.walk(_, _, used, _) {
    used == rules
      and rules.named_folder_cut_by(range.from) is none
      and rules.named_folder_cut_by(range.to) is none
      and Tree.marked_folder_cut_by(_, range.from, rules) returned none
      and Tree.marked_folder_cut_by(_, range.to, rules) returned none
  }

  // It makes no line for a path in the observation that another node stopped in.
  claim before TreePath.below(path, _) {
    if last_done is some(done) and range.has(done) {
      last observations.outermost_above(done, _, rules) returned found
        and not (found is some(folder) and path.is_within(folder))
    }
  }

  // Before its walk, it only opens folders that could hold a path of its share.
  claim before walk.open(_) { range.reaches(tree_path.top()) }
  claim before Tree.marked_folder_cut_by(_, boundary, used) {
    used == rules and every folder: TreePath {
      if boundary.cuts(folder) { range.reaches(folder) }
    }
  }

  claim never uses files except [walk.open, Tree.is_empty, Tree.marked_folder_cut_by, Tree.walk]

  // There's nothing to do if the range is empty, or the last path done is at or past its end.
  claim if range.is_empty() or (last_done is some(done) and not range.to.is_after(done)) {
    succeeds and not result.has_any and io.with_stdout never called
  }

  // It only says that nothing was left out if it could read all of its share, and if the disk has
  // shown some entry of a tree that was divided.
  claim if succeeds and not result.has_any { Omissions.report never called }
  claim if succeeds and not result.has_any and job.share.is_of_divided_tree {
    Tree.walk never called or walk.has_seen_an_entry()
  }

  var omissions = Omissions.new()
  if job.rest().is_empty() { return omissions }

  proof ranges.reaches_what_it_cuts(range)
  io.with_stdout(add => job.print_rest(edit omissions, add))
  omissions
}

spec fn Job.is_left(self, path: TreePath) -> Bool {
  @share.range.has(path) and if @last_done is some(done) { done.is_before(path) } else { true }
}

fn Job.rest(self) -> Range {
  if @last_done is some(done) { @share.range.after(done) } else { @share.range }
}

fn Job.print_rest(self, edit omissions: Omissions, add: fn([u8]) fails io.Error) {
  // No report is forgotten, and the check for an empty ROOT saw an entry or made a report. `list`'s
  // last two claims rest on these.
  claim if succeeds { omissions.has_any or Omissions.report never called }
  claim if succeeds and @share.is_of_divided_tree {
    Omissions.report called or walk.has_seen_an_entry()
  }

  root = system.raw_name_bytes(@root.text())
  with Unreadable, Unprintable = edit omissions {
    tree = open_or_refuse(@root, @share)
    begun = @begun_observation(tree)
    tree.walk(@rest(), @share.rules, entry => {
      if @omits_folders and entry.is_folder() { return }
      refuse_if_begun(entry.path, begun, root)
      print_path(entry.path, root, @terminator, add)
    })
  }
}

// Opens ROOT, but refuses if a boundary is below an observation's name, if ROOT is empty though its
// tree was divided, or if a boundary is in a marked folder. The first of those is the one reported.
//
// A folder may have been marked since the survey. Moving the boundary out of it would lose files
// if the neighboring node had listed before the mark, so this refuses instead.
fn open_or_refuse(root: cli.File, share: Share) -> Tree {
  if observations.named_one_cut_by(share.range, share.rules) is some(folder) {
    fail Message.split_observation(folder)
  }

  tree = walk.open(root.path())
  if share.is_of_divided_tree { refuse_if_empty(tree, root) }
  if observations.marked_one_cut_by(share.range, tree, share.rules) is some(folder) {
    fail Message.split_observation(folder)
  }

  tree
}

// A disk that isn't mounted leaves an empty folder, where every share would look finished.
fn refuse_if_empty(tree: Tree, root: cli.File) {
  claim if succeeds { walk.has_seen_an_entry() or Unreadable.report called }

  is_empty = tree.is_empty() catch reason {
    Unreadable.report(tree_path.top(), reason)
    return
  }

  if is_empty { fail Message.empty_root(root.text()) }
}

// The observation of this share that the node before this one stopped in.
fn Job.begun_observation(self, tree: Tree) -> TreePath? {
  done = try @last_done
  if @share.range.has(done) { observations.outermost_above(done, tree, @share.rules) } else { none }
}

// Finishing another node's observation would split it. Whatever is left of one comes first in the
// walk, so nothing has been printed yet.
fn refuse_if_begun(path: TreePath, begun: TreePath?, root: [u8]) {
  if begun is some(folder) and path.is_within(folder) {
    fail Message.begun_observation(root, folder)
  }
}

fn print_path(path: TreePath, root: [u8], terminator: u8, add: fn([u8]) fails io.Error) {
  line = path.below(root)

  // A reader would take it for two paths, and the second could be any path at all.
  if line.has(terminator) { return Unprintable.skip(path) }
  add(line)
  add([terminator])
}
