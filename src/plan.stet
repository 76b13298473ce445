// A plan gives each node a range of paths. The ranges follow one another with no gap.
import ./balance { NodeCount }
import ./ranges { Boundary, Range }
import ./tree_path { TreePath }

// `starts` has the first path of each share. If there are more nodes than that, the rest are idle,
// and get empty shares at the end. Shares are numbered from 1.
pub type Plan { pub readonly starts: List<TreePath>, pub readonly node_count: NodeCount }
  claim 1 <= @starts.size <= @node_count and @starts[0].names.is_empty()
  claim every j in 0..@starts.size {
    every i in 0..j { @starts[i].is_before(@starts[j]) }
  }

// Returns none unless the starts begin at the top of the tree and are in order.
pub fn Plan.of(take starts: List<TreePath>, node_count: NodeCount) -> Plan? {
  claim (result is not none)
    == (1 <= starts.size <= node_count
      and starts[0].names.is_empty()
      and every k in 1..starts.size { starts[k - 1].is_before(starts[k]) })
  claim if result is some(plan) { plan.starts == starts and plan.node_count == node_count }

  if not (1 <= starts.size <= node_count and starts[0].names.is_empty()) { return none }
  for k in 1..starts.size {
    invariant every j in 0..k {
      every i in 0..j { starts[i].is_before(starts[j]) }
    }

    if not starts[k - 1].is_before(starts[k]) { return none }
  }

  Plan { starts, node_count }
}

pub fn Plan.range(self, share: Int) -> Range {
  require 1 <= share <= @node_count
  claim never panics
  claim not result.is_backward()

  Range { from: @boundary(share - 1), to: @boundary(share) }
}

fn Plan.boundary(self, shares_before: Int) -> Boundary {
  require shares_before >= 0

  if shares_before < @starts.size { :before(@starts[shares_before]) } else { :end }
}

// Whether it has any boundary other than the top of the tree and the end.
pub fn Plan.divides_tree(self) -> Bool { @starts.size > 1 }

// The share that a path falls in, whether or not the survey saw it.
pub fn Plan.owner(self, path: TreePath) -> Int {
  // That share's range has the path, and no other range does.
  claim 1 <= result <= @node_count
  claim every share in 1..=@node_count { @range(share).has(path) == (share == result) }

  @starts.partition_point(start => not path.is_before(start))
}

// Whether one share has the folder and all that it could ever hold.
pub spec fn Plan.keeps_whole(self, folder: TreePath) -> Bool {
  every path: TreePath {
    if path.is_within(folder) { @owner(path) == @owner(folder) }
  }
}

pub proof fn only_a_boundary_splits(plan: Plan, folder: TreePath) {
  claim if every start in plan.starts { not Boundary.before(start).cuts(folder) } {
    plan.keeps_whole(folder)
  } by {
    // A path in the folder is on the folder's side of both ends of its share.
    range = plan.range(plan.owner(folder))
    prove not range.from.cuts(folder) and not range.to.cuts(folder)
  }

  claim every start in plan.starts {
    if plan.keeps_whole(folder) { not Boundary.before(start).cuts(folder) }
  }
}
