// Prices every entry of a tree, and groups the entries into units that a plan can't split. A unit
// is a whole observation, or else one entry.
import ./balance { Cost, Costs, NodeCount, TooCostly }
import ./path_list { PathList }
import ./plan { Plan }
import ./ranges
import ./tree_path { Name, TreePath }
import ./walk { Tree, Unreadable }

pub type Survey {
  open_cost: Cost,
  costs: Costs,
  paths: PathList,                  // each unit's first path. Unit 0 is the top of the tree.
  entry_counts: List<Size> = [],    // how many entries each unit has
  is_in_observation: Bool = false,  // whether the latest unit is an observation
}

// What a share held at the time of the survey.
pub data Load { cost: Cost = 0, entry_count: Int = 0, byte_count: Int = 0 }

// An entry that can't be read is reported, and priced at the cost of opening it.
pub fn of_tree(take tree: Tree, open_cost: Cost, marker: Name) -> Survey {
  var survey = Survey { open_cost, costs: Costs.new(), paths: PathList.new() }
  tree.walk(ranges.everything(), entry => {
    bytes_if_there = entry.byte_count() catch reason {
      Unreadable.report(entry.path, reason)
      0
    }

    byte_count = bytes_if_there else return
    is_observation = entry.holds(marker) catch reason {
      Unreadable.report(entry.path, reason)
      true  // It might be one, so it's kept whole.
    }

    survey.add(entry.path, byte_count, is_observation)
  })

  survey
}

// Entries have to be added in order, each after the folder that it's in.
fn Survey.add(edit self, path: TreePath, byte_count: Cost, is_observation: Bool) {
  cost = byte_count.checked_add(@open_cost) else fail TooCostly {}
  if @is_in_observation and path.is_within(@paths.latest) {
    @costs.add_to_last_unit(cost)
    @entry_counts[@entry_counts.size - 1] += 1
    return
  }

  @costs.add_unit(cost)
  @paths.push(path)
  @entry_counts.push(1)
  @is_in_observation = is_observation
}

// Returns the best plan for that many nodes, and the load of each share that isn't a spare one.
pub fn Survey.divide(self, node_count: NodeCount) -> (Plan, List<Load>) {
  cuts = @costs.cut(node_count)
  starts = cuts[..cuts.size - 1].map(unit => @paths.get(unit))
  best = Plan.of(starts, node_count) else panic("a walk starts at the top, and goes in order")
  (best, List.filled_by(cuts.size - 1, k => @load_of(cuts[k], cuts[k + 1])))
}

fn Survey.load_of(self, start: Size, end: Size) -> Load {
  cost = @costs.weight(start, end)
  entry_count = @entry_counts[start..end].sum()
  Load { cost, entry_count, byte_count: cost - entry_count * @open_cost }
}
