// Prices every entry of a tree, and groups the entries into units that a plan can't split. A unit
// is a whole observation, or else one entry.
import ./balance { Cost, Costs, NodeCount, TooCostly }
import ./plan { Plan }
import ./ranges
import ./tree_path { Name, TreePath }
import ./walk { Tree, Unreadable }

pub type Survey {
  open_cost: Cost,
  costs: Costs,
  units: List<Unit> = [],
  names: List<u8> = [],           // the last name of each unit's path, one after another
  ancestors: List<Size> = [],     // the units that lead from the top to the latest one
  observation: TreePath? = none,  // the latest unit, if it's an observation
}

// There are millions of these, and few become boundaries, so a unit doesn't keep its whole path.
// Unit 0 is the top of the tree.
type Unit { parent: Size, name_end: Size, entry_count: Size = 1 }

// What a share held at the time of the survey.
pub data Load { cost: Cost = 0, entry_count: Int = 0, byte_count: Int = 0 }

// An entry that can't be read is reported, and priced at the cost of opening it.
pub fn of_tree(take tree: Tree, open_cost: Cost, marker: Name) -> Survey {
  var survey = Survey { open_cost, costs: Costs.new() }
  tree.walk(ranges.everything(), entry => {
    bytes_if_there = entry.byte_count() catch reason {
      Unreadable.report(entry.path, reason)
      0
    }

    byte_count = bytes_if_there else return
    is_observation = entry.holds(marker) catch reason {
      Unreadable.report(entry.path, reason)
      true  // It might be one, so it's kept whole.
    }

    survey.add(entry.path, byte_count, is_observation)
  })

  survey
}

// Entries have to be added in order, each after the folder that it's in.
fn Survey.add(edit self, path: TreePath, byte_count: Cost, is_observation: Bool) {
  cost = byte_count.checked_add(@open_cost) else fail TooCostly {}
  if @observation is some(folder) and path.is_within(folder) {
    @costs.add_to_last_unit(cost)
    @units[@units.size - 1].entry_count += 1
    return
  }

  @costs.add_unit(cost)
  @observation = if is_observation { path } else { none }
  @ancestors.truncate(path.names.size)
  var parent: Size = 0
  if path.names.last() is some(name) {
    parent = @ancestors[path.names.size - 1]
    @names.extend(name)
  }

  @ancestors.push(@units.size)
  @units.push(Unit { parent, name_end: @names.size })
}

// Returns the best plan for that many nodes, and the load of each share that isn't a spare one.
pub fn Survey.divide(self, node_count: NodeCount) -> (Plan, List<Load>) {
  cuts = @costs.cut(node_count)
  starts = cuts[..cuts.size - 1].map(unit => @path_of(unit))
  best = Plan.of(starts, node_count) else panic("a walk starts at the top, and goes in order")
  (best, List.filled_by(cuts.size - 1, k => @load_of(cuts[k], cuts[k + 1])))
}

fn Survey.path_of(self, unit: Size) -> TreePath {
  var path = tree_path.top(), at = unit
  while at > 0 {
    path.names.push(copy @names[@units[at - 1].name_end..@units[at].name_end])
    at = @units[at].parent
  }

  path.names.reverse()
  path
}

fn Survey.load_of(self, start: Size, end: Size) -> Load {
  cost = @costs.weight(start, end)
  entry_count = @units[start..end].sum(unit => unit.entry_count)
  Load { cost, entry_count, byte_count: cost - entry_count * @open_cost }
}
