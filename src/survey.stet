// Prices every entry of a tree, and groups the entries into units that a plan can't split. A unit
// is a whole observation, or else one entry.
part survey_proof

import ./balance { Cost, Costs, Cutting, NodeCount, TooCostly }
import ./name_rules { NameRules }
import ./path_list { PathList }
import ./plan { Plan }
import ./ranges { Boundary, Range }
import ./tree_path { TreePath }
import ./walk { Entry, Tree, Unreadable }

pub type Survey {
  open_cost: Cost,
  rules: NameRules,
  costs: Costs,
  paths: PathList,  // each unit's first path. Unit 0 is the top of the tree.
  entry_counts: List<Size> = [],  // how many entries each unit has
  is_in_observation: Bool = false,  // whether the latest unit is an observation
  entries: ProofOnly<List<Seen>> = proof_only([]),  // all that have been added
  heads: ProofOnly<List<Seen>> = proof_only([]),  // the first entry of each unit
}
  // The units are those entries that aren't inside an observation, and they hold all the others.
  claim @heads.size == @paths.all.size and @heads.size == @costs.unit_count()
  claim every unit, head in @heads { head.path == @paths.all[unit] }
  claim @is_in_observation == (@heads.size > 0 and @heads[@heads.size - 1].is_observation)
  claim are_apart(@heads)
  claim every head in @heads { @entries.has(head) }
  claim every entry in @entries {
    any head in @heads { head.covers(entry) }
  }

  // No unit starts below an observation's name.
  claim every head in @heads {
    @rules.is_below_no_observation(head.path)
      and (head.is_observation or not @rules.names_observation(head.path))
  }

  // The row of costs has each entry's cost just once, in the unit that its path falls in.
  claim add_up(@costs.totals, @heads, @entries, @open_cost)

// What the survey was told of one entry.
data Seen { path: TreePath, byte_count: Cost, is_observation: Bool }

// What a share held at the time of the survey.
pub data Load { cost: Cost = 0, entry_count: Int = 0, byte_count: Int = 0 }

// A plan, and the load of each share but the idle nodes'.
pub data Division { plan: Plan, loads: List<Load> }

pub fn of_tree(take tree: Tree, open_cost: Cost, rules: NameRules) -> Survey {
  claim if succeeds { result.open_cost == open_cost and result.rules == rules }
  claim before Tree.walk(_, range, used, _) { range == ranges.everything() and used == rules }
  claim before Entry.holds(_, name) { name == rules.marker }
  claim if succeeds { Survey.examine.calls.size == walk.show.calls.size }

  var survey = Survey { open_cost, rules, costs: Costs.new(), paths: PathList.new() }
  tree.walk(ranges.everything(), rules, entry => survey.examine(entry))
  survey
}

// An entry that can't be read is reported, and priced at the cost of opening it.
fn Survey.examine(edit self, entry: Entry) {
  // An entry is added once, with the size that the disk gave, unless it's gone.
  claim if succeeds {
    Survey.add.calls.size == if Entry.byte_count returned none { 0 } else { 1 }
  }

  claim before Survey.add(_, path, byte_count, _) {
    path == entry.path
      and (Entry.byte_count returned some(byte_count)
        or (Entry.byte_count failed _ and byte_count == 0))
  }

  // It's an observation just if its name says so, the marker was found, or the look for it failed.
  claim before Survey.add(_, _, _, is_observation) {
    is_observation != (Entry.holds returned false)
      and is_observation
        == ((old @rules).names_observation(entry.path)
          or Entry.holds returned true
          or Entry.holds failed _)
  }

  // A guess is always reported.
  claim Unreadable.report called or (Entry.byte_count never failed and Entry.holds never failed)

  bytes_if_there = entry.byte_count() catch reason {
    Unreadable.report(entry.path, reason)
    0
  }

  byte_count = bytes_if_there else return

  // A file with an observation's name is a unit of one entry, like any other file.
  is_observation = (@rules.names_observation(entry.path)
      or entry.holds(@rules.marker)) catch reason {
    Unreadable.report(entry.path, reason)
    true  // It might be one, so it's kept whole.
  }

  @add(entry.path, byte_count, is_observation)
}

// Entries have to be added in order, each after the folder that it's in.
fn Survey.add(edit self, path: TreePath, byte_count: Cost, is_observation: Bool) {
  spec seen = Seen { path, byte_count, is_observation }
  proved require is_observation or not @rules.names_observation(path)
  claim if succeeds { @entries == old @entries + [seen] }
  claim fails == (old @cost_in(ranges.everything()) + byte_count + @open_cost > Int.max_value())

  cost = byte_count.checked_add(@open_cost) else fail TooCostly {}
  if @is_in_observation and path.is_within(@paths.latest) {
    proof joining_a_unit_adds_up(self, seen)
    @costs.add_to_last_unit(cost)
    @entry_counts[@entry_counts.size - 1] += 1
    @entries = proof_only(@entries + [seen])
    return
  }

  spec earlier = self
  @costs.add_unit(cost)
  @paths.push(path)  // allow(slow-guard): it compares two paths, and each entry takes a system call
  proof starting_a_unit_adds_up(earlier, seen)
  @entry_counts.push(1)
  @is_in_observation = is_observation
  @entries = proof_only(@entries + [seen])
  @heads = proof_only(@heads + [seen])
}

// Returns the best plan for that many nodes.
pub fn Survey.divide(self, node_count: NodeCount) -> Division {
  require @costs.unit_count() > 0

  // The plan always passes its own check. Counting a share's entries and bytes is only tested.
  claim never panics except [Survey.load_of, prelude.Slice.sum]

  // No node is idle unless the units have run out.
  claim result.plan.node_count == node_count
    and result.plan.starts.size == min(node_count, @heads.size)

  // All of an observation has one owner, including names that don't exist yet.
  claim @is_respected_by(result.plan)

  // So has any folder with an observation's name, even one that the survey never saw.
  claim every folder: TreePath {
    if @rules.names_observation(folder) { result.plan.keeps_whole(folder) }
  } by {
    plan.only_a_boundary_splits(result.plan, folder)
  }

  // The cost that's given for a share is that of the entries in its range.
  claim result.loads.size == result.plan.starts.size
  claim every k, load in result.loads { load.cost == @cost_in(result.plan.range(k + 1)) }

  // If any plan that splits no observation keeps every share within some bound, this one does too.
  claim every other: Plan {
    every bound: Cost {
      if other.node_count <= node_count and @is_respected_by(other) and @all_within(other, bound) {
        @all_within(result.plan, bound)
      }
    }
  } by {
    its_shares_weigh_the_same(self, other, bound)
  }

  cuts = @costs.cut(node_count)
  starts = cuts[..cuts.size - 1].map(unit => @paths.get(unit))
  best = Plan.of(starts, node_count) else panic("the units start at the top, and are in order")
  proof heads_split_no_observation(self, best)
  proof shares_cost_their_units(self, best, cuts)
  Division { plan: best, loads: List.filled_by(cuts.size - 1, k => @load_of(cuts[k], cuts[k + 1])) }
}

spec fn Survey.is_respected_by(self, other: Plan) -> Bool {
  every entry in @entries {
    if entry.is_observation { other.keeps_whole(entry.path) }
  }
}

spec fn Survey.cost_in(self, range: Range) -> Int {
  @entries.sum(entry => if range.has(entry.path) { entry.byte_count + @open_cost } else { 0 })
}

spec fn Survey.all_within(self, other: Plan, bound: Int) -> Bool {
  every share in 1..=other.node_count { @cost_in(other.range(share)) <= bound }
}

fn Survey.load_of(self, start: Size, end: Size) -> Load {
  cost = @costs.weight(start, end)
  entry_count = @entry_counts[start..end].sum()
  Load { cost, entry_count, byte_count: cost - entry_count * @open_cost }
}
