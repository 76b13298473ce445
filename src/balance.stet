// Cuts a row of units, each with a cost, into shares that are as even as their order allows.
//
// A cutting is a list of positions from 0 to the number of units. Share k has the units from
// position k of that list up to the next one.
part balance_proof

pub type Cost = Int where it >= 0
pub type NodeCount = Int where it >= 1, "has to be at least 1"

pub data TooCostly {}

// `totals[i]` is the cost of the first i units, so any stretch is weighed in one step.
pub type Costs { pub readonly totals: List<Cost> }
  claim @totals.size >= 1
  claim every j in 0..@totals.size {
    every i in 0..j { @totals[i] <= @totals[j] }
  }

pub fn Costs.new() -> Costs {
  claim result.totals == [0]

  Costs { totals: [0] }
}

pub fn Costs.unit_count(self) -> Size { @totals.size - 1 }

// The cost of the units from `start` up to `end`.
pub fn Costs.weight(self, start: Size, end: Size) -> Cost {
  require start <= end <= @unit_count()

  @totals[end] - @totals[start]
}

pub fn Costs.add_unit(edit self, cost: Cost) {
  spec total = (old @totals)[old @unit_count()] + cost
  claim fails == (total > Int.max_value())
  claim if succeeds { @totals == old @totals + [total] } else { @totals == old @totals }

  @totals.push(@total_with(cost))
}

pub fn Costs.add_to_last_unit(edit self, cost: Cost) {
  require @unit_count() > 0
  spec total = (old @totals)[old @unit_count()] + cost
  claim fails == (total > Int.max_value())
  claim if succeeds {
    @totals == (old @totals)[..old @unit_count()] + [total]
  } else {
    @totals == old @totals
  }

  @totals[@unit_count()] = @total_with(cost)
}

fn Costs.total_with(self, cost: Cost) -> Cost {
  @totals[@unit_count()].checked_add(cost) else fail TooCostly {}
}

// Cuts the units into a share for each node, or for each unit if there are fewer of those.
pub fn Costs.cut(self, nodes: NodeCount) -> List<Size> {
  require @unit_count() > 0

  // Every unit is in one share, and no node is idle unless the units have run out.
  claim @is_cutting(result) and result.size - 1 == min(nodes, @unit_count())
  claim every k in 1..result.size { result[k - 1] < result[k] }

  // If any cutting keeps every share within some bound, this one does too.
  claim every other: Cutting {
    every bound: Cost {
      if @is_cutting(other.cuts)
          and other.cuts.size - 1 <= nodes
          and @all_within(other.cuts, bound) {
        @all_within(result, bound)
      }
    }
  }

  (limit, earliest) = @lowest_limit(min(nodes, @unit_count()))
  proof no_unit_outweighs_a_cutting(self)
  @spread(earliest, limit)
}

// Unlike a list that code holds, this may be of any length.
pub spec data Cutting { cuts: List<Size> }

pub spec fn Costs.is_cutting(self, cuts: [Size]) -> Bool {
  cuts.size >= 2
    and cuts[0] == 0
    and cuts[cuts.size - 1] == @totals.size - 1
    and every j in 0..cuts.size {
      every i in 0..j { cuts[i] <= cuts[j] }
    }
}

pub spec fn Costs.all_within(self, cuts: [Size], bound: Int) -> Bool {
  every k in 1..cuts.size {
    cuts[k - 1] <= cuts[k] < @totals.size and @totals[cuts[k]] - @totals[cuts[k - 1]] <= bound
  }
}

// A lone unit fits under any limit, since no cutting could make it lighter. So the limit can drop
// below the cost of a giant recording, and the small files are still spread over the other nodes.
fn Costs.fits(self, start: Size, end: Size, limit: Cost) -> Bool {
  end - start <= 1 or @weight(start, end) <= limit
}

// The lowest limit under which this many shares can hold all the units, and their earliest starts.
fn Costs.lowest_limit(self, shares: Size) -> (Cost, List<Size>) {
  require shares >= 1
  claim result.1.size == shares + 1 and @are_earliest(result.1, result.0) and result.1[shares] == 0
  claim result.0 == 0 or @is_too_low(result.0 - 1, shares)

  var low: Cost = 0, high = @weight(0, @unit_count())
  var best = @earliest_starts(shares, high)
  while low < high {
    // Every limit below `low` has been ruled out, for any cutting at all.
    invariant low == 0 or @is_too_low(low - 1, shares)

    middle = low + (high - low) / 2
    starts = @earliest_starts(shares, middle)
    proof falling_short_is_final(self, starts, middle)
    if starts[shares] == 0 { (high, best) = (middle, starts) } else { low = middle + 1 }
  }

  (high, best)
}

// Item k is the earliest position from which k shares can hold the rest of the units.
fn Costs.earliest_starts(self, shares: Size, limit: Cost) -> List<Size> {
  claim result.size == shares + 1 and @are_earliest(result, limit)

  var starts: List<Size> = [@unit_count()]
  for k in 0..shares {
    end = starts[k]
    starts.push(end.partition_point(start => not @fits(start, end, limit)))
  }

  starts
}

// Filling each share to the limit would leave little for the last ones. So this gives each an even
// part of what's left, and more only where the later shares couldn't hold the rest.
fn Costs.spread(self, earliest: [Size], limit: Cost) -> List<Size> {
  proved require 2 <= earliest.size <= @totals.size
  proved require @are_earliest(earliest, limit) and earliest[earliest.size - 1] == 0
  claim result.size == earliest.size and @is_cutting(result)
  claim every k in 1..result.size {
    result[k - 1] < result[k] and @may_share(result[k - 1], result[k], limit)
  }

  var cuts: List<Size> = [0], start: Size = 0
  for later in reverse 0..earliest.size - 1 {
    invariant earliest[later] <= start <= @unit_count() - later
    invariant cuts.size == earliest.size - later and cuts[0] == 0 and cuts[cuts.size - 1] == start
    invariant every j in 0..cuts.size {
      every i in 0..j { cuts[i] < cuts[j] }
    }

    aim = min(limit, @weight(start, @unit_count()) / (later + 1))
    spare = @unit_count() - later - start  // Each later share needs a unit.
    even_end = start + spare.partition_point(more => @weight(start, start + more + 1) <= aim)
    start = max(max(even_end, start + 1), earliest[later])
    cuts.push(start)
  }

  cuts
}
