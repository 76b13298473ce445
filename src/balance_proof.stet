// Why no cutting has a lighter heaviest share than the one that `cut` returns.
part of balance

spec fn Costs.may_share(self, start: Int, end: Int, limit: Int) -> Bool {
  0 <= start <= end < @totals.size and (end - start <= 1 or @totals[end] - @totals[start] <= limit)
}

// Counting from the last unit, each share starts as early as the limit lets it.
spec fn Costs.are_earliest(self, starts: [Size], limit: Int) -> Bool {
  starts.size >= 1
    and starts[0] == @totals.size - 1
    and (every k in 0..starts.size { starts[k] <= max(@totals.size - 1 - k, 0) })
    and every k in 1..starts.size {
      @may_share(starts[k], starts[k - 1], limit)
        and not @may_share(starts[k] - 1, starts[k - 1], limit)
    }
}

// No cutting into this many shares or fewer stays within the limit.
spec fn Costs.is_too_low(self, limit: Int, shares: Int) -> Bool {
  shares < @totals.size - 1 and every other: Cutting {
    not (@is_cutting(other.cuts)
      and other.cuts.size - 1 <= shares
      and @all_within(other.cuts, limit))
  }
}

proof fn falling_short_is_final(costs: Costs, starts: [Size], limit: Int) {
  require costs.are_earliest(starts, limit)
  claim starts[starts.size - 1] == 0 or costs.is_too_low(limit, starts.size - 1)

  prove every other: Cutting {
    if costs.is_cutting(other.cuts)
        and other.cuts.size <= starts.size
        and costs.all_within(other.cuts, limit) {
      starts[starts.size - 1] == 0
    }
  } by {
    cannot_do_better(costs, starts, limit, other.cuts)
  }
}

// If the earliest starts don't reach the first unit, no cutting stays within their limit.
proof fn cannot_do_better(costs: Costs, starts: [Size], limit: Int, other: [Size]) {
  require costs.are_earliest(starts, limit), costs.is_cutting(other), other.size <= starts.size
  claim if costs.all_within(other, limit) { starts[starts.size - 1] == 0 }

  if costs.all_within(other, limit) {
    prove every k in 0..other.size { starts[k] <= other[other.size - 1 - k] }
  }
}

proof fn no_unit_outweighs_a_cutting(costs: Costs) {
  claim every other: Cutting {
    every bound: Cost {
      every unit in 0..costs.totals.size - 1 {
        if costs.is_cutting(other.cuts) and costs.all_within(other.cuts, bound) {
          costs.totals[unit + 1] - costs.totals[unit] <= bound
        }
      }
    }
  } by {
    no_unit_outweighs_its_share(costs, other.cuts, bound, unit, other.cuts.size - 1)
  }
}

proof fn no_unit_outweighs_its_share(costs: Costs, cuts: [Size], bound: Int, unit: Int, k: Int) {
  require costs.is_cutting(cuts),
    costs.all_within(cuts, bound),
    0 <= k < cuts.size,
    0 <= unit < cuts[k]
  claim costs.totals[unit + 1] - costs.totals[unit] <= bound

  if k > 0 and unit < cuts[k - 1] { no_unit_outweighs_its_share(costs, cuts, bound, unit, k - 1) }
}
