fn costs_of(units: [Int]) -> Costs {
  var costs = Costs.new()
  for cost in units { costs.add_unit(cost) }
  costs
}

fn share_weights(units: [Int], nodes: NodeCount) -> List<Int> {
  cuts = costs_of(units).cut(nodes)
  List.filled_by(cuts.size - 1, k => units[cuts[k]..cuts[k + 1]].sum())
}

test share_weights {
  [1, 2, 3, 4, 5, 6, 7, 8, 9], 3    => [15, 13, 17]
  [5, 5, 5], 1                      => [15]
  [5, 0, 7], 9                      => [5, 0, 7]
  [0, 0, 0, 0], 2                   => [0, 0]
  [1, 1, 1, 1, 1, 1, 1, 1, 1, 1], 4 => [2, 2, 3, 3]
  [1, 1, 1, 1, 900, 1, 1, 1, 1], 5  => [2, 2, 900, 2, 2]
  [1, 900, 1], 2                    => [1, 901]
}

// Tries every cutting.
fn lightest_possible(units: [Int], nodes: Int) -> Int {
  var best = units.sum()
  if nodes == 1 { return best }
  for first in 1..units.size {
    best = min(best, max(units[..first].sum(), lightest_possible(units[first..], nodes - 1)))
  }

  best
}

type Units = List<u8> where 1 <= it.size <= 10

test "the heaviest share is as light as trying every cutting can make it" (small: Units) {
  units = small.map(cost => Int(cost))
  for nodes in 1..=5 {
    weights = share_weights(units, nodes)
    expect weights.max() == lightest_possible(units, nodes)
    expect weights.sum() == units.sum() and weights.size == min(nodes, units.size)
  }
}

// Tries every cutting, and counts a share of one unit as weighing nothing.
fn lightest_divisible(units: [Int], nodes: Int) -> Int {
  var best = divisible_weight(units)
  if nodes == 1 { return best }
  for first in 1..units.size {
    rest = lightest_divisible(units[first..], nodes - 1)
    best = min(best, max(divisible_weight(units[..first]), rest))
  }

  best
}

fn divisible_weight(share: [Int]) -> Int {
  if share.size == 1 { 0 } else { share.sum() }
}

test "a giant unit doesn't excuse heavy shares of small ones" (small: Units) {
  units = small.map(cost => Int(cost))
  for nodes in 1..=5 {
    cuts = costs_of(units).cut(nodes)
    weights = List.filled_by(cuts.size - 1, k => divisible_weight(units[cuts[k]..cuts[k + 1]]))
    expect weights.max() == lightest_divisible(units, nodes)
  }
}

test "a unit can grow" {
  var costs = costs_of([3, 4])
  costs.add_to_last_unit(10)
  expect (costs.unit_count(), costs.weight(0, 1), costs.weight(1, 2)) == (2, 3, 14)
}

test "costs may add up to the largest Int, and no more" {
  most = Int.max_value()
  expect share_weights([most - 2, 1, 1], 2) == [most - 2, 2]
  expect costs_of([most, 1]) fails TooCostly {}
  var costs = costs_of([most])
  expect costs.add_to_last_unit(1) fails TooCostly {}
}
