// Why the plan that `divide` returns keeps the survey's rules.
part of survey

// Whether the entry is in the unit that starts with this one.
spec fn Seen.covers(self, entry: Seen) -> Bool {
  entry == self or (@is_observation and entry.path.is_within(@path))
}

spec fn start_of(heads: [Seen], unit: Int) -> Boundary {
  if 0 <= unit < heads.size { :before(heads[unit].path) } else { :end }
}

spec fn cost_before(entries: [Seen], open_cost: Int, boundary: Boundary) -> Int {
  entries.sum(entry => if boundary.is_after(entry.path) { entry.byte_count + open_cost } else { 0 })
}

// Whether each total is the cost of the entries that come before its unit.
spec fn add_up(totals: [Int], heads: [Seen], entries: [Seen], open_cost: Int) -> Bool {
  totals.size == heads.size + 1 and every unit in 0..totals.size {
    totals[unit] == cost_before(entries, open_cost, start_of(heads, unit))
  }
}

// No unit starts inside another.
spec fn are_apart(heads: [Seen]) -> Bool {
  every j in 0..heads.size {
    every i in 0..j {
      not (heads[i].is_observation and heads[j].path.is_within(heads[i].path))
    }
  }
}

proof fn heads_split_no_observation(survey: Survey, best: Plan) {
  require every start in best.starts { survey.paths.all.has(start) }
  claim survey.is_respected_by(best)

  prove every entry in survey.entries {
    if entry.is_observation { best.keeps_whole(entry.path) }
  } by {
    prove every head in survey.heads { not Boundary.before(head.path).cuts(entry.path) } by {
      no_head_cuts(survey, entry, head)
    }

    plan.only_a_boundary_splits(best, entry.path)
  }
}

proof fn no_head_cuts(survey: Survey, entry: Seen, head: Seen) {
  require survey.entries.has(entry), entry.is_observation, survey.heads.has(head)
  claim not Boundary.before(head.path).cuts(entry.path)

  // The observation is within one that's a unit, and no other unit starts in that.
  if survey.heads.first_where(outer => outer.covers(entry)) is some(outer) {
    prove outer.is_observation and entry.path.is_within(outer.path)
    prove head.path == outer.path or not head.path.is_within(outer.path) by {
      tree_path.folder_is_one_stretch(outer.path, outer.path, head.path)
    }
  }
}

proof fn joining_a_unit_adds_up(survey: Survey, seen: Seen) {
  spec units = survey.heads.size
  spec totals = survey.costs.totals

  require units > 0, seen.path.is_within(survey.heads[units - 1].path)

  claim add_up(
    totals[..units] + [totals[units] + seen.byte_count + survey.open_cost],
    survey.heads,
    survey.entries + [seen],
    survey.open_cost,
  )

  prove every unit in 0..units { not start_of(survey.heads, unit).is_after(seen.path) } by {
    latest = survey.heads[units - 1].path
    tree_path.order_is_total(survey.heads[unit].path, latest, latest)
    tree_path.order_is_total(seen.path, latest, survey.heads[unit].path)
  }
}

proof fn starting_a_unit_adds_up(survey: Survey, seen: Seen) {
  spec units = survey.heads.size
  spec totals = survey.costs.totals

  require every head in survey.heads { head.path.is_before(seen.path) }
  require not (survey.is_in_observation and seen.path.is_within(survey.paths.latest))

  claim add_up(
    totals + [totals[units] + seen.byte_count + survey.open_cost],
    survey.heads + [seen],
    survey.entries + [seen],
    survey.open_cost,
  )

  prove every unit, head in survey.heads {
    not (head.is_observation and seen.path.is_within(head.path))
  } by {
    latest = survey.heads[units - 1].path
    if unit < units - 1 {
      tree_path.folder_is_one_stretch(head.path, latest, seen.path)
    }
  }

  // The new unit starts after every entry so far, so the old total is the cost before it.
  prove every entry in survey.entries { entry.path.is_before(seen.path) }
  same_entries_before(survey.entries, survey.open_cost, :before(seen.path), :end)
  one_more_entry(survey.entries, survey.open_cost, seen)
}

proof fn one_more_entry(entries: [Seen], open_cost: Int, seen: Seen) {
  claim every boundary: Boundary {
    cost_before(entries + [seen], open_cost, boundary)
      == cost_before(entries, open_cost, boundary)
        + if boundary.is_after(seen.path) { seen.byte_count + open_cost } else { 0 }
  }
}

proof fn same_entries_before(entries: [Seen], open_cost: Int, one: Boundary, other: Boundary) {
  require every entry in entries { one.is_after(entry.path) == other.is_after(entry.path) }
  claim cost_before(entries, open_cost, one) == cost_before(entries, open_cost, other)
}

proof fn cost_between(survey: Survey, range: Range) {
  require not range.is_backward()
  claim survey.cost_in(range)
    == cost_before(survey.entries, survey.open_cost, range.to)
      - cost_before(survey.entries, survey.open_cost, range.from)

  prove every entry in survey.entries {
    if range.from.is_after(entry.path) { range.to.is_after(entry.path) }
  } by {
    if range.from is :before(from) and range.to is :before(to) {
      tree_path.order_is_total(entry.path, to, from)
    }
  }
}

proof fn shares_cost_their_units(survey: Survey, best: Plan, cuts: [Size]) {
  require survey.costs.is_cutting(cuts), best.starts.size == cuts.size - 1
  require every k, start in best.starts {
    cuts[k] < survey.heads.size and start == survey.paths.all[cuts[k]]
  }

  claim every k in 1..cuts.size {
    survey.cost_in(best.range(k)) == survey.costs.totals[cuts[k]] - survey.costs.totals[cuts[k - 1]]
  } by {
    prove best.range(k).from == start_of(survey.heads, cuts[k - 1])
    prove best.range(k).to == start_of(survey.heads, cuts[k])
    cost_between(survey, best.range(k))
  }
}

// How many units start on the earlier side of the boundary.
spec fn units_before(heads: [Seen], boundary: Boundary) -> Int {
  claim 0 <= result <= heads.size
  claim result == 0 or boundary.is_after(heads[result - 1].path)
  claim every unit in result..heads.size { not boundary.is_after(heads[unit].path) }

  last = heads.last() else return 0
  if boundary.is_after(last.path) {
    heads.size
  } else {
    units_before(heads[..heads.size - 1], boundary)
  }
}

// A boundary that splits no observation can move up to the next unit, and pass no entry.
proof fn a_boundary_is_a_cut(survey: Survey, boundary: Boundary) {
  require every head in survey.heads { not (head.is_observation and boundary.cuts(head.path)) }

  spec cut = units_before(survey.heads, boundary)
  claim cost_before(survey.entries, survey.open_cost, boundary) == survey.costs.totals[cut]

  next = start_of(survey.heads, cut)
  prove every unit, head in survey.heads { boundary.is_after(head.path) == (unit < cut) } by {
    if unit < cut - 1 and boundary is :before(first) {
      tree_path.order_is_total(head.path, first, survey.heads[cut - 1].path)
      tree_path.order_is_total(survey.heads[cut - 1].path, first, first)
    }
  }

  prove every unit, head in survey.heads { next.is_after(head.path) == (unit < cut) } by {
    if cut < survey.heads.size {
      tree_path.order_is_total(head.path, survey.heads[cut].path, head.path)
    }
  }

  // Neither boundary splits a unit, so each entry is on the same side as its unit's first.
  prove every head in survey.heads { not (head.is_observation and next.cuts(head.path)) }

  prove every entry in survey.entries { boundary.is_after(entry.path) == next.is_after(entry.path) }
}

proof fn cuts_are_in_order(heads: [Seen], early: TreePath, late: TreePath) {
  require early.is_before(late)

  spec cut = units_before(heads, :before(early))
  claim cut <= units_before(heads, :before(late))

  if cut > 0 { tree_path.order_is_total(heads[cut - 1].path, late, early) }
}

// Where the boundaries of any plan at all fall in the row of units.
spec fn cutting_of(heads: [Seen], other: Plan) -> Cutting {
  opaque

  claim result.cuts.size == other.starts.size + 1 and result.cuts[other.starts.size] == heads.size
  claim every k, start in other.starts { result.cuts[k] == units_before(heads, :before(start)) }

  Cutting {
    cuts: other.starts.map(start => Size(units_before(heads, :before(start)))) + [heads.size],
  }
}

proof fn a_plan_is_a_cutting(survey: Survey, other: Plan) {
  spec cuts = cutting_of(survey.heads, other).cuts
  claim survey.costs.is_cutting(cuts)

  prove every j in 0..cuts.size {
    every i in 0..j { cuts[i] <= cuts[j] }
  } by {
    if j < other.starts.size {
      cuts_are_in_order(survey.heads, other.starts[i], other.starts[j])
    }
  }
}

// So a rival plan is one of the cuttings that `Costs.cut` is at least as good as.
proof fn its_shares_weigh_the_same(survey: Survey, other: Plan, bound: Int) {
  require survey.is_respected_by(other), survey.all_within(other, bound)

  spec cuts = cutting_of(survey.heads, other).cuts
  claim survey.costs.is_cutting(cuts) and survey.costs.all_within(cuts, bound)

  a_plan_is_a_cutting(survey, other)
  prove every k, start in other.starts {
    cost_before(survey.entries, survey.open_cost, :before(start)) == survey.costs.totals[cuts[k]]
  } by {
    prove every head in survey.heads {
      not (head.is_observation and Boundary.before(start).cuts(head.path))
    } by {
      plan.only_a_boundary_splits(other, head.path)
    }

    a_boundary_is_a_cut(survey, :before(start))
  }

  prove every k in 1..cuts.size {
    survey.costs.totals[cuts[k]] - survey.costs.totals[cuts[k - 1]] <= bound
  } by {
    cost_between(survey, other.range(k))
  }
}
