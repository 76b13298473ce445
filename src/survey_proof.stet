// Why the plan that `divide` returns keeps the survey's rules.
part of survey

// Whether the entry is in the unit that starts with this one.
spec fn Seen.covers(self, entry: Seen) -> Bool {
  entry == self or (@is_observation and entry.path.is_within(@path))
}

// No unit starts inside another.
spec fn are_apart(heads: [Seen]) -> Bool {
  every j in 0..heads.size {
    every i in 0..j {
      not (heads[i].is_observation and heads[j].path.is_within(heads[i].path))
    }
  }
}

proof fn heads_split_no_observation(survey: Survey, best: Plan) {
  require every start in best.starts { survey.paths.all.has(start) }
  claim survey.is_respected_by(best)

  prove every entry in survey.entries {
    if entry.is_observation { best.keeps_whole(entry.path) }
  } by {
    prove every head in survey.heads { not Boundary.before(head.path).cuts(entry.path) } by {
      no_head_cuts(survey, entry, head)
    }

    plan.only_a_boundary_splits(best, entry.path)
  }
}

proof fn no_head_cuts(survey: Survey, entry: Seen, head: Seen) {
  require survey.entries.has(entry), entry.is_observation, survey.heads.has(head)
  claim not Boundary.before(head.path).cuts(entry.path)
}
