import ./tree_path { path }

fn plan_of(starts: [Str], node_count: NodeCount) -> Plan? {
  Plan.of(starts.map(start => path(start)), node_count)
}

fn owner_in_sample(text: Str) -> Int {
  plan = plan_of([".", "a/m", "c"], 5) else panic("the plan is valid")
  plan.owner(path(text))
}

test owner_in_sample {
  "."     => 1
  "!"     => 1
  "a"     => 1
  "a/l/z" => 1
  "a/m"   => 2
  "a-new" => 2
  "c"     => 3
  "zzz/z" => 3
}

test "idle nodes get empty ranges at the end" {
  plan = plan_of([".", "b"], 3) else panic("the plan is valid")
  expect plan.range(2) == Range { from: :before(path("b")), to: :end }
  expect plan.range(3) == Range { from: :end, to: :end }
}

test "starts that would leave a gap or an overlap make no plan" {
  expect plan_of([], 2) is none
  expect plan_of(["a", "b"], 2) is none
  expect plan_of([".", "b", "a"], 3) is none
  expect plan_of([".", "a", "a"], 3) is none
  expect plan_of([".", "a", "b"], 2) is none
}
