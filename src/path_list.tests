import ./tree_path { path }

test "every path is given back whole" {
  paths = [".", "a", "a/b", "a/b/c", "a/bb", "a-b", "z", "z/a"].map(text => path(text))
  var list = PathList.new()
  for next in paths { list.push(next) }
  expect List.filled_by(list.size(), index => list.get(index)) == paths
}
