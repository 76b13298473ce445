import ./tree_path { path }

pub fn boundary(text: Str) -> Boundary {
  boundary_from_spelling(text) else panic("the boundary is valid")
}

pub fn between(from: Str, to: Str) -> Range { Range { from: boundary(from), to: boundary(to) } }

test "a range has its first boundary, and not its second" {
  range = between("./a/m", "./c")
  expect range.has(path(each("a/m", "a/m/x", "a/new", "a-new", "b", "bzz/z")))
  expect not range.has(path(each(".", "a", "a/l/z", "c", "c/a", "d")))
}

test "a range reaches the folders above its first boundary, and none from its second on" {
  range = between("./a/m/x", "./c")
  expect range.reaches(path(each(".", "a", "a/m", "a/n", "b")))
  expect not range.reaches(path(each("A", "a/l", "a/m/w", "c", "d")))
}

test "an empty range reaches nothing" {
  at = each(".", "./a/b", "end")
  expect not between(at, at).reaches(path(each(".", "a", "a/b")))
  expect not between(at, at).is_backward()
}

test "what's after a path starts with all that it could hold" {
  rest = between("./a", "./c").after(path("a/m"))
  expect rest.has(path(each("a/m/\u{1}", "a/m/x", "a/m\u{1}", "a/n", "b")))
  expect not rest.has(path(each(".", "a", "a/l/z", "a/m", "c")))
}

test "all of a range is after an earlier path, and none of it after a later one" {
  range = between("./a/m", "./c")
  expect range.after(path(each(".", "a", "a/l/z"))) == range
  expect range.after(path(each("c", "c/a", "d"))).is_empty()
  expect between(".", "./a/%01").after(path("a")).is_empty()
}

test "swapped boundaries are noticed" {
  expect between("./a-b", "./a/b").is_backward() and between("end", ".").is_backward()
  expect not between("./a/b", "./a-b").is_backward() and not everything().is_backward()
}

test "a boundary cuts only the folders above it" {
  expect boundary("./a/b").cuts(path(each(".", "a")))
  expect not boundary("./a/b").cuts(path(each("a/b", "a/b/c", "b")))
  expect not boundary("end").cuts(path("."))
}

test "every boundary is read back from its spelling" (original: Boundary) {
  expect boundary_from_spelling(original.spelling()) == original
}

expect boundary("./end") == :before(path("end"))
