pub fn path(text: [u8]) -> TreePath { from_relative(text) else panic("the test's path is valid") }

test "paths are ordered name by name, as raw bytes" {
  in_order = [".", "B", "a", "a/b", "a/b/c", "a/b!", "a/z", "a b", "a-b", "a.b", "a0", "z", "é"]
  for i, first in in_order {
    for j, second in in_order { expect path(first).is_before(path(second)) == (i < j) }
  }

  expect path("é").is_before(path([0xff]))
}

test "a path is within its folders, and not within one whose name only starts the same" {
  expect path("a/b").is_within(path("a")) and path("a").is_within(path("a"))
  expect path("a").is_within(top())
  expect not path("ab").is_within(path("a")) and not path("a").is_within(path("a/b"))
}

test "a walk can't go back, repeat a path or skip a folder" {
  expect path(each("a/b/c", "a/c", "a-b", "z")).may_follow(path("a/b"))
  expect not path(each(".", "a", "a/a", "a/b", "a/b/c/d", "a/c/d", "z/a")).may_follow(path("a/b"))
}

test "a relative path may have dots and spare slashes, but can't leave the tree" {
  expect from_relative("./a//b/./") == path("a/b")
  expect from_relative(each("", "/a", "..", "a/../b")) is none
  expect from_relative(['a', 0]) is none
}

test "a spelling is one plain word" {
  expect top().spelling() == "."
  expect path("J0437-4715/beam+1.dat").spelling() == "./J0437-4715/beam+1.dat"
  expect path("a b/*\n%é").spelling() == "./a%20b/%2A%0A%25%C3%A9"
  expect path([0xff]).spelling() == "./%FF"
}

test "no byte in a name is spelled with one that a shell would act on" {
  name = Name.of(['a', u8(each(1..256))]) else return
  expect not TreePath { names: [name] }.spelling().bytes.any(byte => {
    byte <= ' ' or byte > '~' or "!\"#$&'()*;<>?[\\]^`\{|}~".has(byte)
  })
}

test "every path is read back from its spelling" (original: TreePath) {
  expect from_spelling(original.spelling()) == original
}

test "a spelling that isn't a path is refused" {
  expect from_spelling(each("", "a", "/a", "./", "./a/", "./..", "./a%2Fb", "./%00", "./%4"))
    is none
}

test "a path goes below any root with one slash" {
  expect path("a/b").below(each("/scratch", "/scratch/")) == "/scratch/a/b".bytes
  expect path("a").below("/") == "/a".bytes
  expect top().below("/") == "/".bytes
}

test "every path is read back from below any root" (original: TreePath) {
  for root in ["t", "./t/", "t//", "/", ".", "../t"] {
    expect from_below(root, original.below(root)) == original
  }
}

test "after the root, dots and spare slashes are ignored, and % stands for itself" {
  expect from_below("t", each("t", "t/", "t/.", "t//./")) == top()
  expect from_below(each("t", "t/"), "t//./a/.//%41/") == path("a/%41")
}

test "a path that doesn't lead down from the root, as it's spelled, is refused" {
  expect from_below("t", each("", "a", "t2/a", "t.", "./t/a", "/t/a", "t/..", "t/c/../a")) is none
  expect from_below("t/", "t") is none
  expect from_below(".", each("..", "../a", ".a", "a")) is none
}
