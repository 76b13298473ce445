fn matches(source: [u8], name: [u8]) -> Bool {
  (parse(source) else panic("the pattern is valid")).matches(name)
}

test "a pattern matches a whole name" {
  expect matches("*.ms", each("L0101.ms", ".ms", ".hidden.ms", "a.ms.ms", "\n.ms"))
  expect not matches("*.ms", each("a.MS", "a.ms~", "ams", "ms"))
  expect matches("L?", "L1") and not matches("L?", each("L", "L22", "xL1"))
  expect matches(`{a,b}]!`, `{a,b}]!`) and not matches(`{a,b}`, "a")
}

test "a question mark matches one byte, and not one character" {
  expect matches("??", "é") and not matches("?", "é")
  expect matches("?", [u8(each(1..256))])
  expect matches([0xc3, '*'], "é") and not matches([0xe9], "é") and not matches("é", [0xe9])
}

test "a backslash makes any byte stand for itself" {
  byte = u8(each(1..256))
  if byte == '/' { return }
  for other in 1..256 { expect matches(['\\', byte], [u8(other)]) == (other == byte) }
}

test "a pattern that can't mean what the user meant is refused" {
  expect parse(each("", "/", "a/b", `a\/b`, "[", "*.[ch]", `\\[`, `\`, `a\\\`, "a\0")) is none
  expect parse(each(`\[a]`, `\\`, `\\\[`, ".", "..")) is not none
}

test "no pattern takes long" {
  expect not matches("*a".repeat(100) + "*b", "a".repeat(255))
  expect matches("*".repeat(100_000) + "a", "a")
  expect not matches("*" + each("a", "a?").repeat(20_000) + "b*", "a".repeat(100_000))
}

// The rest is a model that tries every way to match.
fn matches_slowly(source: [u8], name: [u8]) -> Bool {
  first = source.first() else return name.is_empty()
  if first == '*' {
    return matches_slowly(source[1..], name)
      or (not name.is_empty() and matches_slowly(source, name[1..]))
  }

  size = if first == '\\' { 2 } else { 1 }
  not name.is_empty()
    and (first == '?' or name[0] == source[size - 1])
    and matches_slowly(source[size..], name[1..])
}

fn words_up_to(size: Int, pieces: [Str]) -> List<Text> {
  if size == 0 { return [] }
  shorter = words_up_to(size - 1, pieces) + [""]
  pieces.flat_map(piece => shorter.map(word => piece + word))
}

test "every short pattern matches just the names that the model says" {
  names = words_up_to(4, ["a", "*", `\`, "é"])
  for source in words_up_to(4, ["*", "?", "a", `\*`, `\\`, "é"]) {
    pattern = parse(source) else panic("the pattern is valid")
    for name in names { expect pattern.matches(name) == matches_slowly(source, name) }
  }
}
