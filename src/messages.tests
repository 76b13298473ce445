fn expect_usual_spelling(bytes: [u8]) {
  path = system.decode_file_name(bytes)
  expect quoted(path) == "{quoted_line(path)}"

  usual: LogLine = "at {path}"
  expect "at {quoted_unless_plain(path)}" == "{usual}"
}

type ShortPath = List<u8> where it.size <= 100

test "a short path is spelled as in any LogLine" (bytes: ShortPath) { expect_usual_spelling(bytes) }

test "so is each byte, each character that could be escaped, and the longest plain word" {
  for byte in 0..256 { expect_usual_spelling([u8(byte)]) }
  for code in u32(0x80)..0x10000 {
    if Char.of(code) is some(character) { expect_usual_spelling("{character}") }
  }

  for path in ["", `{"a\`, "a".repeat(63), "a".repeat(64)] { expect_usual_spelling(path) }
}

test "a long path is given whole" {
  expect quoted("a \n".repeat(5000)) == "\"{`a \x0a`.repeat(5000)}\""
}
