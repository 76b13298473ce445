// Puts a path in a message. A LogLine spells it the same way, but cuts it short after 1,000 bytes.
import system

pub fn quoted(path: Str) -> LogLine {
  // unquoted_line escapes all but these.
  escaped = path.replace(`\`, `\x5c`).replace(`"`, `\x22`).replace("\t", `\x09`)
  system.unquoted_line("\"{escaped}\"")
}

pub fn quoted_unless_plain(path: Str) -> LogLine {
  is_plain_word = 1 <= path.size <= 63
    and path.bytes.all(byte => byte.is_letter() or byte.is_digit() or "-_.:/".has(byte))

  if is_plain_word { system.unquoted_line(path) } else { quoted(path) }
}
