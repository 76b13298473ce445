// Patterns for one whole name, with `*`, `?` and `\`.
//
// glob's `?` matches one character, and ours one byte. So each byte of a pattern or a name is given
// to glob as the character with that number.
import glob

pub type Pattern {
  pub readonly source: List<u8>,  // as the user gave it
  wildcard: Text,                 // as glob takes it, with each run of stars as one
  min_size: Size,                 // of a name that matches
}

// Returns none if it's empty, has a byte that no name can have or an unescaped `[`, or ends in a
// lone `\`.
pub fn parse(source: [u8]) -> Pattern? {
  if source.is_empty() or source.has('/') or source.has(0) { return none }
  var wildcard = "", min_size: Size = 0, is_escaped = false, follows_star = false
  for byte in source {
    if byte == '[' and not is_escaped { return none }
    is_star = byte == '*' and not is_escaped
    is_escaped = byte == '\\' and not is_escaped
    if not (is_star and follows_star) { wildcard.push_char(Char(byte)) }
    if not (is_star or is_escaped) { min_size += 1 }
    follows_star = is_star
  }

  if is_escaped { return none }
  Pattern { source, wildcard, min_size }
}

pub fn Pattern.matches(self, name: [u8]) -> Bool {
  claim terminates
  claim never panics

  // With this, and no runs of stars, a long pattern costs no more than one of the name's own size.
  if name.size < @min_size { return false }
  if name.is_ascii() { return glob.matches_wildcard(@wildcard, name) }

  var characters = ""
  for byte in name { characters.push_char(Char(byte)) }
  glob.matches_wildcard(@wildcard, characters)
}
