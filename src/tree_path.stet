// Paths below the top of a tree, their order, and how they're spelled as boundaries.

// The name of one entry in a folder, as raw bytes.
pub type Name = List<u8> where is_name(it)

fn is_name(bytes: [u8]) -> Bool {
  not (bytes.is_empty() or bytes == "." or bytes == ".." or bytes.has('/') or bytes.has(0))
}

// The names that lead from the top of the tree to an entry. The top itself has none.
pub data TreePath { names: List<Name> }

pub fn top() -> TreePath { TreePath { names: [] } }

// Compares name by name, and each name byte by byte. Comparing whole paths as strings wouldn't do:
// it would put a-b between a and a/b, and a folder would no longer be one stretch of the order.
pub fn TreePath.is_before(self, other: TreePath) -> Bool {
  // A folder comes before all that's in it. Otherwise the first name that differs decides.
  claim if other.is_within(self) { result == (self != other) }
  claim every i in 0..min(@names.size, other.names.size) {
    if @names[..i] == other.names[..i] and @names[i] != other.names[i] {
      result == @names[i].less(other.names[i])
    }
  }

  @names < other.names
}

// Whether this is the folder itself, or anything below it.
pub fn TreePath.is_within(self, folder: TreePath) -> Bool {
  claim result == every depth, name in folder.names { @names.get(depth) == name }

  folder.names.size <= @names.size and @names[..folder.names.size] == folder.names
}

// The very next path in the order, which is this one's child with the least of all names.
pub fn TreePath.successor(self) -> TreePath {
  claim every path: TreePath { @is_before(path) == not path.is_before(result) }

  least_name: Name = [1]
  TreePath { names: @names + [least_name] }
}

// The order has no ties and no cycles.
pub proof fn order_is_total(a: TreePath, b: TreePath, c: TreePath) {
  claim a.is_before(b) == not (a == b or b.is_before(a))
  claim if a.is_before(c) { a.is_before(b) or b.is_before(c) }
}

// Nothing else comes between a folder and what's in it.
pub proof fn folder_is_one_stretch(folder: TreePath, between: TreePath, inside: TreePath) {
  claim if inside.is_within(folder) { not inside.is_before(folder) }
  claim if inside.is_within(folder)
      and not between.is_before(folder)
      and not inside.is_before(between) {
    between.is_within(folder)
  }
}

// Whether a walk of a whole tree could come here straight from `previous`. It goes in order, and
// doesn't reach an entry without passing through its folder.
pub fn TreePath.may_follow(self, previous: TreePath) -> Bool {
  previous.is_before(self) and previous.names.starts_with(@names[..@names.size - 1])
}

// Reads a relative path such as a/b or ./a/b. Returns none for one that's empty or absolute, or
// that has `..` in it, since only the disk could say where that leads.
pub fn from_relative(bytes: [u8]) -> TreePath? {
  if bytes.is_empty() or bytes.starts_with("/") { return none }
  from_parts(bytes)
}

fn from_parts(bytes: [u8]) -> TreePath? {
  var path = top()
  for part in bytes.split('/') {
    if not (part.is_empty() or part == ".") { path.names.push(try Name.of(copy part)) }
  }

  path
}

// The system's path for this entry, if the top of the tree is at `root`.
pub fn TreePath.below(self, root: [u8]) -> List<u8> {
  var bytes = copy root
  for name in @names {
    if not bytes.ends_with("/") { bytes.push('/') }
    bytes.extend(name)
  }

  bytes
}

// Reads a path that `below` could have written, give or take dots and slashes after the root.
pub fn from_below(root: [u8], bytes: [u8]) -> TreePath? {
  rest = try bytes.strip_prefix(root)
  if not (rest.is_empty() or rest.starts_with("/") or root.ends_with("/")) { return none }
  from_parts(rest)
}

// These bytes mean nothing to a shell or in a table, in any language setting.
const shell_safe_bytes = ascii_set_where(byte => {
  byte is 'a'..='z' | 'A'..='Z' | '0'..='9' | '.' | '-' | '_' | '+' | ':' | '=' | '@' | ','
})

// Spells the path as one word of ASCII, such as ./night%201/beam0. The top is a single dot.
pub fn TreePath.spelling(self) -> Text {
  var text = "."
  for name in @names { text.add("/{name.percent_encode(shell_safe_bytes)}") }
  text
}

pub fn from_spelling(text: [u8]) -> TreePath? {
  var path = top()
  if text == "." { return path }
  for part in (try text.strip_prefix("./")).split('/') {
    path.names.push(try Name.of(try part.percent_decode()))
  }

  path
}
