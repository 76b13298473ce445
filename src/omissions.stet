// What a command leaves out of its result. It goes on with the rest, but mustn't then exit with 0.
import io
import system { FsError }
import ./tree_path { TreePath }
import ./walk { Unreadable }

// Hears of each path that can't go in a list of lines, because it has a newline.
pub port Unprintable {
  skip(path: TreePath)
}

// Tells the user of each entry that's left out, and remembers it for the exit code.
pub type Omissions { pub readonly has_any: Bool }

pub fn Omissions.new() -> Omissions { Omissions { has_any: false } }

pub Omissions is Unreadable {
  fn report(edit self, path: TreePath, reason: FsError) {
    claim @has_any

    @add("{path.spelling()}: {reason}")
  }
}

pub Omissions is Unprintable {
  fn skip(edit self, path: TreePath) {
    claim @has_any

    @add("{path.spelling()}: a name with a newline needs --null")
  }
}

fn Omissions.add(edit self, message: Str) {
  @has_any = true
  io.print_error("shares: {message}")
}
