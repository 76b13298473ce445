// What a command leaves out of its result. It goes on with the rest, but mustn't then exit with 0.
import system { FsError }
import ./messages { Message }
import ./tree_path { TreePath }
import ./walk { Unreadable }

// Hears of each path that can't go in a list of lines, because it has a newline.
pub port Unprintable {
  skip(path: TreePath)
}

// Tells the user of each entry that's left out, and remembers it for the exit code.
pub type Omissions { pub readonly has_any: Bool }

pub fn Omissions.new() -> Omissions { Omissions { has_any: false } }

pub Omissions is Unreadable {
  fn report(edit self, path: TreePath, reason: FsError) {
    claim @has_any

    @add(:unreadable(path, reason))
  }
}

pub Omissions is Unprintable {
  fn skip(edit self, path: TreePath) {
    claim @has_any

    @add(:has_newline(path))
  }
}

fn Omissions.add(edit self, message: Message) {
  @has_any = true
  messages.print(message)
}
