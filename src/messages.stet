// All that the program says on standard error, apart from std/cli's answers to a bad command line.
// To stop with a message, fail with it, and main prints it. To go on, print it yourself.
//
// A message gives all of a path. So it holds the path itself, and is worded here as plain bytes,
// never as a LogLine, which cuts text short after 1,000 bytes.
import io
import system { FsError }
import unix { Stderr }
import ./balance { NodeCount }
import ./plan_file { Damage }
import ./tree_path { TreePath }

pub const program_name: Literal = "shares"

pub type Message =
  | bad_pattern(option: Literal)
  | bad_after_path
  | bad_owner_path(argument: Text)
  | backward_range
  | no_such_share(NodeCount)
  | damaged_plan(Damage)
  | file_error(io.Error)
  | unreadable(TreePath, FsError)
  | has_newline(TreePath)
  | incomplete_survey
  | too_costly
  | empty_root(root: Text)
  | split_observation(folder: TreePath)
  | begun_observation(root: List<u8>, folder: TreePath)

// If this fails, there's nowhere left to say so.
pub fn print(message: Message) {
  _ = Stderr.write(concat(["{program_name}: ", message.wording(), "\n"]))
}

// A path in the tree is spelled as a boundary, and one that the user gave is escaped or quoted.
fn Message.wording(self) -> List<u8> {
  text: Text = match self {
    :bad_pattern(option) =>
      "{option}: has to be a pattern for one name, with no slash, unescaped [ or lone \\ at its end"
    :bad_after_path =>
      "--after: has to be ROOT, spelled the same way, or a path below it with no .. part"
    :bad_owner_path(argument) =>
      "{quoted_unless_plain(argument)} has to lead down from the top of the tree"
    :backward_range => "FROM comes after TO"
    :no_such_share(node_count) => "the plan's shares are 1 to {node_count}"
    :damaged_plan(damage) => damage_wording(damage)
    :file_error(error) => "{quoted(error.path)}: {error.reason}"  // "{error}" would cut the path.
    :unreadable(path, reason) => "{path.spelling()}: {reason}"
    :has_newline(path) => "{path.spelling()}: a name with a newline needs --null"
    :incomplete_survey =>
      "no plan was made, as part of the tree couldn't be read (see --allow-unreadable)"
    :too_costly => "the costs add up to 8 EiB or more, which is too much to count"
    :empty_root(root) =>
      "{escaped(root)} is empty, but the plan divides a tree, so check that its disk is mounted"
    :split_observation(folder) => "a boundary falls inside the observation {folder.spelling()}, "
      + "so survey the tree again and start every node over with the new plan"

    // The user passes this folder to --after, so it alone goes out as raw bytes. If any were
    // escaped, it would name another path, and the next run would skip files.
    :begun_observation(root, folder) => {
      advice = "--after falls inside an observation, so redo all of it with this PATH: "
      return concat([advice, folder.below(root)])
    }
  }

  text.into_bytes()
}

fn damage_wording(damage: Damage) -> Text {
  match damage {
    :bad_option(line) => "line {line} of the plan isn't an option that a survey writes"
    :second_marker(line) => "line {line} of the plan gives a second marker"
    :no_header => "the plan doesn't start with a survey's header"
    :bad_row(line) => "line {line} of the plan isn't the next share's row"
    :gap(line) => "line {line} of the plan would leave a gap or an overlap"
    :cut_short => "the plan stops before its last share"
    :out_of_order => "the plan's boundaries aren't in order"
  }
}

// The rest spells a path just as a LogLine would, so that our messages look like std/cli's.

// Writes control characters, and bytes that aren't UTF-8, as escapes.
fn escaped(path: Str) -> Text { "{system.unquoted_line(path)}" }

fn quoted(path: Str) -> Text {
  // Between quotes, these three need escapes too.
  inside = path.replace(`\`, `\x5c`).replace(`"`, `\x22`).replace("\t", `\x09`)
  escaped("\"{inside}\"")
}

// A LogLine leaves the quotes off a "plain word". These are its limits, from `stet doc LogLine`.
const max_plain_word_size = 63
const plain_word_punctuation = "-_.:/"

fn quoted_unless_plain(path: Str) -> Text {
  is_plain_word = 1 <= path.size <= max_plain_word_size and path.bytes.all(byte => {
    byte.is_letter() or byte.is_digit() or plain_word_punctuation.has(byte)
  })

  if is_plain_word { path } else { quoted(path) }
}
