// The command line: reads the arguments, hands them to the right module, and chooses the exit code.
import cli
import io
import settings
import system
import ./balance { Cost, NodeCount }
import ./messages { Message }
import ./name_rules { NameRules, default_marker }
import ./node { Share }
import ./omissions { Omissions }
import ./patterns { Pattern }
import ./plan { Plan }
import ./plan_file
import ./ranges { Boundary, Range }
import ./survey
import ./tree_path { Name, TreePath }
import ./walk { Tree, Unreadable }

// Nothing on the disk is changed, apart from saving the plan.
claim never uses files except [files.read, io.save_or_print]

// Nothing else writes to standard error, so no message can skip the code that keeps a path whole.
claim never uses Log except [messages.print, cli.report]

// Cuts a tree into ranges of paths that cost about the same to read, one for each node.
type Command =
  | survey(root: cli.File, SurveyOptions, RuleOptions)  // price the tree, and print a plan
  | paths(root: cli.File, plan: cli.File, share: Int, ListOptions)  // print the paths in one share
  | bounds(plan: cli.File, share: Int)  // print a share's two boundaries
  // print the paths between two boundaries
  | list(root: cli.File, from: Spelling, to: Spelling, ListOptions, RuleOptions)
  // print the share of each path, given from the top of the tree
  | owner(plan: cli.File, paths: Paths)

data SurveyOptions {
  nodes: NodeCount,             // how many shares to cut
  open_cost: ByteCount = "1M",  // opening an entry costs as much as reading this many bytes
  allow_unreadable: Bool,       // make a plan even if part of the tree can't be read
  out: cli.File?,               // save the plan there, all or nothing
}

data ListOptions {
  files: Bool,          // leave out folders
  null: Bool,           // end each path with NUL, as `xargs -0` expects
  after: cli.AnyText?,  // print only what comes after this path, which starts with ROOT
}

data RuleOptions {
  marker: Marker = default_marker,  // a folder that holds this name is one observation
  observation: List<cli.AnyText>,  // so is a folder whose name matches
  exclude: List<cli.AnyText>,  // leave out each entry whose name matches, and all that's below it
}

Command is cli.Cli
ListOptions is cli.Cli { null as "-0 --null", after as "--after PATH" }

RuleOptions is cli.Cli {
  marker as "--marker NAME", observation as "--observation PATTERN", exclude as "--exclude PATTERN"
}

SurveyOptions is cli.Cli {
  nodes as "-n --nodes N", open_cost as "--open-cost SIZE", out as "-o --out PLAN"
}

type Marker = Text where parse_name(it) is not none, "has to be one name, with no slash"
type ByteCount = Text where parse_cost(it) is not none, "has to be a size, such as 4096 or 64K"

type Spelling = Text
  where parse_boundary(it) is not none,
    "has to be a boundary from a plan, such as . or ./a/b or end"

type Paths = List<Text> where it.size > 0

fn parse_name(text: Str) -> Name? { Name.of(system.raw_name_bytes(text)) }
fn parse_cost(text: Str) -> Cost? { Cost.of(try settings.SizeBase.binary.parse_size(text)) }

fn parse_boundary(text: Str) -> Boundary? {
  ranges.boundary_from_spelling(system.raw_name_bytes(text))
}

fn Marker.name(self) -> Name { parse_name(self) else panic("a Marker is a name") }
fn ByteCount.cost(self) -> Cost { parse_cost(self) else panic("a ByteCount is a size") }

fn Spelling.boundary(self) -> Boundary {
  parse_boundary(self) else panic("a Spelling is a boundary")
}

// A `where` can't check these, since a narrowed AnyText may no longer start with a dash.
fn parse_patterns(option: Literal, arguments: [cli.AnyText]) -> List<Pattern> {
  arguments.map(argument => {
    patterns.parse(system.raw_name_bytes(argument.text())) else fail Message.bad_pattern(option)
  })
}

spec fn are_as_given(parsed: [Pattern], arguments: [cli.AnyText]) -> Bool {
  parsed.size == arguments.size
    and every k, pattern in parsed { pattern.source == system.raw_name_bytes(arguments[k].text()) }
}

fn RuleOptions.rules(self) -> NameRules {
  claim if succeeds {
    result.marker == @marker.name()
      and are_as_given(result.observations, @observation)
      and are_as_given(result.exclusions, @exclude)
  }

  NameRules {
    marker: @marker.name(),
    observations: parse_patterns("--observation", @observation),
    exclusions: parse_patterns("--exclude", @exclude),
  }
}

// The last path that another node finished, if this one is taking over.
fn ListOptions.last_done(self, root: [u8]) -> TreePath? {
  claim (@after is none) == (succeeds and result is none)

  argument = try @after
  tree_path.from_below(root, system.raw_name_bytes(argument.text()))
    else fail Message.bad_after_path
}

const exit_incomplete: u8 = 1  // There's a result, but something was left out of it.
const exit_failed: u8 = 2

fn exit_code(omissions: Omissions) -> u8 {
  if omissions.has_any { exit_incomplete } else { 0 }
}

fn run_survey(root: Path, options: SurveyOptions, rules: NameRules) -> u8 {
  // What's written is the survey's own plan, made with the user's options.
  claim before survey.of_tree(_, open_cost, used) {
    open_cost == options.open_cost.cost() and used == rules
  }

  claim before plan_file.write(written, loads, recorded, _) {
    recorded == rules and any survey.Survey.divide(_, nodes) returned made {
      nodes == options.nodes and made.plan == written and made.loads == loads
    }
  }

  // A survey that couldn't read something writes no plan unless it's allowed to, and never says
  // that all went well.
  claim before plan_file.write(_, _, _, _) {
    options.allow_unreadable or Omissions.report never called
  }

  claim if succeeds and result == 0 { Omissions.report never called }

  var omissions = Omissions.new()
  found = with Unreadable = edit omissions {
    survey.of_tree(walk.open(root), options.open_cost.cost(), rules)
  }

  // A passing disk error mustn't replace a good plan with a lopsided one.
  if omissions.has_any and not options.allow_unreadable { fail Message.incomplete_survey }

  best = found.divide(options.nodes)
  io.save_or_print(options.out?.path(), add => plan_file.write(best.plan, best.loads, rules, add))
  exit_code(omissions)
}

fn run_list(root: cli.File, share: Share, options: ListOptions) -> u8 {
  // The node gets this share and --after's path.
  claim before node.list(job) {
    job.share == share
      and last ListOptions.last_done(options, _) returned done
      and done == job.last_done
  }

  // That one call does all the reading and printing, so its claims hold of the whole command.
  claim node.list.calls.size <= 1
  claim never uses files except [node.list]
  claim never uses io.with_stdout except [node.list]

  // It exits with 0 just if the node left nothing out, and itself only refuses bad arguments.
  claim if succeeds {
    last node.list returned left_out and (result == 0) != left_out.has_any
  }

  claim if fails {
    share.range.is_backward() or ListOptions.last_done failed or node.list failed
  }

  if share.range.is_backward() { fail Message.backward_range }
  job = node.Job {
    root,
    share,
    last_done: options.last_done(system.raw_name_bytes(root.text())),
    omits_folders: options.files,
    terminator: if options.null { 0 } else { '\n' },
  }

  exit_code(node.list(job))
}

fn range_of_share(chosen: Plan, number: Int) -> Range {
  if not 1 <= number <= chosen.node_count { fail Message.no_such_share(chosen.node_count) }
  chosen.range(number)
}

fn run_paths(root: cli.File, plan_path: Path, number: Int, options: ListOptions) -> u8 {
  // It's `list`, with the plan's range for that share and the plan's rules.
  claim before run_list(_, share, given) {
    given == options and any plan_file.read(_) returned saved {
      1 <= number <= saved.plan.node_count
        and share.range == saved.plan.range(number)
        and share.rules == saved.rules
    }
  }

  claim if succeeds { last run_list returned code and code == result }

  // If the plan divides a tree, a walk only passes for a finished share once the disk has shown
  // some entry.
  claim if succeeds and result == 0 {
    Tree.walk never called
      or walk.has_seen_an_entry()
      or every plan_file.read(_) returned saved { saved.plan.starts.size == 1 }
  }

  saved = plan_file.read(io.read_text(plan_path))
  share = Share {
    range: range_of_share(saved.plan, number),
    rules: saved.rules,
    is_of_divided_tree: saved.plan.divides_tree(),
  }

  run_list(root, share, options)
}

fn run_bounds(plan_path: Path, number: Int) -> u8 {
  saved = plan_file.read(io.read_text(plan_path))
  range = range_of_share(saved.plan, number)
  io.with_stdout(add => add("{range.from.spelling()} {range.to.spelling()}\n"))
  0
}

fn run_owner(plan_path: Path, paths: [Text]) -> u8 {
  saved = plan_file.read(io.read_text(plan_path))
  var owners = ""
  for text in paths {
    path =
      tree_path.from_relative(system.raw_name_bytes(text)) else fail Message.bad_owner_path(text)
    owners.add("{saved.plan.owner(path)}\n")
  }

  io.with_stdout(add => add(owners))
  0
}

fn run(command: Command) -> u8 {
  // The rules are the ones on the command line, unless they're the plan's.
  claim before run_survey(_, _, rules) { RuleOptions.rules returned rules }
  claim before run_list(_, share, _) {
    command is :paths(_, _, _, _) or RuleOptions.rules returned share.rules
  }

  match command {
    :survey(root, options, names) => run_survey(root.path(), options, names.rules())
    :paths(root, plan, share, options) => run_paths(root, plan.path(), share, options)
    :bounds(plan, share) => run_bounds(plan.path(), share)
    :owner(plan, paths) => run_owner(plan.path(), paths)
    :list(root, from, to, options, names) => {
      range = Range { from: from.boundary(), to: to.boundary() }
      run_list(root, Share { range, rules: names.rules(), is_of_divided_tree: false }, options)
    }
  }
}

pub fn main() -> u8 {
  command = cli.read<Command>(messages.program_name, reject_repeats: true) catch e {
    return cli.report(e)
  }

  run(command) catch e {
    // Every failure becomes a Message, since io.Error's own text would cut a long path short.
    messages.print(match e {
      Message(message) => message
      io.Error(error) => :file_error(error)
      plan_file.Damage(damage) => :damaged_plan(damage)
      balance.TooCostly(_) => :too_costly
    })

    exit_failed
  }
}
