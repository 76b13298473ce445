// The command line, and what each command prints.
import cli
import io
import settings
import system
import unix { Stderr }
import ./balance { Cost, NodeCount }
import ./name_rules { NameRules, default_marker }
import ./omissions { Omissions, Unprintable }
import ./patterns { Pattern }
import ./plan { Plan }
import ./plan_file
import ./quoting
import ./ranges { Boundary, Range }
import ./survey
import ./tree_path { Name, TreePath }
import ./walk { Tree, Unreadable }

// Nothing on the disk is changed, apart from saving the plan.
claim never uses files except [files.read, io.save_or_print]

// Cuts a tree into ranges of paths that cost about the same to read, one for each node.
type Command =
  | survey(root: cli.File, SurveyOptions, RuleOptions)  // price the tree, and print a plan
  | paths(root: cli.File, plan: cli.File, share: Int, ListOptions)  // print the paths in one share
  | bounds(plan: cli.File, share: Int)  // print a share's two boundaries
  // print the paths between two boundaries
  | list(root: cli.File, from: Spelling, to: Spelling, ListOptions, RuleOptions)
  // print the share of each path, given from the top of the tree
  | owner(plan: cli.File, paths: Paths)

data SurveyOptions {
  nodes: NodeCount,             // how many shares to cut
  open_cost: ByteCount = "1M",  // opening an entry costs as much as reading this many bytes
  allow_unreadable: Bool,       // make a plan even if part of the tree can't be read
  out: cli.File?,               // save the plan there, all or nothing
}

data ListOptions {
  files: Bool,          // leave out folders
  null: Bool,           // end each path with NUL, as `xargs -0` expects
  after: cli.AnyText?,  // print only what comes after this path, which starts with ROOT
}

data RuleOptions {
  marker: Marker = default_marker,  // a folder that holds this name is one observation
  observation: List<cli.AnyText>,  // so is a folder whose name matches
  exclude: List<cli.AnyText>,  // leave out each entry whose name matches, and all that's below it
}

Command is cli.Cli
ListOptions is cli.Cli { null as "-0 --null", after as "--after PATH" }

RuleOptions is cli.Cli {
  marker as "--marker NAME", observation as "--observation PATTERN", exclude as "--exclude PATTERN"
}

SurveyOptions is cli.Cli {
  nodes as "-n --nodes N", open_cost as "--open-cost SIZE", out as "-o --out PLAN"
}

type Marker = Text where parse_name(it) is not none, "has to be one name, with no slash"
type ByteCount = Text where parse_cost(it) is not none, "has to be a size, such as 4096 or 64K"

type Spelling = Text
  where parse_boundary(it) is not none,
    "has to be a boundary from a plan, such as . or ./a/b or end"

type Paths = List<Text> where it.size > 0

fn parse_name(text: Str) -> Name? { Name.of(system.raw_name_bytes(text)) }
fn parse_cost(text: Str) -> Cost? { Cost.of(try settings.SizeBase.binary.parse_size(text)) }

fn parse_boundary(text: Str) -> Boundary? {
  ranges.boundary_from_spelling(system.raw_name_bytes(text))
}

fn Marker.name(self) -> Name { parse_name(self) else panic("a Marker is a name") }
fn ByteCount.cost(self) -> Cost { parse_cost(self) else panic("a ByteCount is a size") }

fn Spelling.boundary(self) -> Boundary {
  parse_boundary(self) else panic("a Spelling is a boundary")
}

data BadPattern { option: Literal }

BadPattern is Shown {
  fn text(self) -> LogLine {
    "{@option}: has to be a pattern for one name, with no slash, unescaped [ or lone \\ at its end"
  }
}

// A `where` can't check these, since a narrowed AnyText may no longer start with a dash.
fn parse_patterns(option: Literal, arguments: [cli.AnyText]) -> List<Pattern> {
  arguments.map(argument => {
    patterns.parse(system.raw_name_bytes(argument.text())) else fail BadPattern { option }
  })
}

spec fn are_as_given(parsed: [Pattern], arguments: [cli.AnyText]) -> Bool {
  parsed.size == arguments.size
    and every k, pattern in parsed { pattern.source == system.raw_name_bytes(arguments[k].text()) }
}

fn RuleOptions.rules(self) -> NameRules {
  claim if succeeds {
    result.marker == @marker.name()
      and are_as_given(result.observations, @observation)
      and are_as_given(result.exclusions, @exclude)
  }

  NameRules {
    marker: @marker.name(),
    observations: parse_patterns("--observation", @observation),
    exclusions: parse_patterns("--exclude", @exclude),
  }
}

data BadAfterPath {}

BadAfterPath is Shown {
  fn text(self) -> LogLine {
    "--after: has to be ROOT, spelled the same way, or a path below it with no .. part"
  }
}

// The last path that another node finished, if this one is taking over.
fn ListOptions.last_done(self, root: [u8]) -> TreePath? {
  claim (@after is none) == (succeeds and result is none)

  argument = try @after
  tree_path.from_below(root, system.raw_name_bytes(argument.text())) else fail BadAfterPath {}
}

const exit_incomplete: u8 = 1  // There's a result, but something was left out of it.
const exit_failed: u8 = 2

fn exit_code(omissions: Omissions) -> u8 {
  if omissions.has_any { exit_incomplete } else { 0 }
}

fn run_survey(root: Path, options: SurveyOptions, rules: NameRules) -> u8 {
  // What's written is the survey's own plan, made with the user's options.
  claim before survey.of_tree(_, open_cost, used) {
    open_cost == options.open_cost.cost() and used == rules
  }

  claim before plan_file.write(written, loads, recorded, _) {
    recorded == rules and any survey.Survey.divide(_, nodes) returned made {
      nodes == options.nodes and made.0 == written and made.1 == loads
    }
  }

  // A survey that couldn't read something writes no plan unless it's allowed to, and never says
  // that all went well.
  claim before plan_file.write(_, _, _, _) {
    options.allow_unreadable or Omissions.report never called
  }

  claim if succeeds and result == 0 { Omissions.report never called }

  var omissions = Omissions.new()
  found = with Unreadable = edit omissions {
    survey.of_tree(walk.open(root), options.open_cost.cost(), rules)
  }

  prove omissions.has_any or Omissions.report never called

  // A passing disk error mustn't replace a good plan with a lopsided one.
  if omissions.has_any and not options.allow_unreadable {
    return io.report(
      exit_failed,
      "shares: no plan was made, as part of the tree couldn't be read (see --allow-unreadable)",
    )
  }

  (best, loads) = found.divide(options.nodes)
  io.save_or_print(options.out?.path(), add => plan_file.write(best, loads, rules, add))
  exit_code(omissions)
}

data SplitObservation { folder: TreePath }

SplitObservation is Shown {
  fn text(self) -> LogLine {
    spelling = system.unquoted_line(@folder.spelling())  // Quoting would cut a long one short.
    advice: LogLine = "survey the tree again and start every node over with the new plan"
    "a boundary falls inside the observation {spelling}, so {advice}"
  }
}

data EmptyRoot { root: Text }

EmptyRoot is Shown {
  fn text(self) -> LogLine {
    root = system.unquoted_line(@root)
    "{root} is empty, but the plan divides a tree, so check that its disk is mounted"
  }
}

// A disk that isn't mounted leaves an empty folder, where every share would look finished.
fn refuse_if_empty(tree: Tree, root: cli.File) {
  claim if succeeds { walk.has_seen_an_entry() or Unreadable.report called }

  is_empty = tree.is_empty() catch reason {
    Unreadable.report(tree_path.top(), reason)
    return
  }

  if is_empty { fail EmptyRoot { root: root.text() } }
}

// A folder may have been marked since the survey. Moving the boundary out of it would lose files
// if the neighboring node had listed before the mark, so this refuses instead.
fn open_for_share(root: cli.File, range: Range, rules: NameRules, expects_entries: Bool) -> Tree {
  for boundary in [range.from, range.to] {
    if rules.named_folder_cut_by(boundary) is some(folder) { fail SplitObservation { folder } }
  }

  tree = walk.open(root.path())
  if expects_entries { refuse_if_empty(tree, root) }
  for boundary in [range.from, range.to] {
    if tree.marked_folder_cut_by(boundary, rules) is some(folder) {
      fail SplitObservation { folder }
    }
  }

  tree
}

data BegunObservation { root: List<u8>, folder: TreePath }

// The user passes the folder to --after, so it goes out as raw bytes. If any were escaped, as in a
// LogLine, it would name another path, and the next run would skip files.
fn BegunObservation.message(self) -> List<u8> {
  advice = "shares: --after falls inside an observation, so redo all of it with this PATH: "
  concat([advice, @folder.below(@root), "\n"])
}

// The outermost observation that the path is below, whether by its name or by its mark.
fn observation_above(path: TreePath, tree: Tree, rules: NameRules) -> TreePath? {
  // It only answers with a name, or with none, once it has found no mark further up.
  claim if succeeds {
    last Tree.marked_folder_cut_by(_, boundary, rules) returned marked
      and boundary == :before(rules.named_folder_cut_by(:before(path)) else path)
      and result == (marked else rules.named_folder_cut_by(:before(path)))
  }

  // No folder above the path that has an observation's name is left outside the answer.
  claim every folder: TreePath {
    if Boundary.before(path).cuts(folder)
        and rules.names_observation(folder)
        and rules.keeps(folder) {
      fails or (result is some(outermost) and folder.is_within(outermost))
    }
  }

  named = rules.named_folder_cut_by(:before(path))
  tree.marked_folder_cut_by(:before(named else path), rules) else named
}

// Whether the path comes after --after's, if that was given.
spec fn is_left(path: TreePath, last_done: TreePath?) -> Bool {
  if last_done is some(done) { done.is_before(path) } else { true }
}

fn run_list(
  root: cli.File,
  range: Range,
  options: ListOptions,
  rules: NameRules,
  expects_entries: Bool = false,
) -> u8 {
  // A node walks just its own range, and all of it that's left.
  claim before Tree.walk(_, walked, _, _) {
    (options.after is not none or walked == range)
      and last ListOptions.last_done(options, _) returned done
      and every path: TreePath {
        walked.has(path) == (range.has(path) and is_left(path, done))
      }
  }

  claim if succeeds and result == 0 and Tree.walk never returned _ {
    last ListOptions.last_done(options, _) returned done
      and not any path: TreePath { range.has(path) and is_left(path, done) }
  }

  // It only walks once no observation was found above either boundary.
  claim before Tree.walk(_, _, used, _) {
    used == rules
      and rules.named_folder_cut_by(range.from) is none
      and rules.named_folder_cut_by(range.to) is none
      and Tree.marked_folder_cut_by(_, range.from, rules) returned none
      and Tree.marked_folder_cut_by(_, range.to, rules) returned none
  }

  // It makes no line for a path in the observation that another node stopped in.
  claim before TreePath.below(path, _) {
    every ListOptions.last_done(_, _) returned given {
      if given is some(done) and range.has(done) {
        last observation_above(done, _, rules) returned found
          and not (found is some(folder) and path.is_within(folder))
      }
    }
  }

  // Before its walk, it only opens folders that could hold a path of its share.
  claim before walk.open(_) { range.reaches(tree_path.top()) }
  claim before Tree.marked_folder_cut_by(_, boundary, used) {
    used == rules and every folder: TreePath {
      if boundary.cuts(folder) { range.reaches(folder) }
    }
  }

  claim never uses files except [walk.open, Tree.is_empty, Tree.marked_folder_cut_by, Tree.walk]

  // There's nothing to do if the range is empty, or --after is at or past its end.
  claim if range.is_empty() {
    io.with_stdout never called and (ListOptions.last_done failed or (succeeds and result == 0))
  }

  claim every ListOptions.last_done(_, _) returned given {
    if given is some(done) and not range.to.is_after(done) and not range.is_backward() {
      succeeds and result == 0 and io.with_stdout never called
    }
  }

  // It only says that all went well if it could read all of its share.
  claim if succeeds and result == 0 { Omissions.report never called }

  claim if succeeds and result == 0 and expects_entries {
    Tree.walk never called or walk.has_seen_an_entry()
  }

  if range.is_backward() { return io.report(exit_failed, "shares: FROM comes after TO") }
  root_bytes = system.raw_name_bytes(root.text())
  last_done = options.last_done(root_bytes)
  rest = if last_done is some(done) { range.after(done) } else { range }
  if rest.is_empty() { return 0 }
  proof ranges.reaches_what_it_cuts(range)
  terminator: u8 = if options.null { 0 } else { '\n' }
  var omissions = Omissions.new()
  io.with_stdout(add => with Unreadable, Unprintable = edit omissions {
    tree = open_for_share(root, range, rules, expects_entries)
    begun = if last_done is some(done) and range.has(done) {
      observation_above(done, tree, rules)
    } else {
      none
    }

    tree.walk(rest, rules, entry => {
      if options.files and entry.is_folder() { return }

      // Finishing another node's observation would split it. Whatever is left of one comes first,
      // so nothing has been printed yet.
      if begun is some(folder) and entry.path.is_within(folder) {
        fail BegunObservation { root: root_bytes, folder }
      }

      line = entry.path.below(root_bytes)
      if line.has(terminator) {
        // A reader would take it for two paths, and the second could be any path at all.
        Unprintable.skip(entry.path)
        return
      }

      add(line)
      add([terminator])
    })
  })

  prove omissions.has_any or Omissions.report never called
  prove not expects_entries or Omissions.report called or walk.has_seen_an_entry()
  exit_code(omissions)
}

data NoSuchShare { node_count: NodeCount }

NoSuchShare is Shown {
  fn text(self) -> LogLine { "the plan's shares are 1 to {@node_count}" }
}

fn range_of_share(chosen: Plan, share: Int) -> Range {
  if not 1 <= share <= chosen.node_count { fail NoSuchShare { node_count: chosen.node_count } }
  chosen.range(share)
}

fn run_paths(root: cli.File, plan_path: Path, share: Int, options: ListOptions) -> u8 {
  // It's `list`, with the plan's range for that share and the plan's rules.
  claim before run_list(_, range, given, rules, _) {
    given == options and any plan_file.read(_) returned saved {
      1 <= share <= saved.0.node_count and range == saved.0.range(share) and rules == saved.1
    }
  }

  claim if succeeds { last run_list returned code and code == result }

  // If the plan divides a tree, a walk only passes for a finished share once the disk has shown
  // some entry.
  claim if succeeds and result == 0 {
    Tree.walk never called
      or walk.has_seen_an_entry()
      or every plan_file.read(_) returned saved { saved.0.starts.size == 1 }
  }

  (chosen, rules) = plan_file.read(io.read_text(plan_path))
  range = range_of_share(chosen, share)
  run_list(root, range, options, rules, expects_entries: chosen.divides_tree())
}

fn run_bounds(plan_path: Path, share: Int) -> u8 {
  (chosen, _) = plan_file.read(io.read_text(plan_path))
  range = range_of_share(chosen, share)
  io.with_stdout(add => add("{range.from.spelling()} {range.to.spelling()}\n"))
  0
}

fn run_owner(plan_path: Path, paths: [Text]) -> u8 {
  (chosen, _) = plan_file.read(io.read_text(plan_path))
  var owners = ""
  for text in paths {
    path = tree_path.from_relative(system.raw_name_bytes(text)) else {
      shown = quoting.quoted_unless_plain(text)
      return io.report(exit_failed, "shares: {shown} has to lead down from the top of the tree")
    }

    owners.add("{chosen.owner(path)}\n")
  }

  io.with_stdout(add => add(owners))
  0
}

fn run(command: Command) -> u8 {
  // The rules are the ones on the command line, unless they're the plan's.
  claim before run_survey(_, _, rules) { RuleOptions.rules returned rules }
  claim before run_list(_, _, _, rules, _) {
    command is :paths(_, _, _, _) or RuleOptions.rules returned rules
  }

  match command {
    :survey(root, options, names) => run_survey(root.path(), options, names.rules())
    :paths(root, plan, share, options) => run_paths(root, plan.path(), share, options)
    :bounds(plan, share) => run_bounds(plan.path(), share)
    :owner(plan, paths) => run_owner(plan.path(), paths)
    :list(root, from, to, options, names) =>
      run_list(root, Range { from: from.boundary(), to: to.boundary() }, options, names.rules())
  }
}

fn main() -> u8 {
  command = cli.read<Command>("shares", reject_repeats: true) catch e { return cli.report(e) }
  run(command) catch e {
    match e {
      BegunObservation(begun) => _ = Stderr.write(begun.message())
      io.Error(error) => Log.line("shares: {quoting.quoted(error.path)}: {error.reason}")
      else => Log.line("shares: {e}")
    }

    exit_failed
  }
}
