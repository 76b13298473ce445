// Compares the commands with a model, written from the spec, that shares no code with the program.
import server/scenarios { CommandResult, read_file, run_command }
import ./machine { begun_failure, with_tree }

// The model's names are few, so that paths often meet, and "a-" would sort before "a/" if paths
// were compared whole.
table Word | text: Str {
  a        | "a"
  dashed   | "a-"
  capital  | "B"
}

type Folders = List<Word> where it.size <= 3
data ModelFile { folders: Folders, name: Word, size: u8, is_marker: Bool }
type ModelFiles = List<ModelFile> where it.size <= 7
type FewNodes = Int where 1 <= it <= 4

// Each pattern comes with all of the model's names that it matches, apart from the top's own "m".
table ModelPattern | text: Str | names: Str {
  one_byte         | "?"       | "a B"
  dashed           | "*-*"     | "a- a-.dat"
  capital          | "B"       | "B"
  data_file        | "a.*"     | "a.dat"
  hidden           | ".*"      | ".observation"
}

type ModelPatterns = List<ModelPattern> where it.size <= 2
data ModelOptions { observations: ModelPatterns, exclusions: ModelPatterns }

fn ModelOptions.arguments(self) -> Text {
  observations = @observations.map(pattern => "--observation '{pattern.text}'")
  (observations + @exclusions.map(pattern => "--exclude '{pattern.text}'")).join(" ")
}

fn is_matched(name: Str, by_any: [ModelPattern]) -> Bool {
  by_any.any(pattern => pattern.names.words().has(name))
}

// Maps each entry's names to its size.
type ModelTree = Map<List<Text>, Int>

fn create(edit tree: ModelTree, file: ModelFile) {
  var names: List<Text> = ["m"]
  tree[names] = 0
  for folder in file.folders {
    names.push(folder.text)
    tree[names] = 0
  }

  names.push(if file.is_marker { ".observation" } else { "{file.name.text}.dat" })
  tree[names] = file.size
  scenarios.write_file(names.join("/"), List.filled(file.size, u8(0)))
}

fn kept_entries(tree: ModelTree, options: ModelOptions) -> List<List<Text>> {
  tree.keys().filter(names => not names.any(name => is_matched(name, options.exclusions))).sorted()
}

// The outermost observation that an entry is in, or else the entry itself.
fn unit_of(tree: ModelTree, options: ModelOptions, names: [Text]) -> List<Text> {
  for depth in 1..names.size {
    is_marked = tree.has(copy names[..depth] + [".observation"])
    if is_marked or is_matched(names[depth - 1], options.observations) {
      return copy names[..depth]
    }
  }

  copy names
}

fn cost_of(tree: ModelTree, entries: [List<Text>]) -> Int {
  entries.sum(names => 50 + (tree.get(names) else panic("the entry exists")))
}

// Tries every way to cut the entries that splits no observation.
fn lightest_possible(
  tree: ModelTree,
  options: ModelOptions,
  entries: [List<Text>],
  nodes: Int,
) -> Int {
  var best = cost_of(tree, entries)
  if nodes == 1 { return best }
  for at in 1..entries.size {
    if unit_of(tree, options, entries[at - 1]) == unit_of(tree, options, entries[at]) { continue }
    rest = lightest_possible(tree, options, entries[at..], nodes - 1)
    best = min(best, max(cost_of(tree, entries[..at]), rest))
  }

  best
}

fn list_every_share(nodes: Int, options: ModelOptions) -> List<List<List<Text>>> {
  List.filled_by(nodes, k => {
    bounds = run_command("bounds plan {k + 1}").stdout
    listed = run_command("list m {bounds.trim()} {options.arguments()}")
    expect listed.exit_code == 0 and run_command("paths m plan {k + 1}") == listed
    listed.stdout.lines().map(line => line.split('/').map(name => Text(name)))
  })
}

fn compare_with_model(
  surveyed: ModelFiles,
  later: ModelFiles,
  nodes: FewNodes,
  options: ModelOptions,
) {
  with_tree([], () => {
    var tree = ModelTree()
    create(edit tree, ModelFile { folders: [:a], name: :a, size: 1, is_marker: false })
    for file in surveyed { create(edit tree, file) }
    expect run_command("survey m -n {nodes} --open-cost 50 -o plan {options.arguments()}")
      == CommandResult {}

    costs = list_every_share(nodes, options).map(share => cost_of(tree, share))
    expect costs.max() == lightest_possible(tree, options, kept_entries(tree, options), nodes)
    rows = (read_file("plan") else panic("the plan was saved")).lines()
    header_at = options.observations.size + options.exclusions.size
    for k, cost in costs {
      expect rows[header_at + k + 1].split('\t').get(3) == "{cost}"
    }

    // A later mark may stop a node from listing, which has a test of its own.
    for file in later { create(edit tree, ModelFile { ..file, is_marker: false }) }
    shares = list_every_share(nodes, options)
    expect shares.flatten() == kept_entries(tree, options)
    for k, share in shares {
      if share.is_empty() { continue }
      expect share.all(names => share.has(unit_of(tree, options, names)))
      paths = share.map(names => "./{names[1..].join("/")}").join(" ")
      expect run_command("owner plan {paths}").stdout == "{k + 1}\n".repeat(share.size)
    }
  })
}

test "the shares are the lightest possible, and still cover the tree once it has grown" (
  surveyed: ModelFiles,
  later: ModelFiles,
  nodes: FewNodes,
) with scenarios {
  set_time_limit(120s)
  compare_with_model(surveyed, later, nodes, ModelOptions { observations: [], exclusions: [] })
}

test "so they are with observations by name, and with exclusions" (
  surveyed: ModelFiles,
  later: ModelFiles,
  nodes: FewNodes,
  options: ModelOptions,
) with scenarios {
  set_time_limit(120s)
  compare_with_model(surveyed, later, nodes, options)
}

fn listing(entries: [List<Text>]) -> CommandResult {
  CommandResult { stdout: entries.map(names => "{names.join("/")}\n").join("") }
}

// What a spare node should answer, given all the entries of the share that it takes over.
fn expected_after(
  tree: ModelTree,
  options: ModelOptions,
  share: [List<Text>],
  done: List<Text>,
) -> CommandResult {
  left = share.filter(names => done < names)
  unit = unit_of(tree, options, done)
  if unit != done and left.any(names => names.starts_with(unit)) {
    return begun_failure(unit.join("/"))
  }

  listing(left)
}

test "a spare node can take over any share at any path, and splits no observation" (
  files: ModelFiles,
  nodes: FewNodes,
  options: ModelOptions,
) with scenarios {
  set_time_limit(120s)
  with_tree([], () => {
    var tree = ModelTree()
    create(edit tree, ModelFile { folders: [:a], name: :a, size: 1, is_marker: false })
    for file in files { create(edit tree, file) }
    expect run_command("survey m -n {nodes} -o plan {options.arguments()}") == CommandResult {}

    for k, share in list_every_share(nodes, options) {
      for done in tree.keys() + tree.keys().map(names => names + ["Gone"]) {
        command = "paths m plan {k + 1} --after"
        answer = run_command("{command} {done.join("/")}")
        expect answer == expected_after(tree, options, share, done)
        if answer.exit_code == 0 { continue }

        // Doing as the refusal says gives all that's in the observation, and the rest of the share.
        advised = answer.stderr.cut_text("PATH: ").1 else panic("a refusal gives a PATH")
        due = share.filter(names => unit_of(tree, options, done) < names)
        expect run_command("{command} {advised}") == listing(due)
      }
    }
  })
}

test "whichever folder is marked after the survey, doing as the nodes say leaves nothing undone" (
  files: ModelFiles,
  marked: ModelFile,
  nodes: FewNodes,
) with scenarios {
  set_time_limit(120s)
  with_tree([], () => {
    var tree = ModelTree()
    for file in files + [ModelFile { ..marked, is_marker: false }] { create(edit tree, file) }
    expect run_command("survey m -n {nodes} -o plan") == CommandResult {}
    create(edit tree, ModelFile { ..marked, is_marker: true })
    var runs = List.filled_by(nodes, k => run_command("paths m plan {k + 1}"))

    // The user reruns the refused nodes, and the others only if every refusal says to.
    restarts_all = runs.all(ran => ran.exit_code == 0 or ran.stderr.contains("every node"))
    expect run_command("survey m -n {nodes} -o plan") == CommandResult {}
    for k in 0..nodes {
      if restarts_all or runs[k].exit_code != 0 { runs[k] = run_command("paths m plan {k + 1}") }
    }

    expect runs.all(ran => ran.exit_code == 0)
    expect runs.map(ran => ran.stdout).join("") == listing(tree.keys().sorted()).stdout
  })
}
