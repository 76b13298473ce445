// Tests of the command line, of `bounds` and `owner`, and of what all messages have in common, on a
// simulated machine. The main_*.tests files have the other commands, and a model of them all.
import server/scenarios { CommandResult, read_file, run_command }
import ./machine {
  deny, failure, make_empty_folder, plan_of_nine_files, sample_plan, sample_tree, split_failure,
  with_tree,
}

// Options.

test "a bad pattern is refused, and one that starts with a dash isn't" with scenarios {
  with_tree(sample_tree, () => {
    command = each("survey t -n 1", "list t . end", "list t end end")
    option = each("--observation", "--exclude")
    refused = run_command("{command} {option} '{each("", "a/b", "[ab]", `a\`)}'")
    expect refused.exit_code == 2 and refused.stdout == ""
    expect refused.stderr.contains("{option}: has to be a pattern")
    expect run_command("{command} {option} '-*'").exit_code == 0
  })
}

test "an option with one value can't be repeated in any spelling, even with the same value"
    with scenarios {
  with_tree(sample_tree, plan: sample_plan, () => {
    (command, option, short, value, other) = each(
      ("survey t -o new", "--nodes", "-n", "2", "3"),
      ("survey t -n 2", "--out", "-o", "new", "newer"),
      ("survey t -n 2 -o new", "--open-cost", "", "1M", "2K"),
      ("survey t -n 2 -o new", "--marker", "", ".observation", "DONE"),
      ("list t . end", "--marker", "", "DONE", ".observation"),
      ("list t end end", "--after", "", "t/a", "t/b"),
      ("paths t plan 1", "--after", "", "t/a", "t/b"),
    )

    var spellings: List<Text> = ["{option} ", "{option}="]
    if short != "" { spellings += ["{short} ", short] }
    second_value = each(value, other)
    for first in spellings {
      for second in spellings {
        expect run_command("{command} {first}{value} {second}{second_value}")
          == failure("{option} was given twice (see --help)")
      }
    }

    expect read_file("new") is none and read_file("newer") is none
  })
}

// `bounds` and `owner`.

test "bounds prints a share's boundaries, as list takes them" with scenarios {
  with_tree(sample_tree, () => {
    scenarios.write_file("plan", each("", "#marker\tDONE\n") + sample_plan)
    expect run_command("bounds plan 1") == CommandResult { stdout: ". ./obs\n" }
    expect run_command("bounds plan 3") == CommandResult { stdout: "./tables end\n" }
    expect run_command("bounds plan 0") == failure("the plan's shares are 1 to 3")
    expect run_command("bounds plan 4") == failure("the plan's shares are 1 to 3")

    scenarios.write_file("plan", sample_plan[..sample_plan.size - 4])
    expect run_command("bounds plan 1") == failure("line 4 of the plan isn't the next share's row")
  })
}

test "owner places paths, whether or not they exist" with scenarios {
  with_tree(sample_tree, plan: sample_plan, () => {
    expect run_command("owner plan . Z obs ./obs/new obs-2 tables/1 zzz")
      == CommandResult { stdout: "1\n1\n2\n2\n2\n3\n3\n" }
    expect run_command("owner plan obs /t/obs")
      == failure("/t/obs has to lead down from the top of the tree")
  })
}

test "bounds and owner read a saved plan whose boundaries have escapes" with scenarios {
  with_tree(["a=3", "night 1/x=5"], () => {
    expect run_command("survey t -n 5 --open-cost 2 --out plan") == CommandResult {}
    expect run_command("bounds plan 3") == CommandResult { stdout: "./night%201 ./night%201/x\n" }
    expect run_command("owner plan . B a/new './night 1//w' 'night 1/x' 'night 1-b'")
      == CommandResult { stdout: "1\n1\n2\n3\n4\n4\n" }
  })
}

// Long paths in messages.

test "a refusal names the whole folder, however deep it is" with scenarios {
  with_tree(sample_tree, () => {
    folder = ".{"/night%201".repeat(500)}/x.ms"
    expect run_command("list t {folder}/f1 end --observation '*.ms'") == split_failure(folder)
  })
}

test "two unreadable folders at the end of a long path are both named" with scenarios {
  folder = List.filled_by(40, k => "calibration run {(k + 1).zero_pad(3)}").join("/")
  with_tree(["{folder}/east/f", "{folder}/west/f"], () => {
    deny(["t/{folder}/east", "t/{folder}/west"])
    start = "shares: ./{folder.replace(" ", "%20")}"
    expect run_command("list t . end --files") == CommandResult {
      exit_code: 1,
      stderr: "{start}/east: access is denied\n{start}/west: access is denied\n",
    }
  })
}

type Depth = Int where 1 <= it <= 16

test "every message about a path gives all of it" (depth: Depth) with scenarios {
  folder = "/{"é ".repeat(80)}".repeat(depth)
  (deep, spelled) = ("t{folder}", ".{folder.replace("é ", "%C3%A9%20")}")
  files = ["shut/f", "new\nline", "x.ms/1", "x.ms/2"]
  with_tree(files, root: deep, plan: plan_of_nine_files, () => {
    make_empty_folder("{deep}/mnt")
    deny(["{deep}/shut"])
    for (command, message) in [
      ("survey t -n 1", " {spelled}/shut: access is denied\n"),
      ("list t . end", " {spelled}/shut: access is denied\n"),
      ("paths t plan 3", " {spelled}/shut: access is denied\n"),
      ("paths t plan 3", " {spelled}/new%0Aline: a name with a newline"),
      ("list t {spelled}/shut/f end", "\"{spelled}/shut\": access is denied\n"),
      ("paths t plan 3 --after '{deep}/shut/f'", "\"{spelled}/shut\": access is denied\n"),
      ("list t . {spelled}/x.ms/2 --observation x.ms", " {spelled}/x.ms, so survey"),
      ("list t . end --observation x.ms --after '{deep}/x.ms/1'", "PATH: {deep}/x.ms\n"),
      ("survey '{deep}/shut' -n 1", "\"{deep}/shut\": access is denied\n"),
      ("list '{deep}/gone' . end", "\"{deep}/gone\": no such file"),
      ("paths '{deep}/mnt' plan 1", " {deep}/mnt is empty"),
      ("bounds '{deep}/gone' 1", "\"{deep}/gone\": no such file"),
      ("survey '{deep}/x.ms' -n 1 -o '{deep}/mnt'", "\"{deep}/mnt\": it's a folder\n"),
      ("owner plan '/{deep}'", "\"/{deep}\" has to lead down"),
    ] {
      expect run_command(command).stderr.contains(message)
    }
  })
}
