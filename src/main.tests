// These tests run the real main on a simulated machine.
import server/scenarios { CommandResult, main_host, read_file, run_command, start_command }
import ./machine {
  begun_failure, deny, failure, header, make_empty_folder, plan_of_nine_files, sample_plan,
  sample_tree, split_failure, with_tree,
}

test "survey prints a plan, or saves it" with scenarios {
  with_tree(sample_tree, () => {
    expect run_command("survey t -n 3 --open-cost 1000") == CommandResult { stdout: sample_plan }
    expect run_command("survey t -n 3 --open-cost 1000 -o plan") == CommandResult {}
    expect read_file("plan") == sample_plan
  })
}

test "opening costs 1 MiB unless the user says otherwise" with scenarios {
  with_tree(sample_tree, () => {
    expect run_command("survey t/tables -n 1").stdout == "{header}1\t.\tend\t4194304\t4\t0\n"
    expect run_command("survey t/tables -n 1 --open-cost 2K").stdout
      == "{header}1\t.\tend\t8192\t4\t0\n"
  })
}

test "small files are spread out on both sides of a giant one" with scenarios {
  with_tree(["a", "b", "c", "m=100", "w", "x", "y", "z"], () => {
    rows = "1\t.\t./b\t2\t2\t0\n2\t./b\t./m\t2\t2\t0\n3\t./m\t./w\t101\t1\t100\n"
      + "4\t./w\t./y\t2\t2\t0\n5\t./y\tend\t2\t2\t0\n"
    expect run_command("survey t -n 5 --open-cost 1") == CommandResult { stdout: header + rows }
  })
}

test "the user can choose the marker, and spare nodes get empty shares" with scenarios {
  with_tree(sample_tree, () => {
    expect run_command("survey t/tables -n 2 --open-cost 1 --marker 3").stdout
      == "#marker\t3\n{header}1\t.\tend\t4\t4\t0\n2\tend\tend\t0\t0\t0\n"
  })
}

test "a plan doesn't record the default marker, even if it was given" with scenarios {
  with_tree(sample_tree, () => {
    expect run_command("survey t -n 3 --open-cost 1000 --marker .observation").stdout == sample_plan
  })
}

test "a survey that can't read something says so, and makes a plan only if it's allowed to"
    with scenarios {
  with_tree(sample_tree, () => {
    deny(["t/obs"])
    refused = run_command("survey t -n 1")
    expect refused.exit_code == 2 and refused.stdout == ""
    expect refused.stderr.starts_with("shares: ./obs: access is denied\nshares: no plan was made")
    expect run_command("survey t -n 1 --open-cost 0 --allow-unreadable") == CommandResult {
      exit_code: 1,
      stdout: "{header}1\t.\tend\t4000\t8\t4000\n",
      stderr: "shares: ./obs: access is denied\n",
    }
  })
}

test "a survey that can't be made prints no plan" with scenarios {
  with_tree(sample_tree, () => {
    expect run_command("survey x -n 1") == failure("\"x\": no such file or folder")
    expect run_command("survey t/obs/a -n 1") == failure("\"t/obs/a\": it isn't a folder")
    expect run_command("survey t -n 1 --open-cost 4000P")
      == failure("the costs add up to 8 EiB or more, which is too much to count")
    for (options, message) in [
      ("-n 0", "at least 1"),
      ("-n 1 --open-cost -1", "has to be a size"),
      ("-n 1 --marker a/b", "has to be one name"),
    ] {
      refused = run_command("survey t {options}")
      expect refused.exit_code == 2 and refused.stdout == "" and refused.stderr.contains(message)
    }
  })
}

test "whatever fails, the saved plan is the old one or the new one" with scenarios {
  with_tree(sample_tree, () => {
    expect run_command("survey t -n 2 -o plan") == CommandResult {}
    scenarios.check_all_or_nothing("survey t -n 3 -o plan")
  })
}

test "two surveys may save the same plan at once" with scenarios {
  with_tree(sample_tree, () => {
    scenarios.check_concurrent("survey t -n 2 -o plan", "survey t -n 3 -o plan")
  })
}

test "a reader that goes away ends the tool with 141" with scenarios {
  with_tree(sample_tree, () => {
    process = start_command("survey t -n 3")
    process.close_output()
    expect process.wait_for_exit(1m) == 141
  })
}

test "list prints the paths between two boundaries" with scenarios {
  with_tree(sample_tree, () => {
    expect run_command("list t . ./obs")
      == CommandResult { stdout: "t\nt/night 1\nt/night 1/beam.raw\n" }
    expect run_command("list t/ ./night%201/a ./obs --files -0")
      == CommandResult { stdout: "t/night 1/beam.raw\0" }
    expect run_command("list t ./tables/2 end")
      == CommandResult { stdout: "t/tables/2\nt/tables/3\n" }
    expect run_command("list t end end") == CommandResult {}
  })
}

test "a name with a newline is only listed with --null" with scenarios {
  with_tree(sample_tree, () => {
    scenarios.write_file("t/x\ny", "")
    scenarios.write_file("t/z", "")
    expect run_command("list t ./u end --null") == CommandResult { stdout: "t/x\ny\0t/z\0" }
    expect run_command("list t ./u end") == CommandResult {
      exit_code: 1,
      stdout: "t/z\n",
      stderr: "shares: ./x%0Ay: a name with a newline needs --null\n",
    }
  })
}

test "the files on both sides of a name with a newline are still listed" with scenarios {
  with_tree(["a", "x\ny", "z"], () => {
    expect run_command("list t . end --files") == CommandResult {
      exit_code: 1,
      stdout: "t/a\nt/z\n",
      stderr: "shares: ./x%0Ay: a name with a newline needs --null\n",
    }
  })
}

test "a newline anywhere in a path keeps it out of a list of lines" with scenarios {
  with_tree(sample_tree, () => {
    scenarios.write_file("t/x\n/etc/passwd", "")
    scenarios.write_file("t/z", "")
    expect run_command("list t ./u end --files") == CommandResult {
      exit_code: 1,
      stdout: "t/z\n",
      stderr: "shares: ./x%0A/etc/passwd: a name with a newline needs --null\n",
    }

    expect run_command("list 't/x\n' . end --files") == CommandResult {
      exit_code: 1,
      stderr: "shares: ./etc/passwd: a name with a newline needs --null\n",
    }
  })
}

test "a folder that can't be read only troubles the share that it's in" with scenarios {
  with_tree(sample_tree, () => {
    deny(["t/obs"])
    expect run_command("list t . ./obs").exit_code == 0
    expect run_command("list t ./obs ./tables/2") == CommandResult {
      exit_code: 1,
      stdout: "t/obs\nt/tables\nt/tables/1\n",
      stderr: "shares: ./obs: access is denied\n",
    }
  })
}

test "no option hides that a share couldn't all be read" with scenarios {
  with_tree(sample_tree, () => {
    deny(["t/obs"])
    listed = run_command("list t . end {each("", "--null")} {each("", "--files")}")
    expect listed.exit_code == 1 and listed.stderr == "shares: ./obs: access is denied\n"
  })
}

test "list prints nothing if it can't look for a mark above a boundary" with scenarios {
  with_tree(sample_tree, () => {
    deny(["t/obs"])
    expect run_command("list t {each(". ./obs/b", "./obs/b end")}")
      == failure("\"./obs\": access is denied")
  })
}

test "--files leaves out every folder, even one that can't be read" with scenarios {
  with_tree(sample_tree, () => {
    deny(["t/obs"])
    expect run_command("list t . end --files") == CommandResult {
      exit_code: 1,
      stdout: "t/night 1/beam.raw\nt/tables/1\nt/tables/2\nt/tables/3\n",
      stderr: "shares: ./obs: access is denied\n",
    }
  })
}

test "list refuses boundaries that no plan would give" with scenarios {
  with_tree(sample_tree, () => {
    expect run_command("list t ./tables ./obs") == failure("FROM comes after TO")
    expect run_command("list x . end") == failure("\"x\": no such file or folder")
    refused = run_command("list t ./../x end")
    expect refused.exit_code == 2 and refused.stderr.contains("has to be a boundary")
  })
}

test "an empty range needs no tree, and splits no observation" with scenarios {
  with_tree(sample_tree, () => {
    at = each(".", "./obs/a", "end")
    expect run_command("list {each("t", "missing", "t/obs/a")} {at} {at}") == CommandResult {}
    expect run_command("list t {at} {at} --observation obs") == CommandResult {}
  })
}

test "a folder that's marked after the survey stops both nodes that share it" with scenarios {
  with_tree(sample_tree, () => {
    scenarios.write_file("t/tables/.observation", "")
    refusal = split_failure("./tables")
    expect run_command("list t ./obs ./tables/2") == refusal
    expect run_command("list t ./tables/2 end") == refusal
    expect run_command("list t . ./obs").exit_code == 0
    expect run_command("list t ./tables end").exit_code == 0
    expect run_command("list t ./tables/2 end --marker other").exit_code == 0
  })
}

test "a node that needs a new plan says that every node has to start over" with scenarios {
  files = ["a", "b", "c", "d", "m/.observation", "m/1", "m/2", "m/3", "m/4", "z"]
  with_tree(files, plan: plan_of_nine_files, () => {
    expect run_command("paths t plan 1 --files") == CommandResult { stdout: "t/a\nt/b\n" }
    expect run_command("paths t plan {each(2, 3)} --files") == split_failure("./m")
  })
}

test "bounds prints a share's boundaries, as list takes them" with scenarios {
  with_tree(sample_tree, () => {
    scenarios.write_file("plan", each("", "#marker\tDONE\n") + sample_plan)
    expect run_command("bounds plan 1") == CommandResult { stdout: ". ./obs\n" }
    expect run_command("bounds plan 3") == CommandResult { stdout: "./tables end\n" }
    expect run_command("bounds plan 0") == failure("the plan's shares are 1 to 3")
    expect run_command("bounds plan 4") == failure("the plan's shares are 1 to 3")

    scenarios.write_file("plan", sample_plan[..sample_plan.size - 4])
    expect run_command("bounds plan 1") == failure("line 4 of the plan isn't the next share's row")
  })
}

test "paths does what list would with the share's boundaries" with scenarios {
  with_tree(sample_tree, plan: sample_plan, () => {
    scenarios.write_file("t/x\ny", "")
    if each(false, true) { deny(["t/obs"]) }

    (share, bounds) = each((1, ". ./obs"), (2, "./obs ./tables"), (3, "./tables end"))
    (root, flags) = each(("t", ""), ("t/", "--files"), ("t", "-0"), ("missing", ""))
    expect run_command("paths {root} plan {share} {flags}")
      == run_command("list {root} {bounds} {flags}")
  })
}

test "paths looks for the survey's marker, and takes none of its own" with scenarios {
  with_tree(sample_tree, () => {
    expect run_command("survey t/obs -n 2 --marker DONE -o plan") == CommandResult {}
    expect run_command("paths t/obs plan 2") == CommandResult { stdout: "t/obs/a\nt/obs/b\n" }
    refused = run_command("paths t/obs plan 2 {each("--marker", "--observation", "--exclude")} x")
    expect refused.exit_code == 2 and refused.stderr.contains("unknown option")

    scenarios.write_file("t/obs/DONE", "")
    expect run_command("paths t/obs plan {each(1, 2)}") == split_failure(".")
  })
}

test "paths fails as bounds does on a bad share number or a damaged plan" with scenarios {
  with_tree(sample_tree, plan: sample_plan, () => {
    scenarios.write_file("damaged", "#note\tx\n{sample_plan}")
    operands = each("plan 0", "plan 4", "plan -1", "damaged 1", "missing 1")
    refused = run_command("paths t {operands}")
    expect refused.exit_code == 2 and refused == run_command("bounds {operands}")
  })
}

test "paths refuses a plan that has a gap, even after its own share" with scenarios {
  with_tree(["a", "b", "c"], () => {
    rows = "1\t.\t./b\t2\t2\t0\n2\t./c\tend\t1\t1\t0\n"
    scenarios.write_file("plan", "#exclude\t*.lock\n{header}{rows}")
    expect run_command("paths t plan 1")
      == failure("line 4 of the plan would leave a gap or an overlap")
  })
}

test "owner places paths, whether or not they exist" with scenarios {
  with_tree(sample_tree, plan: sample_plan, () => {
    expect run_command("owner plan . Z obs ./obs/new obs-2 tables/1 zzz")
      == CommandResult { stdout: "1\n1\n2\n2\n2\n3\n3\n" }
    expect run_command("owner plan obs /t/obs")
      == failure("/t/obs has to lead down from the top of the tree")
  })
}

test "bounds and owner read a saved plan whose boundaries have escapes" with scenarios {
  with_tree(["a=3", "night 1/x=5"], () => {
    expect run_command("survey t -n 5 --open-cost 2 --out plan") == CommandResult {}
    expect run_command("bounds plan 3") == CommandResult { stdout: "./night%201 ./night%201/x\n" }
    expect run_command("owner plan . B a/new './night 1//w' 'night 1/x' 'night 1-b'")
      == CommandResult { stdout: "1\n1\n2\n3\n4\n4\n" }
  })
}

test "what's excluded isn't priced, even in an observation, and an excluded marker still marks"
    with scenarios {
  files = [
    ".snapshot/hourly/big=300", "a=10", "obs/.observation", "obs/east=50", "obs/table.lock=200",
    "obs/west=50", "z=20",
  ]

  with_tree(files, () => {
    if each(false, true) { deny(["t/.snapshot"]) }

    rows = "1\t.\t./z\t115\t5\t110\n2\t./z\tend\t21\t1\t20\n"
    expect run_command("survey t -n 2 --open-cost 1 --exclude '.*' --exclude '*.lock'")
      == CommandResult { stdout: "#exclude\t.*\n#exclude\t*.lock\n{header}{rows}" }
  })
}

test "an excluded path isn't listed, but still has an owner" with scenarios {
  with_tree(sample_tree, () => {
    scenarios.write_file("plan", "#exclude\tt*\n#exclude\t?\n{sample_plan}")
    expect run_command("paths t plan 2") == CommandResult { stdout: "t/obs\nt/obs/.observation\n" }
    expect run_command("paths t plan 3") == CommandResult {}
    expect run_command("owner plan obs/a tables/1") == CommandResult { stdout: "2\n3\n" }
  })
}

test "ROOT's own name is never excluded" with scenarios {
  with_tree(sample_tree, () => {
    expect run_command("list t . end --exclude '*'") == CommandResult { stdout: "t\n" }
  })
}

test "a marker that's excluded still stops a node" with scenarios {
  with_tree(["run/DONE", "run/p", "run/q", "z"], () => {
    rows = "1\t.\t./run/q\t3\t3\t0\n2\t./run/q\tend\t2\t2\t0\n"
    scenarios.write_file("plan", "#marker\tDONE\n#exclude\tD*\n{header}{rows}")
    expect run_command("paths t plan 2") == split_failure("./run")
  })
}

test "a spare node needs no tree" with scenarios {
  with_tree([], () => {
    rows = "1\t.\tend\t1\t1\t0\n2\tend\tend\t0\t0\t0\n"
    scenarios.write_file("plan", "#exclude\t.snapshot\n{header}{rows}")
    expect run_command("paths nowhere plan 2") == CommandResult {}
  })
}

fn empty_failure(root: Str) -> CommandResult {
  failure("{root} is empty, but the plan divides a tree, so check that its disk is mounted")
}

test "a disk that isn't mounted doesn't pass for a finished share" with scenarios {
  with_tree([], plan: plan_of_nine_files, () => {
    make_empty_folder("mnt")
    options = each("", "--files", "-0", "--after mnt", "--after mnt/b")
    expect run_command("paths mnt plan {each(2, 1, 3)} {options}") == empty_failure("mnt")
  })
}

test "ROOT isn't empty if it has an entry of another share, or an excluded one" with scenarios {
  (recorded, file, first_share) =
    each(("", "a", "t\nt/a\n"), ("#exclude\t.snapshot\n", ".snapshot/old", "t\n"))
  with_tree([file], plan: recorded + plan_of_nine_files, () => {
    expect run_command("paths t plan 1") == CommandResult { stdout: first_share }
    expect run_command("paths t plan 2") == CommandResult {}
  })
}

test "an empty ROOT is fine for list, for an undivided tree, and if nothing is left to do"
    with scenarios {
  with_tree([], () => {
    make_empty_folder("mnt")
    expect run_command("list mnt . ./c") == CommandResult { stdout: "mnt\n" }
    expect run_command("survey mnt -n 3 -o plan") == CommandResult {}
    expect run_command("paths mnt plan 1") == CommandResult { stdout: "mnt\n" }

    scenarios.write_file("plan", "{plan_of_nine_files}4\tend\tend\t0\t0\t0\n")
    expect run_command("paths mnt plan {each("4", "1 --after mnt/c")}") == CommandResult {}
  })
}

test "no failure of the disk lets an empty ROOT pass" with scenarios {
  with_tree([], plan: plan_of_nine_files, () => {
    make_empty_folder("mnt")
    call = each(0..20)
    main_host().edit_disk(disk => { disk.failing_calls = [call] })
    ran = run_command("paths mnt plan 2")
    expect ran.exit_code != 0 and ran.stdout == ""
  })
}

test "a bad pattern is refused, and one that starts with a dash isn't" with scenarios {
  with_tree(sample_tree, () => {
    command = each("survey t -n 1", "list t . end", "list t end end")
    option = each("--observation", "--exclude")
    refused = run_command("{command} {option} '{each("", "a/b", "[ab]", `a\`)}'")
    expect refused.exit_code == 2 and refused.stdout == ""
    expect refused.stderr.contains("{option}: has to be a pattern")
    expect run_command("{command} {option} '-*'").exit_code == 0
  })
}

test "a folder is an observation by its name, and a file isn't" with scenarios {
  files = ["a.ms/ANTENNA/table=10", "a.ms/f0=40", "a.ms/f1=40", "b.ms=5", "c.MS/p=5", "c.MS/q=5"]
  with_tree(files, () => {
    rows = "1\t.\t./b.ms\t96\t6\t90\n2\t./b.ms\tend\t19\t4\t15\n"
    expect run_command("survey t -n 2 --open-cost 1 --observation '*.ms'")
      == CommandResult { stdout: "#observation\t*.ms\n{header}{rows}" }
  })
}

test "a plan records each kind of option in turn, and ROOT isn't an observation by name"
    with scenarios {
  files = [
    "L1/p=30", "L1/q=30", "L22/p=35", "L22/q=25", "old 5%.ms/p=90", "m/DONE", "m/p=12", "m/q=12",
    "v.ms/p=10", "v.ms/q=10",
  ]

  with_tree(files, () => {
    options = "--exclude 'old 5%*' --observation 'L?' --marker DONE --observation '*.ms'"
    recorded = "#marker\tDONE\n#observation\tL?\n#observation\t*.ms\n#observation\tt\n"
      + "#exclude\told%205%25*\n"
    rows = "1\t.\t./L22\t68\t4\t60\n2\t./L22\t./m\t66\t3\t60\n3\t./m\tend\t58\t7\t44\n"
    expect run_command("survey t -n 3 --open-cost 2 {options} --observation t")
      == CommandResult { stdout: recorded + header + rows }
  })
}

test "paths goes by the plan's patterns" with scenarios {
  files = [
    "a", "b.ms/.snapshot/old", "b.ms/f0", "c/*", "c/star", "c/tmp 1", "c/tmp 12", "c/tmp é",
    "d.ms/new", "e",
  ]

  with_tree(files, () => {
    recorded = "#observation\t*.ms\n#exclude\t.snap*\n#exclude\ttmp%20?\n#exclude\t\\*\n"
    rows = "1\t.\t./b.ms\t3\t3\t0\n2\t./b.ms\t./e\t4\t4\t0\n3\t./e\tend\t1\t1\t0\n"
    scenarios.write_file("plan", recorded + header + rows)
    expect run_command("paths t plan 2 --files")
      == CommandResult { stdout: "t/b.ms/f0\nt/c/star\nt/c/tmp 12\nt/c/tmp é\nt/d.ms/new\n" }
  })
}

test "a boundary below an observation's name is refused, whatever is there now" with scenarios {
  with_tree(["a", "file.ms", "here.ms/f1", "z"], () => {
    folder = each("./gone.ms", "./here.ms", "./file.ms", "./gone/deep/x.ms", "./a/x.ms")
    inside = "{folder}/{each("f1", "in.ms/f1", "old", "old/f1")}"
    options = "--observation '*.ms' --exclude old"
    expect run_command("list t {each("{inside} end", ". {inside}")} {options}")
      == split_failure(folder)
    expect run_command("list t {folder} end {options}").exit_code == 0
  })
}

test "a refusal names the whole folder, however deep it is" with scenarios {
  with_tree(sample_tree, () => {
    folder = ".{"/night%201".repeat(500)}/x.ms"
    expect run_command("list t {folder}/f1 end --observation '*.ms'") == split_failure(folder)
  })
}

test "two unreadable folders at the end of a long path are both named" with scenarios {
  folder = List.filled_by(40, k => "calibration run {(k + 1).zero_pad(3)}").join("/")
  with_tree(["{folder}/east/f", "{folder}/west/f"], () => {
    deny(["t/{folder}/east", "t/{folder}/west"])
    start = "shares: ./{folder.replace(" ", "%20")}"
    expect run_command("list t . end --files") == CommandResult {
      exit_code: 1,
      stderr: "{start}/east: access is denied\n{start}/west: access is denied\n",
    }
  })
}

type Depth = Int where 1 <= it <= 16

test "every message about a path gives all of it" (depth: Depth) with scenarios {
  folder = "/{"é ".repeat(80)}".repeat(depth)
  (deep, spelled) = ("t{folder}", ".{folder.replace("é ", "%C3%A9%20")}")
  files = ["shut/f", "new\nline", "x.ms/1", "x.ms/2"]
  with_tree(files, root: deep, plan: plan_of_nine_files, () => {
    make_empty_folder("{deep}/mnt")
    deny(["{deep}/shut"])
    for (command, message) in [
      ("survey t -n 1", " {spelled}/shut: access is denied\n"),
      ("list t . end", " {spelled}/shut: access is denied\n"),
      ("paths t plan 3", " {spelled}/shut: access is denied\n"),
      ("paths t plan 3", " {spelled}/new%0Aline: a name with a newline"),
      ("list t {spelled}/shut/f end", "\"{spelled}/shut\": access is denied\n"),
      ("paths t plan 3 --after '{deep}/shut/f'", "\"{spelled}/shut\": access is denied\n"),
      ("list t . {spelled}/x.ms/2 --observation x.ms", " {spelled}/x.ms, so survey"),
      ("list t . end --observation x.ms --after '{deep}/x.ms/1'", "PATH: {deep}/x.ms\n"),
      ("survey '{deep}/shut' -n 1", "\"{deep}/shut\": access is denied\n"),
      ("list '{deep}/gone' . end", "\"{deep}/gone\": no such file"),
      ("paths '{deep}/mnt' plan 1", " {deep}/mnt is empty"),
      ("bounds '{deep}/gone' 1", "\"{deep}/gone\": no such file"),
      ("survey '{deep}/x.ms' -n 1 -o '{deep}/mnt'", "\"{deep}/mnt\": it's a folder\n"),
      ("owner plan '/{deep}'", "\"/{deep}\" has to lead down"),
    ] {
      expect run_command(command).stderr.contains(message)
    }
  })
}

test "nothing at or below an excluded name is an observation" with scenarios {
  with_tree(["a", "old.ms/.observation", "old.ms/f2", "v.ms/f0", "z"], () => {
    from = each("./old.ms/f1", "./old.ms/in.ms/f1", "./old/in.ms/f1")
    expect run_command("list t {from} end --observation '*.ms' --exclude 'old*'")
      == CommandResult { stdout: "t/v.ms\nt/v.ms/f0\nt/z\n" }
  })
}

const small_tree = ["a", "b", "c/1", "c/2", "c/3", "d", "e", "f"]

const small_plan =
  header + "1\t.\t./c\t3\t3\t0\n" + "2\t./c\t./e\t5\t5\t0\n" + "3\t./e\tend\t2\t2\t0\n"

test "--after prints what's left of the share, whether or not its path exists" with scenarios {
  with_tree(small_tree, plan: small_plan, () => {
    for (done, left) in [
      ("t/a", "t/c\nt/c/1\nt/c/2\nt/c/3\nt/d\n"),
      ("t/c", "t/c/1\nt/c/2\nt/c/3\nt/d\n"),
      ("t/c/1", "t/c/2\nt/c/3\nt/d\n"),
      ("t//c/./1/", "t/c/2\nt/c/3\nt/d\n"),
      ("t/c/2/gone/x", "t/c/3\nt/d\n"),
      ("t/c/25", "t/c/3\nt/d\n"),
      ("t/d", ""),
      ("t/e", ""),
      ("t/z", ""),
    ] {
      expect run_command("paths t plan 2 --after {done}") == CommandResult { stdout: left }
    }
  })
}

test "--after takes ROOT as it's spelled, and a folder's contents come after it" with scenarios {
  with_tree(["B", "a/sub/x", "a/z", "a-b"], () => {
    expect run_command("list ./t/ . end --after ./t/a")
      == CommandResult { stdout: "./t/a/sub\n./t/a/sub/x\n./t/a/z\n./t/a-b\n" }
  })
}

test "--after may be ROOT itself, even if that starts with a dash" with scenarios {
  with_tree(small_tree, plan: small_plan, () => {
    expect run_command("list t . ./c --after t") == CommandResult { stdout: "t/a\nt/b\n" }
    scenarios.write_file("-t/a", "")
    expect run_command("list --after -t -- -t . end") == CommandResult { stdout: "-t/a\n" }
  })
}

test "--after takes % as itself, and works with the other options" with scenarios {
  with_tree(["night 1/%40", "night 1/%42", "night 1/9", "night 1/9.lock", "night 2/x"], () => {
    scenarios.write_file("plan", "#exclude\t*.lock\n{header}1\t.\tend\t8\t8\t0\n")
    expect run_command("paths t plan 1 --files -0 --after 't/night 1/%41'")
      == CommandResult { stdout: "t/night 1/%42\0t/night 1/9\0t/night 2/x\0" }
  })
}

test "an option with one value can't be repeated in any spelling, even with the same value"
    with scenarios {
  with_tree(small_tree, plan: small_plan, () => {
    (command, option, short, value, other) = each(
      ("survey t -o new", "--nodes", "-n", "2", "3"),
      ("survey t -n 2", "--out", "-o", "new", "newer"),
      ("survey t -n 2 -o new", "--open-cost", "", "1M", "2K"),
      ("survey t -n 2 -o new", "--marker", "", ".observation", "DONE"),
      ("list t . end", "--marker", "", "DONE", ".observation"),
      ("list t end end", "--after", "", "t/a", "t/b"),
      ("paths t plan 1", "--after", "", "t/a", "t/b"),
    )

    var spellings: List<Text> = ["{option} ", "{option}="]
    if short != "" { spellings += ["{short} ", short] }
    second_value = each(value, other)
    for first in spellings {
      for second in spellings {
        expect run_command("{command} {first}{value} {second}{second_value}")
          == failure("{option} was given twice (see --help)")
      }
    }

    expect read_file("new") is none and read_file("newer") is none
  })
}

test "--after refuses a path that isn't below ROOT, even for an empty share" with scenarios {
  with_tree(small_tree, plan: small_plan, () => {
    command = each("paths t plan 2", "list t . end", "list t end end")
    expect run_command("{command} --after '{each("t2/a", "t/c/../a", "./t/a", "")}'") == failure(
      "--after: has to be ROOT, spelled the same way, or a path below it with no .. part"
    )
  })
}

test "--after at or past the share's end needs no tree, and splits no observation" with scenarios {
  with_tree(sample_tree, () => {
    root = each("t", "missing")
    expect run_command("list {root} . ./obs/a --after {root}/{each("obs/a", "obs/a/x", "z")}")
      == CommandResult {}
  })
}

test "--after doesn't excuse a share's bad boundaries" with scenarios {
  with_tree(sample_tree, () => {
    expect run_command("list t ./tables ./obs --after t/z") == failure("FROM comes after TO")
    expect run_command("list t {each(". ./obs/b --after t/a", "./obs/b end --after t/tables")}")
      == split_failure("./obs")
  })
}

test "--after only reports what it leaves out after its path" with scenarios {
  with_tree(sample_tree, () => {
    scenarios.write_file("t/a\nb", "")
    deny(["t/obs"])
    expect run_command("list t . ./tables/1 --after t/p") == CommandResult { stdout: "t/tables\n" }
    expect run_command("list t . ./obs --files --after 't/a\nb'")
      == CommandResult { stdout: "t/night 1/beam.raw\n" }
    expect run_command("list t . ./tables/1 --after t/obs") == CommandResult {
      exit_code: 1,
      stdout: "t/tables\n",
      stderr: "shares: ./obs: access is denied\n",
    }
  })
}

test "a spare node doesn't finish an observation that another node began" with scenarios {
  with_tree(sample_tree, () => {
    options = "{each("", "--marker other --observation obs")} {each("", "--files")}"
    done = each(".observation", "a", "a-gone/x", "a --exclude a")
    expect run_command("list t ./obs end {options} --after t/obs/{done}") == begun_failure("t/obs")
    expect run_command("list t/obs . end --after t/obs/a") == begun_failure("t/obs")
  })
}

test "a spare node may do all that's in an observation, or none of it" with scenarios {
  with_tree(sample_tree, () => {
    command = "list t . ./tables/1 {each("", "--marker other --observation obs")}"
    expect run_command("{command} --after t/obs")
      == CommandResult { stdout: "t/obs/.observation\nt/obs/a\nt/obs/b\nt/tables\n" }
    expect run_command("{command} --after {each("t/obs/b", "t/obs/a --exclude b")}")
      == CommandResult { stdout: "t/tables\n" }
  })
}

test "with --files, an observation is finished once only its folders are left" with scenarios {
  with_tree(sample_tree, () => {
    scenarios.write_file("t/obs/empty/lock", "")
    command = "list t . ./tables/2 --exclude lock --after t/obs/b"
    expect run_command(command) == begun_failure("t/obs")
    expect run_command("{command} --files") == CommandResult { stdout: "t/tables/1\n" }
  })
}

test "it's the outermost observation that has to be finished" with scenarios {
  with_tree(["a.ms/in/DONE", "a.ms/z", "b/DONE", "b/in.ms/f", "b/z"], () => {
    scenarios.write_file("plan", "#marker\tDONE\n#observation\t*.ms\n{header}1\t.\tend\t0\t0\t0\n")
    expect run_command("paths t plan 1 --after t/a.ms/in/DONE") == begun_failure("t/a.ms")
    expect run_command("paths t plan 1 --after t/b/in.ms/f") == begun_failure("t/b")
  })
}

test "a boundary's refusal puts names before marks, but --after's gives the outermost folder"
    with scenarios {
  with_tree(["m/.observation", "m/in.ms/1", "m/in.ms/2", "z"], () => {
    expect run_command("list t ./m/in.ms/2 end --observation '*.ms'") == split_failure("./m/in.ms")
    expect run_command("list t . end --observation '*.ms' --after t/m/in.ms/1")
      == begun_failure("t/m")
  })
}

test "an --after refusal ends with the observation's folder, as it's listed" with scenarios {
  with_tree(["night 1/L1.ms/east", "night 1/L1.ms/west", "night 2/x", "z"], root: ".", () => {
    command = "list . . end --files --observation '*.ms'"
    refused = run_command("{command} --after './night 1/L1.ms/east'")
    expect refused.exit_code == 2 and refused.stdout == "" and refused.stderr.contains("--after")
    expect refused.stderr.ends_with("PATH: ./night 1/L1.ms\n")
    expect run_command("{command} --after './night 1/L1.ms'")
      == CommandResult { stdout: "./night 1/L1.ms/east\n./night 1/L1.ms/west\n./night 2/x\n./z\n" }
  })
}

test "the folder in an --after refusal starts with ROOT, and isn't escaped" with scenarios {
  with_tree(["5%/é/.observation", "5%/é/sub/1", "5%/é/sub/2", "5%/a", "z"], () => {
    scenarios.write_file("plan", "{header}1\t.\tend\t9\t9\t0\n")
    refused = run_command("paths t/ plan 1 --files --after t//5%/./é/sub/1")
    expect refused.exit_code == 2 and refused.stdout == ""
    expect refused.stderr.ends_with("PATH: t/5%/é\n")
    expect run_command("paths t/ plan 1 --files --after t/5%/é")
      == CommandResult { stdout: "t/5%/é/.observation\nt/5%/é/sub/1\nt/5%/é/sub/2\nt/z\n" }
  })
}

test "--after fails if it can't look for a mark above a path of the share" with scenarios {
  with_tree(sample_tree, () => {
    deny(["t/obs"])
    expect run_command("list t . end --after t/obs/a") == failure("\"./obs\": access is denied")
    expect run_command("list t ./tables/3 end --after t/obs/a")
      == CommandResult { stdout: "t/tables/3\n" }
  })
}
