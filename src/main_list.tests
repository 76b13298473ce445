// Tests of `list` and `paths`, on a simulated machine. main_after.tests has those of --after.
import server/scenarios { CommandResult, main_host, run_command }
import ./machine {
  deny, failure, header, make_empty_folder, plan_of_nine_files, sample_plan, sample_tree,
  split_failure, with_tree,
}

fn empty_failure(root: Str) -> CommandResult {
  failure("{root} is empty, but the plan divides a tree, so check that its disk is mounted")
}

// What's printed.

test "list prints the paths between two boundaries" with scenarios {
  with_tree(sample_tree, () => {
    expect run_command("list t . ./obs")
      == CommandResult { stdout: "t\nt/night 1\nt/night 1/beam.raw\n" }
    expect run_command("list t/ ./night%201/a ./obs --files -0")
      == CommandResult { stdout: "t/night 1/beam.raw\0" }
    expect run_command("list t ./tables/2 end")
      == CommandResult { stdout: "t/tables/2\nt/tables/3\n" }
    expect run_command("list t end end") == CommandResult {}
  })
}

test "an empty range needs no tree, and splits no observation" with scenarios {
  with_tree(sample_tree, () => {
    at = each(".", "./obs/a", "end")
    expect run_command("list {each("t", "missing", "t/obs/a")} {at} {at}") == CommandResult {}
    expect run_command("list t {at} {at} --observation obs") == CommandResult {}
  })
}

test "ROOT's own name is never excluded" with scenarios {
  with_tree(sample_tree, () => {
    expect run_command("list t . end --exclude '*'") == CommandResult { stdout: "t\n" }
  })
}

test "nothing at or below an excluded name is an observation" with scenarios {
  with_tree(["a", "old.ms/.observation", "old.ms/f2", "v.ms/f0", "z"], () => {
    from = each("./old.ms/f1", "./old.ms/in.ms/f1", "./old/in.ms/f1")
    expect run_command("list t {from} end --observation '*.ms' --exclude 'old*'")
      == CommandResult { stdout: "t/v.ms\nt/v.ms/f0\nt/z\n" }
  })
}

// What's left out, and reported.

test "a name with a newline is only listed with --null" with scenarios {
  with_tree(sample_tree, () => {
    scenarios.write_file("t/x\ny", "")
    scenarios.write_file("t/z", "")
    expect run_command("list t ./u end --null") == CommandResult { stdout: "t/x\ny\0t/z\0" }
    expect run_command("list t ./u end") == CommandResult {
      exit_code: 1,
      stdout: "t/z\n",
      stderr: "shares: ./x%0Ay: a name with a newline needs --null\n",
    }
  })
}

test "the files on both sides of a name with a newline are still listed" with scenarios {
  with_tree(["a", "x\ny", "z"], () => {
    expect run_command("list t . end --files") == CommandResult {
      exit_code: 1,
      stdout: "t/a\nt/z\n",
      stderr: "shares: ./x%0Ay: a name with a newline needs --null\n",
    }
  })
}

test "a newline anywhere in a path keeps it out of a list of lines" with scenarios {
  with_tree(sample_tree, () => {
    scenarios.write_file("t/x\n/etc/passwd", "")
    scenarios.write_file("t/z", "")
    expect run_command("list t ./u end --files") == CommandResult {
      exit_code: 1,
      stdout: "t/z\n",
      stderr: "shares: ./x%0A/etc/passwd: a name with a newline needs --null\n",
    }

    expect run_command("list 't/x\n' . end --files") == CommandResult {
      exit_code: 1,
      stderr: "shares: ./etc/passwd: a name with a newline needs --null\n",
    }
  })
}

test "a folder that can't be read only troubles the share that it's in" with scenarios {
  with_tree(sample_tree, () => {
    deny(["t/obs"])
    expect run_command("list t . ./obs").exit_code == 0
    expect run_command("list t ./obs ./tables/2") == CommandResult {
      exit_code: 1,
      stdout: "t/obs\nt/tables\nt/tables/1\n",
      stderr: "shares: ./obs: access is denied\n",
    }
  })
}

test "no option hides that a share couldn't all be read" with scenarios {
  with_tree(sample_tree, () => {
    deny(["t/obs"])
    listed = run_command("list t . end {each("", "--null")} {each("", "--files")}")
    expect listed.exit_code == 1 and listed.stderr == "shares: ./obs: access is denied\n"
  })
}

test "--files leaves out every folder, even one that can't be read" with scenarios {
  with_tree(sample_tree, () => {
    deny(["t/obs"])
    expect run_command("list t . end --files") == CommandResult {
      exit_code: 1,
      stdout: "t/night 1/beam.raw\nt/tables/1\nt/tables/2\nt/tables/3\n",
      stderr: "shares: ./obs: access is denied\n",
    }
  })
}

// Boundaries that are refused.

test "list refuses boundaries that no plan would give" with scenarios {
  with_tree(sample_tree, () => {
    expect run_command("list t ./tables ./obs") == failure("FROM comes after TO")
    expect run_command("list x . end") == failure("\"x\": no such file or folder")
    refused = run_command("list t ./../x end")
    expect refused.exit_code == 2 and refused.stderr.contains("has to be a boundary")
  })
}

test "a boundary below an observation's name is refused, whatever is there now" with scenarios {
  with_tree(["a", "file.ms", "here.ms/f1", "z"], () => {
    folder = each("./gone.ms", "./here.ms", "./file.ms", "./gone/deep/x.ms", "./a/x.ms")
    inside = "{folder}/{each("f1", "in.ms/f1", "old", "old/f1")}"
    options = "--observation '*.ms' --exclude old"
    expect run_command("list t {each("{inside} end", ". {inside}")} {options}")
      == split_failure(folder)
    expect run_command("list t {folder} end {options}").exit_code == 0
  })
}

test "a folder that's marked after the survey stops both nodes that share it" with scenarios {
  with_tree(sample_tree, () => {
    scenarios.write_file("t/tables/.observation", "")
    refusal = split_failure("./tables")
    expect run_command("list t ./obs ./tables/2") == refusal
    expect run_command("list t ./tables/2 end") == refusal
    expect run_command("list t . ./obs").exit_code == 0
    expect run_command("list t ./tables end").exit_code == 0
    expect run_command("list t ./tables/2 end --marker other").exit_code == 0
  })
}

test "a node that needs a new plan says that every node has to start over" with scenarios {
  files = ["a", "b", "c", "d", "m/.observation", "m/1", "m/2", "m/3", "m/4", "z"]
  with_tree(files, plan: plan_of_nine_files, () => {
    expect run_command("paths t plan 1 --files") == CommandResult { stdout: "t/a\nt/b\n" }
    expect run_command("paths t plan {each(2, 3)} --files") == split_failure("./m")
  })
}

test "a marker that's excluded still stops a node" with scenarios {
  with_tree(["run/DONE", "run/p", "run/q", "z"], () => {
    rows = "1\t.\t./run/q\t3\t3\t0\n2\t./run/q\tend\t2\t2\t0\n"
    scenarios.write_file("plan", "#marker\tDONE\n#exclude\tD*\n{header}{rows}")
    expect run_command("paths t plan 2") == split_failure("./run")
  })
}

test "list prints nothing if it can't look for a mark above a boundary" with scenarios {
  with_tree(sample_tree, () => {
    deny(["t/obs"])
    expect run_command("list t {each(". ./obs/b", "./obs/b end")}")
      == failure("\"./obs\": access is denied")
  })
}

// What `paths` takes from the plan.

test "paths does what list would with the share's boundaries" with scenarios {
  with_tree(sample_tree, plan: sample_plan, () => {
    scenarios.write_file("t/x\ny", "")
    if each(false, true) { deny(["t/obs"]) }

    (share, bounds) = each((1, ". ./obs"), (2, "./obs ./tables"), (3, "./tables end"))
    (root, flags) = each(("t", ""), ("t/", "--files"), ("t", "-0"), ("missing", ""))
    expect run_command("paths {root} plan {share} {flags}")
      == run_command("list {root} {bounds} {flags}")
  })
}

test "paths looks for the survey's marker, and takes none of its own" with scenarios {
  with_tree(sample_tree, () => {
    expect run_command("survey t/obs -n 2 --marker DONE -o plan") == CommandResult {}
    expect run_command("paths t/obs plan 2") == CommandResult { stdout: "t/obs/a\nt/obs/b\n" }
    refused = run_command("paths t/obs plan 2 {each("--marker", "--observation", "--exclude")} x")
    expect refused.exit_code == 2 and refused.stderr.contains("unknown option")

    scenarios.write_file("t/obs/DONE", "")
    expect run_command("paths t/obs plan {each(1, 2)}") == split_failure(".")
  })
}

test "paths goes by the plan's patterns" with scenarios {
  files = [
    "a", "b.ms/.snapshot/old", "b.ms/f0", "c/*", "c/star", "c/tmp 1", "c/tmp 12", "c/tmp é",
    "d.ms/new", "e",
  ]

  with_tree(files, () => {
    recorded = "#observation\t*.ms\n#exclude\t.snap*\n#exclude\ttmp%20?\n#exclude\t\\*\n"
    rows = "1\t.\t./b.ms\t3\t3\t0\n2\t./b.ms\t./e\t4\t4\t0\n3\t./e\tend\t1\t1\t0\n"
    scenarios.write_file("plan", recorded + header + rows)
    expect run_command("paths t plan 2 --files")
      == CommandResult { stdout: "t/b.ms/f0\nt/c/star\nt/c/tmp 12\nt/c/tmp é\nt/d.ms/new\n" }
  })
}

test "an excluded path isn't listed, but still has an owner" with scenarios {
  with_tree(sample_tree, () => {
    scenarios.write_file("plan", "#exclude\tt*\n#exclude\t?\n{sample_plan}")
    expect run_command("paths t plan 2") == CommandResult { stdout: "t/obs\nt/obs/.observation\n" }
    expect run_command("paths t plan 3") == CommandResult {}
    expect run_command("owner plan obs/a tables/1") == CommandResult { stdout: "2\n3\n" }
  })
}

test "an idle node needs no tree" with scenarios {
  with_tree([], () => {
    rows = "1\t.\tend\t1\t1\t0\n2\tend\tend\t0\t0\t0\n"
    scenarios.write_file("plan", "#exclude\t.snapshot\n{header}{rows}")
    expect run_command("paths nowhere plan 2") == CommandResult {}
  })
}

test "paths fails as bounds does on a bad share number or a damaged plan" with scenarios {
  with_tree(sample_tree, plan: sample_plan, () => {
    scenarios.write_file("damaged", "#note\tx\n{sample_plan}")
    operands = each("plan 0", "plan 4", "plan -1", "damaged 1", "missing 1")
    refused = run_command("paths t {operands}")
    expect refused.exit_code == 2 and refused == run_command("bounds {operands}")
  })
}

test "paths refuses a plan that has a gap, even after its own share" with scenarios {
  with_tree(["a", "b", "c"], () => {
    rows = "1\t.\t./b\t2\t2\t0\n2\t./c\tend\t1\t1\t0\n"
    scenarios.write_file("plan", "#exclude\t*.lock\n{header}{rows}")
    expect run_command("paths t plan 1")
      == failure("line 4 of the plan would leave a gap or an overlap")
  })
}

// An empty ROOT.

test "a disk that isn't mounted doesn't pass for a finished share" with scenarios {
  with_tree([], plan: plan_of_nine_files, () => {
    make_empty_folder("mnt")
    options = each("", "--files", "-0", "--after mnt", "--after mnt/b")
    expect run_command("paths mnt plan {each(2, 1, 3)} {options}") == empty_failure("mnt")
  })
}

test "ROOT isn't empty if it has an entry of another share, or an excluded one" with scenarios {
  (recorded, file, first_share) =
    each(("", "a", "t\nt/a\n"), ("#exclude\t.snapshot\n", ".snapshot/old", "t\n"))
  with_tree([file], plan: recorded + plan_of_nine_files, () => {
    expect run_command("paths t plan 1") == CommandResult { stdout: first_share }
    expect run_command("paths t plan 2") == CommandResult {}
  })
}

test "an empty ROOT is fine for list, for an undivided tree, and if nothing is left to do"
    with scenarios {
  with_tree([], () => {
    make_empty_folder("mnt")
    expect run_command("list mnt . ./c") == CommandResult { stdout: "mnt\n" }
    expect run_command("survey mnt -n 3 -o plan") == CommandResult {}
    expect run_command("paths mnt plan 1") == CommandResult { stdout: "mnt\n" }

    scenarios.write_file("plan", "{plan_of_nine_files}4\tend\tend\t0\t0\t0\n")
    expect run_command("paths mnt plan {each("4", "1 --after mnt/c")}") == CommandResult {}
  })
}

test "no failure of the disk lets an empty ROOT pass" with scenarios {
  with_tree([], plan: plan_of_nine_files, () => {
    make_empty_folder("mnt")
    call = each(0..20)
    main_host().edit_disk(disk => { disk.failing_calls = [call] })
    ran = run_command("paths mnt plan 2")
    expect ran.exit_code != 0 and ran.stdout == ""
  })
}
