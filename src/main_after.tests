// Tests of --after, with which a spare node takes over a share, on a simulated machine.
import server/scenarios { CommandResult, run_command }
import ./machine { begun_failure, deny, failure, header, sample_tree, split_failure, with_tree }

const small_tree = ["a", "b", "c/1", "c/2", "c/3", "d", "e", "f"]

const small_plan =
  header + "1\t.\t./c\t3\t3\t0\n" + "2\t./c\t./e\t5\t5\t0\n" + "3\t./e\tend\t2\t2\t0\n"

// What's left of the share.

test "--after prints what's left of the share, whether or not its path exists" with scenarios {
  with_tree(small_tree, plan: small_plan, () => {
    for (done, left) in [
      ("t/a", "t/c\nt/c/1\nt/c/2\nt/c/3\nt/d\n"),
      ("t/c", "t/c/1\nt/c/2\nt/c/3\nt/d\n"),
      ("t/c/1", "t/c/2\nt/c/3\nt/d\n"),
      ("t//c/./1/", "t/c/2\nt/c/3\nt/d\n"),
      ("t/c/2/gone/x", "t/c/3\nt/d\n"),
      ("t/c/25", "t/c/3\nt/d\n"),
      ("t/d", ""),
      ("t/e", ""),
      ("t/z", ""),
    ] {
      expect run_command("paths t plan 2 --after {done}") == CommandResult { stdout: left }
    }
  })
}

test "--after at or past the share's end needs no tree, and splits no observation" with scenarios {
  with_tree(sample_tree, () => {
    root = each("t", "missing")
    expect run_command("list {root} . ./obs/a --after {root}/{each("obs/a", "obs/a/x", "z")}")
      == CommandResult {}
  })
}

test "--after doesn't excuse a share's bad boundaries" with scenarios {
  with_tree(sample_tree, () => {
    expect run_command("list t ./tables ./obs --after t/z") == failure("FROM comes after TO")
    expect run_command("list t {each(". ./obs/b --after t/a", "./obs/b end --after t/tables")}")
      == split_failure("./obs")
  })
}

test "--after only reports what it leaves out after its path" with scenarios {
  with_tree(sample_tree, () => {
    scenarios.write_file("t/a\nb", "")
    deny(["t/obs"])
    expect run_command("list t . ./tables/1 --after t/p") == CommandResult { stdout: "t/tables\n" }
    expect run_command("list t . ./obs --files --after 't/a\nb'")
      == CommandResult { stdout: "t/night 1/beam.raw\n" }
    expect run_command("list t . ./tables/1 --after t/obs") == CommandResult {
      exit_code: 1,
      stdout: "t/tables\n",
      stderr: "shares: ./obs: access is denied\n",
    }
  })
}

// How PATH is read.

test "--after takes ROOT as it's spelled, and a folder's contents come after it" with scenarios {
  with_tree(["B", "a/sub/x", "a/z", "a-b"], () => {
    expect run_command("list ./t/ . end --after ./t/a")
      == CommandResult { stdout: "./t/a/sub\n./t/a/sub/x\n./t/a/z\n./t/a-b\n" }
  })
}

test "--after may be ROOT itself, even if that starts with a dash" with scenarios {
  with_tree(small_tree, plan: small_plan, () => {
    expect run_command("list t . ./c --after t") == CommandResult { stdout: "t/a\nt/b\n" }
    scenarios.write_file("-t/a", "")
    expect run_command("list --after -t -- -t . end") == CommandResult { stdout: "-t/a\n" }
  })
}

test "--after takes % as itself, and works with the other options" with scenarios {
  with_tree(["night 1/%40", "night 1/%42", "night 1/9", "night 1/9.lock", "night 2/x"], () => {
    scenarios.write_file("plan", "#exclude\t*.lock\n{header}1\t.\tend\t8\t8\t0\n")
    expect run_command("paths t plan 1 --files -0 --after 't/night 1/%41'")
      == CommandResult { stdout: "t/night 1/%42\0t/night 1/9\0t/night 2/x\0" }
  })
}

test "--after refuses a path that isn't below ROOT, even for an empty share" with scenarios {
  with_tree(small_tree, plan: small_plan, () => {
    command = each("paths t plan 2", "list t . end", "list t end end")
    expect run_command("{command} --after '{each("t2/a", "t/c/../a", "./t/a", "")}'") == failure(
      "--after: has to be ROOT, spelled the same way, or a path below it with no .. part"
    )
  })
}

// An observation that another node began.

test "a spare node doesn't finish an observation that another node began" with scenarios {
  with_tree(sample_tree, () => {
    options = "{each("", "--marker other --observation obs")} {each("", "--files")}"
    done = each(".observation", "a", "a-gone/x", "a --exclude a")
    expect run_command("list t ./obs end {options} --after t/obs/{done}") == begun_failure("t/obs")
    expect run_command("list t/obs . end --after t/obs/a") == begun_failure("t/obs")
  })
}

test "a spare node may do all that's in an observation, or none of it" with scenarios {
  with_tree(sample_tree, () => {
    command = "list t . ./tables/1 {each("", "--marker other --observation obs")}"
    expect run_command("{command} --after t/obs")
      == CommandResult { stdout: "t/obs/.observation\nt/obs/a\nt/obs/b\nt/tables\n" }
    expect run_command("{command} --after {each("t/obs/b", "t/obs/a --exclude b")}")
      == CommandResult { stdout: "t/tables\n" }
  })
}

test "with --files, an observation is finished once only its folders are left" with scenarios {
  with_tree(sample_tree, () => {
    scenarios.write_file("t/obs/empty/lock", "")
    command = "list t . ./tables/2 --exclude lock --after t/obs/b"
    expect run_command(command) == begun_failure("t/obs")
    expect run_command("{command} --files") == CommandResult { stdout: "t/tables/1\n" }
  })
}

test "it's the outermost observation that has to be finished" with scenarios {
  with_tree(["a.ms/in/DONE", "a.ms/z", "b/DONE", "b/in.ms/f", "b/z"], () => {
    scenarios.write_file("plan", "#marker\tDONE\n#observation\t*.ms\n{header}1\t.\tend\t0\t0\t0\n")
    expect run_command("paths t plan 1 --after t/a.ms/in/DONE") == begun_failure("t/a.ms")
    expect run_command("paths t plan 1 --after t/b/in.ms/f") == begun_failure("t/b")
  })
}

test "a boundary's refusal puts names before marks, but --after's gives the outermost folder"
    with scenarios {
  with_tree(["m/.observation", "m/in.ms/1", "m/in.ms/2", "z"], () => {
    expect run_command("list t ./m/in.ms/2 end --observation '*.ms'") == split_failure("./m/in.ms")
    expect run_command("list t . end --observation '*.ms' --after t/m/in.ms/1")
      == begun_failure("t/m")
  })
}

test "an --after refusal ends with the observation's folder, as it's listed" with scenarios {
  with_tree(["night 1/L1.ms/east", "night 1/L1.ms/west", "night 2/x", "z"], root: ".", () => {
    command = "list . . end --files --observation '*.ms'"
    refused = run_command("{command} --after './night 1/L1.ms/east'")
    expect refused.exit_code == 2 and refused.stdout == "" and refused.stderr.contains("--after")
    expect refused.stderr.ends_with("PATH: ./night 1/L1.ms\n")
    expect run_command("{command} --after './night 1/L1.ms'")
      == CommandResult { stdout: "./night 1/L1.ms/east\n./night 1/L1.ms/west\n./night 2/x\n./z\n" }
  })
}

test "the folder in an --after refusal starts with ROOT, and isn't escaped" with scenarios {
  with_tree(["5%/é/.observation", "5%/é/sub/1", "5%/é/sub/2", "5%/a", "z"], () => {
    scenarios.write_file("plan", "{header}1\t.\tend\t9\t9\t0\n")
    refused = run_command("paths t/ plan 1 --files --after t//5%/./é/sub/1")
    expect refused.exit_code == 2 and refused.stdout == ""
    expect refused.stderr.ends_with("PATH: t/5%/é\n")
    expect run_command("paths t/ plan 1 --files --after t/5%/é")
      == CommandResult { stdout: "t/5%/é/.observation\nt/5%/é/sub/1\nt/5%/é/sub/2\nt/z\n" }
  })
}

test "--after fails if it can't look for a mark above a path of the share" with scenarios {
  with_tree(sample_tree, () => {
    deny(["t/obs"])
    expect run_command("list t . end --after t/obs/a") == failure("\"./obs\": access is denied")
    expect run_command("list t ./tables/3 end --after t/obs/a")
      == CommandResult { stdout: "t/tables/3\n" }
  })
}
