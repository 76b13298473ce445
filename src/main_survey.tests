// Tests of `survey`, on a simulated machine.
import server/scenarios { CommandResult, read_file, run_command, start_command }
import ./machine { deny, failure, header, sample_plan, sample_tree, with_tree }

// Prices and cuts.

test "survey prints a plan, or saves it" with scenarios {
  with_tree(sample_tree, () => {
    expect run_command("survey t -n 3 --open-cost 1000") == CommandResult { stdout: sample_plan }
    expect run_command("survey t -n 3 --open-cost 1000 -o plan") == CommandResult {}
    expect read_file("plan") == sample_plan
  })
}

test "opening costs 1 MiB unless the user says otherwise" with scenarios {
  with_tree(sample_tree, () => {
    expect run_command("survey t/tables -n 1").stdout == "{header}1\t.\tend\t4194304\t4\t0\n"
    expect run_command("survey t/tables -n 1 --open-cost 2K").stdout
      == "{header}1\t.\tend\t8192\t4\t0\n"
  })
}

test "small files are spread out on both sides of a giant one" with scenarios {
  with_tree(["a", "b", "c", "m=100", "w", "x", "y", "z"], () => {
    rows = "1\t.\t./b\t2\t2\t0\n2\t./b\t./m\t2\t2\t0\n3\t./m\t./w\t101\t1\t100\n"
      + "4\t./w\t./y\t2\t2\t0\n5\t./y\tend\t2\t2\t0\n"
    expect run_command("survey t -n 5 --open-cost 1") == CommandResult { stdout: header + rows }
  })
}

// Observations and exclusions.

test "the user can choose the marker, and idle nodes get empty shares" with scenarios {
  with_tree(sample_tree, () => {
    expect run_command("survey t/tables -n 2 --open-cost 1 --marker 3").stdout
      == "#marker\t3\n{header}1\t.\tend\t4\t4\t0\n2\tend\tend\t0\t0\t0\n"
  })
}

test "a plan doesn't record the default marker, even if it was given" with scenarios {
  with_tree(sample_tree, () => {
    expect run_command("survey t -n 3 --open-cost 1000 --marker .observation").stdout == sample_plan
  })
}

test "a folder is an observation by its name, and a file isn't" with scenarios {
  files = ["a.ms/ANTENNA/table=10", "a.ms/f0=40", "a.ms/f1=40", "b.ms=5", "c.MS/p=5", "c.MS/q=5"]
  with_tree(files, () => {
    rows = "1\t.\t./b.ms\t96\t6\t90\n2\t./b.ms\tend\t19\t4\t15\n"
    expect run_command("survey t -n 2 --open-cost 1 --observation '*.ms'")
      == CommandResult { stdout: "#observation\t*.ms\n{header}{rows}" }
  })
}

test "a plan records each kind of option in turn, and ROOT isn't an observation by name"
    with scenarios {
  files = [
    "L1/p=30", "L1/q=30", "L22/p=35", "L22/q=25", "old 5%.ms/p=90", "m/DONE", "m/p=12", "m/q=12",
    "v.ms/p=10", "v.ms/q=10",
  ]

  with_tree(files, () => {
    options = "--exclude 'old 5%*' --observation 'L?' --marker DONE --observation '*.ms'"
    recorded = "#marker\tDONE\n#observation\tL?\n#observation\t*.ms\n#observation\tt\n"
      + "#exclude\told%205%25*\n"
    rows = "1\t.\t./L22\t68\t4\t60\n2\t./L22\t./m\t66\t3\t60\n3\t./m\tend\t58\t7\t44\n"
    expect run_command("survey t -n 3 --open-cost 2 {options} --observation t")
      == CommandResult { stdout: recorded + header + rows }
  })
}

test "what's excluded isn't priced, even in an observation, and an excluded marker still marks"
    with scenarios {
  files = [
    ".snapshot/hourly/big=300", "a=10", "obs/.observation", "obs/east=50", "obs/table.lock=200",
    "obs/west=50", "z=20",
  ]

  with_tree(files, () => {
    if each(false, true) { deny(["t/.snapshot"]) }

    rows = "1\t.\t./z\t115\t5\t110\n2\t./z\tend\t21\t1\t20\n"
    expect run_command("survey t -n 2 --open-cost 1 --exclude '.*' --exclude '*.lock'")
      == CommandResult { stdout: "#exclude\t.*\n#exclude\t*.lock\n{header}{rows}" }
  })
}

// Failures, and saving the plan.

test "a survey that can't read something says so, and makes a plan only if it's allowed to"
    with scenarios {
  with_tree(sample_tree, () => {
    deny(["t/obs"])
    refused = run_command("survey t -n 1")
    expect refused.exit_code == 2 and refused.stdout == ""
    expect refused.stderr.starts_with("shares: ./obs: access is denied\nshares: no plan was made")
    expect run_command("survey t -n 1 --open-cost 0 --allow-unreadable") == CommandResult {
      exit_code: 1,
      stdout: "{header}1\t.\tend\t4000\t8\t4000\n",
      stderr: "shares: ./obs: access is denied\n",
    }
  })
}

test "a survey that can't be made prints no plan" with scenarios {
  with_tree(sample_tree, () => {
    expect run_command("survey x -n 1") == failure("\"x\": no such file or folder")
    expect run_command("survey t/obs/a -n 1") == failure("\"t/obs/a\": it isn't a folder")
    expect run_command("survey t -n 1 --open-cost 4000P")
      == failure("the costs add up to 8 EiB or more, which is too much to count")
    for (options, message) in [
      ("-n 0", "at least 1"),
      ("-n 1 --open-cost -1", "has to be a size"),
      ("-n 1 --marker a/b", "has to be one name"),
    ] {
      refused = run_command("survey t {options}")
      expect refused.exit_code == 2 and refused.stdout == "" and refused.stderr.contains(message)
    }
  })
}

test "whatever fails, the saved plan is the old one or the new one" with scenarios {
  with_tree(sample_tree, () => {
    expect run_command("survey t -n 2 -o plan") == CommandResult {}
    scenarios.check_all_or_nothing("survey t -n 3 -o plan")
  })
}

test "two surveys may save the same plan at once" with scenarios {
  with_tree(sample_tree, () => {
    scenarios.check_concurrent("survey t -n 2 -o plan", "survey t -n 3 -o plan")
  })
}

test "a reader that goes away ends the tool with 141" with scenarios {
  with_tree(sample_tree, () => {
    process = start_command("survey t -n 3")
    process.close_output()
    expect process.wait_for_exit(1m) == 141
  })
}
