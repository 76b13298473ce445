// Helpers for the main*.tests files, which run the real main on a simulated machine.
import server/scenarios { CommandResult, main_host }
import ./main

// Runs the scene on a machine that has these files below `root`, and any plan in the file "plan". A
// file is empty unless its size follows it, as in "a/b=500". With no files, there's no `root`.
pub fn with_tree(files: [Str], root: Str = "t", plan: Str? = none, scene: fn()) {
  scenarios.run(main.main, autostart: false, () => {
    for file in files {
      (name, digits) = file.cut('=')
      size = (digits else "0").to_int() else panic("the size is a number")
      scenarios.write_file("{root}/{name}", List.filled(size, u8(0)))
    }

    if plan is some(text) { scenarios.write_file("plan", text) }
    scene()
  })
}

pub fn make_empty_folder(path: Str) {
  main_host().edit_disk(disk => { disk.folders[path] = true })
}

pub fn deny(folders: [Text]) {
  main_host().edit_disk(disk => { disk.denied = folders })
}

pub const sample_tree = [
  "night 1/beam.raw=4000",
  "obs/.observation",
  "obs/a=500",
  "obs/b=500",
  "tables/1",
  "tables/2",
  "tables/3",
]

pub const header = "share\tfrom\tto\tcost\tentries\tbytes\n"

// The sample tree's plan for three nodes, if opening an entry costs 1000.
pub const sample_plan = header
  + "1\t.\t./obs\t7000\t3\t4000\n"
  + "2\t./obs\t./tables\t5000\t4\t1000\n"
  + "3\t./tables\tend\t4000\t4\t0\n"

// The files are a to d, m/1 to m/4 and z.
pub const plan_of_nine_files =
  header + "1\t.\t./c\t3\t3\t0\n" + "2\t./c\t./m/2\t4\t4\t0\n" + "3\t./m/2\tend\t4\t4\t0\n"

pub fn failure(message: Str) -> CommandResult {
  CommandResult { exit_code: 2, stderr: "shares: {message}\n" }
}

pub fn split_failure(folder: Str) -> CommandResult {
  advice = "survey the tree again and start every node over with the new plan"
  failure("a boundary falls inside the observation {folder}, so {advice}")
}

pub fn begun_failure(folder: Str) -> CommandResult {
  failure("--after falls inside an observation, so redo all of it with this PATH: {folder}")
}
