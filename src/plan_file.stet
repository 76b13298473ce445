// A plan as a table with tabs between its columns, which a job script can cut up by itself.
import ./plan { Plan }
import ./ranges { Range }
import ./survey { Load }
import ./tree_path { TreePath }

const header = "share\tfrom\tto\tcost\tentries\tbytes"

// The shares after the last load are spare ones, which hold nothing.
pub fn write<E>(chosen: Plan, loads: [Load], add: fn([u8]) fails E) {
  add("{header}\n")
  for share in 1..=chosen.node_count {
    range = chosen.range(share)
    load = if share <= loads.size { loads[share - 1] } else { Load {} }
    add("{share}\t{range.from.spelling()}\t{range.to.spelling()}\t")
    add("{load.cost}\t{load.entry_count}\t{load.byte_count}\n")
  }
}

pub type Damage =
  | no_header
  | bad_row(line_number: Int)
  | gap(line_number: Int)
  | cut_short
  | out_of_order

pub Damage is Shown {
  fn text(self) -> LogLine {
    match self {
      :no_header => "the plan doesn't start with a survey's header"
      :bad_row(line_number) => "line {line_number} of the plan isn't the next share's row"
      :gap(line_number) => "line {line_number} of the plan would leave a gap or an overlap"
      :cut_short => "the plan stops before its last share"
      :out_of_order => "the plan's boundaries aren't in order"
    }
  }
}

// Refuses a table whose ranges wouldn't hold every path exactly once. The loads are only there for
// people, and aren't read.
pub fn read(text: Str) -> Plan {
  lines = text.lines()
  if lines.is_empty() or lines[0] != header { fail Damage.no_header }

  var starts = List<TreePath>(), reached = ranges.everything().from
  for share in 1..lines.size {
    range = read_row(lines[share], share) else fail Damage.bad_row(share + 1)
    if range.from != reached or range.is_backward() { fail Damage.gap(share + 1) }
    if range.from is :before(start) { starts.push(start) }
    reached = range.to
  }

  if reached is not :end { fail Damage.cut_short }
  Plan.of(starts, lines.size - 1) else fail Damage.out_of_order
}

fn read_row(line: Str, share: Int) -> Range? {
  [number, from, to, _, _, _] = line.split('\t').list() else return none
  if number != "{share}" { return none }
  Range { from: try ranges.boundary_from_spelling(from), to: try ranges.boundary_from_spelling(to) }
}
