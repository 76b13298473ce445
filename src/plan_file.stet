// A plan as a table with tabs between its columns, which a job script can cut up by itself. Lines
// that start with # come before its header, and give the survey's rules about names.
import ./name_rules { NameRules }
import ./patterns
import ./plan { Plan }
import ./ranges { Range }
import ./survey { Load }
import ./tree_path { Name, TreePath }

const header = "share\tfrom\tto\tcost\tentries\tbytes"

// An option's value needn't be safe in a shell, as a boundary is, so `*.ms` stays readable.
const visible_bytes_except_percent = ascii_set_where(byte => byte is '!'..='~' and byte != '%')

fn spelled(value: [u8]) -> Text { value.percent_encode(visible_bytes_except_percent) }

// The shares after the last load are the idle nodes', and hold nothing.
pub fn write<E>(chosen: Plan, loads: [Load], rules: NameRules, add: fn([u8]) fails E) {
  if rules.marker != name_rules.default_marker { add("#marker\t{spelled(rules.marker)}\n") }
  for pattern in rules.observations { add("#observation\t{spelled(pattern.source)}\n") }
  for pattern in rules.exclusions { add("#exclude\t{spelled(pattern.source)}\n") }
  add("{header}\n")
  for share in 1..=chosen.node_count {
    range = chosen.range(share)
    load = if share <= loads.size { loads[share - 1] } else { Load {} }
    add("{share}\t{range.from.spelling()}\t{range.to.spelling()}\t")
    add("{load.cost}\t{load.entry_count}\t{load.byte_count}\n")
  }
}

pub type Damage =
  | bad_option(line_number: Int)
  | second_marker(line_number: Int)
  | no_header
  | bad_row(line_number: Int)
  | gap(line_number: Int)
  | cut_short
  | out_of_order

pub data SavedPlan { plan: Plan, rules: NameRules }

// Refuses a table whose ranges wouldn't hold every path exactly once. The loads are only there for
// people, and aren't read.
pub fn read(text: Str) -> SavedPlan {
  lines = text.lines()
  header_at = lines.find_where(line => not line.starts_with("#")) else fail Damage.no_header
  if lines[header_at] != header { fail Damage.no_header }

  rules = read_rules(lines[..header_at])
  rows = lines[header_at + 1..]
  var starts = List<TreePath>(), reached = ranges.everything().from
  for k, row in rows {
    line_number = header_at + k + 2
    range = read_row(row, k + 1) else fail Damage.bad_row(line_number)
    if range.from != reached or range.is_backward() { fail Damage.gap(line_number) }
    if range.from is :before(start) { starts.push(start) }
    reached = range.to
  }

  if reached is not :end { fail Damage.cut_short }
  SavedPlan { plan: Plan.of(starts, rows.size) else fail Damage.out_of_order, rules }
}

fn read_rules(lines: [Str]) -> NameRules {
  var rules = NameRules {}, has_marker = false
  for k, line in lines {
    bad_option = Damage.bad_option(k + 1)
    (word, some(spelling)) = line.cut('\t') else fail bad_option
    value = read_value(spelling) else fail bad_option
    match word {
      "#marker" => {
        if has_marker { fail Damage.second_marker(k + 1) }
        rules.marker = Name.of(value) else fail bad_option
        has_marker = true
      }
      "#observation" => rules.observations.push(patterns.parse(value) else fail bad_option)
      "#exclude" => rules.exclusions.push(patterns.parse(value) else fail bad_option)
      else => fail bad_option
    }
  }

  rules
}

// Only a survey's own spelling is taken. A stray space would otherwise change what a node lists.
fn read_value(spelling: Str) -> List<u8>? {
  value = try spelling.bytes.percent_decode()
  if spelled(value) == spelling { value } else { none }
}

fn read_row(line: Str, share: Int) -> Range? {
  [number, from, to, _, _, _] = line.split('\t').list() else return none
  if number != "{share}" { return none }
  Range { from: try ranges.boundary_from_spelling(from), to: try ranges.boundary_from_spelling(to) }
}
