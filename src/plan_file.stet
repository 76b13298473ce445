// A plan as a table with tabs between its columns, which a job script can cut up by itself.
import ./plan { Plan }
import ./survey { Load }

const header = "share\tfrom\tto\tcost\tentries\tbytes"

// The shares after the last load are spare ones, which hold nothing.
pub fn write<E>(chosen: Plan, loads: [Load], add: fn([u8]) fails E) {
  add("{header}\n")
  for share in 1..=chosen.node_count {
    range = chosen.range(share)
    load = if share <= loads.size { loads[share - 1] } else { Load {} }
    add("{share}\t{range.from.spelling()}\t{range.to.spelling()}\t")
    add("{load.cost}\t{load.entry_count}\t{load.byte_count}\n")
  }
}
