// What the names in a tree mean. A plan records this, so that each node goes by the survey's rules.
import ./tree_path { Name }

pub const default_marker = ".observation"

pub data NameRules {
  marker: Name = copy default_marker.bytes,  // a folder that holds this name is one observation
}
