// What the names in a tree mean. A plan records this, so that each node goes by the survey's rules.
import ./patterns { Pattern }
import ./tree_path { Name, TreePath }

pub const default_marker = ".observation"

pub data NameRules {
  marker: Name = copy default_marker.bytes,  // a folder that holds this name is one observation
  exclusions: List<Pattern> = [],
}

pub fn NameRules.excludes(self, name: [u8]) -> Bool {
  @exclusions.any(pattern => pattern.matches(name))
}

// Whether the path isn't at or below an excluded name.
pub spec fn NameRules.keeps(self, path: TreePath) -> Bool {
  every name in path.names { not @excludes(name) }
}
