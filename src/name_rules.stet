// What the names in a tree mean. A plan records this, so that each node goes by the survey's rules.
import ./patterns { Pattern }
import ./ranges { Boundary }
import ./tree_path { Name, TreePath }

pub const default_marker = ".observation"

pub data NameRules {
  marker: Name = copy default_marker.bytes,  // a folder that holds this name is one observation
  observations: List<Pattern> = [],
  exclusions: List<Pattern> = [],
}

pub fn NameRules.excludes(self, name: [u8]) -> Bool {
  @exclusions.any(pattern => pattern.matches(name))
}

// Whether the path isn't at or below an excluded name.
pub spec fn NameRules.keeps(self, path: TreePath) -> Bool {
  every name in path.names { not @excludes(name) }
}

// Whether a folder at this path is an observation by its name. The top of the tree never is.
pub fn NameRules.names_observation(self, path: TreePath) -> Bool {
  path.names.last() is some(name) and @observations.any(pattern => pattern.matches(name))
}

// The outermost folder with an observation's name that the boundary cuts, whether or not it exists.
pub fn NameRules.named_folder_cut_by(self, boundary: Boundary) -> TreePath? {
  :before(first) = boundary else return none
  var folder = tree_path.top()
  for name in first.names {
    if @names_observation(folder) { return folder }
    if @excludes(name) { break }
    folder.names.push(name)
  }

  none
}
