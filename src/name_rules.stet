// What the names in a tree mean. A plan records this, so that each node goes by the survey's rules.
import ./patterns { Pattern }
import ./ranges { Boundary }
import ./tree_path { Name, TreePath }

pub const default_marker = ".observation"

pub data NameRules {
  marker: Name = copy default_marker.bytes,  // a folder that holds this name is one observation
  observations: List<Pattern> = [],
  exclusions: List<Pattern> = [],
}

pub fn NameRules.excludes(self, name: [u8]) -> Bool {
  @exclusions.any(pattern => pattern.matches(name))
}

// Whether the path isn't at or below an excluded name.
pub spec fn NameRules.keeps(self, path: TreePath) -> Bool {
  every name in path.names { not @excludes(name) }
}

// Whether a folder at this path is an observation by its name. The top of the tree never is.
pub fn NameRules.names_observation(self, path: TreePath) -> Bool {
  path.names.last() is some(name) and @is_observation_name(name)
}

fn NameRules.is_observation_name(self, name: [u8]) -> Bool {
  @observations.any(pattern => pattern.matches(name))
}

pub spec fn NameRules.is_below_no_observation(self, path: TreePath) -> Bool {
  every depth in 0..path.names.size - 1 { not @is_observation_name(path.names[depth]) }
}

// The outermost folder with an observation's name that the boundary cuts, whether or not it exists.
pub fn NameRules.named_folder_cut_by(self, boundary: Boundary) -> TreePath? {
  claim if result is some(folder) {
    boundary.cuts(folder) and @names_observation(folder) and @keeps(folder)
  }

  claim every folder: TreePath {
    if boundary.cuts(folder) and @names_observation(folder) and @keeps(folder) {
      result is not none
    }
  }

  :before(first) = boundary else return none
  var folder = tree_path.top()
  for name in first.names {
    invariant @is_below_no_observation(folder)

    if @names_observation(folder) { return folder }
    if @excludes(name) { break }
    folder.names.push(name)
  }

  none
}
