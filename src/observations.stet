// Finds the observation above a boundary or a path. Where one is inside another, the two answers
// differ, and that's meant. Say that m is marked, and m/in.ms has an observation's name.
//
// - For a boundary in m/in.ms, it's m/in.ms. Any observation is reason enough to refuse the share,
//   so names are tried first, which needs no disk.
// - For the path that a node stopped at, it's m. The spare node redoes the folder that it's told,
//   and redoing just the inner one would leave m split between two nodes.
import ./name_rules { NameRules }
import ./ranges { Boundary, Range }
import ./tree_path { TreePath }
import ./walk { Tree }

// A folder with an observation's name that either of the range's boundaries cuts.
pub fn named_one_cut_by(range: Range, rules: NameRules) -> TreePath? {
  rules.named_folder_cut_by(range.from) else rules.named_folder_cut_by(range.to)
}

// A folder that has the marker in it now, and that either of the range's boundaries cuts.
pub fn marked_one_cut_by(range: Range, tree: Tree, rules: NameRules) -> TreePath? {
  tree.marked_folder_cut_by(range.from, rules) else tree.marked_folder_cut_by(range.to, rules)
}

// The outermost observation that the path is below, whether by its name or by its mark.
pub fn outermost_above(path: TreePath, tree: Tree, rules: NameRules) -> TreePath? {
  // It only answers with a name, or with none, once it has found no mark further up.
  claim if succeeds {
    last Tree.marked_folder_cut_by(_, boundary, rules) returned marked
      and boundary == :before(rules.named_folder_cut_by(:before(path)) else path)
      and result == (marked else rules.named_folder_cut_by(:before(path)))
  }

  // No folder above the path that has an observation's name is left outside the answer.
  claim every folder: TreePath {
    if Boundary.before(path).cuts(folder)
        and rules.names_observation(folder)
        and rules.keeps(folder) {
      fails or (result is some(outermost) and folder.is_within(outermost))
    }
  }

  named = rules.named_folder_cut_by(:before(path))
  tree.marked_folder_cut_by(:before(named else path), rules) else named
}
