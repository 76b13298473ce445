// A range of paths between two boundaries, which is all that a node needs to know of a plan.
import ./tree_path { TreePath }

// A place in the order of paths: just before a path, which needn't exist, or after them all.
pub type Boundary = before(TreePath) | end

// Whether the path is on the earlier side of the boundary.
pub fn Boundary.is_after(self, path: TreePath) -> Bool {
  match self {
    :before(first) => path.is_before(first)
    :end => true
  }
}

// Whether the boundary has the folder on one side, and something that it could hold on the other.
pub fn Boundary.cuts(self, folder: TreePath) -> Bool {
  // Any other boundary leaves the whole folder on one side, including names that don't exist yet.
  claim result == any path: TreePath {
    path.is_within(folder) and @is_after(path) != @is_after(folder)
  }

  self is :before(first) and first.is_within(folder) and first != folder
}

pub fn Boundary.spelling(self) -> Text {
  match self {
    :before(first) => first.spelling()
    :end => "end"
  }
}

pub fn boundary_from_spelling(text: [u8]) -> Boundary? {
  if text == "end" { :end } else { :before(try tree_path.from_spelling(text)) }
}

pub data Range { from: Boundary, to: Boundary }

pub fn everything() -> Range {
  claim every path: TreePath { result.has(path) }

  Range { from: :before(tree_path.top()), to: :end }
}

// A range has the path at its first boundary, and not the one at its second.
pub fn Range.has(self, path: TreePath) -> Bool { not @from.is_after(path) and @to.is_after(path) }

// Whether the range has this folder, or anything that it could hold. A walk skips the others.
pub fn Range.reaches(self, folder: TreePath) -> Bool {
  claim result == any path: TreePath { path.is_within(folder) and @has(path) }

  @has(folder) or (@from is :before(first) and first.is_within(folder) and @has(first))
}

// The part of the range that comes after the path.
pub fn Range.after(self, done: TreePath) -> Range {
  claim every path: TreePath { result.has(path) == (@has(path) and done.is_before(path)) }
  claim if not @is_backward() {
    not result.is_backward() and (@to.is_after(done) or result.is_empty())
  }

  if @from.is_after(done) { return self }
  Range { from: if @to.is_after(done) { :before(done.successor()) } else { @to }, to: @to }
}

pub fn Range.is_empty(self) -> Bool {
  claim if not @is_backward() {
    result == not any path: TreePath { @has(path) }
  }

  // Any other range has the path at its first boundary.
  prove if @from != @to and not @is_backward() { @from is :before(first) and @has(first) }
  @from == @to
}

// Whether the boundaries have been swapped. Equal ones are fine, and make an empty range.
pub fn Range.is_backward(self) -> Bool { @to is :before(last) and @from.is_after(last) }

// So the search for marks above a node's boundaries opens no folder that the node doesn't need.
pub proof fn reaches_what_it_cuts(range: Range) {
  require not range.is_empty(), not range.is_backward()
  claim range.reaches(tree_path.top())
  claim every folder: TreePath {
    if range.from.cuts(folder) or range.to.cuts(folder) { range.reaches(folder) }
  }
}
