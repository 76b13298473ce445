// Terms for the claims about what a walk has yet to visit.
part of walk

spec fn Level.is_in(self, range: Range) -> Bool {
  every child in @pending { reaches_child(range, @path, child.name) }
}

spec fn is_descending(children: [Child]) -> Bool {
  every j in 0..children.size {
    every i in 0..j { children[j].name.less(children[i].name) }
  }
}

spec fn has_name(children: [Child], name: [u8]) -> Bool {
  children.any(child => child.name == name)
}

// Whether the children have each name that the system has listed so far, if the range reaches it.
spec fn has_all_listed(children: [Child], folder: TreePath, range: Range) -> Bool {
  every FileInfo.read_names(_, _) returned answer {
    answer is :ok(batch) and has_all_reached(children, batch, folder, range)
  }
}

spec fn has_all_reached(
  children: [Child],
  batch: [unix.Entry],
  folder: TreePath,
  range: Range,
) -> Bool {
  every entry in batch {
    if reaches_child(range, folder, entry.name) { has_name(children, entry.name) }
  }
}

// Whether the range reaches the entry with that name in that folder.
spec fn reaches_child(range: Range, folder: TreePath, name: [u8]) -> Bool {
  every path: TreePath {
    if path.names == folder.names + [name] { range.reaches(path) }
  }
}

// Whether a search from the top down has got as far as this folder, and no further.
spec fn Tree.is_deepest_opened(self, folder: OpenFile) -> Bool {
  if look_up.calls.size == 0 {
    folder == @top
  } else {
    last look_up returned :folder(opened) and opened == folder
  }
}
