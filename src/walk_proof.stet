// Terms for the claims about what a walk has done, and has yet to do.
part of walk

spec fn Level.is_in(self, range: Range, rules: NameRules) -> Bool {
  every child in @pending { wants_child(range, rules, @path, child.name) }
}

spec fn is_descending(children: [Child]) -> Bool {
  every j in 0..children.size {
    every i in 0..j { children[j].name.less(children[i].name) }
  }
}

spec fn has_name(children: [Child], name: [u8]) -> Bool {
  children.any(child => child.name == name)
}

// Whether the system has listed that name as being of that kind.
spec fn was_listed(child: Child) -> Bool {
  any FileInfo.read_names(_, _) returned :ok(batch) {
    any entry in batch { entry.name == child.name and entry.kind == child.kind }
  }
}

// Whether the system has listed any name at all.
pub spec fn has_seen_an_entry() -> Bool {
  any FileInfo.read_names(_, _) returned :ok(batch) { not batch.is_empty() }
}

// Whether the children have each name that the system has listed so far, if it's wanted.
spec fn has_all_listed(
  children: [Child],
  folder: TreePath,
  range: Range,
  rules: NameRules,
) -> Bool {
  every FileInfo.read_names(_, _) returned answer {
    answer is :ok(batch) and has_all_reached(children, batch, folder, range, rules)
  }
}

spec fn has_all_reached(
  children: [Child],
  batch: [unix.Entry],
  folder: TreePath,
  range: Range,
  rules: NameRules,
) -> Bool {
  every entry in batch {
    if wants_child(range, rules, folder, entry.name) { has_name(children, entry.name) }
  }
}

// Whether the range reaches the entry with that name in that folder, and it isn't excluded.
spec fn wants_child(range: Range, rules: NameRules, folder: TreePath, name: [u8]) -> Bool {
  reaches_child(range, folder, name) and not rules.excludes(name)
}

spec fn reaches_child(range: Range, folder: TreePath, name: [u8]) -> Bool {
  every path: TreePath {
    if path.names.last() is some(last) and last == name and path.names == folder.names + [last] {
      range.reaches(path)
    }
  }
}

// Whether a search from the top down has got as far as this folder, and no further.
spec fn Tree.is_deepest_opened(self, folder: OpenFile) -> Bool {
  if look_up.calls.size == 0 {
    folder == @top
  } else {
    last look_up returned :folder(opened) and opened == folder
  }
}

// Whether the entry has been visited if it's in the range, and listed if it's an open folder.
spec fn is_dealt_with(path: TreePath, is_open: Bool, range: Range) -> Bool {
  (not range.has(path) or any show(entry, _) returned _ { entry.path == path })
    and (not is_open or enter(_, path) returned _)
}

spec fn has_dealt_with_all_found(range: Range) -> Bool {
  after open_child(_, _, path) returned found {
    found is :gone or is_dealt_with(path, found is :folder(_), range)
  }
}

// Whether each child of every folder that was listed has been looked up, or is still pending.
spec fn has_looked_up_all_but(levels: [Level]) -> Bool {
  after enter(_, above, _, _) returned listed {
    every child in listed.pending {
      (any open_child(_, asked, path) returned _ {
        asked == child and path.names == above.names + [child.name]
      })
        or (above.names.size < levels.size
          and levels[above.names.size].path == above
          and levels[above.names.size].pending.has(child))
    }
  }
}

// Whether this is the open folder that was listed as the one that the path is in.
spec fn is_parent_of(parent: OpenFile, child: TreePath) -> Bool {
  child.names.size > 0 and any enter(folder, path, _, _) returned _ {
    folder == parent and path.names == child.names[..child.names.size - 1]
  }
}

spec fn Handle.stands_for(self, found: Found, parent: OpenFile) -> Bool {
  match self {
    :folder(folder) => found is :folder(opened) and opened == folder
    :unreadable_folder => found is :unreadable_folder
    :in_folder(folder) => found is :other and folder == parent
  }
}
