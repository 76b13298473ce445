// A list of paths, in the order of a walk. There are millions, and few are ever asked for, so each
// keeps only its last name and the position of its folder.
import ./tree_path { TreePath }

pub type PathList {
  items: List<Item> = [],
  names: List<u8> = [],        // the last name of each path, one after another
  ancestors: List<Size> = [],  // the positions that lead from the top to the latest path
  pub readonly latest: TreePath = tree_path.top(),
  pub readonly all: ProofOnly<List<TreePath>> = proof_only([]),
}
  // The paths start at the top of the tree, and are in order.
  claim @all.size == @items.size
  claim @all.is_empty() or @all[0].names.is_empty()
  claim if @all.is_empty() { @latest.names.is_empty() } else { @latest == @all[@all.size - 1] }
  claim every j in 0..@all.size {
    every i in 0..j { @all[i].is_before(@all[j]) }
  }

  // Each is its folder's path and one more name.
  claim every item in @items { item.name_end <= @names.size }
  claim @names.size == if @items.is_empty() { 0 } else { @items[@items.size - 1].name_end }
  claim every at in 1..@items.size {
    @items[at].parent < at
      and @items[at - 1].name_end <= @items[at].name_end
      and @all[at].names.size > 0
      and @all[at].names[..@all[at].names.size - 1] == @all[@items[at].parent].names
      and @all[at].names[@all[at].names.size - 1]
        == @names[@items[at - 1].name_end..@items[at].name_end]
  }

  claim @ancestors.size == if @all.is_empty() { 0 } else { @latest.names.size + 1 }
  claim every depth, at in @ancestors {
    at < @all.size and @all[at].names == @latest.names[..depth]
  }

type Item { parent: Size, name_end: Size }

pub fn PathList.new() -> PathList {
  claim result.all.is_empty()

  PathList {}
}

pub fn PathList.size(self) -> Size { @items.size }

pub fn PathList.push(edit self, path: TreePath) {
  require if @size() == 0 { path.names.is_empty() } else { path.may_follow(@latest) }
  claim @all == old @all + [path]

  depth = path.names.size
  var parent: Size = 0
  if path.names.last() is some(name) {
    parent = @ancestors[depth - 1]
    @names.extend(name)
    @latest.names.truncate(depth - 1)
    @latest.names.push(name)
  }

  @ancestors.truncate(depth)
  @ancestors.push(@items.size)
  @items.push(Item { parent, name_end: @names.size })
  @all = proof_only(@all + [path])
}

pub fn PathList.get(self, index: Size) -> TreePath {
  require index < @size()
  claim result == @all[index]

  var path = tree_path.top(), at = index
  while at > 0 {
    invariant at < @all.size and @all[at].names + path.names.reversed() == @all[index].names

    path.names.push(copy @names[@items[at - 1].name_end..@items[at].name_end])
    at = @items[at].parent
  }

  path.names.reverse()
  path
}
