// How a change to the branches at some levels shows in all the rows that are held back.
part of builder

spec fn held_at(branches: [Page], index: Int) -> [Entry] {
  if branches.get(index) is some(branch) { branch.entries } else { [] }
}

spec fn is_empty_below(branches: [Page], index: Int) -> Bool {
  every lower in 0..index { held_at(branches, lower).is_empty() }
}

spec fn is_same_below(now: [Page], was: [Page], index: Int) -> Bool {
  every lower in 0..index { held_at(now, lower) == held_at(was, lower) }
}

// The branches from `index` up have gained the rows of these entries, and the others are the same.
spec fn has_gained(now: [Page], was: [Page], index: Int, added: [Entry]) -> Bool {
  is_same_below(now, was, index) and every disk: StoredRows {
    if writes_agree_with(disk) {
      rows_in(edge_from(now, index), disk)
        == rows_in(edge_from(was, index), disk) + rows_in(added, disk)
    }
  }
}

proof fn same_edge(now: [Page], was: [Page], index: Int) {
  require index >= 0,
    every higher in index..max(now.size, was.size) { held_at(now, higher) == held_at(was, higher) }
  decreases max(now.size, was.size) - index
  claim edge_from(now, index) == edge_from(was, index)

  if index < max(now.size, was.size) { same_edge(now, was, index + 1) }
}

proof fn whole_edge(now: [Page], was: [Page], index: Int, added: [Entry]) {
  require index >= 0, is_same_below(now, was, index), added.is_empty() or is_empty_below(was, index)
  decreases index
  claim every disk: StoredRows {
    if rows_in(edge_from(now, index), disk)
        == rows_in(edge_from(was, index), disk) + rows_in(added, disk) {
      rows_in(edge_from(now, 0), disk) == rows_in(edge_from(was, 0), disk) + rows_in(added, disk)
    }
  }

  if index > 0 {
    prove edge_from(now, index - 1) == edge_from(now, index) + held_at(now, index - 1)
    prove edge_from(was, index - 1) == edge_from(was, index) + held_at(was, index - 1)
    whole_edge(now, was, index - 1, added)
  }
}
