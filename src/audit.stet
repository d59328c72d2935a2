// A last check that the findings are safe to act on. It shares no logic with the search for them.
import ./contents { Contents }
import ./tree { EntryId, Tree }

spec fn is_removed(tree: Tree, extras: [EntryId], id: EntryId) -> Bool {
  any extra in extras { extra <= id < tree.entries[extra].end }
}

// Everything in what's extra was read without a problem.
pub spec fn are_all_known(tree: Tree, contents: Contents, extras: [EntryId]) -> Bool {
  every id, entry in tree.entries {
    if is_removed(tree, extras, id) {
      entry.problem is none and (entry.kind is :folder(_) or contents.of_entry[id] is not none)
    }
  }
}

// Removing all that's extra leaves a copy of everything, in an entry that had no problem.
pub spec fn lose_nothing(tree: Tree, contents: Contents, extras: [EntryId]) -> Bool {
  every id in 0..tree.entries.size {
    if contents.of_entry[id] is not none and is_removed(tree, extras, id) {
      any other in 0..tree.entries.size {
        contents.of_entry[other] == contents.of_entry[id]
          and tree.entries[other].problem is none
          and not is_removed(tree, extras, other)
      }
    }
  }
}

// No extra entry is listed twice, or is inside another.
pub spec fn are_apart(tree: Tree, extras: [EntryId]) -> Bool {
  every at in 1..extras.size {
    tree.entries.get(extras[at - 1]) is some(earlier) and earlier.end <= extras[at]
  }
}

// Returns whether each entry is at or below one of `extras`.
fn mark_removed(tree: Tree, extras: [EntryId]) -> List<Bool> {
  claim result.size == tree.entries.size
  claim every id in 0..result.size { result[id] == is_removed(tree, extras, id) }

  var removed = List.filled(tree.entries.size, false)
  for extra in extras { removed[extra..tree.entries[extra].end].fill(true) }

  removed
}

// `extras` have to be in ascending order.
pub fn is_safe(tree: Tree, contents: Contents, extras: [EntryId]) -> Bool {
  require contents.of_entry.size == tree.entries.size
  claim if result { are_apart(tree, extras) }
  claim if result { are_all_known(tree, contents, extras) }
  claim if result { lose_nothing(tree, contents, extras) }

  for at in 1..extras.size {
    if extras[at] < tree.entries[extras[at - 1]].end { return false }
  }

  removed = mark_removed(tree, extras)
  var survivors = List<EntryId?>.filled(contents.copies.size, none)
  for id, entry in tree.entries {
    invariant every content, survivor in survivors {
      if survivor is some(other) {
        other < tree.entries.size
          and contents.of_entry[other] == content
          and tree.entries[other].problem is none
          and not removed[other]
      }
    }

    if not removed[id] and entry.problem is none and contents.of_entry[id] is some(content) {
      survivors[content] = id
    }
  }

  for id, entry in tree.entries {
    if not removed[id] { continue }
    if entry.problem is not none { return false }
    if contents.of_entry[id] is some(content) {
      if survivors[content] is none { return false }
    } else if entry.kind is not :folder(_) {
      return false
    }
  }

  true
}
