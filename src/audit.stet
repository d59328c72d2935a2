// A last check that the findings are safe to act on. It shares no logic with the search for them.
import ./contents { ContentId, Contents }
import ./findings { Finding }
import ./likeness { Near }
import ./tree { EntryId, Tree }

pub spec fn is_removed(tree: Tree, extras: [EntryId], id: EntryId) -> Bool {
  any extra in extras { extra <= id < tree.entries[extra].end }
}

// Everything in what's extra was read without a problem.
pub spec fn are_all_known(tree: Tree, contents: Contents, extras: [EntryId]) -> Bool {
  every id, entry in tree.entries {
    if is_removed(tree, extras, id) {
      entry.problem is none and (entry.kind is :folder(_) or contents.of_entry[id] is not none)
    }
  }
}

// Removing all that's extra leaves a copy of everything, in an entry that had no problem.
pub spec fn lose_nothing(tree: Tree, contents: Contents, extras: [EntryId]) -> Bool {
  every id in 0..tree.entries.size {
    if contents.of_entry[id] is not none and is_removed(tree, extras, id) {
      any other in 0..tree.entries.size {
        contents.of_entry[other] == contents.of_entry[id]
          and tree.entries[other].problem is none
          and not is_removed(tree, extras, other)
      }
    }
  }
}

// No extra entry is listed twice, or is inside another.
pub spec fn are_apart(tree: Tree, extras: [EntryId]) -> Bool {
  every at in 1..extras.size {
    tree.entries.get(extras[at - 1]) is some(earlier) and earlier.end <= extras[at]
  }
}

// Everything in the extras has a copy in the kept entry, and not just in an extra below that.
pub spec fn kept_has_copies(tree: Tree, contents: Contents, finding: Finding) -> Bool {
  every id in 0..tree.entries.size {
    if contents.of_entry[id] is not none and is_removed(tree, finding.extras, id) {
      any other in finding.kept..tree.entries[finding.kept].end {
        contents.of_entry[other] == contents.of_entry[id]
          and not is_removed(tree, finding.extras, other)
      }
    }
  }
}

// The entries at this offset from `a` and from `b` have the same content, name and place, and no
// problem. The names of `a` and `b` themselves may differ.
spec fn match_at(tree: Tree, contents: Contents, a: EntryId, b: EntryId, offset: Int) -> Bool {
  one = tree.entries[a + offset]
  other = tree.entries[b + offset]
  content = contents.of_entry[a + offset]
  are_folders = one.kind is :folder(_) and other.kind is :folder(_)
  have_one_parent = one.parent is some(p) and other.parent is some(q) and p - a == q - b
  one.problem is none
    and other.problem is none
    and content == contents.of_entry[b + offset]
    and (content is not none or are_folders)
    and (offset == 0 or (one.name == other.name and have_one_parent))
}

spec fn are_identical(tree: Tree, contents: Contents, a: EntryId, b: EntryId) -> Bool {
  one = tree.entries.get(a) else return false
  other = tree.entries.get(b) else return false
  one.end - a == other.end - b
    and every offset in 0..one.end - a { match_at(tree, contents, a, b, offset) }
}

spec fn has_right_kind(tree: Tree, finding: Finding, id: EntryId) -> Bool {
  entry = tree.entries.get(id) else return false
  if finding.relation is :same_file { entry.kind is :file(_) } else { entry.kind is :folder(_) }
}

// The path from `a_top` down to `a` has the same names as the one from `b_top` down to `b`.
pub spec fn have_one_path(
  tree: Tree,
  a_top: EntryId,
  a: EntryId,
  b_top: EntryId,
  b: EntryId,
) -> Bool {
  decreases a

  if a == a_top or b == b_top { return a == a_top and b == b_top }
  one = tree.entries.get(a) else return false
  other = tree.entries.get(b) else return false
  (some(one_parent), some(other_parent)) = (one.parent, other.parent) else return false
  one.name == other.name
    and one_parent < a
    and have_one_path(tree, a_top, one_parent, b_top, other_parent)
}

// The near folder is apart from the kept one, and nothing in it has a problem. The finding's extras
// are just its files and links that have no `diff` or `only` line.
pub spec fn lists_the_rest(tree: Tree, finding: Finding, near: Near) -> Bool {
  folder = tree.entries.get(near.folder) else return false
  kept = tree.entries.get(finding.kept) else return false
  (folder.end <= finding.kept or kept.end <= near.folder)
    and (every extra in finding.extras { near.folder <= extra < folder.end })
    and every id, entry in tree.entries {
      if near.folder <= id < folder.end {
        is_listed = any line in near.unmatched { line.file == id }
        entry.problem is none and match entry.kind {
          :folder(_) => not finding.extras.has(id)
          :file(_) | :link(_, _) => entry.end == id + 1 and finding.extras.has(id) != is_listed
          :other => false
        }
      }
    }
}

// Each of the extras has a copy at the same path in the kept folder.
pub spec fn match_by_path(tree: Tree, contents: Contents, finding: Finding, near: Near) -> Bool {
  finding.extras.size == near.matches.size and every at, found in near.matches {
    found.file == finding.extras[at]
      and contents.of_entry.get(found.file) is some(some(content))
      and contents.of_entry.get(found.counterpart) is some(some(kept_content))
      and content == kept_content
      and have_one_path(tree, near.folder, found.file, finding.kept, found.counterpart)
  }
}

// The finding's entries are what its heading calls them. Except in a near folder, its extras are
// identical to each other, and unless they're only contained in the kept entry, to that too.
spec fn fits_heading(tree: Tree, contents: Contents, finding: Finding) -> Bool {
  if finding.relation is :near(near) {
    return lists_the_rest(tree, finding, near) and match_by_path(tree, contents, finding, near)
  }

  first = finding.extras.first() else return false
  model = if finding.relation is :contained { first } else { finding.kept }
  has_right_kind(tree, finding, finding.kept) and every extra in finding.extras {
    has_right_kind(tree, finding, extra) and are_identical(tree, contents, model, extra)
  }
}

// Returns whether each entry is at or below one of `extras`.
fn mark_removed(tree: Tree, extras: [EntryId]) -> List<Bool> {
  claim result.size == tree.entries.size
  claim every id in 0..result.size { result[id] == is_removed(tree, extras, id) }

  var removed = List.filled(tree.entries.size, false)
  for extra in extras { removed[extra..tree.entries[extra].end].fill(true) }

  removed
}

// `extras` have to be in ascending order.
fn is_safe(tree: Tree, contents: Contents, extras: [EntryId]) -> Bool {
  require contents.of_entry.size == tree.entries.size
  claim if result { are_apart(tree, extras) }
  claim if result { are_all_known(tree, contents, extras) }
  claim if result { lose_nothing(tree, contents, extras) }

  for at in 1..extras.size {
    if extras[at] < tree.entries[extras[at - 1]].end { return false }
  }

  removed = mark_removed(tree, extras)
  var survivors = List<EntryId?>.filled(contents.copies.size, none)
  for id, entry in tree.entries {
    invariant every content, survivor in survivors {
      if survivor is some(other) {
        other < tree.entries.size
          and contents.of_entry[other] == content
          and tree.entries[other].problem is none
          and not removed[other]
      }
    }

    if not removed[id] and entry.problem is none and contents.of_entry[id] is some(content) {
      survivors[content] = id
    }
  }

  for id, entry in tree.entries {
    if not removed[id] { continue }
    if entry.problem is not none { return false }
    if contents.of_entry[id] is some(content) {
      if survivors[content] is none { return false }
    } else if entry.kind is not :folder(_) {
      return false
    }
  }

  true
}

fn has_copies(tree: Tree, contents: Contents, finding: Finding) -> Bool {
  require contents.of_entry.size == tree.entries.size and finding.kept < tree.entries.size
  claim if result { kept_has_copies(tree, contents, finding) }

  var removed = Set<EntryId>(), needed = Set<ContentId>()
  for at, extra in finding.extras {
    invariant every id in 0..tree.entries.size {
      if is_removed(tree, finding.extras[..at], id) { removed.has(id) }
    }

    invariant every id in removed {
      contents.of_entry.get(id) is some(held)
        and (held is none or held is some(content) and needed.has(content))
    }

    for id in extra..tree.entries[extra].end {
      invariant every done in 0..tree.entries.size {
        if is_removed(tree, finding.extras[..at], done) or extra <= done < id { removed.has(done) }
      }

      invariant every done in removed {
        contents.of_entry.get(done) is some(held)
          and (held is none or held is some(content) and needed.has(content))
      }

      removed.add(id)
      if contents.of_entry[id] is some(content) { needed.add(content) }
    }
  }

  needed.all(content => {
    tree.within(finding.kept, contents.copies[content]).any(id => {
      tree.holds(finding.kept, id) and contents.of_entry[id] == content and not removed.has(id)
    })
  })
}

fn is_identical(tree: Tree, contents: Contents, a: EntryId, b: EntryId) -> Bool {
  require contents.of_entry.size == tree.entries.size
  claim if result { are_identical(tree, contents, a, b) }

  count = tree.entries[a].end - a
  if tree.entries[b].end - b != count { return false }

  for offset in 0..count {
    one = tree.entries[a + offset]
    other = tree.entries[b + offset]
    content = contents.of_entry[a + offset]
    if one.problem is not none or other.problem is not none { return false }
    if content != contents.of_entry[b + offset] { return false }
    if content is none and not (one.kind is :folder(_) and other.kind is :folder(_)) {
      return false
    }

    if offset == 0 { continue }

    (some(one_parent), some(other_parent)) = (one.parent, other.parent) else return false
    if one.name != other.name or one_parent - a != other_parent - b { return false }
  }

  true
}

fn is_at_same_path(tree: Tree, a_top: EntryId, a: EntryId, b_top: EntryId, b: EntryId) -> Bool {
  claim if result { have_one_path(tree, a_top, a, b_top, b) }

  var one = a, other = b
  while one != a_top and other != b_top {
    one_parent = tree.entries[one].parent else return false
    other_parent = tree.entries[other].parent else return false
    if one_parent >= one or tree.entries[one].name != tree.entries[other].name { return false }
    one = one_parent
    other = other_parent
  }

  one == a_top and other == b_top
}

fn is_matched_by_path(tree: Tree, contents: Contents, finding: Finding, near: Near) -> Bool {
  claim if result { match_by_path(tree, contents, finding, near) }

  finding.extras == near.matches.map(found => found.file) and near.matches.all(found => {
    contents.of_entry[found.file] is not none
      and contents.of_entry[found.file] == contents.of_entry[found.counterpart]
      and is_at_same_path(tree, near.folder, found.file, finding.kept, found.counterpart)
  })
}

fn is_rest_listed(tree: Tree, finding: Finding, near: Near) -> Bool {
  require finding.kept < tree.entries.size
  claim if result { lists_the_rest(tree, finding, near) }

  if tree.overlap(near.folder, finding.kept) { return false }
  if not finding.extras.all(extra => tree.holds(near.folder, extra)) { return false }

  extras = Set.of(finding.extras)
  listed = Set.of(near.unmatched.map(line => line.file))
  for id in near.folder..tree.entries[near.folder].end {
    entry = tree.entries[id]
    is_right = match entry.kind {
      :folder(_) => not extras.has(id)
      :file(_) | :link(_, _) => entry.end == id + 1 and extras.has(id) != listed.has(id)
      :other => false
    }

    if entry.problem is not none or not is_right { return false }
  }

  true
}

fn is_right_kind(tree: Tree, finding: Finding, id: EntryId) -> Bool {
  kind = tree.entries[id].kind
  if finding.relation is :same_file { kind is :file(_) } else { kind is :folder(_) }
}

fn is_true(tree: Tree, contents: Contents, finding: Finding) -> Bool {
  require contents.of_entry.size == tree.entries.size
  claim if result { kept_has_copies(tree, contents, finding) }
  claim if result { fits_heading(tree, contents, finding) }

  if finding.relation is :near(near) {
    return is_rest_listed(tree, finding, near)
      and is_matched_by_path(tree, contents, finding, near)
      and has_copies(tree, contents, finding)
  }

  first = finding.extras.first() else return false
  model = if finding.relation is :contained { first } else { finding.kept }
  is_right_kind(tree, finding, finding.kept)
    and finding.extras.all(extra => is_right_kind(tree, finding, extra))
    and finding.extras.all(extra => is_identical(tree, contents, model, extra))
    and has_copies(tree, contents, finding)
}

// Returns all the findings' extras, in ascending order.
pub fn extras_of(found: [Finding]) -> List<EntryId> {
  claim is_permutation(result, found.flat_map(finding => finding.extras))

  found.flat_map(finding => finding.extras).sorted()
}

// All that the audit checks.
pub spec fn are_sound(tree: Tree, contents: Contents, found: [Finding], extras: [EntryId]) -> Bool {
  are_apart(tree, extras)
    and are_all_known(tree, contents, extras)
    and lose_nothing(tree, contents, extras)
    and every finding in found {
      finding.kept < tree.entries.size
        and not is_removed(tree, extras, finding.kept)
        and kept_has_copies(tree, contents, finding)
        and fits_heading(tree, contents, finding)
    }
}

pub fn passes(tree: Tree, contents: Contents, found: [Finding]) -> Bool {
  require contents.of_entry.size == tree.entries.size
  claim if result { are_sound(tree, contents, found, extras_of(found)) }

  extras = extras_of(found)
  removed = mark_removed(tree, extras)
  is_safe(tree, contents, extras)
    and found.all(finding => not removed[finding.kept] and is_true(tree, contents, finding))
}
