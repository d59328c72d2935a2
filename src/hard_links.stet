// Tells a copy from an entry that only has other names for the kept files, and so wastes nothing.
// The three tests differ in which of a file's names in the kept entry count as such links.
import ./folders { Twins }
import ./plan { Plan }
import ./tree { EntryId, Tree }

// Returns true if some file at `id` has bytes, and no other name in `kept` that counts.
fn has_own_file(tree: Tree, id: EntryId, kept: EntryId, counts: fn(EntryId) -> Bool) -> Bool {
  tree.files_at(id).any(file => {
    names_in_kept = tree.within(kept, tree.files[file].names)
    tree.files[file].stamp.size > 0
      and not names_in_kept.any(name => counts(name) and not tree.holds(id, name))
  })
}

// For an entry that goes by itself. A name that's extra doesn't count, since it goes too.
pub fn is_separate(plan: Plan, id: EntryId, kept: EntryId) -> Bool {
  has_own_file(plan.tree, id, kept, name => not plan.is_extra(name))
}

// For a folder that goes together with its twins, so that names in those don't count either.
pub fn is_separate_with_twins(plan: Plan, folder: EntryId, twins: Twins, kept: EntryId) -> Bool {
  has_own_file(plan.tree, folder, kept, name => {
    not plan.is_extra(name) and not twins.holds(plan.tree, name)
  })
}

// The same, but for the drive as it is, in which a name counts even if it's extra.
pub fn is_real_copy(tree: Tree, folder: EntryId, twins: Twins, kept: EntryId) -> Bool {
  has_own_file(tree, folder, kept, name => not twins.holds(tree, name))
}
