// Takes what's inside a .git folder off the findings. It can go only with that whole folder.
import ./findings { Choice, Finding, Relation }
import ./tree { EntryId, Tree }

// True if no folder that's called near, and nothing that's called extra, is inside a .git folder.
pub spec fn lies_outside_git(tree: Tree, relation: Relation, extras: [EntryId]) -> Bool {
  every id in if relation is :near(near) { [near.folder] } else { extras } {
    tree.entries.get(id) is some(entry) and entry.git_place is not :inside
  }
}

pub spec fn leave_git_whole(tree: Tree, found: [Finding]) -> Bool {
  every finding in found { lies_outside_git(tree, finding.relation, finding.extras) }
}

// Returns what's left of the choice without what's inside a .git folder, if anything is.
pub fn trim(tree: Tree, choice: Choice) -> Choice? {
  claim if result is some(left) { lies_outside_git(tree, left.relation, left.extras) }

  if choice.relation is :near(near) {
    return if tree.entries[near.folder].git_place is :inside { none } else { choice }
  }

  extras = choice.extras.filter(id => tree.entries[id].git_place is not :inside)
  if extras.is_empty() { none } else { Choice { ..choice, extras } }
}
