// Deals with the folders that only have hard links to their container's files. Such a folder wastes
// nothing, and is passed over. But later choices can show that either answer was wrong:
//
// - A folder was passed over, and the names that it relied on then became extra, or were passed
//   over too. No choice depends on its staying, so `contain_stranded` just adds the missing one.
// - A folder was called extra, and its container was then replaced by one that it only has links
//   to. Later choices took it to be gone, so they all have to be made again, after `start_over`.
import bitset { BitSet }
import ./containers { Containers }
import ./folders { Twins }
import ./hard_links
import ./plan { Plan }
import ./tree { EntryId, Tree }

// What the attempts that had to start over say of a folder, or of one above it.
type Verdict =
  | unsuspected
  | suspected  // It was wrongly extra. It's passed over, but can go late or as an identical folder.
  | confirmed  // It was wrongly extra even so. It's left alone, so that the attempts end.

pub type LinkedFolders {
  verdicts: List<Verdict>,        // for each entry
  passed_over: List<Twins> = [],  // the sets in which this attempt has passed over some folder
}

pub fn LinkedFolders.new(tree: Tree) -> LinkedFolders {
  LinkedFolders { verdicts: List.filled(tree.entries.size, Verdict.unsuspected) }
}

pub fn LinkedFolders.is_left_alone(self, id: EntryId) -> Bool { @verdicts[id] is :confirmed }

// Passes over the twins that are only other names for the container's files, and returns the rest.
pub fn LinkedFolders.pass_over(
  edit self,
  plan: Plan,
  twins: Twins,
  container: EntryId,
) -> List<EntryId> {
  unsuspected = twins.filter(id => @verdicts[id] is :unsuspected)
  separate = unsuspected.folders.filter(id => {
    hard_links.is_separate_with_twins(plan, id, unsuspected, container)
  })

  if separate.size < twins.folders.size { @passed_over.push(twins) }
  separate
}

// Prepares for another attempt, after one that wrongly called these folders extra.
pub fn LinkedFolders.start_over(edit self, tree: Tree, wrongly_extra: [EntryId]) {
  @passed_over.clear()
  for folder in wrongly_extra {
    is_repeat = @verdicts[folder] is not :unsuspected
    for edit verdict in @verdicts[folder..tree.entries[folder].end] {
      if is_repeat { verdict = :confirmed } else if verdict is :unsuspected { verdict = :suspected }
    }
  }
}

// A file is stranded if it has a real copy that remains, and each of its own names is extra or in a
// folder that was passed over. Those folders then rely on names that go, or on each other.
fn LinkedFolders.stranded_files(self, plan: Plan) -> BitSet {
  tree = plan.tree
  var passed = BitSet.new()
  for twins in @passed_over {
    for id in twins.folders.filter(id => plan.remains(id)) {
      _ = passed.add_range(id, tree.entries[id].end)
    }
  }

  files = BitSet.of(passed.iter().filter_map(id => tree.file_with_bytes(id)))
  BitSet.of(files.iter().filter(file => {
    names = tree.files[file].names
    content = plan.contents.of_entry[names[0]] else panic("a candidate's files were all compared")
    names.all(id => passed.has(id) or not plan.remains(id))
      and plan.contents.copies[content].any(id => {
        plan.remains(id) and tree.file_with_bytes(id) != file
      })
  }))
}

// Looks for a container that isn't shunned, and calls extra the twins that are real copies of its
// files, or whose links to them are extra by now. A link in a subfolder is left to that subfolder's
// finding. Returns false if there are no such twins.
fn contain_late(edit plan: Plan, containers: Containers, twins: Twins, shunned: BitSet) -> Bool {
  tree = plan.tree

  // Copies that are extra don't count here, since their findings may rely on a part of the twins.
  container =
    containers.find(twins, id => plan.remains(id) and not shunned.has(id)) else return false
  extras = twins.folders.filter(folder => {
    hard_links.is_real_copy(tree, folder, twins, container) or tree.children(folder).any(id => {
      tree.file_with_bytes(id) is not none and hard_links.is_separate(plan, id, container)
    })
  })

  if not extras.is_empty() { plan.record(:contained, container, extras) }
  not extras.is_empty()
}

// Looks again for a container for each folder that was passed over and has a stranded file, which
// would otherwise be listed singly. Returns true if some became extra, which may strand more.
pub fn LinkedFolders.contain_stranded(self, edit plan: Plan, containers: Containers) -> Bool {
  tree = plan.tree
  stranded = @stranded_files(plan)
  count = plan.choices.size
  for all in @passed_over {
    twins = all.filter(id => plan.remains(id) and not @is_left_alone(id))
    files = Set.of(
      twins.folders.filter_map(id => tree.files_at(id).first_where(file => stranded.has(file)))
    )
    if files.is_empty() or contain_late(edit plan, containers, twins, BitSet.new()) { continue }

    // A container that has no name for those files has real copies of them.
    names = files.keys().flat_map(file => tree.files[file].names)
    links = names.filter(id => plan.remains(id) and not twins.holds(tree, id))
    var shunned = tree.folders_above(links)
    for id in links { shunned.add(id) }
    _ = contain_late(edit plan, containers, twins, shunned)
  }

  plan.choices.size > count
}
