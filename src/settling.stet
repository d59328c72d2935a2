// Settles the identical and contained folders from the top down, apart from those passed over for
// their hard links, which come last.
import bitset { BitSet }
import ./containers { Containers }
import ./findings { Choice, Relation }
import ./folders { Twins }
import ./hard_links
import ./plan { Plan }
import ./tree { EntryId }

type Settler {
  plan: Plan,
  times_linked: List<u8>,         // how many earlier tries found the entry to be only hard links
  passed_over: List<Twins> = [],  // of which some were only hard links to their container's files
}

// A folder that a try found to be only hard links is passed over in the next, but can still go late
// or as an identical one. If it's found so again, it stays, so that the tries end.
fn Settler.is_given_up(self, id: EntryId) -> Bool { @times_linked[id] >= 2 }

// Returns true if `folder` is a near one's subfolder with some of its matches, and the twins are in
// the folder that's kept for that.
fn Settler.is_outranked(self, folder: EntryId, twins: Twins) -> Bool {
  @plan.is_in_near_folder(folder)
    and @plan.roles[folder..@plan.tree.entries[folder].end].any(role => {
      role is :matched(choice) and twins.overlap(@plan.tree, @plan.choices[choice].kept)
    })
}

// Returns true if all that's in the twins has a copy outside them that remains.
fn Settler.can_go(self, twins: Twins) -> Bool {
  rarest_first = twins.contents.sorted_by(content => @plan.contents.copies[content].size)
  rarest_first.all(content => {
    @plan.contents.copies[content].any(id => @plan.remains(id) and not twins.holds(@plan.tree, id))
  })
}

// Returns a container for the twins in which some of the copies are to be removed themselves.
fn Settler.container_with_extras(self, containers: Containers, twins: Twins) -> EntryId? {
  if not @can_go(twins) { return none }

  // Such a copy doesn't count if its finding has already paired it with the twins.
  container = try containers.find(twins, id => {
    @plan.remains(id)
      or (@plan.contents.of_entry[id] is not none
        and not twins.overlap(@plan.tree, @plan.kept_for(id)))
  })

  are_real_copies =
    twins.folders.all(id => hard_links.is_real_copy(@plan.tree, id, twins, container))
  if are_real_copies and not @is_outranked(container, twins) { container } else { none }
}

// Returns true if a hollow folder can be kept for the others, which are identical to it. A near
// one's subfolder can't if they're where its matches are kept.
fn Settler.can_stand_for(self, folder: EntryId, others: Twins) -> Bool {
  is_circular = @plan.is_in_near_folder(folder)
    and @plan.last_twins[folder..@plan.tree.entries[folder].end].any(
      twin => others.holds(@plan.tree, twin)
    )
  not is_circular and not @is_outranked(folder, others)
}

// Returns the twins that are more than other names for the container's files.
fn Settler.separate_twins(self, removable: Twins, container: EntryId) -> List<EntryId> {
  twins = removable.filter(id => @times_linked[id] == 0)
  twins.folders.filter(id => hard_links.is_separate_with_twins(@plan, id, twins, container))
}

// Keeps one of these identical entries, and calls the others extra.
fn keep_one(edit plan: Plan, relation: Relation, copies: [EntryId]) {
  if copies.size < 2 { return }
  kept = plan.best_to_keep(copies)
  extras = copies.filter(id => {
    id != kept and plan.may_be_extra(id) and hard_links.is_separate(plan, id, kept)
  })

  if not extras.is_empty() { plan.record(relation, kept, extras) }
}

fn Settler.settle_folders(edit self, containers: Containers, all_twins: Twins) {
  twins = all_twins.filter(id => @plan.remains(id))
  removable = twins.filter(id => @plan.may_be_extra(id))
  if removable.folders.is_empty() { return }

  found =
    containers.find(twins, id => @plan.remains(id)) else @container_with_extras(containers, twins)

  // A twin that's only hard links to the container's files wastes nothing, and is passed over.
  if found is some(container) {
    extras = @separate_twins(removable, container)
    if extras.size < removable.folders.size { @passed_over.push(removable) }
    if not extras.is_empty() { return @plan.record(:contained, container, extras) }
  }

  may_keep_hollow = twins.folders.any(id => @plan.hollow.has(id)) and @can_go(removable)
  copies = twins.folders.filter(id => {
    not @is_given_up(id)
      and (not @plan.hollow.has(id) or (may_keep_hollow and @can_stand_for(id, removable)))
  })

  keep_one(edit @plan, :same_folder, copies)
}

// A file is stranded if it has a real copy that remains, and each of its own names is extra or in a
// folder that was passed over. Those folders then rely on names that go, or on each other.
fn Settler.stranded_files(self) -> BitSet {
  var passed = BitSet.new()
  for twins in @passed_over {
    for id in twins.folders.filter(id => @plan.remains(id)) {
      _ = passed.add_range(id, @plan.tree.entries[id].end)
    }
  }

  files = BitSet.of(passed.iter().filter_map(id => @plan.tree.file_with_bytes(id)))
  BitSet.of(files.iter().filter(file => {
    names = @plan.tree.files[file].names
    content = @plan.contents.of_entry[names[0]] else panic("a candidate's files were all compared")
    names.all(id => passed.has(id) or not @plan.remains(id))
      and @plan.contents.copies[content].any(
        id => @plan.remains(id) and @plan.tree.file_with_bytes(id) != file
      )
  }))
}

// Looks for a container that isn't shunned, and calls extra the twins that are real copies of its
// files, or whose links to them are extra by now. A link in a subfolder is left to that subfolder's
// finding. Returns false if there are no such twins.
fn Settler.contain_late(edit self, containers: Containers, twins: Twins, shunned: BitSet) -> Bool {
  // Copies that are extra don't count here, since their findings may rely on a part of the twins.
  container =
    containers.find(twins, id => @plan.remains(id) and not shunned.has(id)) else return false
  extras = twins.folders.filter(folder => {
    hard_links.is_real_copy(@plan.tree, folder, twins, container)
      or @plan.tree.children(folder).any(id => {
        @plan.tree.file_with_bytes(id) is not none and hard_links.is_separate(@plan, id, container)
      })
  })

  if not extras.is_empty() { @plan.record(:contained, container, extras) }
  not extras.is_empty()
}

// Tries again for each folder that was passed over and has a stranded file, which would otherwise
// be listed singly. Returns true if some became extra.
fn Settler.settle_passed_over(edit self, containers: Containers) -> Bool {
  stranded = @stranded_files()
  count = @plan.choices.size
  for all in copy @passed_over {
    twins = all.filter(id => @plan.remains(id) and not @is_given_up(id))
    files = Set.of(
      twins.folders.filter_map(
        id => @plan.tree.files_at(id).first_where(file => stranded.has(file))
      )
    )
    if files.is_empty() or @contain_late(containers, twins, BitSet.new()) { continue }

    // A container that has no name for those files has real copies of them.
    names = files.keys().flat_map(file => @plan.tree.files[file].names)
    links = names.filter(id => @plan.remains(id) and not twins.holds(@plan.tree, id))
    var shunned = @plan.tree.folders_above(links)
    for id in links { shunned.add(id) }
    _ = @contain_late(containers, twins, shunned)
  }

  @plan.choices.size > count
}

// Settles the identical and contained folders. If an extra turns out to be only hard links, it
// starts again without that one, since later choices took it to be gone.
pub fn settle(take start: Plan, containers: Containers, candidates: [Twins]) -> Plan {
  from start

  var times_linked = List.filled(start.tree.entries.size, u8(0))
  loop {
    var settler = Settler { plan: start, times_linked }
    for twins in candidates { settler.settle_folders(containers, twins) }
    while settler.settle_passed_over(containers) {}

    redirected = settler.plan.revise_choices()
    linked = redirected.flat_map(index => {
      Choice { kept, extras, .. } = settler.plan.choices[index]
      extras.filter(id => not hard_links.is_separate(settler.plan, id, kept))
    })

    if linked.is_empty() { return take settler.plan }
    for folder in linked {
      times = times_linked[folder] + 1
      for edit below in times_linked[folder..start.tree.entries[folder].end] {
        below = max(below, times)
      }
    }
  }
}

// Settles the repeated files that the choices of folders have left.
pub fn settle_files(edit plan: Plan) {
  contents = plan.contents
  for content, copies in contents.copies {
    if contents.is_duplicated[content] {
      keep_one(edit plan, :same_file, copies.filter(id => plan.remains(id)))
    }
  }
}
