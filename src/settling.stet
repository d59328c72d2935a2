// Settles which of the identical and contained folders are extra, from the top down, and then which
// of the repeated files are.
import ./containers { Containers }
import ./findings { Relation }
import ./folders { Twins }
import ./hard_links
import ./linked_folders { LinkedFolders }
import ./plan { Plan }
import ./tree { EntryId }

// Keeps one of these identical entries, and calls the others extra.
fn keep_one(edit plan: Plan, relation: Relation, copies: [EntryId]) {
  if copies.size < 2 { return }
  kept = plan.best_to_keep(copies)
  extras = copies.filter(id => {
    id != kept and plan.may_be_extra(id) and hard_links.is_separate(plan, id, kept)
  })

  if not extras.is_empty() { plan.record(relation, kept, extras) }
}

// Returns true if `folder` is a near one's subfolder with some of its matches, and the twins are in
// the folder that's kept for that.
fn is_outranked(plan: Plan, folder: EntryId, twins: Twins) -> Bool {
  plan.is_in_near_folder(folder) and plan.roles[folder..plan.tree.entries[folder].end].any(role => {
    role is :matched(choice) and twins.overlap(plan.tree, plan.choices[choice].kept)
  })
}

// Returns true if all that's in the twins has a copy outside them that remains.
fn can_go(plan: Plan, twins: Twins) -> Bool {
  rarest_first = twins.contents.sorted_by(content => plan.contents.copies[content].size)
  rarest_first.all(content => {
    plan.contents.copies[content].any(id => plan.remains(id) and not twins.holds(plan.tree, id))
  })
}

// Returns a container for the twins in which some of the copies are to be removed themselves.
fn container_with_extras(plan: Plan, containers: Containers, twins: Twins) -> EntryId? {
  if not can_go(plan, twins) { return none }

  // Such a copy doesn't count if its finding has already paired it with the twins.
  container = try containers.find(twins, id => {
    plan.remains(id)
      or (plan.contents.of_entry[id] is not none
        and not twins.overlap(plan.tree, plan.kept_for(id)))
  })

  are_real_copies =
    twins.folders.all(id => hard_links.is_real_copy(plan.tree, id, twins, container))
  if are_real_copies and not is_outranked(plan, container, twins) { container } else { none }
}

// Returns true if a hollow folder can be kept for the others, which are identical to it. A near
// one's subfolder can't if they're where its matches are kept.
fn can_stand_for(plan: Plan, folder: EntryId, others: Twins) -> Bool {
  is_circular = plan.is_in_near_folder(folder)
    and plan.chain_ends[folder..plan.tree.entries[folder].end].any(
      id => others.holds(plan.tree, id)
    )
  not is_circular and not is_outranked(plan, folder, others)
}

// Calls the twins extra for a container if there is one, or else keeps one of them for the others.
fn settle_twins(
  edit plan: Plan,
  edit linked: LinkedFolders,
  containers: Containers,
  all_twins: Twins,
) {
  twins = all_twins.filter(id => plan.remains(id))
  removable = twins.filter(id => plan.may_be_extra(id))
  if removable.folders.is_empty() { return }

  found = containers.find(twins, id => plan.remains(id))
    else container_with_extras(plan, containers, twins)
  if found is some(container) {
    extras = linked.pass_over(plan, removable, container)
    if not extras.is_empty() { return plan.record(:contained, container, extras) }
  }

  may_keep_hollow = twins.folders.any(id => plan.hollow.has(id)) and can_go(plan, removable)
  copies = twins.folders.filter(id => {
    not linked.is_left_alone(id)
      and (not plan.hollow.has(id) or (may_keep_hollow and can_stand_for(plan, id, removable)))
  })

  keep_one(edit plan, :same_folder, copies)
}

// Adds the identical and contained folders to a plan that has at most the near pairs.
// linked_folders.stet says why that can take more than one pass, and more than one attempt.
pub fn settle_folders(take start: Plan, containers: Containers, candidates: [Twins]) -> Plan {
  from start

  var linked = LinkedFolders.new(start.tree)
  loop {
    var plan = copy start
    for twins in candidates { settle_twins(edit plan, edit linked, containers, twins) }
    while linked.contain_stranded(edit plan, containers) {}

    redirected = plan.revise_choices()
    wrongly_extra = redirected.flat_map(index => {
      choice = plan.choices[index]
      choice.extras.filter(id => not hard_links.is_separate(plan, id, choice.kept))
    })

    if wrongly_extra.is_empty() { return plan }
    linked.start_over(start.tree, wrongly_extra)
  }
}

// Settles the repeated files that the choices of folders have left.
pub fn settle_files(edit plan: Plan) {
  contents = plan.contents
  for content, copies in contents.copies {
    if contents.is_duplicated[content] {
      keep_one(edit plan, :same_file, copies.filter(id => plan.remains(id)))
    }
  }
}
