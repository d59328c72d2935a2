// Decides which entries are extra, and which are kept in their place. Folders are settled from the
// top down, and what's extra isn't named in any later finding.
import ./containers { Containers }
import ./contents { Contents }
import ./folders { Twins }
import ./ledger
import ./likeness { Near }
import ./tree { EntryId, Tree }

// How each extra entry relates to the kept one. A near folder's extras are its matching files.
pub type Relation = same_folder | contained | near(Near) | same_file

pub data Finding {
  relation: Relation,
  kept: EntryId,
  extras: List<EntryId>,
  waste: Int,            // in bytes
  has_hard_links: Bool,  // some extra file has another name
}

// A finding whose waste isn't known yet.
data Choice { relation: Relation, kept: EntryId, extras: List<EntryId> }

// What the choices so far say of an entry, or of a folder above it.
type Role = undecided | kept | extra(choice: Size)

type Planner {
  tree: read Tree,
  contents: read Contents,
  roles: List<Role>,
  is_linked: List<Bool>,  // whether an earlier try found the entry to be only hard links
  choices: List<Choice> = [],
}

fn Planner.remains(self, id: EntryId) -> Bool { @roles[id] is not :extra(_) }

fn Planner.best_to_keep(self, entries: [EntryId]) -> EntryId {
  entries.min_by(id => folders.keeping_order(@tree, id, @roles[id] is :kept))
    else panic("a set of copies isn't empty")
}

// Returns true if some file at `id` has no other name in `kept` that counts.
fn Planner.has_own_file(self, id: EntryId, kept: EntryId, counts: fn(EntryId) -> Bool) -> Bool {
  @tree.files_at(id).any(file => {
    names_in_kept = @tree.within(kept, @tree.files[file].names)
    @tree.files[file].stamp.size > 0
      and not names_in_kept.any(name => counts(name) and not @tree.holds(id, name))
  })
}

// Returns false if the entry only has other names for the files that remain in `kept`.
fn Planner.is_separate_from(self, id: EntryId, kept: EntryId) -> Bool {
  @has_own_file(id, kept, name => @remains(name))
}

fn Planner.record(edit self, relation: Relation, kept: EntryId, take extras: List<EntryId>) {
  if @roles[kept] is :undecided {
    for edit role in @roles[kept..@tree.entries[kept].end] {
      if role is :undecided { role = :kept }
    }
  }

  for extra in extras {
    @roles[extra..@tree.entries[extra].end].fill(:extra(@choices.size))
  }

  @choices.push(Choice { relation, kept, extras })
}

// Keeps one of these identical entries, and calls the others extra.
fn Planner.keep_one(edit self, relation: Relation, copies: [EntryId]) {
  if copies.size < 2 { return }
  kept = @best_to_keep(copies)
  extras = copies.filter(id => id != kept and @is_separate_from(id, kept))
  if not extras.is_empty() { @record(relation, kept, extras) }
}

// Returns the entry itself if it remains, or else the one that's kept in its place.
fn Planner.kept_for(self, id: EntryId) -> EntryId {
  var at = id
  while @roles[at] is :extra(choice) { at = @choices[choice].kept }
  at
}

// Returns a container for the twins in which some of the copies are extra themselves.
fn Planner.container_with_extras(self, containers: Containers, twins: Twins) -> EntryId? {
  can_go = twins.contents.all(content => {
    @contents.copies[content].any(id => @remains(id) and not twins.holds(@tree, id))
  })

  if not can_go { return none }

  // An extra copy doesn't count if its finding has already paired it with the twins.
  container = try containers.find(twins, id => {
    @remains(id) or (@contents.of_entry[id] is not none and not twins.overlap(@tree, @kept_for(id)))
  })

  are_real_copies = twins.folders.all(id => @has_own_file(id, container, _ => true))
  if are_real_copies { container } else { none }
}

fn Planner.settle_folders(edit self, containers: Containers, all_twins: Twins) {
  twins = Twins { ..all_twins, folders: all_twins.folders.filter(id => @remains(id)) }
  if twins.folders.is_empty() { return }

  found = containers.find(twins, id => @remains(id)) else @container_with_extras(containers, twins)

  // A twin that's only hard links to the container's files wastes nothing, and isn't reported.
  if found is some(container) {
    extras = twins.folders.filter(id => not @is_linked[id] and @is_separate_from(id, container))
    if not extras.is_empty() { return @record(:contained, container, extras) }
  }

  @keep_one(:same_folder, twins.folders)
}

// A container with no more than its extra's contents can be found extra later. The folder that's
// kept in its place has all the same contents, so the earlier finding names that one instead.
// Returns the extras that are then only hard links to their kept folder's files.
fn Planner.replace_extra_containers(edit self) -> List<EntryId> {
  var linked = List<EntryId>()
  for index in reverse 0..@choices.size {
    :extra(later) = @roles[@choices[index].kept] else continue
    kept = @choices[later].kept
    @choices[index].kept = kept
    linked.extend(@choices[index].extras.filter(id => not @is_separate_from(id, kept)))
  }

  linked
}

// Settles all the folders. If an extra turns out to be only hard links, it starts again without
// that one, since later choices took it to be gone.
fn plan_folders(tree: Tree, contents: Contents) -> Planner {
  containers = Containers.new(tree, contents)
  candidates = folders.candidates(tree, contents)
  var is_linked = List.filled(tree.entries.size, false)
  loop {
    roles = List.filled(tree.entries.size, Role.undecided)
    var planner = Planner { tree, contents, roles, is_linked }
    for twins in candidates { planner.settle_folders(containers, twins) }

    linked = planner.replace_extra_containers()
    if linked.is_empty() { return planner }
    for folder in linked { is_linked[folder..tree.entries[folder].end].fill(true) }
  }
}

// Returns the choices of folders and then of files, in the order in which they were made.
fn choose(tree: Tree, contents: Contents) -> List<Choice> {
  var planner = plan_folders(tree, contents)
  for content, copies in contents.copies {
    if contents.is_duplicated[content] {
      planner.keep_one(:same_file, copies.filter(id => planner.remains(id)))
    }
  }

  take planner.choices
}

spec fn removals_of(found: [Finding]) -> [ledger.Removal] { found.map(finding => finding.extras) }

// Each finding's waste is what removing its extras frees, after those of the findings before it.
spec fn have_wastes_in_turn(tree: Tree, found: [Finding]) -> Bool {
  every turn, finding in found {
    finding.waste == ledger.freed_in_turn(tree, removals_of(found), turn)
  }
}

// The wastes are right for some order of removal, and add up to what removing all extras frees.
pub spec fn have_true_wastes(tree: Tree, found: [Finding]) -> Bool {
  found.sum(finding => finding.waste) == ledger.freed_by_all(tree, removals_of(found))
    and any order: List<Finding> {
      is_permutation(found, order) and have_wastes_in_turn(tree, order)
    }
}

fn has_hard_links(tree: Tree, extras: [EntryId]) -> Bool {
  extras.any(extra => tree.files_at(extra).any(file => tree.files[file].name_count() > 1))
}

fn with_wastes(tree: Tree, choices: [Choice]) -> List<Finding> {
  claim have_wastes_in_turn(tree, result)
  claim result.sum(finding => finding.waste) == ledger.freed_by_all(tree, removals_of(result))

  removals = choices.map(choice => choice.extras)
  wastes = ledger.wastes(tree, removals)
  found = List.filled_by(choices.size, turn => {
    Choice { relation, kept, extras } = choices[turn]
    Finding {
      relation,
      kept,
      extras,
      waste: wastes[turn],
      has_hard_links: has_hard_links(tree, extras),
    }
  })

  prove removals_of(found) == removals
  found
}

spec fn may_precede(first: Finding, second: Finding) -> Bool {
  if (first.relation is :same_file) == (second.relation is :same_file) {
    first.waste >= second.waste
  } else {
    second.relation is :same_file
  }
}

pub spec fn are_in_order(found: [Finding]) -> Bool {
  every at in 1..found.size { may_precede(found[at - 1], found[at]) }
}

// Returns the findings in the report's order.
pub fn find(tree: Tree, contents: Contents) -> List<Finding> {
  claim are_in_order(result)
  claim have_true_wastes(tree, result)

  var found = with_wastes(tree, choose(tree, contents))
  spec unsorted = found
  found.sort_by(finding => (finding.relation is :same_file, -finding.waste, finding.extras[0]))
  proof ledger.order_is_ignored(tree, removals_of(found), removals_of(unsorted))
  found
}
