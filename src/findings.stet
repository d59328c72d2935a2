// Decides which entries are extra, and which are kept in their place. Folders are settled from the
// top down, and what's extra takes no part in any later finding.
import ./containers { Containers }
import ./contents { Contents }
import ./folders { Twins }
import ./ledger { Ledger }
import ./tree { EntryId, Tree }

// How each extra entry relates to the kept one.
pub table Relation | is_of_files: Bool {
  same_folder      | false
  contained        | false
  same_file        | true
}

pub data Finding {
  relation: Relation,
  kept: EntryId,
  extras: List<EntryId>,
  waste: Int,            // in bytes
  has_hard_links: Bool,  // some extra file has another name
}

// What the findings so far say of an entry, or of a folder above it.
type Role = undecided | kept | extra(finding: Size)

type Planner {
  tree: read Tree,
  contents: read Contents,
  roles: List<Role>,
  ledger: Ledger,
  is_linked: List<Bool>,  // whether an earlier try found the entry to be only hard links
  findings: List<Finding> = [],
}

fn Planner.remains(self, id: EntryId) -> Bool { @roles[id] is not :extra(_) }

// Returns the entry that's best to keep. It's one in a folder that's already kept, if possible, and
// then one whose removal would free the least, because its files have names outside the scan.
fn Planner.best_to_keep(self, entries: [EntryId]) -> EntryId {
  entries.min_by(id => {
    linked_space = @tree.files_at(id).sum(file => {
      if @tree.files[file].is_linked_outside() { @tree.files[file].space } else { 0 }
    })

    (@roles[id] is not :kept, -linked_space, @tree.entries[id].top, @tree.entries[id].depth, id)
  }) else panic("a set of copies isn't empty")
}

// Returns false if the entry only has other names for the files that remain in `kept`.
fn Planner.is_separate_from(self, id: EntryId, kept: EntryId) -> Bool {
  @tree.files_at(id).any(file => {
    names_in_kept = @tree.within(kept, @tree.files[file].names)
    @tree.files[file].stamp.size > 0
      and not names_in_kept.any(name => @remains(name) and not @tree.holds(id, name))
  })
}

fn Planner.record(edit self, relation: Relation, kept: EntryId, take extras: List<EntryId>) {
  if @roles[kept] is :undecided {
    for edit role in @roles[kept..@tree.entries[kept].end] {
      if role is :undecided { role = :kept }
    }
  }

  freed_before = @ledger.freed
  var has_hard_links = false
  for extra in extras {
    @roles[extra..@tree.entries[extra].end].fill(:extra(@findings.size))
    for file in @tree.files_at(extra) {
      @ledger.remove_name(file)
      if @tree.files[file].name_count() > 1 { has_hard_links = true }
    }
  }

  waste = @ledger.freed - freed_before
  @findings.push(Finding { relation, kept, extras, waste, has_hard_links })
}

// Keeps one of these identical entries, and calls the others extra.
fn Planner.keep_one(edit self, relation: Relation, copies: [EntryId]) {
  if copies.size < 2 { return }
  kept = @best_to_keep(copies)
  extras = copies.filter(id => id != kept and @is_separate_from(id, kept))
  if not extras.is_empty() { @record(relation, kept, extras) }
}

fn Planner.settle_folders(edit self, containers: Containers, all_twins: Twins) {
  twins = Twins { ..all_twins, folders: all_twins.folders.filter(id => @remains(id)) }
  if twins.folders.is_empty() { return }

  // A twin that's only hard links to the container's files wastes nothing, and isn't reported.
  if containers.find(twins, id => @remains(id)) is some(container) {
    extras = twins.folders.filter(id => not @is_linked[id] and @is_separate_from(id, container))
    if not extras.is_empty() { return @record(:contained, container, extras) }
  }

  @keep_one(:same_folder, twins.folders)
}

// A container with no more than its extra's contents can be found extra later. The folder that's
// kept in its place has all the same contents, so the earlier finding names that one instead.
// Returns the extras that are then only hard links to their kept folder's files.
fn Planner.replace_extra_containers(edit self) -> List<EntryId> {
  var linked = List<EntryId>()
  for index in reverse 0..@findings.size {
    :extra(later) = @roles[@findings[index].kept] else continue
    kept = @findings[later].kept
    @findings[index].kept = kept
    linked.extend(@findings[index].extras.filter(id => not @is_separate_from(id, kept)))
  }

  linked
}

// Settles all the folders. If an extra turns out to be only hard links, it starts again without
// that one, since later choices took it to be gone.
fn plan_folders(tree: Tree, contents: Contents) -> Planner {
  containers = Containers.new(tree, contents)
  candidates = folders.candidates(tree, contents)
  var is_linked = List.filled(tree.entries.size, false)
  loop {
    roles = List.filled(tree.entries.size, Role.undecided)
    var planner = Planner { tree, contents, roles, ledger: Ledger.new(tree.files), is_linked }
    for twins in candidates { planner.settle_folders(containers, twins) }

    linked = planner.replace_extra_containers()
    if linked.is_empty() { return planner }
    for folder in linked { is_linked[folder..tree.entries[folder].end].fill(true) }
  }
}

spec fn may_precede(first: Finding, second: Finding) -> Bool {
  if (first.relation is :same_file) == (second.relation is :same_file) {
    first.waste >= second.waste
  } else {
    second.relation is :same_file
  }
}

// Returns the findings in the report's order.
pub fn find(tree: Tree, contents: Contents) -> List<Finding> {
  claim every at in 1..result.size { may_precede(result[at - 1], result[at]) }

  var planner = plan_folders(tree, contents)
  for content, copies in contents.copies {
    if contents.is_duplicated[content] {
      planner.keep_one(:same_file, copies.filter(id => planner.remains(id)))
    }
  }

  planner.findings.sorted_by(finding => {
    (finding.relation.is_of_files, -finding.waste, finding.extras[0])
  })
}
