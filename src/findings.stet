// Decides which entries are extra, and which are kept in their place. Folders are settled from the
// top down, apart from those passed over for their hard links, which come last. What's extra isn't
// named in any later finding.
import bitset { BitSet }
import ./containers { Containers }
import ./contents { Contents }
import ./folders { Twins }
import ./ledger
import ./likeness { Limit, Listings, Near }
import ./pairing { Pair, Standing }
import ./sparing
import ./tree { EntryId, Tree }
import ./wastes

// How each extra entry relates to the kept one. A near folder's extras are its matching files.
pub type Relation = same_folder | contained | near(Near) | same_file

pub data Finding {
  relation: Relation,
  kept: EntryId,
  extras: List<EntryId>,
  waste: Int,            // in bytes
  turn: Size,            // its place in the order of removal that the wastes assume
  has_hard_links: Bool,  // some extra file has another name
}

// A finding whose waste isn't known yet.
pub data Choice { relation: Relation, kept: EntryId, extras: List<EntryId> }

// What the choices so far say of an entry, or of a folder above it. In a near folder, all is
// `matched` but the unmatched files and the folders above them.
type Role = undecided | kept | extra(choice: Size) | matched(choice: Size)

type Planner {
  tree: read Tree,
  contents: read Contents,
  roles: List<Role>,
  times_linked: List<u8> = [],  // how many earlier tries found the entry to be only hard links
  choices: List<Choice> = [],
  passed_over: List<Twins> = [],   // of which some were only hard links to their container's files
  pinned: BitSet = BitSet.new(),   // the folders of the near pairs, and those above them
  hollow: BitSet = BitSet.new(),   // the folders above a near one's matching files
  last_twins: List<EntryId> = [],  // for each such file, the copy at the end of its chain of pairs
}

fn Planner.new(tree: Tree, contents: Contents) -> Planner {
  Planner { tree, contents, roles: List.filled(tree.entries.size, Role.undecided) }
}

fn Planner.remains(self, id: EntryId) -> Bool { @roles[id] is :undecided | :kept }

fn Planner.may_be_extra(self, id: EntryId) -> Bool { not @pinned.has(id) and not @hollow.has(id) }

// A folder that a try found to be only hard links is passed over in the next, but can still go late
// or as an identical one. If it's found so again, it stays, so that the tries end.
fn Planner.is_given_up(self, id: EntryId) -> Bool { @times_linked[id] >= 2 }

// Returns true for a hollow folder that's below a near one, and isn't kept for another.
fn Planner.is_in_near_folder(self, id: EntryId) -> Bool { @hollow.has(id) and not @pinned.has(id) }

fn Planner.mark_kept(edit self, first: EntryId, end: EntryId) {
  for edit role in @roles[first..end] {
    if role is :undecided { role = :kept }
  }
}

// Makes the choices of near folders, which come before all the others.
fn Planner.record_near(edit self, listings: Listings, pairs: [Pair]) {
  var unmatched = List<EntryId>()
  @last_twins = List.filled_by(@tree.entries.size, id => id)
  for pair in pairs {
    near = listings.compare(pair.near, pair.kept)
    for found in near.matches { @last_twins[found.file] = found.twin }
    for line in near.unmatched { unmatched.push(line.file) }
    extras = near.matches.map(found => found.file)
    @roles[pair.near..@tree.entries[pair.near].end].fill(:matched(@choices.size))
    @choices.push(Choice { relation: :near(near), kept: pair.kept, extras })
  }

  for id in @tree.folders_above(unmatched).list() + unmatched { @roles[id] = :undecided }

  // A kept folder needs no mark of its own, since it's pinned.
  keeps = Set.of(pairs.map(pair => pair.kept)).keys()
  for kept in keeps { @mark_kept(kept + 1, @tree.entries[kept].end) }

  paired = pairs.map(pair => pair.near) + keeps
  @pinned = @tree.folders_above(paired)
  for folder in paired { @pinned.add(folder) }
  @hollow = @tree.folders_above(@choices.flat_map(choice => choice.extras))

  // Each pass doubles how much of a chain has been followed.
  var followed = 1
  while followed < pairs.size {
    @last_twins = @last_twins.map(twin => @last_twins[twin])
    followed *= 2
  }
}

// A near folder's subfolder can't be extra, so to keep another copy leaves their files to be listed
// singly. That isn't done just for that copy's depth or name.
fn Planner.best_to_keep(self, entries: [EntryId]) -> EntryId {
  entries.min_by(id => {
    (not_kept, linked, rank, depth, _) = folders.keeping_order(@tree, id, @roles[id] is :kept)
    (not @pinned.has(id), not_kept, linked, rank, not @is_in_near_folder(id), depth, id)
  }) else panic("a set of copies isn't empty")
}

// Returns true if some file at `id` has no other name in `kept` that counts.
fn Planner.has_own_file(self, id: EntryId, kept: EntryId, counts: fn(EntryId) -> Bool) -> Bool {
  @tree.files_at(id).any(file => {
    names_in_kept = @tree.within(kept, @tree.files[file].names)
    @tree.files[file].stamp.size > 0
      and not names_in_kept.any(name => counts(name) and not @tree.holds(id, name))
  })
}

// Returns false if the entry only has other names for the files in `kept` that aren't extra.
fn Planner.is_separate_from(self, id: EntryId, kept: EntryId) -> Bool {
  @has_own_file(id, kept, name => @roles[name] is not :extra(_))
}

fn Planner.record(edit self, relation: Relation, kept: EntryId, take extras: List<EntryId>) {
  if @roles[kept] is :undecided { @mark_kept(kept, @tree.entries[kept].end) }
  for extra in extras {
    @roles[extra..@tree.entries[extra].end].fill(:extra(@choices.size))
  }

  @choices.push(Choice { relation, kept, extras })
}

// Keeps one of these identical entries, and calls the others extra.
fn Planner.keep_one(edit self, relation: Relation, copies: [EntryId]) {
  if copies.size < 2 { return }
  kept = @best_to_keep(copies)
  extras = copies.filter(id => id != kept and @may_be_extra(id) and @is_separate_from(id, kept))
  if not extras.is_empty() { @record(relation, kept, extras) }
}

// Returns the entry itself if it remains, or else the one that's kept in its place.
fn Planner.kept_for(self, id: EntryId) -> EntryId {
  var at = if @roles[id] is :matched(_) { @last_twins[id] } else { id }
  while @roles[at] is :extra(choice) { at = @choices[choice].kept }
  at
}

// Returns true if `folder` is a near one's subfolder with some of its matches, and the twins are in
// the folder that's kept for that.
fn Planner.is_outranked(self, folder: EntryId, twins: Twins) -> Bool {
  @is_in_near_folder(folder) and @roles[folder..@tree.entries[folder].end].any(role => {
    role is :matched(choice) and twins.overlap(@tree, @choices[choice].kept)
  })
}

// Returns true if all that's in the twins has a copy outside them that remains.
fn Planner.can_go(self, twins: Twins) -> Bool {
  rarest_first = twins.contents.sorted_by(content => @contents.copies[content].size)
  rarest_first.all(content => {
    @contents.copies[content].any(id => @remains(id) and not twins.holds(@tree, id))
  })
}

// Returns a container for the twins in which some of the copies are to be removed themselves.
fn Planner.container_with_extras(self, containers: Containers, twins: Twins) -> EntryId? {
  if not @can_go(twins) { return none }

  // Such a copy doesn't count if its finding has already paired it with the twins.
  container = try containers.find(twins, id => {
    @remains(id) or (@contents.of_entry[id] is not none and not twins.overlap(@tree, @kept_for(id)))
  })

  are_real_copies =
    twins.folders.all(id => @has_own_file(id, container, name => not twins.holds(@tree, name)))
  if are_real_copies and not @is_outranked(container, twins) { container } else { none }
}

// Returns true if a hollow folder can be kept for the others, which are identical to it. A near
// one's subfolder can't if they're where its matches are kept.
fn Planner.can_stand_for(self, folder: EntryId, others: Twins) -> Bool {
  is_circular = @is_in_near_folder(folder)
    and @last_twins[folder..@tree.entries[folder].end].any(twin => others.holds(@tree, twin))
  not is_circular and not @is_outranked(folder, others)
}

// Returns the twins that are more than other names for the container's files. Names in the other
// twins don't count, since those go too.
fn Planner.separate_twins(self, spare: Twins, container: EntryId) -> List<EntryId> {
  twins = spare.filter(id => @times_linked[id] == 0)
  twins.folders.filter(id => {
    @has_own_file(
      id,
      container,
      name => @roles[name] is not :extra(_) and not twins.holds(@tree, name),
    )
  })
}

fn Planner.settle_folders(edit self, containers: Containers, all_twins: Twins) {
  twins = all_twins.filter(id => @remains(id))
  spare = twins.filter(id => @may_be_extra(id))
  if spare.folders.is_empty() { return }

  found = containers.find(twins, id => @remains(id)) else @container_with_extras(containers, twins)

  // A twin that's only hard links to the container's files wastes nothing, and is passed over.
  if found is some(container) {
    extras = @separate_twins(spare, container)
    if extras.size < spare.folders.size { @passed_over.push(spare) }
    if not extras.is_empty() { return @record(:contained, container, extras) }
  }

  may_keep_hollow = twins.folders.any(id => @hollow.has(id)) and @can_go(spare)
  copies = twins.folders.filter(id => {
    not @is_given_up(id)
      and (not @hollow.has(id) or (may_keep_hollow and @can_stand_for(id, spare)))
  })

  @keep_one(:same_folder, copies)
}

// A file is stranded if it has a real copy that remains, and each of its own names is extra or in a
// folder that was passed over. Those folders then rely on names that go, or on each other.
fn Planner.stranded_files(self) -> BitSet {
  var passed = BitSet.new()
  for twins in @passed_over {
    for id in twins.folders.filter(id => @remains(id)) {
      _ = passed.add_range(id, @tree.entries[id].end)
    }
  }

  files = BitSet.of(passed.iter().filter_map(id => @tree.file_with_bytes(id)))
  BitSet.of(files.iter().filter(file => {
    names = @tree.files[file].names
    content = @contents.of_entry[names[0]] else panic("a candidate's files were all compared")
    names.all(id => passed.has(id) or not @remains(id))
      and @contents.copies[content].any(id => @remains(id) and @tree.file_with_bytes(id) != file)
  }))
}

// Looks for a container that isn't shunned, and calls extra the twins that are real copies of its
// files, or whose links to them are extra by now. A link in a subfolder is left to that subfolder's
// finding. Returns false if there are no such twins.
fn Planner.contain_late(edit self, containers: Containers, twins: Twins, shunned: BitSet) -> Bool {
  // Copies that are extra don't count here, since their findings may rely on a part of the twins.
  container = containers.find(twins, id => @remains(id) and not shunned.has(id)) else return false
  extras = twins.folders.filter(folder => {
    @has_own_file(folder, container, name => not twins.holds(@tree, name))
      or @tree.children(folder).any(id => {
        @tree.file_with_bytes(id) is not none and @is_separate_from(id, container)
      })
  })

  if not extras.is_empty() { @record(:contained, container, extras) }
  not extras.is_empty()
}

// Tries again for each folder that was passed over and has a stranded file, which would otherwise
// be listed singly. Returns true if some became extra.
fn Planner.settle_passed_over(edit self, containers: Containers) -> Bool {
  stranded = @stranded_files()
  count = @choices.size
  for all in copy @passed_over {
    twins = all.filter(id => @remains(id) and not @is_given_up(id))
    files = Set.of(
      twins.folders.filter_map(id => @tree.files_at(id).first_where(file => stranded.has(file)))
    )
    if files.is_empty() or @contain_late(containers, twins, BitSet.new()) { continue }

    // A container that has no name for those files has real copies of them.
    names = files.keys().flat_map(file => @tree.files[file].names)
    links = names.filter(id => @remains(id) and not twins.holds(@tree, id))
    var shunned = @tree.folders_above(links)
    for id in links { shunned.add(id) }
    _ = @contain_late(containers, twins, shunned)
  }

  @choices.size > count
}

// A folder can be found extra late, if it's a container with no more than its extra's contents or
// was passed over. The folder that's kept in its place has all its contents, so an earlier finding
// names that one instead. It also loses any extras inside that folder, which may leave it none.
// Returns the extras that are then only hard links to their kept folder's files.
fn Planner.revise_choices(edit self) -> List<EntryId> {
  var linked = List<EntryId>()
  for index in reverse 0..@choices.size {
    if @choices[index].relation is :near(_) { continue }

    extras = @choices[index].extras.filter(id => @roles[id] == :extra(index))
    if @roles[@choices[index].kept] is :extra(later) {
      kept = @choices[later].kept
      linked.extend(extras.filter(id => not @is_separate_from(id, kept)))
      @choices[index] = Choice { relation: :contained, kept, extras }
    } else {
      @choices[index].extras = extras
    }
  }

  linked
}

// Settles the identical and contained folders. If an extra turns out to be only hard links, it
// starts again without that one, since later choices took it to be gone.
fn Planner.with_folders(take self, containers: Containers, candidates: [Twins]) -> Planner {
  from self

  var times_linked = List.filled(@tree.entries.size, u8(0))
  loop {
    var planner = Planner { ..self, times_linked }
    for twins in candidates { planner.settle_folders(containers, twins) }
    while planner.settle_passed_over(containers) {}

    linked = planner.revise_choices()
    if linked.is_empty() { return planner }
    for folder in linked {
      times = times_linked[folder] + 1
      for edit below in times_linked[folder..@tree.entries[folder].end] {
        below = max(below, times)
      }
    }
  }
}

fn Planner.standing(self, id: EntryId) -> Standing {
  match @roles[id] {
    :undecided | :matched(_) => :free
    :kept => :kept
    :extra(_) => :extra
  }
}

// Folders stand as they did in the plan with no pairs, unless they're extra now. But below a pair's
// kept folder, a finding of that plan may have been outranked, so there only this one counts.
fn Planner.standings(
  self,
  listings: Listings,
  pairs: [Pair],
  unpaired: [Standing],
) -> List<Standing> {
  var below_kept = BitSet.new(), below_near = BitSet.new()
  for pair in pairs {
    _ = below_kept.add_range(pair.kept + 1, @tree.entries[pair.kept].end)
    _ = below_near.add_range(pair.near + 1, @tree.entries[pair.near].end)
  }

  List.filled_by(unpaired.size, id => {
    if not listings.can_be_paired(id) { return Standing.free }

    is_settled_anew = below_kept.has(id) and not @is_in_near_folder(id)
    standing = if is_settled_anew or @roles[id] is :extra(_) { @standing(id) } else { unpaired[id] }
    if below_near.has(id) and standing is not :extra { :below_near } else { standing }
  })
}

// An extra folder is in no near pair, but a pair outranks the findings between its subfolders,
// which can then be in pairs of their own. So the two are settled in turn, until nothing is new.
fn plan_folders(tree: Tree, contents: Contents, near_limit: Limit) -> Planner {
  containers = Containers.new(tree, contents)
  candidates = folders.candidates(tree, contents)
  var planner = Planner.new(tree, contents).with_folders(containers, candidates)
  if near_limit == 0 { return planner }

  listings = Listings.new(tree, contents, near_limit)
  var unpaired = List.filled_by(tree.entries.size, id => planner.standing(id))
  var pairs = List<Pair>(), tried = List<List<Standing>>()
  loop {
    standings = planner.standings(listings, pairs, unpaired)

    // A folder that has counted as kept goes on doing so, or a tie could flip back and forth.
    for id, edit standing in unpaired {
      if standing is :free and standings[id] is :kept { standing = :kept }
    }

    // Choosing again from the same standings could go on forever, so then pairs are only dropped.
    chosen = if tried.has(standings) {
      pairs.filter(
        pair => standings[pair.near] is not :extra and standings[pair.kept] is not :extra
      )
    } else {
      pairing.choose(listings, standings)
    }

    if chosen == pairs { return planner }

    pairs = chosen
    tried.push(standings)
    planner = Planner.new(tree, contents)
    planner.record_near(listings, pairs)
    planner = planner.with_folders(containers, candidates)
  }
}

// Returns the choices of folders and then of files, in the order in which they were made.
fn choose(tree: Tree, contents: Contents, near_limit: Limit) -> List<Choice> {
  claim every choice in result {
    sparing.lies_outside_git(tree, choice.relation, choice.extras)
  }

  var planner = plan_folders(tree, contents, near_limit)
  for content, copies in contents.copies {
    if contents.is_duplicated[content] {
      planner.keep_one(:same_file, copies.filter(id => planner.remains(id)))
    }
  }

  // This comes last, so that a copy in a .git folder is never kept just because it has to stay.
  planner.choices.filter_map(choice => sparing.trim(tree, choice))
}

spec fn may_precede(first: Finding, second: Finding) -> Bool {
  if (first.relation is :same_file) == (second.relation is :same_file) {
    first.waste >= second.waste
  } else {
    second.relation is :same_file
  }
}

pub spec fn are_in_order(found: [Finding]) -> Bool {
  every at in 1..found.size { may_precede(found[at - 1], found[at]) }
}

// Returns the findings in the report's order.
pub fn find(tree: Tree, contents: Contents, near_limit: Limit) -> List<Finding> {
  claim are_in_order(result)
  claim wastes.have_true_wastes(tree, result)
  claim sparing.leave_git_whole(tree, result)

  var found = wastes.count(tree, choose(tree, contents, near_limit))
  spec unsorted = found
  found.sort_by(finding => (finding.relation is :same_file, -finding.waste, finding.extras[0]))
  proof ledger.order_is_ignored(tree, wastes.removals_of(found), wastes.removals_of(unsorted))
  found
}
