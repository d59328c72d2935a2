// The choices so far of what's extra and what's kept, and the role that they give each entry.
// What's extra isn't named in any later choice.
import bitset { BitSet }
import ./chains { Pair }
import ./contents { Contents }
import ./findings { Choice, Relation }
import ./keeping { CopyMerit }
import ./likeness { Listings }
import ./tree { EntryId, Tree }

// What the choices so far say of an entry, or of a folder above it. In a near folder, all is
// `matched` but the unmatched files and the folders above them.
pub type Role = undecided | kept | extra(choice: Size) | matched(choice: Size)

pub type Plan {
  pub readonly tree: read Tree,
  pub readonly contents: read Contents,
  pub readonly roles: List<Role>,
  pub readonly choices: List<Choice> = [],
  // the folders of the near pairs, and those above them
  pinned: BitSet = BitSet.new(),
  // the folders above a near one's matching files
  pub readonly hollow: BitSet = BitSet.new(),
  // for each matching file, the copy that's left at the end of its chain of near pairs
  pub readonly chain_ends: List<EntryId> = [],
}

pub fn Plan.new(tree: Tree, contents: Contents) -> Plan {
  Plan { tree, contents, roles: List.filled(tree.entries.size, Role.undecided) }
}

pub fn Plan.remains(self, id: EntryId) -> Bool { @roles[id] is :undecided | :kept }

pub fn Plan.is_extra(self, id: EntryId) -> Bool { @roles[id] is :extra(_) }

pub fn Plan.may_be_extra(self, id: EntryId) -> Bool { not @pinned.has(id) and not @hollow.has(id) }

// Returns true for a hollow folder that's below a near one, and isn't kept for another.
pub fn Plan.is_in_near_folder(self, id: EntryId) -> Bool { @hollow.has(id) and not @pinned.has(id) }

fn Plan.mark_kept(edit self, first: EntryId, end: EntryId) {
  for edit role in @roles[first..end] {
    if role is :undecided { role = :kept }
  }
}

// Makes the choices of near folders, which come before all the others.
pub fn Plan.record_near(edit self, listings: Listings, pairs: [Pair]) {
  var unmatched = List<EntryId>()
  @chain_ends = List.filled_by(@tree.entries.size, id => id)
  for pair in pairs {
    near = listings.compare(pair.near, pair.kept)
    for found in near.matches { @chain_ends[found.file] = found.counterpart }
    for line in near.unmatched { unmatched.push(line.file) }
    extras = near.matches.map(found => found.file)
    @roles[pair.near..@tree.entries[pair.near].end].fill(:matched(@choices.size))
    @choices.push(Choice { relation: :near(near), kept: pair.kept, extras })
  }

  for id in @tree.folders_above(unmatched).list() + unmatched { @roles[id] = :undecided }

  // A kept folder needs no mark of its own, since it's pinned.
  keeps = Set.of(pairs.map(pair => pair.kept)).keys()
  for kept in keeps { @mark_kept(kept + 1, @tree.entries[kept].end) }

  paired = pairs.map(pair => pair.near) + keeps
  @pinned = @tree.folders_above(paired)
  for folder in paired { @pinned.add(folder) }
  @hollow = @tree.folders_above(@choices.flat_map(choice => choice.extras))

  // Each pass doubles how much of a chain has been followed.
  var followed = 1
  while followed < pairs.size {
    @chain_ends = @chain_ends.map(end => @chain_ends[end])
    followed *= 2
  }
}

pub fn Plan.best_to_keep(self, copies: [EntryId]) -> EntryId {
  copies.max_by(id => {
    CopyMerit.of(
      @tree,
      id,
      is_kept: @roles[id] is :kept,
      is_pinned: @pinned.has(id),
      is_in_near_folder: @is_in_near_folder(id),
    )
  }) else panic("a set of copies isn't empty")
}

pub fn Plan.record(edit self, relation: Relation, kept: EntryId, take extras: List<EntryId>) {
  if @roles[kept] is :undecided { @mark_kept(kept, @tree.entries[kept].end) }
  for extra in extras {
    @roles[extra..@tree.entries[extra].end].fill(:extra(@choices.size))
  }

  @choices.push(Choice { relation, kept, extras })
}

// Returns the entry itself if it remains, or else the one that's kept in its place.
pub fn Plan.kept_for(self, id: EntryId) -> EntryId {
  var at = if @roles[id] is :matched(_) { @chain_ends[id] } else { id }
  while @roles[at] is :extra(choice) { at = @choices[choice].kept }
  at
}

// A folder can be found extra late, if it's a container with no more than its extra's contents or
// was passed over. The folder that's kept in its place has all its contents, so an earlier finding
// names that one instead. It also loses any extras inside that folder, which may leave it none.
// Returns the positions of the choices that got another kept folder.
pub fn Plan.revise_choices(edit self) -> List<Size> {
  var redirected = List<Size>()
  for index in reverse 0..@choices.size {
    if @choices[index].relation is :near(_) { continue }

    extras = @choices[index].extras.filter(id => @roles[id] == :extra(index))
    if @roles[@choices[index].kept] is :extra(later) {
      @choices[index] = Choice { relation: :contained, kept: @choices[later].kept, extras }
      redirected.push(index)
    } else {
      @choices[index].extras = extras
    }
  }

  redirected
}
