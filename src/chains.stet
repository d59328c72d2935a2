// The near pairs so far, and where they lead. A kept folder can be near another in turn, which
// makes a chain. If that came back to where it began, no folder would be left with the files.
import bitset { BitSet }
import ./tree { EntryId, Tree }

pub data Pair { near: EntryId, kept: EntryId }

pub type Chains {
  tree: read Tree,
  pub readonly pairs: List<Pair> = [],
  pair_of: List<Size?>,  // for each entry, the pair whose near folder has it
  pairs_below: Map<EntryId, List<Size>> = Map(),  // by each folder that's above their near ones
  relied_on: BitSet = BitSet.new(),  // all that has overlapped a pair's kept folder
}

pub fn Chains.new(tree: Tree) -> Chains {
  Chains { tree, pair_of: List.filled(tree.entries.size, none) }
}

// Returns true if the folder is neither near, nor inside one that is.
pub fn Chains.is_whole(self, folder: EntryId) -> Bool { @pair_of[folder] is none }

pub fn Chains.is_inside_near(self, folder: EntryId) -> Bool {
  @pair_of[folder] is some(pair) and @pairs[pair].near != folder
}

// Returns true if the folder is near, or is inside or above one that is.
pub fn Chains.overlaps_near(self, folder: EntryId) -> Bool {
  not @is_whole(folder) or @pairs_below.has(folder)
}

// Returns true if the pair would close a circle with the pairs so far. From a pair whose kept
// folder is in another's near one, it goes on to that only if `may_follow` says so.
pub fn Chains.closes_circle(self, first: Pair, may_follow: fn(Pair, Pair) -> Bool) -> Bool {
  if not @relied_on.has(first.near) { return false }

  var waiting: List<Pair> = [first], opened = Set<EntryId>()
  while waiting.pop() is some(at) {
    if @tree.overlap(at.kept, first.near) { return true }
    if @pair_of[at.kept] is some(pair) {
      if may_follow(at, @pairs[pair]) { waiting.push(@pairs[pair]) }
    } else if @pairs_below.get(at.kept) is some(below) and opened.add(at.kept) {
      for pair in below { waiting.push(@pairs[pair]) }
    }
  }

  false
}

// Returns true if the files in `kept` might, by the pairs so far, have their copies in `folder`.
pub fn Chains.leads_back(self, kept: EntryId, folder: EntryId) -> Bool {
  @closes_circle(Pair { near: folder, kept }, (_, _) => true)
}

fn Chains.rely_on(edit self, kept: EntryId) {
  _ = @relied_on.add_range(kept, @tree.entries[kept].end)
  for above in @tree.ancestors(kept) { @relied_on.add(above) }
}

pub fn Chains.add(edit self, pair: Pair) {
  @pair_of[pair.near..@tree.entries[pair.near].end].fill(@pairs.size)
  for above in @tree.ancestors(pair.near) {
    @pairs_below.get_or_insert(above, []).push(@pairs.size)
  }

  @pairs.push(pair)
  @rely_on(pair.kept)
}

// Gives the pair at this position another kept folder.
pub fn Chains.set_kept(edit self, index: Size, kept: EntryId) {
  @pairs[index].kept = kept
  @rely_on(kept)
}
