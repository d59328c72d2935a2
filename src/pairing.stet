// Decides which folders are reported as near, and which folder is kept for each. A kept folder can
// be near another in turn, but that never leads back to where it began, so the last has the files.
import bitset { BitSet }
import ./folders { KeepingOrder }
import ./likeness { Listings }
import ./neighbors { Neighbors }
import ./tree { EntryId }

pub data Pair { near: EntryId, kept: EntryId }

// What an earlier plan says of a folder, or of one above it.
pub type Standing = free | kept | below_near | extra

type Progress = waiting | started | done

type Pairer {
  listings: read Listings,
  standings: [Standing],
  pairs: List<Pair> = [],
  pair_of: List<Size?>,  // for each entry, the pair whose near folder has it
  pairs_below: Map<EntryId, List<Size>> = Map(),  // by each folder that's above their near ones
  relied_on: BitSet = BitSet.new(),  // all that has overlapped a pair's kept folder
  blocked: BitSet = BitSet.new(),  // the folders that weren't kept for one because they led back
}

// Returns true if the files in `kept` might, by the pairs so far, have their copies in `folder`.
fn Pairer.leads_back(self, kept: EntryId, folder: EntryId) -> Bool {
  if not @relied_on.has(folder) { return false }

  var waiting: List<EntryId> = [kept], opened = Set<EntryId>()
  while waiting.pop() is some(at) {
    if @listings.tree.overlap(at, folder) { return true }
    if @pair_of[at] is some(pair) {
      waiting.push(@pairs[pair].kept)
    } else if @pairs_below.get(at) is some(below) and opened.add(at) {
      for pair in below { waiting.push(@pairs[pair].kept) }
    }
  }

  false
}

fn Pairer.rely_on(edit self, kept: EntryId) {
  _ = @relied_on.add_range(kept, @listings.tree.entries[kept].end)
  for above in @listings.tree.ancestors(kept) { @relied_on.add(above) }
}

fn Pairer.add(edit self, near: EntryId, kept: EntryId) {
  tree = @listings.tree
  @pair_of[near..tree.entries[near].end].fill(@pairs.size)
  for above in tree.ancestors(near) { @pairs_below.get_or_insert(above, []).push(@pairs.size) }
  @pairs.push(Pair { near, kept })
  @rely_on(kept)
}

// The folder for which this is least is better to keep. Its files are matched against `other`.
fn Pairer.preference(
  self,
  folder: EntryId,
  other: EntryId,
) -> (Size, Bool, Int, Int, KeepingOrder) {
  rank = @listings.tree.entries[folder].rank
  order = folders.keeping_order(@listings.tree, folder, @standings[folder] is :kept)
  match @listings.newest_unmatched(folder, other) {
    some(time) => (rank, false, ~time.seconds, ~time.subsecond_nanos, order)
    none => (rank, true, 0, 0, order)
  }
}

// Given that `folder` is near `kept`, returns false if that's mutual and it's the better to keep.
fn Pairer.yields_to(self, folder: EntryId, kept: EntryId) -> Bool {
  @listings.unmatched_if_near(kept, folder) is none
    or @preference(kept, folder) < @preference(folder, kept)
}

fn Pairer.is_inside_near(self, id: EntryId) -> Bool {
  @pair_of[id] is some(pair) and @pairs[pair].near != id
}

// Returns a search among the folders that aren't extra, and that `is_wanted` accepts.
fn Pairer.neighbors(self, listings: Listings, is_wanted: fn(EntryId) -> Bool) -> Neighbors {
  from listings

  wanted = List.filled_by(@standings.size, id => @standings[id] is not :extra and is_wanted(id))
  Neighbors.among(listings, wanted)
}

// Pairs each outermost folder that's near with the first kept folder that will do. The first sweep
// passes over a near folder's subfolder, so as not to block a better pair. The second tries those
// that an earlier plan had too, and any that led back, since `improve` may have changed that.
fn Pairer.pair_up(edit self, listings: Listings, is_first: Bool) {
  tree = listings.tree
  var neighbors = @neighbors(listings, id => {
    is_first or @standings[id] is :below_near or @blocked.has(id)
  })

  var progress = List.filled(tree.entries.size, Progress.waiting), stack = List<EntryId>()
  for id in 0..tree.entries.size {
    if progress[id] is :waiting { stack.push(id) }
    while stack.last() is some(folder) {
      progress[folder] = :started
      is_paired = @pair_of[folder] is not none or @pairs_below.has(folder)
      found = if is_paired or @standings[folder] is :extra {
        none
      } else {
        neighbors.find(folder, (other, _) => {
          if (is_first and @is_inside_near(other)) or not @yields_to(folder, other) { return false }
          is_blocked = @leads_back(other, folder)
          if is_blocked { @blocked.add(other) }
          not is_blocked
        })
      }

      if found is some(kept) {
        // The kept folder and those above it go first. If their pairs lead to a folder above this
        // one, they outrank it.
        first = ([kept] + tree.ancestors(kept)).filter(other => progress[other] is not :done)
        if not first.is_empty() and first.all(other => progress[other] is :waiting) {
          for other in first { progress[other] = :started }
          stack.extend(first)
          continue
        }

        @add(folder, kept)
      }

      progress[folder] = :done
      _ = stack.pop()
    }
  }
}

// Returns the best folder to keep for a pair's near one, of those that the search can find.
fn Pairer.best_kept(self, edit neighbors: Neighbors, index: Size) -> EntryId? {
  near = @pairs[index].near
  var found = List<((Size, Size), EntryId)>()
  _ = neighbors.find(near, (other, unmatched) => {
    found.push(((unmatched, @listings.tree.entries[other].rank), other))
    false
  })

  found.sort()
  for tied in found.chunks_by(((closeness, _)) => closeness) {
    var ids = tied.map(((_, id)) => id)
    if ids.size > 1 {
      ids = ids.map(id => (@preference(id, near), id)).sorted().map(((_, id)) => id)
    }

    for id in ids {
      if @pairs[index].kept == id { return id }
      if (@pair_of[id] is none or @yields_to(near, id)) and not @leads_back(id, near) { return id }
    }
  }

  none
}

// Once it's known which folders are near, gives each the best folder to keep.
fn Pairer.improve(edit self, listings: Listings) {
  var among_whole = @neighbors(listings, id => @pair_of[id] is none)
  var among_near = @neighbors(listings, id => @pair_of[id] is not none)
  for index in 0..@pairs.size {
    kept = @best_kept(edit among_whole, index)
      else @best_kept(edit among_near, index)
      else panic("the first kept folder still will do")
    @pairs[index].kept = kept
    @rely_on(kept)
  }
}

// Returns the pairs. No near folder is inside another, and no folder of a pair is extra.
pub fn choose(listings: Listings, standings: [Standing]) -> List<Pair> {
  var pairer = Pairer { listings, standings, pair_of: List.filled(standings.size, none) }
  for is_first in [true, false] {
    count = pairer.pairs.size
    pairer.pair_up(listings, is_first)
    if pairer.pairs.size == count { break }
    pairer.improve(listings)
  }

  take pairer.pairs
}
