// Decides which folders are reported as near, and which folder is kept for each. A kept folder can
// be near another in turn, but that never leads back to where it began, so the last has the files.
import bitset { BitSet }
import ./chains { Chains, Pair }
import ./keeping { Closeness, VersionMerit }
import ./likeness { Listings }
import ./neighbors { Neighbors }
import ./tree { EntryId }

// What an earlier plan says of a folder, or of one above it.
pub type Standing = free | kept | below_near | extra

type Progress = waiting | started | done

type Pairer {
  listings: read Listings,
  standings: [Standing],
  chains: Chains,
  blocked: BitSet = BitSet.new(),  // the folders that weren't kept for one because they led back
  stuck: BitSet = BitSet.new(),    // the folders that they weren't kept for
}

fn Pairer.merit(self, folder: EntryId, other: EntryId) -> VersionMerit {
  VersionMerit.of(@listings, folder, other, is_kept: @standings[folder] is :kept)
}

fn Pairer.is_mutual(self, pair: Pair) -> Bool {
  @listings.unmatched_if_near(pair.kept, pair.near) is not none
}

// Given that `folder` is near `kept`, returns false if that's mutual and it's the better to keep.
fn Pairer.yields_to(self, folder: EntryId, kept: EntryId) -> Bool {
  not @is_mutual(Pair { near: folder, kept }) or @merit(kept, folder) > @merit(folder, kept)
}

// Returns a search among the folders that aren't extra, and that `is_wanted` accepts.
fn Pairer.neighbors(self, listings: Listings, is_wanted: fn(EntryId) -> Bool) -> Neighbors {
  from listings

  wanted = List.filled_by(@standings.size, id => @standings[id] is not :extra and is_wanted(id))
  Neighbors.among(listings, wanted)
}

// Pairs each outermost folder that's near with the first kept folder that will do. The first sweep
// passes over a near folder's subfolder, so as not to block a better pair. The second tries those
// that an earlier plan had too, and any that led back, since `improve` may have changed that.
fn Pairer.pair_up(edit self, listings: Listings, is_first: Bool) {
  tree = listings.tree
  var neighbors = @neighbors(listings, id => {
    is_first or @standings[id] is :below_near or @blocked.has(id)
  })

  var progress = List.filled(tree.entries.size, Progress.waiting), stack = List<EntryId>()
  for id in 0..tree.entries.size {
    if progress[id] is :waiting { stack.push(id) }
    while stack.last() is some(folder) {
      progress[folder] = :started
      found = if @chains.overlaps_near(folder) or @standings[folder] is :extra {
        none
      } else {
        neighbors.find(folder, (other, _) => {
          if (is_first and @chains.is_inside_near(other)) or not @yields_to(folder, other) {
            return false
          }

          if not @chains.leads_back(other, folder) { return true }
          @blocked.add(other)
          @stuck.add(folder)
          false
        })
      }

      if found is some(kept) {
        // The kept folder and those above it go first. If their pairs lead to a folder above this
        // one, they outrank it.
        first = ([kept] + tree.ancestors(kept)).filter(other => progress[other] is not :done)
        if not first.is_empty() and first.all(other => progress[other] is :waiting) {
          for other in first { progress[other] = :started }
          stack.extend(first)
          continue
        }

        @chains.add(Pair { near: folder, kept })
      }

      progress[folder] = :done
      _ = stack.pop()
    }
  }
}

// Returns the best folder to keep for a pair's near one, of those that the search can find. If
// a better one leads back, it adds the pair to `held_back`.
fn Pairer.best_kept(
  self,
  edit neighbors: Neighbors,
  index: Size,
  edit held_back: BitSet,
) -> EntryId? {
  near = @chains.pairs[index].near
  var found = List<(Closeness, EntryId)>()
  _ = neighbors.find(near, (other, unmatched) => {
    found.push((Closeness.of(@listings.tree, other, unmatched), other))
    false
  })

  found.sort()
  found.reverse()
  for tied in found.chunks_by(((closeness, _)) => closeness) {
    var ids = tied.map(((_, id)) => id)
    if ids.size > 1 {
      ids = ids.map(id => (@merit(id, near), id)).sorted().reversed().map(((_, id)) => id)
    }

    for id in ids {
      if @chains.pairs[index].kept == id { return id }
      if not @yields_to(near, id) { continue }
      if not @chains.leads_back(id, near) { return id }
      held_back.add(index)
    }
  }

  none
}

// Once it's known which folders are near, gives each the best folder to keep.
fn Pairer.improve(edit self, listings: Listings) {
  var among_whole = @neighbors(listings, id => @chains.is_whole(id))
  var among_near = @neighbors(listings, id => not @chains.is_whole(id))
  var waiting = List<Size>.filled_by(@chains.pairs.size, index => index)
  loop {
    var held_back = BitSet.new(), has_changed = false
    for index in waiting {
      kept = @best_kept(edit among_whole, index, edit held_back)
        else @best_kept(edit among_near, index, edit held_back)
        else panic("the first kept folder still will do")
      if @chains.pairs[index].kept != kept {
        @chains.set_kept(index, kept)
        has_changed = true
      }
    }

    // A folder that led back may not do so now. Each change is for the better, so this ends.
    if not has_changed { return }
    waiting = held_back.list()
  }
}

// Returns the pairs that would have to give way for this one, or no pairs if that wouldn't open its
// circle. One gives way if its near folder is the better of two in the circle that are near each
// other, and its own kept folder isn't near that one in turn.
fn Pairer.in_way_of(self, wanted: Pair, given_up: Set<Pair>) -> List<Pair> {
  var in_way = List<Pair>()
  stays_closed = @chains.closes_circle(wanted, (last, next) => {
    gives_way = last.kept == next.near
      and not given_up.has(next)
      and @is_mutual(last)
      and not @is_mutual(next)
      and @chains.leads_back(next.kept, wanted.near)
    if gives_way { in_way.push(next) }
    not gives_way
  })

  if stays_closed { [] } else { in_way }
}

// A sweep opens a circle wherever it happens to end, and so may spare the wrong folder. Returns the
// pairs that should be added, and those that should give way to them.
fn Pairer.exchanges(self, listings: Listings, given_up: Set<Pair>) -> (List<Pair>, Set<Pair>) {
  var wanted = List<Pair>(), unwanted = Set<Pair>()
  var neighbors = @neighbors(listings, id => @blocked.has(id))
  for near in @stuck.list() {
    if not @chains.is_whole(near) { continue }
    _ = neighbors.find(near, (kept, _) => {
      in_way = @in_way_of(Pair { near, kept }, given_up)
      if in_way.is_empty() or not @yields_to(near, kept) { return false }
      wanted.push(Pair { near, kept })
      unwanted.extend(in_way)
      true
    })
  }

  (wanted, unwanted)
}

// Starts from those of these pairs that fit together, and adds all that it can.
fn Pairer.complete(edit self, listings: Listings, start: [Pair]) {
  for pair in start {
    if not @chains.overlaps_near(pair.near) and not @chains.leads_back(pair.kept, pair.near) {
      @chains.add(pair)
    }
  }

  var improved = 0
  for is_first in [true, false] {
    @pair_up(listings, is_first)
    if @chains.pairs.size == improved { break }
    @improve(listings)
    improved = @chains.pairs.size
  }
}

// Returns the pairs. No near folder is inside another, and no folder of a pair is extra.
pub fn choose(listings: Listings, standings: [Standing]) -> List<Pair> {
  // A pair gives way only once, so this ends.
  var start = List<Pair>(), given_up = Set<Pair>()
  loop {
    var pairer = Pairer { listings, standings, chains: Chains.new(listings.tree) }
    pairer.complete(listings, start)
    (wanted, unwanted) = pairer.exchanges(listings, given_up)
    if wanted.is_empty() { return pairer.chains.pairs }

    // The wanted pairs come first, to outrank any that their subfolders got meanwhile.
    start = wanted + pairer.chains.pairs.filter(pair => not unwanted.has(pair))
    given_up.add_all(unwanted)
  }
}
