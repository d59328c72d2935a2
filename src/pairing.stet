// Decides which folders are reported as near, and which folder is kept for each. The pairs mustn't
// make a circle, so each one limits the others. They're chosen in four steps:
//
// 1. `pair_outermost` gives each outermost folder that's near the first kept folder that will do.
//    That says which folders are near, without comparing each with all that it's near.
// 2. `improve` gives each of those its best kept folder, which depends on which ones are near.
// 3. `pair_leftovers` tries the kept folders that step 1 passed over, and step 2 then runs again.
// 4. Those steps break a circle by leaving out whichever pair comes last, and so may spare the
//    wrong folder. `find_exchange` says which pairs should give way, and `choose` starts again with
//    that.
import bitset { BitSet }
import ./chains { Chains, Pair }
import ./keeping { Closeness, VersionMerit }
import ./likeness { Listings }
import ./neighbors { Neighbors }
import ./tree { EntryId }

// What an earlier plan says of a folder, or of one above it.
pub type Standing = free | kept | below_near | extra

// The two sides of the pairs that a sweep refused, because they'd have closed a circle.
data Circular { near: BitSet = BitSet.new(), kept: BitSet = BitSet.new() }

type Pairer {
  listings: read Listings,
  standings: [Standing],
  chains: Chains,
  circular: Circular = Circular {},
}

fn Pairer.merit(self, folder: EntryId, other: EntryId) -> VersionMerit {
  VersionMerit.of(@listings, folder, other, is_kept: @standings[folder] is :kept)
}

fn Pairer.is_mutual(self, pair: Pair) -> Bool {
  @listings.unmatched_if_near(pair.kept, pair.near) is not none
}

// Given that `folder` is near `kept`, returns false if that's mutual and it's the better to keep.
fn Pairer.yields_to(self, folder: EntryId, kept: EntryId) -> Bool {
  not @is_mutual(Pair { near: folder, kept }) or @merit(kept, folder) > @merit(folder, kept)
}

// Returns a search among the folders that aren't extra, and that `is_wanted` accepts.
fn Pairer.neighbors(self, listings: Listings, is_wanted: fn(EntryId) -> Bool) -> Neighbors {
  from listings

  wanted = List.filled_by(@standings.size, id => @standings[id] is not :extra and is_wanted(id))
  Neighbors.among(listings, wanted)
}

// Returns the first folder that can be kept for this one, and notes those that would close a
// circle.
fn Pairer.first_kept(
  edit self,
  edit neighbors: Neighbors,
  folder: EntryId,
  may_keep: fn(Chains, EntryId) -> Bool,
) -> EntryId? {
  if @chains.overlaps_near(folder) or @standings[folder] is :extra { return none }

  neighbors.find(folder, (kept, _) => {
    if not may_keep(@chains, kept) or not @yields_to(folder, kept) { return false }
    if not @chains.leads_back(kept, folder) { return true }
    @circular.near.add(folder)
    @circular.kept.add(kept)
    false
  })
}

type Progress = waiting | started | done

// Goes through the folders from the top down, and pairs each that it can with one of `neighbors`.
// `may_keep` is asked about that one, and is given the pairs as they are by then.
fn Pairer.sweep(edit self, take neighbors: Neighbors, may_keep: fn(Chains, EntryId) -> Bool) {
  var progress = List.filled(@standings.size, Progress.waiting), stack = List<EntryId>()
  for id in 0..@standings.size {
    if progress[id] is :waiting { stack.push(id) }
    while stack.last() is some(folder) {
      progress[folder] = :started
      if @first_kept(edit neighbors, folder, may_keep) is some(kept) {
        // The kept folder and those above it go first. If their pairs lead to a folder above this
        // one, they outrank it.
        first =
          ([kept] + @listings.tree.ancestors(kept)).filter(other => progress[other] is not :done)
        if not first.is_empty() and first.all(other => progress[other] is :waiting) {
          for other in first { progress[other] = :started }
          stack.extend(first)
          continue
        }

        @chains.add(Pair { near: folder, kept })
      }

      progress[folder] = :done
      _ = stack.pop()
    }
  }
}

// Step 1. A near folder's subfolder isn't kept yet, since that could rule out a better pair.
fn Pairer.pair_outermost(edit self, listings: Listings) {
  from listings

  @sweep(@neighbors(listings, _ => true), (chains, kept) => not chains.is_inside_near(kept))
}

// Returns the best folder to keep for a pair's near one, of those that the search can find. If a
// better one leads back, it adds the pair to `to_revisit`.
fn Pairer.best_kept(
  self,
  edit neighbors: Neighbors,
  index: Size,
  edit to_revisit: BitSet,
) -> EntryId? {
  pair = @chains.pairs[index]
  var found = List<(Closeness, EntryId)>()
  _ = neighbors.find(pair.near, (other, unmatched) => {
    found.push((Closeness.of(@listings.tree, other, unmatched), other))
    false
  })

  found.sort()
  found.reverse()
  for tied in found.chunks_by(((closeness, _)) => closeness) {
    var ids = tied.map(((_, id)) => id)
    if ids.size > 1 {
      ids = ids.map(id => (@merit(id, pair.near), id)).sorted().reversed().map(((_, id)) => id)
    }

    for id in ids {
      if pair.kept == id { return id }
      if not @yields_to(pair.near, id) { continue }
      if not @chains.leads_back(id, pair.near) { return id }
      to_revisit.add(index)
    }
  }

  none
}

// Step 2. It changes only the pairs' kept folders.
fn Pairer.improve(edit self, listings: Listings) {
  var among_whole = @neighbors(listings, id => @chains.is_whole(id))
  var among_near = @neighbors(listings, id => not @chains.is_whole(id))
  var indexes = List<Size>.filled_by(@chains.pairs.size, index => index)
  loop {
    var to_revisit = BitSet.new(), has_changed = false
    for index in indexes {
      kept = @best_kept(edit among_whole, index, edit to_revisit)
        else @best_kept(edit among_near, index, edit to_revisit)
        else panic("the first kept folder still will do")
      if @chains.pairs[index].kept != kept {
        @chains.set_kept(index, kept)
        has_changed = true
      }
    }

    // A folder that led back may not do so now. Each change is for the better, so this ends.
    if not has_changed { return }
    indexes = to_revisit.list()
  }
}

// Step 3. It tries the near folders' subfolders that an earlier plan had too, and the folders that
// led back, since step 2 may have changed that.
fn Pairer.pair_leftovers(edit self, listings: Listings) {
  from listings

  leftovers = @neighbors(listings, id => @standings[id] is :below_near or @circular.kept.has(id))
  @sweep(leftovers, (_, _) => true)
}

// Starts from those of these pairs that fit together, and adds all that it can, by steps 1 to 3.
fn Pairer.complete(edit self, listings: Listings, start: [Pair]) {
  from listings

  for pair in start {
    if not @chains.overlaps_near(pair.near) and not @chains.leads_back(pair.kept, pair.near) {
      @chains.add(pair)
    }
  }

  @pair_outermost(listings)
  if @chains.pairs.is_empty() { return }
  @improve(listings)

  count = @chains.pairs.size
  @pair_leftovers(listings)
  if @chains.pairs.size > count { @improve(listings) }
}

// Returns the pairs that would have to give way for this one, or no pairs if that wouldn't open its
// circle. One gives way if its near folder is the better of two in the circle that are near each
// other, and its own kept folder isn't near that one in turn.
fn Pairer.in_way_of(self, wanted: Pair, dropped_before: Set<Pair>) -> List<Pair> {
  var in_way = List<Pair>()
  stays_closed = @chains.closes_circle(wanted, (last, next) => {
    gives_way = last.kept == next.near
      and not dropped_before.has(next)
      and @is_mutual(last)
      and not @is_mutual(next)
      and @chains.leads_back(next.kept, wanted.near)
    if gives_way { in_way.push(next) }
    not gives_way
  })

  if stays_closed { [] } else { in_way }
}

// Some pairs that would have closed a circle, and those that give way to them.
data Exchange { added: List<Pair> = [], dropped: Set<Pair> = Set() }

// Step 4. Returns none if each circle already spares the right folder.
fn Pairer.find_exchange(self, listings: Listings, dropped_before: Set<Pair>) -> Exchange? {
  var exchange = Exchange {}, neighbors = @neighbors(listings, id => @circular.kept.has(id))
  for near in @circular.near.list() {
    if not @chains.is_whole(near) { continue }
    _ = neighbors.find(near, (kept, _) => {
      in_way = @in_way_of(Pair { near, kept }, dropped_before)
      if in_way.is_empty() or not @yields_to(near, kept) { return false }
      exchange.added.push(Pair { near, kept })
      exchange.dropped.extend(in_way)
      true
    })
  }

  if exchange.added.is_empty() { none } else { exchange }
}

// Returns the pairs. No near folder is inside another, and no folder of a pair is extra.
pub fn choose(listings: Listings, standings: [Standing]) -> List<Pair> {
  // A pair gives way only once, so this ends.
  var start = List<Pair>(), dropped_before = Set<Pair>()
  loop {
    var pairer = Pairer { listings, standings, chains: Chains.new(listings.tree) }
    pairer.complete(listings, start)
    pairs = pairer.chains.pairs
    exchange = pairer.find_exchange(listings, dropped_before) else return pairs

    // The added pairs come first, to outrank any that their subfolders got meanwhile.
    start = exchange.added + pairs.filter(pair => not exchange.dropped.has(pair))
    dropped_before.add_all(exchange.dropped)
  }
}
