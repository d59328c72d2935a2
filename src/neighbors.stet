// Finds the folders that a folder is near, without comparing it with all the others.
import ./likeness { Label, Listings, NameId }
import ./tree { EntryId, FileId }

// The places of a file that has more copies than this are worked out just once.
const many_copies = 32

// A few of a folder's files, of which any folder that it's near has to match one.
data Probes { files: List<EntryId>, need_real_copy: Bool = false }

// A folder that has a match for a probe, and that match's file if it has bytes.
data Place { folder: EntryId, file: FileId? }

// The order of one probe's places, of which either all have a file or none does. It brings together
// the folders that have hard links to one file.
fn Place.precedes(self, other: Place) -> Bool {
  if @file is some(file) and other.file is some(other_file) and file != other_file {
    file < other_file
  } else {
    @folder < other.folder
  }
}

pub type Neighbors {
  listings: read Listings,
  is_wanted: List<Bool>,                            // for each entry, whether it may be found
  places: Map<(Label, List<NameId>), List<Place>>,  // by a probe's label and the folders above it
  last_tried: List<Size>,                           // for each entry, the last search that tried it
  searches: Size = 0,
}

pub fn Neighbors.among(listings: Listings, take is_wanted: List<Bool>) -> Neighbors {
  from listings

  last_tried = List<Size>.filled(is_wanted.size, 0)
  Neighbors { listings, is_wanted, places: Map(), last_tried }
}

fn copy_count(listings: Listings, file: EntryId) -> Int {
  if listings.labels[file] is some(label) { listings.holders[label].size - 1 } else { 0 }
}

// Estimates how many folders the probes lead to.
fn Probes.cost(self, listings: Listings) -> Int {
  @files.sum(id => {
    links = if @need_real_copy and listings.tree.file_with_bytes(id) is some(file) {
      listings.tree.files[file].names.size - 1
    } else {
      0
    }

    max(copy_count(listings, id) - links, 0)
  })
}

// Three of the rules for a near folder each give a set of probes. Without the last two, thousands
// of wrappers, or of snapshots that are hard links, would each be compared with all the others.
fn cheapest_probes(listings: Listings, folder: EntryId) -> Probes? {
  tree = listings.tree
  spare = try Size.of(listings.allowances[folder] - listings.lone_counts[folder])
  var files = List<EntryId>()
  for id in folder..tree.entries[folder].end {
    if copy_count(listings, id) > 0 { files.push(id) }
  }

  files.sort_by_int(file => copy_count(listings, file))

  // At most `spare` of these are unmatched, some match is a real copy, and they aren't all in the
  // largest subfolder.
  var sets: List<Probes> = [
    Probes { files: files.first_items(spare + 1) },
    Probes {
      files: files.filter(id => tree.file_with_bytes(id) is not none),
      need_real_copy: true,
    },
  ]

  largest = try tree.children(folder).max_by(child => listings.file_counts[child])
  sets.push(Probes { files: files.filter(id => not tree.holds(largest, id)) })
  sets.min_by(probes => probes.cost(listings))
}

// Returns the names of the folders between a file and a folder above it, from the file upward.
fn names_between(listings: Listings, file: EntryId, folder: EntryId) -> List<NameId> {
  var names = List<NameId>(), at = file
  while listings.tree.entries[at].parent is some(above) and above != folder {
    names.push(listings.names[above])
    at = above
  }

  names
}

// Returns the wanted folders that have a file with this label, below folders with these names.
fn Neighbors.places_of(self, label: Label, names: [NameId]) -> List<Place> {
  tree = @listings.tree
  var places = @listings.holders[label].filter_map(holder => {
    var folder = try tree.entries[holder].parent
    for name in names {
      if @listings.names[folder] != name { return none }
      folder = try tree.entries[folder].parent
    }

    if @is_wanted[folder] {
      some(Place { folder, file: tree.file_with_bytes(holder) })
    } else {
      none
    }
  })

  places.sort_with((one, other) => one.precedes(other))
  places
}

// Returns the places that come before the searching folder's own, and the rest. If a real copy is
// needed, both leave out those that only have another name for its file.
fn split_around(places: [Place], own: Place, need_real_copy: Bool) -> ([Place], [Place]) {
  at = places.partition_point(place => place.precedes(own))
  (before, after) = (places[..at], places[at..])
  if not need_real_copy { return (before, after) }

  first_link = before.partition_point(place => place.file != own.file)
  link_count = after.partition_point(place => place.file == own.file)
  (before[..first_link], after[link_count..])
}

// Goes backward through `before` and forward through `after`, by turns. From a version in a long
// row of them, that soon reaches a better one, however they're ordered.
fn first_outward(before: [Place], after: [Place], accepts: fn(EntryId) -> Bool) -> EntryId? {
  for step in 0..max(before.size, after.size) {
    if before.get(before.size - 1 - step) is some(place) and accepts(place.folder) {
      return place.folder
    }

    if after.get(step) is some(place) and accepts(place.folder) { return place.folder }
  }

  none
}

// Calls `accepts` once with each wanted folder that this one is near, and the number of files that
// it leaves unmatched. Returns the first folder that's accepted.
pub fn Neighbors.find(edit self, folder: EntryId, accepts: fn(EntryId, Size) -> Bool) -> EntryId? {
  listings = @listings
  if listings.allowances[folder] == 0 { return none }

  probes = try cheapest_probes(listings, folder)
  @searches += 1
  for probe in probes.files {
    label = listings.labels[probe] else panic("a probe has a copy")
    key = (label, names_between(listings, probe, folder))
    if not @places.has(key) { @places[key] = @places_of(label, key.1) }

    places = @places.get(key) else panic("they were just added")
    own = Place { folder, file: listings.tree.file_with_bytes(probe) }
    (before, after) = split_around(places, own, probes.need_real_copy)
    found = first_outward(before, after, other => {
      replace(edit @last_tried[other], @searches) != @searches
        and listings.unmatched_if_near(folder, other) is some(unmatched)
        and accepts(other, unmatched)
    })

    if copy_count(listings, probe) <= many_copies { _ = @places.swap_remove(key) }
    if found is not none { return found }
  }

  none
}
