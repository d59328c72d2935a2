// Compares two folders file by file, by their relative paths, to say whether one is near the other.
// Here a symbolic link counts as a file.
import system { FileTime }
import ./contents { ContentId, Contents }
import ./tree { EntryId, Tree }

// How many of a near folder's files may be unmatched.
pub type Limit = Int where 0 <= it <= 1000

pub const default_limit: Limit = 20

const matches_per_unmatched = 4

pub type NameId = Size

// Files have the same label if they have the same name and content. Only those can match.
pub type Label = Size

// A file has no label if it has no copy. Nor has what couldn't be compared.
type Part = folder | file(Label?)

// A bit for each label in a folder, which labels share if there are many.
type Signature = [u64; 4]

data Child { id: EntryId, name: NameId, part: Part }

// Each list but `holders` has an item for each entry.
pub type Listings {
  pub readonly tree: read Tree,
  pub readonly names: List<NameId>,
  pub readonly labels: List<Label?>,
  pub readonly holders: List<List<EntryId>>,  // for each label, its files in ascending order
  pub readonly file_counts: List<Size>,       // at any depth
  pub readonly allowances: List<Size>,        // the most unmatched files with which it can be near
  signatures: List<Signature>,
  pub readonly lone_counts: List<Size>,  // of the files that no other has the label of
  children: List<List<Child>>,           // in the order of their names' numbers
}

pub fn Listings.new(tree: Tree, contents: Contents, limit: Limit) -> Listings {
  var name_ids = Map<Str, NameId>(), label_ids = Map<(NameId, ContentId), Label>()
  var names = List<NameId>(), labels = List<Label?>(), holders = List<List<EntryId>>()
  for id, entry in tree.entries {
    name = name_ids.get_or_insert(entry.name, name_ids.size)
    names.push(name)
    if contents.of_entry[id] is some(content) and contents.is_repeated(id) {
      label = label_ids.get_or_insert((name, content), holders.size)
      if label == holders.size { holders.push([]) }
      holders[label].push(id)
      labels.push(label)
    } else {
      labels.push(none)
    }
  }

  count = tree.entries.size
  var file_counts = List<Size>.filled(count, 0), allowances = List<Size>.filled(count, 0)
  var children = List.filled(count, List<Child>()), is_known = List.filled(count, true)
  var signatures = List<Signature>.filled(count, [0; 4]), lone_counts = List<Size>.filled(count, 0)
  for id, entry in reverse tree.entries {
    part: Part = if entry.kind is :folder(_) { :folder } else { :file(labels[id]) }
    if part is :file(label) {
      file_counts[id] = 1
      if label is some(bit) and holders[bit].size > 1 {
        signatures[id][bit / 64 % 4] = u64(1) << (bit % 64)
      } else {
        lone_counts[id] = 1
      }
    }

    if entry.problem is not none or entry.kind is :other { is_known[id] = false }
    if is_known[id] {
      allowances[id] = min(limit, file_counts[id] / (matches_per_unmatched + 1))
    }

    children[id].sort_by_int(child => child.name)

    parent = entry.parent else continue
    children[parent].push(Child { id, name: names[id], part })
    file_counts[parent] += file_counts[id]
    lone_counts[parent] += lone_counts[id]
    for word in 0..4 { signatures[parent][word] |= signatures[id][word] }
    if not is_known[id] { is_known[parent] = false }
  }

  Listings {
    tree,
    names,
    labels,
    holders,
    file_counts,
    allowances,
    signatures,
    lone_counts,
    children,
  }
}

// Returns false for a file, and for a folder with too few files that anything could match.
pub fn Listings.can_be_paired(self, id: EntryId) -> Bool {
  @file_counts[id] - @lone_counts[id] >= matches_per_unmatched
}

// What another folder has at a file's path.
pub type Counterpart = same(EntryId) | different | nothing

// Visits each file in the folder, in no useful order. Stops and returns false if `visit` does.
pub fn Listings.walk(
  self,
  folder: EntryId,
  other: EntryId,
  visit: fn(EntryId, Counterpart) -> Bool,
) -> Bool {
  var ours = @children[folder][..], theirs = @children[other][..]
  var waiting = List<(EntryId, EntryId?)>()
  loop {
    for child in ours {
      if theirs.first() is some(next) and next.name < child.name {
        theirs = theirs[theirs.partition_point(later => later.name < child.name)..]
      }

      var namesake: Child? = none
      if theirs.first() is some(next) and next.name == child.name {
        namesake = next
        theirs = theirs[1..]
      }

      :file(label) = child.part else {
        waiting.push((child.id, namesake?.id))
        continue
      }

      counterpart: Counterpart = match namesake {
        some(found) if label is not none and found.part == :file(label) => :same(found.id)
        some(_) => :different
        none => :nothing
      }

      if not visit(child.id, counterpart) { return false }
    }

    (subfolder, their_entry) = waiting.pop() else return true
    ours = @children[subfolder]
    theirs = if their_entry is some(id) { @children[id] } else { [] }
  }
}

// Returns a number that the folder's unmatched files can't be fewer than, without visiting them.
fn Listings.fewest_unmatched(self, folder: EntryId, kept: EntryId) -> Int {
  var count = @lone_counts[folder]
  for word in 0..4 {
    count += (@signatures[folder][word] & ~@signatures[kept][word]).count_ones()
  }

  count
}

// Returns how many of the folder's files are unmatched, or none unless it's near `kept`.
pub fn Listings.unmatched_if_near(self, folder: EntryId, kept: EntryId) -> Size? {
  allowance = @allowances[folder]
  if @fewest_unmatched(folder, kept) > allowance or @tree.overlap(folder, kept) { return none }

  var unmatched = 0, has_real_copy = false
  var first_match = @tree.entries[folder].end, last_match = folder
  is_allowed = @walk(folder, kept, (file, counterpart) => {
    if counterpart is :same(other) {
      first_match = min(first_match, file)
      last_match = max(last_match, file)
      has_real_copy = has_real_copy or @tree.file_with_bytes(file) != @tree.file_with_bytes(other)
    } else {
      unmatched += 1
    }

    unmatched <= allowance
  })

  if not is_allowed or unmatched == 0 or not has_real_copy { return none }

  // There are at least four matches, so a child that holds them all is a subfolder.
  var child = first_match
  while @tree.entries[child].parent is some(above) and above != folder { child = above }
  if @tree.holds(child, last_match) { none } else { unmatched }
}

// Returns when the latest of the folder's files that `other` doesn't match was modified.
pub fn Listings.newest_unmatched(self, folder: EntryId, other: EntryId) -> FileTime? {
  var newest: FileTime? = none
  _ = @walk(folder, other, (file, counterpart) => {
    if counterpart is not :same(_) and @tree.modified(file) is some(time) {
      if newest is not some(known) or known < time { newest = time }
    }

    true
  })

  newest
}

// An unmatched file is `diff` if something was found at its path in the kept folder.
pub type Difference = diff | only

pub data Match { file: EntryId, counterpart: EntryId }
pub data Unmatched { file: EntryId, difference: Difference }

// A near folder, and what the kept one has for each of its files.
pub data Near {
  folder: EntryId,
  matches: List<Match> = [],        // in ascending order
  unmatched: List<Unmatched> = [],  // in byte order of path
}

pub fn Listings.compare(self, folder: EntryId, kept: EntryId) -> Near {
  var near = Near { folder }
  _ = @walk(folder, kept, (file, counterpart) => {
    match counterpart {
      :same(other) => near.matches.push(Match { file, counterpart: other })
      :different => near.unmatched.push(Unmatched { file, difference: :diff })
      :nothing => near.unmatched.push(Unmatched { file, difference: :only })
    }

    true
  })

  near.matches.sort_by_int(found => found.file)
  near.unmatched.sort_by(line => system.raw_name_bytes(@tree.path_below_top(line.file)))
  near
}
