// Finds the files that have the same bytes. Sizes and hashes only rule files out.
import cores
import ./reading { Source, Trouble }
import ./scan { Drive }
import ./tree { FileId }

// Handing work to another core costs about as much as reading a small file, so it goes in batches.
const samples_per_batch = 64

// Each group has two or more files, and no file is in two of them.
pub data Matches { groups: List<List<FileId>> = [], troubles: List<Trouble> = [] }

// Returns the groups of two or more files that share a key.
fn sharing<K: Key + Copy>(keyed: [(FileId, K)]) -> List<List<FileId>> {
  keyed.group_by(((_, key)) => key).filter_map((_, members) => {
    if members.size > 1 { some(members.map(((file, _)) => file)) } else { none }
  })
}

spec fn has_file(troubles: [Trouble], file: FileId) -> Bool {
  any trouble in troubles { trouble.file == file }
}

// True if these troubles name each file that has failed to open or to be read, or was found
// changed.
pub spec fn are_all_noted(troubles: [Trouble]) -> Bool {
  every file: FileId {
    if reading.has_failed(file) { has_file(troubles, file) }
  }
}

type Hashed = ok(FileId, size: Int, hash: u64) | failed(Trouble)

type Extent = sample | whole_file

// True if these results have a trouble for each file that has failed.
spec fn show_all_failures(results: [Hashed]) -> Bool {
  every file: FileId {
    if reading.has_failed(file) {
      any hashed in results { hashed is :failed(trouble) and trouble.file == file }
    }
  }
}

fn hash(drive: Drive, file: FileId, extent: Extent) -> Hashed {
  claim every other: FileId {
    if reading.has_failed(other) { result is :failed(trouble) and trouble.file == other }
  }

  {
    source = Source.open(drive, file)
    value = match extent {
      :sample => source.sample()
      :whole_file => source.digest()
    }

    Hashed.ok(file, drive.tree.files[file].stamp.size, value)
  } catch trouble {
    Hashed.failed(trouble)
  }
}

fn hash_each(drive: Drive, files: [FileId], extent: Extent) -> List<Hashed> {
  claim show_all_failures(result)

  var results = List<Hashed>()
  for file in files { results.push(hash(drive, file, extent)) }

  results
}

// Returns the groups of files that may still be the same.
fn Matches.survivors(edit self, results: [Hashed]) -> List<List<FileId>> {
  claim @groups == old @groups and (old @troubles).is_prefix_of(@troubles)
  claim every hashed in results {
    if hashed is :failed(trouble) { @troubles.has(trouble) }
  }

  var keyed = List<(FileId, (Int, u64))>()
  for result in results {
    match result {
      :ok(file, size, hash) => keyed.push((file, (size, hash)))
      :failed(trouble) => @troubles.push(trouble)
    }
  }

  sharing(keyed)
}

// True if a full comparison of these two files has found no difference.
spec fn were_compared(leader: FileId, file: FileId) -> Bool {
  any Source.has_same_bytes(one, other) returned is_same {
    is_same and one.file == leader and other.file == file
  }
}

pub spec fn are_confirmed(groups: [List<FileId>]) -> Bool {
  every group in groups {
    every at in 1..group.size { were_compared(group[0], group[at]) }
  }
}

data Sorted { same: List<FileId> = [], unsettled: List<FileId> = [], troubles: List<Trouble> = [] }

// Compares each of the others with the leader. If the leader has trouble, none is settled by it.
fn compare_with(drive: Drive, leader: FileId, others: [FileId]) -> Sorted {
  claim every file in result.same { were_compared(leader, file) }
  claim are_all_noted(result.troubles)

  source = Source.open_idle(drive, leader) catch trouble {
    return Sorted { unsettled: others, troubles: [trouble] }
  }

  var sorted = Sorted {}
  for at, file in others {
    invariant are_all_noted(sorted.troubles)

    is_same = source.has_same_bytes(Source.open_idle(drive, file)) catch trouble {
      sorted.troubles.push(trouble)
      if trouble.file != leader { continue }

      unsettled = sorted.same + sorted.unsettled + others[at..]
      return Sorted { unsettled, troubles: sorted.troubles }
    }

    if is_same { sorted.same.push(file) } else { sorted.unsettled.push(file) }
  }

  sorted
}

// Settles the first file, by finding all its copies. Returns the files that are still unsettled.
fn Matches.settle_first(edit self, drive: Drive, files: [FileId]) -> List<FileId> {
  claim are_confirmed(@groups[(old @groups).size..]) and (old @groups).is_prefix_of(@groups)
  claim are_all_noted(@troubles) and (old @troubles).is_prefix_of(@troubles)

  sorted = compare_with(drive, files[0], files[1..])
  if not sorted.same.is_empty() { @groups.push([files[0]] + sorted.same) }
  @troubles.extend(sorted.troubles)
  sorted.unsettled
}

// Files with the same sample are usually all the same, so one round settles them. If many are left,
// they're split by a hash of all their bytes, so as not to compare every pair.
fn match_group(drive: Drive, files: [FileId]) -> Matches {
  claim are_confirmed(result.groups)
  claim are_all_noted(result.troubles)

  var matches = Matches {}
  rest = matches.settle_first(drive, files)
  alike: List<List<FileId>> = if rest.size > 2 {
    matches.survivors(hash_each(drive, rest, :whole_file))
  } else {
    [rest]
  }

  for group in take alike {
    invariant are_all_noted(matches.troubles)

    var unsettled = group
    while unsettled.size > 1 { unsettled = matches.settle_first(drive, unsettled) }
  }

  matches
}

// Empty files are left out, since they waste nothing.
pub fn find_matches(drive: Drive) -> Matches {
  claim are_confirmed(result.groups)
  claim are_all_noted(result.troubles)

  var sizes = List<(FileId, Int)>()
  for id, file in drive.tree.files {
    if file.stamp.size > 0 { sizes.push((id, file.stamp.size)) }
  }

  // The scan's order is near to the order on the disk.
  candidates = sharing(sizes).flat_map(group => group).sorted()
  samples = cores.map(candidates.chunks(samples_per_batch).list(), batch => {
    hash_each(drive, batch, :sample)
  })

  prove every file: FileId {
    if reading.has_failed(file) {
      any batch in samples {
        any hashed in batch { hashed is :failed(trouble) and trouble.file == file }
      }
    }
  }

  var matches = Matches {}
  survivors = matches.survivors(samples.flat_map(batch => batch))
  prove are_all_noted(matches.troubles)
  settled = cores.map(survivors, group => match_group(drive, group))
  prove every found in settled { are_confirmed(found.groups) }
  prove every file: FileId {
    if reading.has_failed(file) {
      has_file(matches.troubles, file) or any found in settled { has_file(found.troubles, file) }
    }
  }

  for at, found in settled {
    invariant every file: FileId {
      if reading.has_failed(file) {
        has_file(matches.troubles, file)
          or any later in at..settled.size { has_file(settled[later].troubles, file) }
      }
    }

    matches.groups.extend(found.groups)
    matches.troubles.extend(found.troubles)
  }

  matches
}
