// Finds the files that have the same bytes. Sizes and hashes only rule files out.
import cores
import ./reading { Source, Trouble }
import ./scan { Drive }
import ./tree { FileId }

// Handing work to another core costs about as much as reading a small file, so it goes in batches.
const samples_per_batch = 64

// Each group has two or more files, and no file is in two of them.
pub data Matches { groups: List<List<FileId>> = [], troubles: List<Trouble> = [] }

// Returns the groups of two or more files that share a key.
fn sharing<K: Key + Copy>(keyed: [(FileId, K)]) -> List<List<FileId>> {
  keyed.group_by(((_, key)) => key).filter_map((_, members) => {
    if members.size > 1 { some(members.map(((file, _)) => file)) } else { none }
  })
}

type Hashed = ok(FileId, size: Int, hash: u64) | failed(Trouble)

fn hash_each(drive: Drive, files: [FileId], hash: fn(Source) -> u64 fails Trouble) -> List<Hashed> {
  files.map(file => {
    size = drive.tree.files[file].stamp.size
    Hashed.ok(file, size, hash(Source.open(drive, file))) catch trouble { Hashed.failed(trouble) }
  })
}

// Returns the groups of files that may still be the same.
fn Matches.survivors(edit self, results: [Hashed]) -> List<List<FileId>> {
  var keyed = List<(FileId, (Int, u64))>()
  for result in results {
    match result {
      :ok(file, size, hash) => keyed.push((file, (size, hash)))
      :failed(trouble) => @troubles.push(trouble)
    }
  }

  sharing(keyed)
}

// True if a full comparison of these two files has found no difference.
spec fn were_compared(leader: FileId, file: FileId) -> Bool {
  any Source.has_same_bytes(one, other) returned is_same {
    is_same and one.file == leader and other.file == file
  }
}

spec fn are_confirmed(groups: [List<FileId>]) -> Bool {
  every group in groups {
    every at in 1..group.size { were_compared(group[0], group[at]) }
  }
}

data Sorted { same: List<FileId> = [], different: List<FileId> = [], troubles: List<Trouble> = [] }

// Compares each of the others with the leader. Fails if the trouble is the leader's own.
fn compare_with(drive: Drive, leader: FileId, others: [FileId]) -> Sorted {
  claim if succeeds {
    every file in result.same { were_compared(leader, file) }
  }

  source = Source.open(drive, leader)
  var sorted = Sorted {}
  for file in others {
    is_same = source.has_same_bytes(Source.open(drive, file)) catch trouble {
      if trouble.file == leader { fail trouble }
      sorted.troubles.push(trouble)
      continue
    }

    if is_same { sorted.same.push(file) } else { sorted.different.push(file) }
  }

  sorted
}

// Settles the first file, by finding all its copies. Returns the files that are still unsettled.
fn Matches.settle_first(edit self, drive: Drive, files: [FileId]) -> List<FileId> {
  claim are_confirmed(@groups[(old @groups).size..]) and (old @groups).is_prefix_of(@groups)

  sorted = compare_with(drive, files[0], files[1..]) catch trouble {
    @troubles.push(trouble)
    return files[1..]
  }

  if not sorted.same.is_empty() { @groups.push([files[0]] + sorted.same) }
  @troubles.extend(sorted.troubles)
  sorted.different
}

// Files with the same sample are usually all the same, so one round settles them. If many are left,
// they're split by a hash of all their bytes, so as not to compare every pair.
fn match_group(drive: Drive, files: [FileId]) -> Matches {
  claim are_confirmed(result.groups)

  var matches = Matches {}
  rest = matches.settle_first(drive, files)
  alike: List<List<FileId>> = if rest.size > 2 {
    matches.survivors(hash_each(drive, rest, Source.digest))
  } else {
    [rest]
  }

  for group in take alike {
    var unsettled = group
    while unsettled.size > 1 { unsettled = matches.settle_first(drive, unsettled) }
  }

  matches
}

// Empty files are left out, since they waste nothing.
pub fn find_matches(drive: Drive) -> Matches {
  claim are_confirmed(result.groups)

  var sizes = List<(FileId, Int)>()
  for id, file in drive.tree.files {
    if file.stamp.size > 0 { sizes.push((id, file.stamp.size)) }
  }

  // The scan's order is near to the order on the disk.
  candidates = sharing(sizes).flat_map(group => group).sorted()
  samples = cores.map(candidates.chunks(samples_per_batch).list(), batch => {
    hash_each(drive, batch, Source.sample)
  })

  var matches = Matches {}
  survivors = matches.survivors(samples.flat_map(batch => batch))
  settled = cores.map(survivors, group => match_group(drive, group))
  prove every found in settled { are_confirmed(found.groups) }
  for found in settled {
    matches.groups.extend(found.groups)
    matches.troubles.extend(found.troubles)
  }

  matches
}
