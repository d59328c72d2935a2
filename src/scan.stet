// Lists everything below the folders that the user named. It follows no link below them, and stays
// on each one's file system, because a share that's mounted twice can look like its own copy.
import file_details
import io
import unix { Metadata }
import ./named { NamedFolders }
import ./tree { EntryId, FileId, Identity, Kind, Problem, Stamp, Tree }

// A folder that the user named, and the one that its path led to at the scan.
data Top { path: Path, folder: io.Folder }

// A tree, and the top folders through which its entries are reached.
pub type Drive { pub tree: Tree, tops: Map<EntryId, Top> }

// Returns the folder from which `Tree.path_below_top` leads to this entry.
fn Drive.top_of(self, id: EntryId) -> read Top {
  @tops.get(@tree.entries[id].top) else panic("the scan keeps each top folder open")
}

// A name in a folder, and what it was when it was examined.
data Listed { name: Text, found: Found }

pub type Found =
  | folder(Stamp)
  | file(Metadata)
  | link(Metadata, target: List<u8>)
  | other
  | failed(Problem)

pub fn examine(folder: io.Folder, name: Str) -> Found {
  metadata = file_details.metadata_in(folder, name) else fail folder.error(name, :missing)
  match metadata.kind {
    :folder => :folder(Stamp.of(metadata))
    :file => :file(metadata)
    :link => :link(metadata, file_details.link_target_in(folder, name))
    :pipe | :socket | :char_device | :block_device | :unknown => :other
  }
}

// Returns all the folder's names, in order. One that can't be examined is still there.
fn list(folder: io.Folder) -> List<Listed> {
  folder.list_names().map(name => {
    found = examine(folder, name) catch e { Found.failed(Problem.of(e.reason)) }
    Listed { name, found }
  })
}

// The system takes paths of under 4,096 bytes. std goes down a longer one a name at a time, which
// is very slow in a deep tree, so this goes down in long steps.
const max_step_bytes = 4000

// Calls `f` with a folder on the way from `top` to `path`, and with the rest of the path.
fn approach<T: Owned>(top: io.Folder, path: Str, f: fn(io.Folder, Str) -> T fails io.Error) -> T {
  if path.size > max_step_bytes and path.first_bytes(max_step_bytes).find_last('/') is some(slash) {
    return approach(top.subfolder(path[..slash]), path[slash + 1..], f)
  }

  f(top, path)
}

// Calls `f` with the folder at `path` below `top`, or with `top` itself if the path is empty.
fn with_folder<T: Owned>(top: io.Folder, path: Str, f: fn(io.Folder) -> T fails io.Error) -> T {
  if path.is_empty() {
    f(top)
  } else {
    approach(top, path, (near, rest) => f(near.subfolder(rest)))
  }
}

pub fn Drive.open(self, id: EntryId) -> io.File {
  approach(@top_of(id).folder, @tree.path_below_top(id), (near, rest) => near.open(rest))
}

// Returns true if the system says that some program has the file open for writing.
pub fn Drive.has_writer(self, file: FileId) -> Bool {
  id = @tree.files[file].names[0]
  parent = @tree.entries[id].parent else panic("a file is in a folder")
  with_folder(@top_of(id).folder, @tree.path_below_top(parent), folder => {
    folder.is_open_for_writing(@tree.entries[id].name) == true
  })
}

// Opens the folder that this entry's path leads to now. It starts from the path that the user gave,
// as they will when they act on the report, since the top may have been moved or replaced.
pub fn Drive.reopen_folder(self, id: EntryId) -> io.Folder {
  top = io.Folder.open_to_read(@top_of(id).path)
  path = @tree.path_below_top(id)
  if path.is_empty() { top } else { approach(top, path, (near, rest) => near.subfolder(rest)) }
}

// The device on which a file or a link was first seen, and how many of its names have been seen.
type Sightings { device: Int, names: Int = 0 }

type Scanner {
  named: read NamedFolders,
  tree: Tree = Tree.new(),
  // Hard links share a stamp. The inode alone won't do, as some network disks repeat its number.
  file_ids: Map<Stamp, FileId> = Map(),
  sightings: Map<Stamp, Sightings> = Map(),  // by stamp, with 0 for its device
  seen_folders: Set<Identity> = Set(),
}

fn Scanner.has_seen(self, folder: Stamp) -> Bool { @seen_folders.has(folder.identity()) }

// An entry has its parent's rank, unless it's a folder that was named earlier.
fn Scanner.rank_of(self, parent: EntryId, kind: Kind) -> Size {
  above = @tree.entries[parent].rank
  :folder(stamp) = kind else return above
  min(above, @named.first_rank(stamp.identity()) else above)
}

fn Scanner.file_id(edit self, metadata: Metadata) -> FileId {
  id = @file_ids.get_or_insert(Stamp.of(metadata), @tree.files.size)
  if id == @tree.files.size { @tree.add_file(metadata) }
  id
}

// Counts a name of a file or a link. Returns false if that was seen before, and this can't be a
// hard link to it, being on another device or one name too many. Removing either might then remove
// both.
fn Scanner.count_name(edit self, metadata: Metadata) -> Bool {
  stamp = Stamp { ..Stamp.of(metadata), device: 0 }
  edit seen = @sightings.get_or_insert(stamp, Sightings { device: metadata.device })
  if seen.device != metadata.device { return false }

  seen.names += 1
  seen.names == 1 or seen.names <= metadata.links
}

fn Scanner.add(edit self, parent: EntryId, listed: Listed) -> EntryId {
  found: Found = match listed.found {
    :file(metadata) | :link(metadata, _) => if @count_name(metadata) {
      listed.found
    } else {
      :failed(:second_view)
    }
    :folder(_) | :other | :failed(_) => listed.found
  }

  kind: Kind = match found {
    :folder(stamp) => :folder(stamp)
    :file(metadata) => :file(@file_id(metadata))
    :link(metadata, target) => :link(target, metadata.modified)
    :other | :failed(_) => :other
  }

  id = @tree.add(parent, listed.name, kind, @rank_of(parent, kind))
  if found is :failed(problem) { @tree.flag(id, problem) }
  id
}

// A folder whose listing is being worked through. `rest` is in reverse order.
type Visit { folder: EntryId, rest: List<Listed> }

fn Scanner.enter(edit self, top: io.Folder, folder: EntryId, stamp: Stamp) -> Visit {
  @seen_folders.add(stamp.identity())
  var rest = with_folder(top, @tree.path_below_top(folder), list) catch e {
    @tree.flag(folder, Problem.of(e.reason))
    []
  }

  rest.reverse()
  Visit { folder, rest }
}

// This keeps its own stack, and one open folder, so that a tree can have any depth.
fn Scanner.walk(edit self, top: io.Folder, top_id: EntryId, top_stamp: Stamp) {
  var visits: List<Visit> = [@enter(top, top_id, top_stamp)]
  while edit visits.last() is some(visit) {
    listed = visit.rest.pop() else {
      @tree.close(visit.folder)
      _ = visits.pop()
      continue
    }

    id = @add(visit.folder, listed)
    :folder(stamp) = listed.found else continue
    if stamp.device != top_stamp.device {
      @tree.flag(id, :other_file_system)
    } else if @has_seen(stamp) {
      @tree.flag(id, :scanned_already)
    } else {
      visits.push(@enter(top, id, stamp))
    }
  }
}

// Fails only if one of `paths` can't be opened. A problem below them is recorded in the tree.
pub fn scan(paths: [Path]) -> Drive {
  all = NamedFolders.of(paths)
  var scanner = Scanner { named: all }, tops = Map<EntryId, Top>()
  for planned in all.outermost_first {
    // The scan of the earlier folders can take hours, so go by where the path leads now.
    (top, folder) = named.open(planned.path, planned.rank)
    if scanner.has_seen(top.stamp) { continue }

    id = scanner.tree.add_top(
      top.path.display(),
      top.stamp,
      top.rank,
      top.git_place(),
      all.own_path(top),
    )
    scanner.walk(folder, id, top.stamp)
    tops[id] = Top { path: top.path, folder }
  }

  Drive { tree: take scanner.tree, tops }
}
