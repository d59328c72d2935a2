// What a scan found, as plain data.
import bitset { BitSet }
import system { FileTime, FsError }
import unix { Metadata }
import ./git

const block_bytes = 512  // the unit of `Metadata.blocks`

// A position in `Tree.entries`. A folder is followed at once by all that's below it.
pub type EntryId = Size

// A position in `Tree.files`.
pub type FileId = Size

// Identifies one version of one file or folder. No program can set `changed` back, so a stamp also
// shows an edit that restored the modification time.
pub data Stamp { device: Int, inode: Int, size: Int, modified: FileTime, changed: FileTime }

pub fn Stamp.of(metadata: Metadata) -> Stamp {
  Stamp {
    device: metadata.device,
    inode: metadata.inode,
    size: metadata.size,
    modified: metadata.modified,
    changed: metadata.changed,
  }
}

// Identifies a file or a folder, whatever its version and whichever name it's reached by.
pub data Identity { device: Int, inode: Int }

pub fn Stamp.identity(self) -> Identity { Identity { device: @device, inode: @inode } }

// Why an entry's contents aren't known.
pub type Problem = unreadable(FsError) | changed | other_file_system | scanned_already | second_view

// An entry that was listed, and then is gone or of another kind, has changed.
pub fn Problem.of(reason: FsError) -> Problem {
  match reason {
    :missing | :changed | :link | :not_folder | :is_folder | :not_file => :changed
    else => :unreadable(reason)
  }
}

// `other` is a pipe, a socket, a device, or an entry that couldn't be examined.
pub type Kind = folder(Stamp) | file(FileId) | link(target: List<u8>, modified: FileTime) | other

pub data Entry {
  name: Text,  // for a top folder, its path as the user gave it
  parent: EntryId?,
  top: EntryId,  // the folder from the command line that it was found in
  rank: Size,    // the position on the command line of the first folder that holds it
  depth: Size,
  end: EntryId,  // the first entry that's neither this one nor below it
  kind: Kind,
  problem: Problem?,
  git_place: git.Place,
}

// One file on the disk, however many names it has.
pub data File {
  stamp: Stamp,
  space: Int,            // its size, or the bytes that it takes on the disk if those are fewer
  links: Size,           // how many names the system says that it has
  names: List<EntryId>,  // those that the scan found, in ascending order
}

fn File.of(metadata: Metadata) -> File {
  is_sparse = metadata.blocks <= metadata.size / block_bytes
  space = if is_sparse { metadata.blocks * block_bytes } else { metadata.size }
  File { stamp: Stamp.of(metadata), space, links: metadata.links, names: [] }
}

// The scan can find more names than the system counted at first, if one is added meanwhile.
// A file that was found has at least one.
pub fn File.name_count(self) -> Size { max(max(@links, @names.size), 1) }

pub fn File.is_linked_outside(self) -> Bool { @links > @names.size }

pub type Tree {
  pub readonly entries: List<Entry>,
  pub readonly files: List<File>,
  own_paths: Map<EntryId, Text> = Map(),  // of the top folders that were named by a link
}
  claim every id, entry in @entries { id < entry.end <= @entries.size }
  // A file's names are exactly the entries that are that file, each once.
  claim every id, entry in @entries {
    if entry.kind is :file(file) { file < @files.size and @files[file].names.has(id) }
  }
  claim every id, file in @files {
    every name in file.names { name < @entries.size and @entries[name].kind == :file(id) }
  }
  claim every file in @files {
    every at in 1..file.names.size { file.names[at - 1] < file.names[at] }
  }
  // All that's in a .git folder is marked as inside it, level by level.
  claim every entry in @entries {
    if entry.parent is some(parent) {
      @entries.get(parent) is some(above)
        and (entry.git_place is :inside) == (above.git_place is not :outside)
        and (entry.git_place is :outside) == (above.git_place is :outside and entry.name != ".git")
    }
  }
  // A problem with a file shows under all its names.
  claim every one in @entries {
    every other in @entries {
      if one.kind is :file(_) and one.kind == other.kind { one.problem == other.problem }
    }
  }

pub fn Tree.new() -> Tree { Tree { entries: [], files: [] } }

// Adds a file that has no names yet.
pub fn Tree.add_file(edit self, metadata: Metadata) { @files.push(File.of(metadata)) }

// Adds a folder from the command line, which has an `own_path` if its name is a link. Add all
// that's below it next, and then `close` it.
pub fn Tree.add_top(
  edit self,
  take name: Text,
  stamp: Stamp,
  rank: Size = 0,
  git_place: git.Place = :outside,
  own_path: Text? = none,
) -> EntryId {
  id = @entries.size
  if own_path is some(path) { @own_paths[id] = path }
  @entries.push(Entry {
    name,
    parent: none,
    top: id,
    rank,
    depth: 0,
    end: id + 1,
    kind: :folder(stamp),
    problem: none,
    git_place,
  })

  id
}

// Adds an entry to a folder. If it's a folder too, add all that's below it next, and then `close`
// it.
pub fn Tree.add(
  edit self,
  parent: EntryId,
  take name: Text,
  take kind: Kind,
  rank: Size = 0,
) -> EntryId {
  id = @entries.size
  above = @entries[parent]
  (top, depth, git_place) = (above.top, above.depth + 1, above.git_place.below(name))

  var problem: Problem? = none
  if kind is :file(file) {
    if @files[file].names.first() is some(first) { problem = @entries[first].problem }
    @files[file].names.push(id)
  }

  @entries.push(Entry { name, parent, top, rank, depth, end: id + 1, kind, problem, git_place })
  id
}

pub fn Tree.close(edit self, folder: EntryId) { @entries[folder].end = @entries.size }

pub spec fn Tree.is_flagged(self, id: EntryId) -> Bool {
  id < @entries.size and @entries[id].problem is not none
}

// True if each of the file's names has a problem.
pub spec fn Tree.is_file_flagged(self, file: FileId) -> Bool {
  every entry in @entries {
    if entry.kind == :file(file) { entry.problem is not none }
  }
}

// True if this is the earlier tree, with no change but for more problems.
pub spec fn Tree.only_adds_flags_to(self, earlier: Tree) -> Bool {
  @files == earlier.files
    and @entries.size == earlier.entries.size
    and every id, entry in @entries {
      was = earlier.entries[id]
      entry == was or was.problem is none and entry == Entry { ..was, problem: entry.problem }
    }
}

// Records the entry's problem, unless it has one already. A file's problem goes to all its names.
pub fn Tree.flag(edit self, id: EntryId, problem: Problem) {
  claim @is_flagged(id) and @only_adds_flags_to(old self)
  claim every other, entry in @entries {
    is_same_file = entry.kind is :file(_) and entry.kind == @entries[id].kind
    other == id or is_same_file or entry == (old @entries)[other]
  }

  if @entries[id].problem is not none { return }

  names: List<EntryId> = if @entries[id].kind is :file(file) { @files[file].names } else { [id] }
  for at, name in names {
    invariant every other, entry in @entries {
      was = (old @entries)[other]
      entry == if names[..at].has(other) { Entry { ..was, problem } } else { was }
    }

    @entries[name].problem = problem
  }
}

pub spec fn Tree.is_empty_file(self, file: FileId) -> Bool {
  @files.get(file) is some(found) and found.stamp.size == 0
}

// Returns the file that this entry names, unless it's empty or isn't a regular file.
pub fn Tree.file_with_bytes(self, id: EntryId) -> FileId? {
  if @entries[id].kind is :file(file) and @files[file].stamp.size > 0 { file } else { none }
}

// Returns when a file or a link was last modified.
pub fn Tree.modified(self, id: EntryId) -> FileTime? {
  match @entries[id].kind {
    :file(file) => @files[file].stamp.modified
    :link(_, modified) => modified
    :folder(_) | :other => none
  }
}

// Returns true if `id` is `folder`, or is below it.
pub fn Tree.holds(self, folder: EntryId, id: EntryId) -> Bool {
  folder <= id < @entries[folder].end
}

// Returns true if either entry holds the other.
pub fn Tree.overlap(self, one: EntryId, other: EntryId) -> Bool {
  @holds(one, other) or @holds(other, one)
}

pub fn Tree.children(self, folder: EntryId) -> List<EntryId> {
  var children = List<EntryId>(), child = folder + 1
  while child < @entries[folder].end {
    children.push(child)
    child = @entries[child].end
  }

  children
}

// Returns the folders above an entry, the nearest first.
pub fn Tree.ancestors(self, id: EntryId) -> List<EntryId> {
  var ancestors = List<EntryId>(), at = id
  while @entries[at].parent is some(parent) {
    ancestors.push(parent)
    at = parent
  }

  ancestors
}

pub fn Tree.folders_above(self, ids: [EntryId]) -> BitSet {
  var above = BitSet.new()
  for id in ids {
    var at = id
    while @entries[at].parent is some(folder) and above.add(folder) { at = folder }
  }

  above
}

// Returns the file of each name that's at or below this entry.
pub fn Tree.files_at(self, id: EntryId) -> List<FileId> {
  @entries[id..@entries[id].end].filter_map(entry => {
    if entry.kind is :file(file) { some(file) } else { none }
  })
}

// Returns those of `ids`, which have to be in ascending order, that are at or below `folder`.
pub fn Tree.within(self, folder: EntryId, ids: [EntryId]) -> [EntryId] {
  ids[ids.partition_point(id => id < folder)..ids.partition_point(id => id < @entries[folder].end)]
}

// Returns the entry's path from its top folder, which is "" for that folder itself.
pub fn Tree.path_below_top(self, id: EntryId) -> Text {
  var names = List<Str>(), at = id
  while @entries[at].parent is some(parent) {
    names.push(@entries[at].name)
    at = parent
  }

  names.reverse()
  names.join("/")
}

// Returns the path by which the user knows the entry.
pub fn Tree.path(self, id: EntryId) -> Text {
  top = @entries[@entries[id].top].name
  if @entries[id].parent is none { return top }
  "{top.trim_suffix("/")}/{@path_below_top(id)}"
}

// Like `path`, but never a link to the entry, since removing that would leave the entry.
pub fn Tree.own_path(self, id: EntryId) -> Text {
  if @own_paths.get(id) is some(path) { path } else { @path(id) }
}
