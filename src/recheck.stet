// Looks at every entry again once the comparisons are done. A scan can take hours, and whatever has
// changed meanwhile mustn't be called a copy.
import cores
import file_details
import io
import system { FileTime }
import tasks
import ./contents { Contents }
import ./scan { Drive, Found }
import ./tree { EntryId, Problem, Stamp, Tree }

// How long a disk can give the same time to two changes. FAT only counts every other second.
fn clock_tick(time: FileTime) -> Duration {
  if time.subsecond_nanos == 0 { 2s } else { 20ms }
}

// Returns how long it is until any further change has to give a file a new stamp.
fn time_to_settle(changed: FileTime, now: Moment) -> Duration {
  tick = clock_tick(changed)
  age = now - changed.moment()
  if age < 0s { tick } else if age < tick { tick - age } else { 0s }
}

// Call this before reading files, so that a write during or after a read shows in the stamp.
pub fn wait_for_stamps_to_settle(tree: Tree) {
  now = Clock.now()
  if tree.files.map(file => time_to_settle(file.stamp.changed, now)).max() is some(longest) {
    _ = tasks.sleep(longest)
  }
}

fn is_as_scanned(tree: Tree, id: EntryId, found: Found) -> Bool {
  match tree.entries[id].kind {
    :file(file) => found is :file(metadata) and Stamp.of(metadata) == tree.files[file].stamp
    :link(target, _) => found is :link(_, now) and now == target
    :folder(_) | :other => true  // A folder has its own check, and the others match nothing.
  }
}

// Some repeated files were never read, since they're empty or are hard links. One in /proc only
// seems to be empty. And a program that has a file mapped can change it and leave its stamp.
fn check_readable_and_idle(folder: io.Folder, name: Str, size: Int) {
  is_longer = folder.open(name).read_exact(size, 1) is not none
  if is_longer or folder.is_open_for_writing(name) == true { fail folder.error(name, :changed) }
}

fn check_child(tree: Tree, should_open: Bool, folder: io.Folder, id: EntryId) {
  entry = tree.entries[id]
  if not is_as_scanned(tree, id, scan.examine(folder, entry.name)) {
    fail folder.error(entry.name, :changed)
  }

  if entry.kind is :file(file) and should_open {
    check_readable_and_idle(folder, entry.name, tree.files[file].stamp.size)
  }
}

// Returns true if the folder is the scanned one, and has the same names in it.
fn has_same_listing(tree: Tree, folder: io.Folder, id: EntryId, stamp: Stamp) -> Bool {
  folder.list_names() == tree.children(id).map(child => tree.entries[child].name)
    and Stamp.of(file_details.metadata_of(folder)) == stamp
}

// True if this entry has failed its last check.
pub spec fn has_failed(id: EntryId) -> Bool {
  (any check_child(_, _, _, checked) failed { checked == id })
    or (any Drive.reopen_folder(_, checked) failed { checked == id })
    or (any has_same_listing(_, _, checked, _) failed { checked == id })
    or (any has_same_listing(_, _, checked, _) returned false { checked == id })
}

spec fn are_all_noted(problems: [(EntryId, Problem)]) -> Bool {
  every id: EntryId {
    if has_failed(id) {
      any problem in problems { problem.0 == id }
    }
  }
}

// Returns the problems of a folder, and of the files and links that are directly in it.
fn check_folder(
  drive: Drive,
  contents: Contents,
  id: EntryId,
  stamp: Stamp,
) -> List<(EntryId, Problem)> {
  claim are_all_noted(result)

  tree = drive.tree
  leaves = tree.children(id).filter(child => contents.of_entry[child] is not none)
  var problems = List<(EntryId, Problem)>()
  {
    folder = drive.reopen_folder(id)
    for leaf in leaves {
      check_child(tree, contents.is_repeated(leaf), folder, leaf) catch e {
        problems.push((leaf, Problem.of(e.reason)))
      }
    }

    if not has_same_listing(tree, folder, id, stamp) { problems.push((id, :changed)) }
  } catch e {
    problems.push((id, Problem.of(e.reason)))
    for leaf in leaves { problems.push((leaf, Problem.of(e.reason))) }
  }

  problems
}

pub fn find_problems(drive: Drive, contents: Contents) -> List<(EntryId, Problem)> {
  claim are_all_noted(result)

  var folders = List<(EntryId, Stamp)>()
  for id, entry in drive.tree.entries {
    if entry.kind is :folder(stamp) and entry.problem is none { folders.push((id, stamp)) }
  }

  cores.map(folders, ((id, stamp)) => check_folder(drive, contents, id, stamp)).flat_map(all => all)
}

fn check_opened(drive: Drive, id: EntryId) -> List<(EntryId, Problem)> {
  claim are_all_noted(result)

  parent = drive.tree.entries[id].parent else panic("a file is in a folder")
  folder = drive.reopen_folder(parent) catch e {
    return [(parent, Problem.of(e.reason)), (id, Problem.of(e.reason))]
  }

  check_child(drive.tree, true, folder, id) catch e { return [(id, Problem.of(e.reason))] }
  []
}

// Checks these files as it would repeated ones, which shows whether they're readable and idle.
pub fn find_problems_by_opening(drive: Drive, files: [EntryId]) -> List<(EntryId, Problem)> {
  claim are_all_noted(result)

  cores.map(files, id => check_opened(drive, id)).flat_map(all => all)
}

test "only a recent stamp needs a wait, and one in the future needs no more than a tick" {
  now = Moment.from_seconds(100)
  expect time_to_settle(FileTime.from_seconds(90), now) == 0s
  expect time_to_settle(FileTime.from_seconds(99), now) == 1s
  expect time_to_settle(FileTime.from_seconds(99, 995_000_000), now) == 15ms
  expect time_to_settle(FileTime.from_seconds(1 << 40, 1), now) == 20ms
}
