// Surveys drives on which one entry shows in two places, as when a share is mounted twice. Unlike a
// hard link, it's gone from both if it's removed from either.
import file_details
import io
import system { FakeDisk }
import unix { Metadata }
import ./report
import ./survey

with Fs, Disk, FileInfo, FileControl = FakeDisk.new()

// The fake disk can't mount anything twice, so this gives copies their originals' metadata.
type Views { originals_by_inode: Map<Int, Metadata> = Map() }

fn Views.show(self, metadata: Metadata) -> Metadata {
  original = @originals_by_inode.get(metadata.inode) else return metadata
  Metadata { ..original, device: metadata.device }
}

Views is FileInfo {
  fn stat(self, at: system.At, follow: Bool) -> FileInfo.stat {
    answer = FileInfo.stat(at, follow)
    if answer is :ok(metadata) { :ok(@show(metadata)) } else { answer }
  }

  fn stat_of(self, file: system.OpenFile) -> FileInfo.stat_of {
    answer = FileInfo.stat_of(file)
    if answer is :ok(metadata) { :ok(@show(metadata)) } else { answer }
  }

  forward id_of, open_parent, read_folder, read_names, read_link_in, disk_space, get_attribute
  forward read_attributes, check_access, has_writer_in, real_path_of, take_cause, forget_causes
  forward are_new_files_private
}

fn metadata_at(path: Path) -> Metadata {
  file_details.metadata(path, false) else panic("the test made it")
}

fn Views.add(edit self, original: Path, view: Path) {
  @originals_by_inode[metadata_at(view).inode] = metadata_at(original)
}

test "a share that's mounted twice isn't its own copy" {
  for path in ["one/x", "two/x"] { Fs.files[path] = ['1'] }
  Fs.mount("two")
  var views = Views {}
  views.add("one", "two")
  views.add("one/x", "two/x")
  (tree, found) = with FileInfo = views { survey.survey(["one", "two"]) }
  expect found.is_empty()
  expect report.warnings(tree)
    == ["two/x: skipped, as it seems to be a second view of an entry that was scanned"]
}

type Folder = a | b
type Body = one | two | link

table Sight | tops: Str {
  first     | "one"
  second    | "two"
  both      | "one two"
}

type Entries = List<(Folder, Body, Sight)> where it.size <= 8

// One file or link on the disk, and all the places in which it shows.
data Stored { body: Body, paths: List<Text> }

fn space_of(stored: [Stored]) -> Int {
  stored.sum(item => if item.body is :link { 0 } else { item.body.name.size })
}

// Without a mount, the views are like files that are bind-mounted, or links that a server follows.
test "wherever else an entry shows, removing the extras loses nothing and frees the waste" (
  entries: Entries,
  is_mounted: Bool,
) {
  for top in ["one", "two"] { io.make_folders("./{top}") }
  if is_mounted { Fs.mount("two") }

  var views = Views {}, stored = List<Stored>()
  for index, (folder, body, sight) in entries {
    var paths = List<Text>()
    for top in sight.tops.words() {
      io.make_folders("./{top}/{folder}")
      path = "{top}/{folder}/{index}"
      if body is :link {
        file_details.make_symlink_below(io.Folder.open_to_edit("."), path, "target")
      } else {
        Fs.write_file(path, body.name)
      }

      paths.push(path)
    }

    if sight is :both { views.add("one/{folder}/{index}", "two/{folder}/{index}") }
    stored.push(Stored { body, paths })
  }

  (tree, found) = with FileInfo = views { survey.survey(["one", "two"]) }
  extras = found.flat_map(finding => finding.extras).map(id => "{tree.path(id)}/")
  left = stored.filter(item => {
    not item.paths.any(path => extras.any(extra => "{path}/".starts_with(extra)))
  })

  expect stored.all(item => left.any(other => other.body == item.body))
  expect found.sum(finding => finding.waste) == space_of(stored) - space_of(left)

  // Real copies are still found, even on another disk.
  for body in [Body.one, Body.two] { expect left.count(item => item.body == body) <= 1 }
}
