// Surveys drives on which one entry shows in two places, as when a share is mounted twice. Unlike a
// hard link, it's gone from both if it's removed from either.
import file_details
import system { FakeDisk }
import unix { Metadata }
import ./survey

with Fs, Disk, FileInfo, FileControl = FakeDisk.new()

// The fake disk can't mount anything twice, so this gives copies their originals' inode numbers.
type Views { inodes: Map<Int, Int> = Map() }

fn Views.show(self, metadata: Metadata) -> Metadata {
  Metadata { ..metadata, inode: @inodes.get(metadata.inode) else metadata.inode }
}

Views is FileInfo {
  fn stat(self, at: system.At, follow: Bool) -> FileInfo.stat {
    answer = FileInfo.stat(at, follow)
    if answer is :ok(metadata) { :ok(@show(metadata)) } else { answer }
  }

  fn stat_of(self, file: system.OpenFile) -> FileInfo.stat_of {
    answer = FileInfo.stat_of(file)
    if answer is :ok(metadata) { :ok(@show(metadata)) } else { answer }
  }

  forward id_of, open_parent, read_folder, read_names, read_link_in, disk_space, get_attribute
  forward read_attributes, check_access, has_writer_in, real_path_of, take_cause, forget_causes
  forward are_new_files_private
}

fn inode_of(path: Path) -> Int {
  file_details.metadata(path, false)?.inode else panic("the test made it")
}

fn Views.add(edit self, original: Path, view: Path) { @inodes[inode_of(view)] = inode_of(original) }

test "a share that's mounted twice isn't its own copy" {
  for path in ["one/x", "two/x"] { Fs.files[path] = ['1'] }
  Fs.mount("two")
  var views = Views {}
  views.add("one", "two")
  views.add("one/x", "two/x")
  (_, found) = with FileInfo = views { survey.survey(["one", "two"]) }
  expect found.is_empty()
}
