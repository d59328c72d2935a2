import system { FakeDisk }

with Fs, Disk, FileInfo, FileControl = FakeDisk.new()

test "a folder that was seen under another name, as a bind mount is, isn't entered again" {
  Fs.files["d/mounted/x"] = ['1']
  top = io.Folder.open_to_read("d")
  mounted = file_details.metadata_of(top.subfolder("mounted"))
  stamp = Stamp.of(file_details.metadata_of(top))

  all = NamedFolders.of(["d"])
  var scanner = Scanner { named: all, seen_folders: Set.of([Stamp.of(mounted).identity()]) }
  id = scanner.tree.add_top("d", stamp)
  scanner.walk(top, id, stamp)
  expect scanner.tree.entries.map(entry => entry.problem) == [none, :scanned_already]
}

test "folders on two disks can have the same inode number" {
  io.make_folders("d")
  stamp = Stamp.of(file_details.metadata_of(io.Folder.open_to_read("d")))
  all = NamedFolders.of(["d"])
  scanner = Scanner { named: all, seen_folders: Set.of([stamp.identity()]) }
  expect scanner.has_seen(stamp)
    and not scanner.has_seen(Stamp { ..stamp, device: stamp.device + 1 })
}
