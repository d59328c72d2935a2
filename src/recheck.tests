// These are the changes that a stamp doesn't show.
import system { FakeDisk }

with Fs, Disk, FileInfo, FileControl = FakeDisk.new()

test "a file that only seems to be empty, as in /proc, counts as changing" {
  Fs.files["d/x"] = ['1']
  folder = io.Folder.open_to_read("d")
  expect check_readable_and_idle(folder, "x", 1) succeeds
  expect check_readable_and_idle(folder, "x", 0) fails io.Error { reason: :changed, .. }
}

test "a new name is noticed even if the folder's stamp is the same" {
  Fs.files["d/x"] = ['1']
  drive = scan.scan(["d"])
  tree = drive.tree
  is_added = each(false, true)
  if is_added { Fs.files["d/y"] = ['2'] }

  folder = io.Folder.open_to_read("d")
  stamp = Stamp.of(file_details.metadata_of(folder))
  expect has_same_listing(tree, folder, 0, stamp) == not is_added
}

test "a file that was just written is waited for" {
  io.make_folders("d")
  io.save("d/x", "1")
  drive = scan.scan(["d"])
  tree = drive.tree
  wait_for_stamps_to_settle(tree)
  expect Clock.now() - tree.files[0].stamp.changed.moment() >= 20ms
}
