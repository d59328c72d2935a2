import system { FileTime }
import ./tree { Stamp }

// The entries are the top (0), a (1), a/link (2), b (3), b/link (4) and a pipe (5).
fn two_copies() -> Tree {
  time = FileTime.from_seconds(0)
  stamp = Stamp { device: 0, inode: 0, size: 0, modified: time, changed: time }
  var drive = Tree.new()
  top = drive.add(none, "top", :folder(stamp))
  for name in ["a", "b"] {
    folder = drive.add(top, name, :folder(stamp))
    _ = drive.add(folder, "link", :link(['x']))
    drive.close(folder)
  }

  _ = drive.add(top, "pipe", :other)
  drive.close(top)
  drive
}

fn passes(drive: Tree, extras: [EntryId]) -> Bool { is_safe(drive, Contents.of(drive, []), extras) }

test "either copy may go, but not both, and nothing may go twice or uncompared" {
  drive = two_copies()
  expect passes(drive, [1]) and passes(drive, [3]) and passes(drive, [4])
  expect not passes(drive, [1, 3]) and not passes(drive, [1, 4]) and not passes(drive, [0])
  expect not passes(drive, [1, 2]) and not passes(drive, [1, 1]) and not passes(drive, [5])
}

test "a copy may not go if it, or the only other copy, has a problem" {
  var drive = two_copies()
  drive.flag(each(1, 2, 4), :changed)
  expect not passes(drive, [1])
}
