import file_details
import io
import system { FakeDisk }
import tasks
import ./drives { found, make, outline }

with Fs, Disk, FileInfo, FileControl = FakeDisk.new()

// Like `found`, with a change that comes after all the files were compared.
fn found_after(change: fn(), paths: [Path] = ["d"]) -> List<Text> {
  drive = scan.scan(paths)
  matches = matching.find_matches(drive)
  _ = tasks.sleep(1s)
  change()
  outline(conclude(drive, matches, likeness.default_limit))
}

type Change =
  | rewrite
  | rewrite_and_set_time_back
  | remove
  | add_file
  | add_and_remove
  | move_folder
  | deny

fn Change.make(self, folder: Path) {
  file: Path = "{folder}/y"
  match self {
    :rewrite => io.open_to_write(file).write_at(0, "33")
    :rewrite_and_set_time_back => {
      before = io.stat(file) else panic("the test wrote it")
      io.open_to_write(file).write_at(0, "33")
      file_details.set_times(file, before.modified, before.modified)
    }
    :remove => io.remove(file)
    :add_file => io.save("{folder}/new", "333")
    :add_and_remove => {
      io.save("{folder}/new", "333")
      io.remove("{folder}/new")
    }
    :move_folder => io.rename(folder, "moved")
    :deny => file_details.chmod(file, 0)
  }
}

test "a folder with an entry that changes after the comparison isn't extra" {
  make("a/x=1 a/s/y=22 a/own=4444 b/x=1 b/s/y=22")
  expect found_after(() => {}) == ["3: a has b"]
  change = each(Change.all)
  expect found_after(() => change.make("d/b/s"))
    == if change is :add_file | :add_and_remove {
      ["2: b/s has a/s", "1: a/x = b/x"]  // Its own file is intact, so it can still be kept.
    } else {
      ["1: a/x = b/x"]
    }
}

test "a kept copy that changes after the comparison doesn't count" {
  make("a/x=1 a/s/y=22 a/own=4444 b/x=1 b/s/y=22")
  change: Change = each(:rewrite, :rewrite_and_set_time_back, :remove, :move_folder, :deny)
  expect found_after(() => change.make("d/a/s")) == ["1: a/x = b/x"]
}

test "nothing is extra in a named folder whose path has come to lead elsewhere" {
  make("a/x=1 backups/b/x=1")
  file_details.make_symlink("backups/b", "d/latest")
  is_link = each(false, true)
  paths: List<Path> = ["d/a", if is_link { "d/latest" } else { "d/backups/b" }]
  expect found_after(() => {}, paths).size == 1

  moved: Path = if is_link { "d/latest" } else { each("d/backups", "d/backups/b") }
  is_replaced = each(true, false)
  rotated = found_after(paths: paths, change: () => {
    io.rename(moved, "d/old")
    if is_replaced {
      make(if is_link { "latest/x=2" } else { "backups/b/x=2" })
    }
  })

  expect rotated.is_empty()
}

test "an unreadable file counts even if it's empty or a hard link" {
  make("a/x=1 b/x=1")
  if each(true, false) {
    make("a/y= b/y=")
    file_details.chmod("d/a/y", 0)
  } else {
    make("a/y=22")
    file_details.make_hard_link("d/a/y", "d/b/y")
  }

  file_details.chmod("d/b/y", 0)
  expect found() == ["1: a/x = b/x"]
}

test "whichever call of a survey fails, it shows, and nothing at or above that entry is extra" {
  make("a/x=1 a/s/y=22 b/x=1 b/s/y=22")
  make("a/link>x b/link>x")
  call = each(0..=200)
  Fs.failing_calls = [call]
  (tree, all) = survey(["d"]) catch e {
    expect e.path == "d"  // Only the named folder can stop a run.
    return
  }

  has_failed = Fs.failing_calls.is_empty()
  if call == 200 { expect not has_failed }  // So no call was left out.
  expect tree.entries.any(entry => entry.problem is not none) == has_failed
  are_both_intact = tree.entries[1..].count(entry => entry.problem is none) == 10
  expect (outline((tree, all)) == ["3: a == b"]) == are_both_intact
  for extra in all.flat_map(finding => finding.extras) {
    expect tree.entries[extra..tree.entries[extra].end].all(entry => entry.problem is none)
  }
}

test "a kept link that gets another target after the comparison doesn't count" {
  make("a/x=1 a/own=22 b/x=1")
  make("a/link>x b/link>x")
  expect found() == ["1: a has b"]
  retargeted = found_after(() => {
    io.remove("d/a/link")
    file_details.make_symlink("y", "d/a/link")
  })

  expect retargeted == ["1: a/x = b/x"]
}

test "a file that's written through a mapping after its comparison, and then closed, isn't extra" {
  make("a/x=1 a/y=22 b/x=1 b/y=22")
  var writers: List<io.File> = [io.open_to_write("d/b/y")]
  surveyed = found_after(() => {
    // Unlike `make`, this leaves the file's stamp, as a write to a mapped page does.
    Fs.files["d/b/y"] = copy "33".bytes
    writers.clear()
  })

  expect surveyed == ["1: a/x = b/x"]
}

type Order = List<u8> where it.size <= 4

test "the kept copy is in the folder that's named first, however they nest" (order: Order) {
  folders: List<Path> = ["d", "d/a", "d/a/s", "d/b", "d/b/mount"]
  for index, folder in folders {
    prefix = "{folder.display()}/"
    below = prefix.trim_prefix("d/")
    make("{below}x=same {below}y=same {below}own={index}")
  }

  Fs.mount("d/b/mount")
  named = order.map(choice => folders[Int(choice) % folders.size])
  first = named.first() else return
  (tree, all) = survey(named)
  expect all.map(finding => tree.path(finding.kept)) == ["{first.display()}/x"]
}

test "every entry gets a last check, whether or not it's repeated" {
  make("a/x=1 a/s/y=22 a/s/empty= b/x=1 own=333")
  io.make_folders("d/b/hollow")
  file_details.make_symlink("x", "d/a/link")
  drive = scan.scan(["d"])
  matches = matching.find_matches(drive)
  id = each(0..drive.tree.entries.size)
  io.Folder.open_to_edit(".").rename(drive.tree.path(id), "moved")
  (tree, _) = conclude(drive, matches, likeness.default_limit)
  expect tree.entries[id..tree.entries[id].end].all(entry => entry.problem == :changed)
}

test "the kept one of identical folders can be near another, or be kept for it" {
  make("a/p,q,r,s a/v=1 b/p,q,r,s b/v=1 c/p,q,r,s c/v=2@1")
  expect found() == ["5: a == b", "4: c ~ a, diff a/v"]
  make("a/v=1@2")
  expect found() == ["5: a == b", "4: a ~ c, diff c/v"]
}

test "a folder that's identical to a near one is extra, even inside the kept one" {
  make("a/p,q,r,s a/v=1 k/p,q,r,s k/v=2 k/old/p,q,r,s k/old/v=1 k/old/e= a/e= k/e=")
  expect found() == ["5: a == k/old", "4: k ~ a, diff a/v"]
}

test "identical folders stay a finding if a subfolder of one is near the folder above the other" {
  for folder in ["a", "k/c"] {
    make("{folder}/p {folder}/u/q,r,s {folder}/u/c/p {folder}/u/v=1")
  }

  make("k/q,r,s,own")
  expect found() == ["6: a == k/c", "4: k ~ a/u, only a/u/v"]
}

test "a near folder's subfolder is kept if no other will do" {
  make("a/x,y,z a/s/p,q,r,own a/s/t@1 k/x,y,z k/s/p,q,r,t k/mine@1 o/p,q,r,own,more")
  expect found() == ["7: k ~ a, only a/s/own", "6: a/s ~ o, only o/more"]
}

test "a copy of the kept folder's subfolder is extra, and isn't near the near one's" {
  make("a/x a/s/p,q,r,t a/s/v=1@1 k/x,own k/s/p,q,r,t k/s/v=2 o/p,q,r,t o/v=2")
  expect found() == ["5: k ~ a, diff a/s/v", "5: k/s == o"]
}

test "a contained folder isn't near, though its container can be" {
  make("a/p,q,r,s,t,u a/v=1 b/p,q,r,s,t,u b/v=2@1 c/p,q,r,s c/w=1")
  expect found() == ["6: b ~ a, diff a/v", "5: a has c"]
}

test "a kept folder's subfolder isn't extra for the near one's" {
  make("a/x a/s/p,q,r,own a/t/u,v k/x k/s/p,q,r k/t/u,v k/mine@1")
  expect found() == ["6: k ~ a, only a/s/own"]
}

test "a kept folder's subfolder is extra for the near one as a whole, but not for its subfolder" {
  make("a/e,f,g,h,x,y,z,own a/s/p a/s/v=1 k/e,f,g,h,x,y,z k/s/p k/s/v=2 k/old/p k/old/v=1")
  near = "8: k ~ a, only a/own, diff a/s/v"
  expect found() == [near, "1: k/old/v = a/s/v", "1: k/old/p = k/s/p"]
  make("k/old/x")
  expect found() == [near, "3: a has k/old"]
}

test "a third copy of a matching subfolder is extra for the kept one's" {
  make("a/x a/v=1 a/s/p,q,r k/x k/v=2@1 k/s/p,q,r z/p,q,r")
  expect found() == ["4: k ~ a, diff a/v", "3: k/s == z"]
}

test "a subfolder with matches is never extra, but can be kept if it has more" {
  make("a/x,y,z a/s/p a/s/v=1 k/x,y,z k/s/p k/s/v=2@1 o/own o/s/p o/s/v=1")
  expect found() == ["4: k ~ a, diff a/s/v", "2: a/s == o/s"]

  make("b/p b/v=1")
  expect found() == ["4: k ~ a, diff a/s/v", "4: a/s == b o/s"]
}

test "a renamed file or subfolder is unmatched, and is extra in its own finding" {
  for folder in ["a", "k"] { make("{folder}/e,f,g,h,p,q,r,s,t,u,v,w") }
  make("a/one=1 a/old/x a/plan=2 k/two=1 k/new/x k/plan=3@1")
  expect found()
    == ["12: k ~ a, only a/old/x, only a/one, diff a/plan", "1: k/new == a/old", "1: k/two = a/one"]
}

test "a subfolder whose identical pair was outranked can be near a third" {
  make("a/x a/v=1 a/s/p,q,r,t,u k/x k/v=2@1 k/s/p,q,r,t,u z/p,q,r,t z/own@2")
  expect found() == ["6: k ~ a, diff a/v", "4: z ~ k/s, only k/s/u"]
  make("z/own@0")
  expect found() == ["6: k ~ a, diff a/v", "4: k/s ~ z, only z/own"]
}

test "the newest of a chain of versions loses no subfolder to the oldest" {
  make("a/p,q,r,t a/s/x a/s/y=1 b/p,q,r b/u@1 b/s/x b/s/y=1 c/p,q,u c/v@2 c/s/x c/s/y=1")
  make("m/x,own n/y=1 n/mine")
  expect found()[..2] == ["5: b ~ a, only a/t", "5: c ~ b, only b/r"]
  expect found()[2..] == ["1: c/s/x = m/x", "1: c/s/y = n/y"]
}

test "a match that's a hard link frees nothing" {
  make("k/p,q,r,s k/v=2@1 a/p:k/p a/q,r,s a/v=1")
  file_details.make_hard_link("d/a/q", "outside")
  expect found() == ["2: k ~ a, diff a/v"]
}

test "a folder with an entry that changes after the comparison isn't near" {
  make("a/p,q,r,t,x a/s/y=22 k/p,q,r,t,own,mine k/s/y=22")
  expect found_after(() => {}) == ["6: k ~ a, only a/x"]
  change = each(Change.all)
  expect not found_after(() => change.make("d/a/s")).any(line => line.contains("~"))
}

test "a kept file that changes after the comparison is on a diff line" {
  make("a/p,q,r,t a/s/y=22 a/own k/p,q,r,t,own,mine,more k/s/y=22 k/u,v,w,x a/u,v,w,z")
  change: Change = each(:rewrite, :rewrite_and_set_time_back, :remove, :deny)
  expect found_after(() => change.make("d/k/s")) == ["10: k ~ a, diff a/s/y, only a/z"]
}

test "a folder isn't near if a file that has no copy is unreadable or open for writing" {
  make("a/p,q,r,s a/v=22 k/p,q,r,s k/v=333@1")
  expect found() == ["4: k ~ a, diff a/v"]

  var writers = List<io.File>()
  for folder in ["a", "k"] {
    file: Path = "d/{folder}/v"
    if each(true, false) {
      file_details.chmod(file, 0)
    } else {
      writers.push(io.open_to_write(file))
    }

    expected: List<Text> = if folder == "a" { ["4: a ~ k, diff k/v"] } else { [] }
    expect found().filter(line => line.contains("~")) == expected
  }

  writers.clear()
}

test "whichever call of a survey fails, it shows, and no folder above that entry is near" {
  make("a/p,q,r a/s/t a/s/v=22 k/p,q,r,own k/s/t k/s/v=333")
  call = each(0..=330)
  Fs.failing_calls = [call]
  (tree, all) = survey(["d"]) catch e {
    expect e.path == "d"
    return
  }

  has_failed = Fs.failing_calls.is_empty()
  if call == 330 { expect not has_failed }  // So no call was left out.
  expect tree.entries.any(entry => entry.problem is not none) == has_failed
  if not has_failed { expect outline((tree, all)) == ["4: k ~ a, diff a/s/v"] }
  for finding in all {
    :near(near) = finding.relation else continue
    expect tree.entries[near.folder..tree.entries[near.folder].end].all(
      entry => entry.problem is none
    )
  }
}

table Spot   | path: Str {
  early      | "b"
  late       | "z"
  level      | "c/s"
  deep_early | "e/f/g"
  deep_late  | "y/h/i"
}

type Spots = List<Spot> where 1 <= it.size <= 3

test "a copy of a near folder's subfolder is extra as a whole, wherever it lies" (spots: Spots) {
  make("m/s/p m/s/v=1 m/e,f,g,h n/e,f,g,h n/s/p n/s/v=2@1")
  copies = Set.of(spots.map(spot => Text(spot.path))).keys().sorted()
  for folder in copies { make("{folder}/p {folder}/v=1") }
  expect found().sorted()
    == ["5: n ~ m, diff m/s/v", "{2 * copies.size}: m/s == {copies.join(" ")}"].sorted()
}

test "such a copy is still kept if it's named first, linked outside, or in a kept folder" {
  make("m/s/p m/s/v=1 m/e,f,g,h n/e,f,g,h n/s/p n/s/v=2@1 z/s/p z/s/v=1")
  var paths: List<Path> = ["d"]
  match each(0..3) {
    0 => paths = ["d/z", "d"]
    1 => file_details.make_hard_link("d/z/s/v", "outside")
    else => make("z/w,x,y,own o/x,y o/w2=w")
  }

  (tree, all) = survey(paths)
  expect all.any(
    finding => tree.path(finding.kept) == "d/z/s/v" and tree.path(finding.extras[0]) == "d/m/s/v"
  )
}
