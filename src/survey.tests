// Surveys drives whose entries change or fail to be read.
import file_details
import io
import system { FakeDisk }
import tasks
import ./drives { found, make, outline }

with Fs, Disk, FileInfo, FileControl = FakeDisk.new()

// Like `found`, with a change that comes after all the files were compared.
fn found_after(change: fn(), paths: [Path] = ["d"]) -> List<Text> {
  drive = scan.scan(paths)
  matches = matching.find_matches(drive)
  _ = tasks.sleep(1s)
  change()
  outline(conclude(drive, matches, likeness.default_limit))
}

type Change =
  | rewrite
  | rewrite_and_set_time_back
  | remove
  | add_file
  | add_and_remove
  | move_folder
  | deny

fn Change.make(self, folder: Path) {
  file: Path = "{folder}/y"
  match self {
    :rewrite => io.open_to_write(file).write_at(0, "33")
    :rewrite_and_set_time_back => {
      before = io.stat(file) else panic("the test wrote it")
      io.open_to_write(file).write_at(0, "33")
      file_details.set_times(file, before.modified, before.modified)
    }
    :remove => io.remove(file)
    :add_file => io.save("{folder}/new", "333")
    :add_and_remove => {
      io.save("{folder}/new", "333")
      io.remove("{folder}/new")
    }
    :move_folder => io.rename(folder, "moved")
    :deny => file_details.chmod(file, 0)
  }
}

test "a folder with an entry that changes after the comparison isn't extra" {
  make("a/x=1 a/s/y=22 a/own=4444 b/x=1 b/s/y=22")
  expect found_after(() => {}) == ["3: a has b"]
  change = each(Change.all)
  expect found_after(() => change.make("d/b/s"))
    == if change is :add_file | :add_and_remove {
      ["2: b/s has a/s", "1: a/x = b/x"]  // Its own file is intact, so it can still be kept.
    } else {
      ["1: a/x = b/x"]
    }
}

test "a folder with an entry that changes after the comparison isn't near" {
  make("a/p,q,r,t,x a/s/y=22 k/p,q,r,t,own,mine k/s/y=22")
  expect found_after(() => {}) == ["6: k ~ a, only a/x"]
  change = each(Change.all)
  expect not found_after(() => change.make("d/a/s")).any(line => line.contains("~"))
}

test "a kept copy that changes after the comparison doesn't count" {
  make("a/x=1 a/s/y=22 a/own=4444 b/x=1 b/s/y=22")
  change: Change = each(:rewrite, :rewrite_and_set_time_back, :remove, :move_folder, :deny)
  expect found_after(() => change.make("d/a/s")) == ["1: a/x = b/x"]
}

test "a kept file that changes after the comparison is on a diff line" {
  make("a/p,q,r,t a/s/y=22 a/own k/p,q,r,t,own,mine,more k/s/y=22 k/u,v,w,x a/u,v,w,z")
  change: Change = each(:rewrite, :rewrite_and_set_time_back, :remove, :deny)
  expect found_after(() => change.make("d/k/s")) == ["10: k ~ a, diff a/s/y, only a/z"]
}

test "a kept link that gets another target after the comparison doesn't count" {
  make("a/x=1 a/own=22 b/x=1")
  make("a/link>x b/link>x")
  expect found() == ["1: a has b"]
  retargeted = found_after(() => {
    io.remove("d/a/link")
    file_details.make_symlink("y", "d/a/link")
  })

  expect retargeted == ["1: a/x = b/x"]
}

test "a file that's written through a mapping after its comparison, and then closed, isn't extra" {
  make("a/x=1 a/y=22 b/x=1 b/y=22")
  var writers: List<io.File> = [io.open_to_write("d/b/y")]
  surveyed = found_after(() => {
    // Unlike `make`, this leaves the file's stamp, as a write to a mapped page does.
    Fs.files["d/b/y"] = copy "33".bytes
    writers.clear()
  })

  expect surveyed == ["1: a/x = b/x"]
}

test "nothing is extra in a named folder whose path has come to lead elsewhere" {
  make("a/x=1 backups/b/x=1")
  file_details.make_symlink("backups/b", "d/latest")
  is_link = each(false, true)
  paths: List<Path> = ["d/a", if is_link { "d/latest" } else { "d/backups/b" }]
  expect found_after(() => {}, paths).size == 1

  moved: Path = if is_link { "d/latest" } else { each("d/backups", "d/backups/b") }
  is_replaced = each(true, false)
  rotated = found_after(paths: paths, change: () => {
    io.rename(moved, "d/old")
    if is_replaced {
      make(if is_link { "latest/x=2" } else { "backups/b/x=2" })
    }
  })

  expect rotated.is_empty()
}

test "every entry gets a last check, whether or not it's repeated" {
  make("a/x=1 a/s/y=22 a/s/empty= b/x=1 own=333")
  io.make_folders("d/b/hollow")
  file_details.make_symlink("x", "d/a/link")
  drive = scan.scan(["d"])
  matches = matching.find_matches(drive)
  id = each(0..drive.tree.entries.size)
  io.Folder.open_to_edit(".").rename(drive.tree.path(id), "moved")
  (tree, _) = conclude(drive, matches, likeness.default_limit)
  expect tree.entries[id..tree.entries[id].end].all(entry => entry.problem == :changed)
}

test "an unreadable file counts even if it's empty or a hard link" {
  make("a/x=1 b/x=1")
  if each(true, false) {
    make("a/y= b/y=")
    file_details.chmod("d/a/y", 0)
  } else {
    make("a/y=22")
    file_details.make_hard_link("d/a/y", "d/b/y")
  }

  file_details.chmod("d/b/y", 0)
  expect found() == ["1: a/x = b/x"]
}

test "a folder isn't near if a file that has no copy is unreadable or open for writing" {
  make("a/p,q,r,s a/v=22 k/p,q,r,s k/v=333@1")
  expect found() == ["4: k ~ a, diff a/v"]

  var writers = List<io.File>()
  for folder in ["a", "k"] {
    file: Path = "d/{folder}/v"
    if each(true, false) {
      file_details.chmod(file, 0)
    } else {
      writers.push(io.open_to_write(file))
    }

    expected: List<Text> = if folder == "a" { ["4: a ~ k, diff k/v"] } else { [] }
    expect found().filter(line => line.contains("~")) == expected
  }

  writers.clear()
}

test "whichever call of a survey fails, it shows, and nothing at or above that entry is extra" {
  make("a/x=1 a/s/y=22 b/x=1 b/s/y=22")
  make("a/link>x b/link>x")
  call = each(0..=200)
  Fs.failing_calls = [call]
  (tree, all) = survey(["d"]) catch e {
    expect e.path == "d"  // Only the named folder can stop a run.
    return
  }

  has_failed = Fs.failing_calls.is_empty()
  if call == 200 { expect not has_failed }  // So no call was left out.
  expect tree.entries.any(entry => entry.problem is not none) == has_failed
  are_both_intact = tree.entries[1..].count(entry => entry.problem is none) == 10
  expect (outline((tree, all)) == ["3: a == b"]) == are_both_intact
  for extra in all.flat_map(finding => finding.extras) {
    expect tree.entries[extra..tree.entries[extra].end].all(entry => entry.problem is none)
  }
}

test "whichever call of a survey fails, it shows, and no folder above that entry is near" {
  make("a/p,q,r a/s/t a/s/v=22 k/p,q,r,own k/s/t k/s/v=333")
  call = each(0..=330)
  Fs.failing_calls = [call]
  (tree, all) = survey(["d"]) catch e {
    expect e.path == "d"
    return
  }

  has_failed = Fs.failing_calls.is_empty()
  if call == 330 { expect not has_failed }  // So no call was left out.
  expect tree.entries.any(entry => entry.problem is not none) == has_failed
  if not has_failed { expect outline((tree, all)) == ["4: k ~ a, diff a/s/v"] }
  for finding in all {
    :near(near) = finding.relation else continue
    expect tree.entries[near.folder..tree.entries[near.folder].end].all(
      entry => entry.problem is none
    )
  }
}
