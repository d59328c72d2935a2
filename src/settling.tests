import file_details
import io
import system { FakeDisk }
import ./drives { found, make }

with Fs, Disk, FileInfo, FileControl = FakeDisk.new()

// Identical folders

test "identical folders are one finding, and the one nearest the top is kept" {
  make("a/old/p/x=1 a/old/p/s/y=22 a/own=333 p/x=1 p/s/y=22 q/x=1 q/s/y=22")
  expect found() == ["6: p == a/old/p q"]
}

test "a match from a pair to the outside is listed by its kept name" {
  make("a/s/x=1 a/y=22 a/w=333 b/s/x=1 b/y=22 b/w=333 s/x=1 z=22")
  expect found() == ["6: a == b", "1: a/s == s", "2: a/y = z"]
}

test "a repeat within the kept folder is listed once" {
  make("a/x=1 a/y=1 b/x=1 b/y=1")
  expect found() == ["2: a == b", "1: a/x = a/y"]
}

test "folders with nothing but empty files and folders aren't reported" {
  make("a/x= b/x=")
  io.make_folders("d/c")
  io.make_folders("d/e")
  expect found().is_empty()
}

test "folders with something that can't be compared aren't identical" {
  make("a/x=1 a/s/y=22 b/x=1 b/s/y=22")
  for folder in ["a", "b"] {
    match each(0..3) {
      0 => file_details.chmod("d/{folder}/s/y", 0)
      1 => file_details.chmod("d/{folder}/s", 0)
      else => {
        io.remove("d/{folder}/s/y")
        file_details.make_pipe("d/{folder}/s/y", 0o600)
      }
    }
  }

  expect found() == ["1: a/x = b/x"]
}

test "an empty subfolder keeps folders from being identical, but not from being contained" {
  make("a/x=1 b/x=1")
  io.make_folders("d/b/empty")
  expect found() == ["1: a has b"]
}

test "a folder that only wraps a copy is passed over for the copy" {
  make("old/2019/p/x=1 old/2019/p/y=22 p/x=1 p/y=22")
  expect found() == ["3: p == old/2019/p"]
}

// Contained folders

test "a folder is contained whatever its files are called, and wherever they are" {
  make("all/p/one=1 all/p/q/two=22 all/p/three=333 all/four=4444 some/x=1 some/s/y=22")
  expect found() == ["3: all/p has some"]
}

test "one file of its own keeps a folder from being contained" {
  make("a/x=1 a/y=22 a/own=333 b/x=1 b/y=22 b/own=444")
  expect found() == ["2: a/y = b/y", "1: a/x = b/x"]
}

test "an empty file needs one of its name, and a link needs one with its target" {
  make("a/x=1 a/done= b/x=1 b/own=22 b/todo=")
  expect found() == ["1: a/x = b/x"]
  make("b/done=")
  expect found() == ["1: b has a"]

  make("a/link>x b/link>own")
  expect found() == ["1: a/x = b/x"]
  make("b/another>x")
  expect found() == ["1: b has a"]
}

test "of folders that contain each other, one is kept" {
  make("a/x=1 b/y=1 c/z=1")
  expect found() == ["1: a has b", "1: a has c"]
}

test "identical folders that another contains are one finding" {
  make("a/x=1 b/x=1 c/x=1 c/own=22")
  expect found() == ["2: c has a b"]
}

test "a folder with an unreadable entry can be kept, but is never extra" {
  make("a/x=1 a/secret/y=22 b/x=1")
  file_details.chmod("d/a/secret", 0)
  expect found() == ["1: a has b"]
}

// Containers above the folder

test "a folder can repeat the one that it's in" {
  make("p/x=1 p/s/y=22 p/backup/x=1 p/backup/s/y=22 own=333")
  expect found() == ["3: p has p/backup"]
}

test "of the folders above that repeat one, the nearest is kept" {
  make("x=1 p/x=1 p/own=22 p/backup/x=1")
  expect found() == ["1: p has p/backup", "1: p/x = x"]
}

test "a container can be above one of the identical folders that it contains" {
  make("a/x=1 a/y=22 c/old/x=1 c/old/y=22 c/p/x=1 c/p/own=333 c/q/y=22 c/q/own=4444")
  expect found() == ["6: c has a c/old"]
}

test "scattered copies don't make the top a container" {
  make("a/x=1 a/y=22 b/x=1 b/own=333 c/y=22 c/own=4444")
  expect found() == ["2: a/y = c/y", "1: a/x = b/x"]
}

test "a folder isn't contained in itself, or by its own repeats" {
  make("a/x=1 a/y=1")
  expect found() == ["1: a/x = a/y"]
}

// Containers that are extra, or have extras in them

test "a container that turns out to be extra is replaced by the one that's kept" {
  make("a/x=1 b/y=1 b/z=1 c/v=1 c/own=22")
  expect found() == ["2: c has b", "1: c has a"]
}

test "a folder is contained even if a part of its container is extra" {
  make("old/a=1 old/b=2 old/c=3 photos/old/a=1 photos/old/b=2 photos/old/c=3")
  make("photos/new/d=4 photos/new/e=5 picks/a=1 picks/d=4")
  expect found() == ["3: old == photos/old", "2: photos has picks"]
}

test "a reported pair's extra doesn't make a container for a part of its kept folder" {
  make("a/s/x=1 a/s/y=2 a/z=3 c/old/s/x=1 c/old/s/y=2 c/old/z=3 c/own=4")
  make("p/x=1 p/own=5 q/y=2 q/own=6")
  expect found() == ["3: a == c/old", "1: a/s/x = p/x", "1: a/s/y = q/y"]
}
