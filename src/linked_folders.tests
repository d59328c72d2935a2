import system { FakeDisk }
import ./drives { found, make }

with Fs, Disk, FileInfo, FileControl = FakeDisk.new()

test "a folder of hard links wastes nothing" {
  make("a/x=1 b/x:a/x")
  expect found().is_empty()

  make("c/x=1")
  expect found() == ["1: a == c"]

  make("a/y=22 b/y=22 c/y=22")
  expect found() == ["5: a == b c"]
}

test "a folder of hard links into a larger one wastes nothing" {
  make("a/x=1 a/own=22 c/x=1 c/own=333 b/y:a/x")
  expect found() == ["1: a/x = c/x"]
}

test "a folder of hard links isn't reported, though some of them lead into an extra" {
  make("old/a=1 old/b=2 old/c=3 photos/old/a=1 photos/old/b=2 photos/old/c=3 photos/new/d=4")
  make("picks/a:photos/old/a picks/d:photos/new/d")
  expect found() == ["2: old == photos/old", "1: old/a = picks/a"]
}

// Each of mon and tue is passed over for the other, so this takes `contain_stranded`.
test "folders that have hard links only to each other are extra for a real copy" {
  make("mon/x=1 mon/y=22 tue/x:mon/x tue/z:mon/y work/x=1 work/y=22 work/own=333")
  expect found() == ["3: work has mon", "0: work has tue"]
}

// b is first called extra for a/t, so this takes `start_over`.
test "a folder of hard links isn't reported through a container that turns out to be extra" {
  make("a/x=1 a/t/y=1 b/s/y:a/x b/z:a/x")
  expect found() == ["1: b/s has a"]  // The real copy is in a.
}
