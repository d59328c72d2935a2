import file_details
import io
import system { FakeDisk }

with Fs, Disk, FileInfo, FileControl = FakeDisk.new()

fn group_names(drive: Drive, matches: Matches) -> List<Text> {
  matches.groups
    .map(group => {
      group.map(file => drive.tree.entries[drive.tree.files[file].names[0]].name).sorted().join("=")
    })
    .sorted()
}

fn matched() -> List<Text> {
  drive = scan.scan(["d"])
  group_names(drive, find_matches(drive))
}

fn zeros_but_one(size: Size, at: Size) -> List<u8> {
  var bytes = List.filled(size, u8(0))
  bytes[at] = 1
  bytes
}

test "one different byte is found, wherever it is" {
  size = each(1, 4096, 4097, 131_071, 131_072, 131_073, 262_144, 300_000)
  at = each(0, size / 4, size / 2, max(size - 4097, 0), size - 1)
  Fs.files["d/a"] = List.filled(size, u8(0))
  Fs.files["d/b"] = zeros_but_one(size, at)
  Fs.files["d/c"] = List.filled(size, u8(0))
  expect matched() == ["a=c"]
}

test "files with the same sample are told apart" {
  for index, at in [5000, 5001, 5002, 5001, 5000, 5003, 5002, 5001] {
    Fs.files["d/{index}"] = zeros_but_one(20_000, at)
  }

  expect matched() == ["0=4", "1=3=7", "2=6"]
}

test "empty files, and two names for one file, aren't a match" {
  Fs.files["d/a"] = []
  Fs.files["d/b"] = []
  Fs.files["d/c"] = copy "same".bytes
  file_details.make_hard_link("d/c", "d/e")
  expect matched().is_empty()
}

test "a file that's denied, rewritten or removed since the scan matches nothing" {
  for name in ["a", "b", "c"] { Fs.files["d/{name}"] = copy "same".bytes }
  drive = scan.scan(["d"])
  match each(0..3) {
    0 => file_details.chmod("d/a", 0)
    1 => io.save("d/a", "same")
    else => io.remove("d/a")
  }

  matches = find_matches(drive)
  expect group_names(drive, matches) == ["b=c"]
  expect matches.troubles.map(trouble => trouble.file) == [0]
}

test "whichever call fails, one file is left out, and the others are still matched" {
  for name in ["a", "b", "c", "e"] { Fs.files["d/{name}"] = copy "same".bytes }
  drive = scan.scan(["d"])
  call = each(0..=70)
  Fs.failing_calls = [call]
  matches = find_matches(drive)
  if call == 70 { expect matches.troubles.is_empty() }  // So no call was left out.
  expect matches.troubles.size <= 1 and matches.groups.size == 1
  expect (matches.groups[0] + matches.troubles.map(trouble => trouble.file)).sorted()
    == [0, 1, 2, 3]
}

test "a failed call never joins files that have the same sample" {
  for index, at in [5000, 5001, 5002, 5001, 5002] {
    Fs.files["d/{index}"] = zeros_but_one(20_000, at)
  }

  drive = scan.scan(["d"])
  call = each(0..=150)
  Fs.failing_calls = [call]
  matches = find_matches(drive)
  if call == 150 { expect matches.troubles.is_empty() }  // So no call was left out.
  expected: List<Text> = match matches.troubles.map(trouble => trouble.file) {
    [] | [0] => ["1=3", "2=4"]
    [1] | [3] => ["2=4"]
    [2] | [4] => ["1=3"]
    else => panic("one failed call leaves out one file")
  }

  expect group_names(drive, matches) == expected
}

test "a failed read is reported whichever call fails after it" {
  for name in ["a", "b", "c"] { Fs.files["d/{name}"] = copy "same".bytes }
  drive = scan.scan(["d"])
  first = each(0..=50)
  Fs.failing_calls = [first]
  troubles = find_matches(drive).troubles
  if first == 50 { expect troubles.is_empty() }  // So no call was left out.

  Fs.failing_calls = [first, each(0..10)]  // The second number counts on from the first.
  matches = find_matches(drive)
  expect troubles.all(trouble => matches.troubles.has(trouble))
  intact = [0, 1, 2].filter(file => not matches.troubles.any(trouble => trouble.file == file))
  expect matches.groups.map(group => group.size) == if intact.size > 1 { [intact.size] } else { [] }
}
