// Makes drives on a fake disk, for the tests of near folders.
import file_details
import io
import system { FileTime }
import ./contents { Contents }
import ./matching
import ./scan
import ./tree { EntryId, Tree }

const signs = ascii_set("=>:|")

fn disk_path(path: Str) -> Path {
  here: Path = "."
  here.inside("d/{path}") else panic("a test's paths are relative")
}

// Makes entries below d, one for each word. `a/x=1` is a file with that text, `a/x=1@5` is one that
// was modified at 5 s and not at 0 s, `a/x>y` is a symbolic link, `a/x:b/x` is a hard link to b/x,
// and `a/x|` is a pipe. `a/x,y` is short for `a/x=x a/y=y`.
pub fn make(words: Str) {
  io.make_folders("d", durable: false)
  for word in words.words() {
    (entry, seconds) = word.cut('@')
    time = FileTime.from_seconds((seconds else "0").to_int() else panic("a time is a number"))
    sign = entry.find_in(signs) else {
      (folder, some(names)) = entry.cut_last('/') else panic("files are in a folder")
      for name in names.split(',') { make("{folder}/{name}={name}@{time.seconds}") }
      continue
    }

    path = entry[..sign]
    rest = entry[sign + 1..]
    if path.cut_last('/') is (above, some(_)) { io.make_folders(disk_path(above), durable: false) }
    match entry[sign] {
      '=' => io.save(disk_path(path), rest, durable: false)
      '>' => file_details.make_symlink_below(io.Folder.open_to_edit("d"), path, rest)
      ':' => file_details.make_hard_link(disk_path(rest), disk_path(path))
      else => file_details.make_pipe(disk_path(path), 0o600)
    }

    if entry[sign] is '=' | '>' { file_details.set_times(disk_path(path), time, time) }
  }
}

// Scans these folders, and compares their files.
pub fn scanned(paths: [Path] = ["d"]) -> (Tree, Contents) {
  var drive = scan.scan(paths)
  matches = matching.find_matches(drive)
  for trouble in matches.troubles {
    drive.tree.flag(drive.tree.files[trouble.file].names[0], trouble.problem)
  }

  contents = Contents.of(drive.tree, matches.groups)
  (take drive.tree, contents)
}

pub fn id_of(tree: Tree, path: Str) -> EntryId {
  for id in 0..tree.entries.size {
    if tree.path(id) == "d/{path}" { return id }
  }

  panic("no such entry")
}
