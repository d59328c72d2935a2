// Makes drives on a fake disk, for the tests that scan one, and outlines what a survey finds there.
import file_details
import io
import system { FileTime }
import ./contents { Contents }
import ./findings { Finding }
import ./matching
import ./scan
import ./survey
import ./tree { EntryId, Tree }

const signs = ascii_set("=>:|")

// Returns the Path for a test's own text, such as "d/a/x".
pub fn disk_path(path: Str) -> Path {
  here: Path = "."
  here.inside(path) else panic("a test's paths are relative")
}

// Makes entries below d, one for each word. `a/x=1` is a file with that text, `a/x=1@5` is one that
// was modified at 5 s and not at 0 s, `a/x>y` is a symbolic link, `a/x:b/x` is a hard link to b/x,
// and `a/x|` is a pipe. `a/x,y` is short for `a/x=x a/y=y`. A file that's already there is
// replaced.
pub fn make(words: Str) {
  io.make_folders("d", durable: false)
  for word in words.words() {
    (entry, seconds) = word.cut('@')
    time = FileTime.from_seconds((seconds else "0").to_int() else panic("a time is a number"))
    sign = entry.find_in(signs) else {
      (folder, some(names)) = entry.cut_last('/') else panic("files are in a folder")
      for name in names.split(',') { make("{folder}/{name}={name}@{time.seconds}") }
      continue
    }

    path = "d/{entry[..sign]}"
    rest = entry[sign + 1..]
    io.make_folders(disk_path(path.cut_last('/').0), durable: false)
    match entry[sign] {
      '=' => io.save(disk_path(path), rest, durable: false)
      '>' => file_details.make_symlink_below(io.Folder.open_to_edit("."), path, rest)
      ':' => file_details.make_hard_link(disk_path("d/{rest}"), disk_path(path))
      else => file_details.make_pipe(disk_path(path), 0o600)
    }

    if entry[sign] is '=' | '>' { file_details.set_times(disk_path(path), time, time) }
  }
}

// Returns a line for each finding, with its waste, its kept entry and its extra ones.
pub fn outline(surveyed: (Tree, List<Finding>)) -> List<Text> {
  (tree, all) = surveyed
  all.map(finding => {
    extras = finding.extras.map(id => tree.path_below_top(id)).join(" ")
    kept = tree.path_below_top(finding.kept)
    sign = match finding.relation {
      :near(near) => {
        lines =
          near.unmatched.map(line => "{line.difference.name} {tree.path_below_top(line.file)}")
        return "{finding.waste}: {kept} ~ {tree.path_below_top(near.folder)}, {lines.join(", ")}"
      }
      :same_folder => "=="
      :contained => "has"
      :same_file => "="
    }

    "{finding.waste}: {kept} {sign} {extras}"
  })
}

// Surveys d, and outlines the findings.
pub fn found() -> List<Text> { outline(survey.survey(["d"])) }

// Scans these folders, and compares their files.
pub fn scanned(paths: [Path] = ["d"]) -> (Tree, Contents) {
  var drive = scan.scan(paths)
  matches = matching.find_matches(drive)
  for trouble in matches.troubles {
    drive.tree.flag(drive.tree.files[trouble.file].names[0], trouble.problem)
  }

  contents = Contents.of(drive.tree, matches.groups)
  (take drive.tree, contents)
}

pub fn id_of(tree: Tree, path: Str) -> EntryId {
  for id in 0..tree.entries.size {
    if tree.path(id) == "d/{path}" { return id }
  }

  panic("no such entry")
}

// Versions of one project are drawn in these folders, some of which are inside others.
pub table Home | path: Str {
  a            | "a"
  b            | "b"
  c            | "c"
  e            | "e"
  a_j          | "a/j"
  b_j          | "b/j"
  c_j          | "c/j"
  a_k          | "a/k"
}

// What a version has in place of one of the project's files.
pub type Edit = rewritten | rewritten_later | removed | renamed | hard_link | symlink | empty

type Edits = List<(u8, Edit)> where it.size <= 3

pub data Version { home: Home, is_small: Bool, edits: Edits }

pub type Versions = List<Version> where it.size <= 6

const project = ["p", "q", "s/r", "s/t", "s/u", "s/v", "s/w", "x", "y", "z"]

// Returns the words for `make`. A folder that's drawn twice gets its first version.
pub fn words_of(versions: [Version]) -> List<Text> {
  var words = List<Text>(), homes = List<Home>(), originals = Map<Text, Text>()
  for version in versions {
    if homes.has(version.home) { continue }
    homes.push(version.home)
    size = if version.is_small { 5 } else { project.size }
    for index, name in project[..size] {
      path = "{version.home.path}/{name}"
      change = version.edits.first_where(((choice, _)) => Int(choice) % size == index)?.1
      words.push(match change {
        some(:rewritten) => "{path}=old@{homes.size % 2}"
        some(:rewritten_later) => "{path}=new{homes.size}@{homes.size}"
        some(:removed) => continue
        some(:renamed) => "{path}2={name}"
        some(:symlink) => "{path}>elsewhere"
        some(:empty) => "{path}="
        some(:hard_link) if originals.get(name) is some(original) => "{path}:{original}"
        some(:hard_link) | none => {
          _ = originals.get_or_insert(name, path)
          "{path}={name}"
        }
      })
    }
  }

  words
}
