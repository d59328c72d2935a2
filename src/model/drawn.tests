// Surveys generated drives of several kinds, and checks each against the model.
import system { FakeDisk }
import /src/drives { Versions }
import ./checks { check_git_is_spared, check_report }
import ./model { Body, Model, Name, Place, Step }

with Fs, Disk, FileInfo, FileControl = FakeDisk.new()

type Steps = List<Step> where it.size <= 16

test "the findings are true, safe and complete" (steps: Steps) { check_report(Model.build(steps)) }

type PlainSteps = List<(Place, Name, Bool)> where it.size <= 12

test "the same holds on a drive of plain files, where folders often contain each other" (
  files: PlainSteps,
) {
  check_report(Model.build(files.map(((place, name, is_one)) => {
    Step.write(place, name, if is_one { :one } else { :long })
  })))
}

// Each is a new file, or else a hard link to an earlier one.
type LinkedSteps = List<(Place, Name, Bool, u8?)> where it.size <= 12

test "the same holds on a drive where many of the names are hard links" (files: LinkedSteps) {
  check_report(Model.build(files.map(((place, name, is_one, original)) => {
    if original is some(choice) { return Step.link_file(choice, place, name) }
    Step.write(place, name, if is_one { :one } else { :long })
  })))
}

// A folder has two of the three texts, or just one if both are the same.
type Picks = List<(Place, Name, Name)> where it.size <= 8

table body_of(name: Name) -> Body {
  :x => :one
  :y => :two
  :z => :long
}

test "the same holds on a drive where folders share only some of their files" (picks: Picks) {
  check_report(Model.build(picks.flat_map(((place, one, other)) => {
    [Step.write(place, one, body_of(one)), Step.write(place, other, body_of(other))]
  })))
}

// Each is a name for one of two files with that text, so folders often share all of theirs.
type SharedFiles = List<(Place, Name, Name, Bool)> where it.size <= 12

test "the same holds on a drive of snapshots, which have a few files under many names" (
  names: SharedFiles,
) {
  var words = List<Text>(), originals = Map<(Name, Bool), Text>(), paths = Set<Text>()
  for (place, name, text, is_copy) in names {
    path = "{place.path.trim_prefix("d/")}{name}"
    if not paths.add(path) { continue }
    original = originals.get_or_insert((text, is_copy), path)
    words.push(if original == path { "{path}={body_of(text).text}" } else { "{path}:{original}" })
  }

  check_report(Model.of_words(words, none, 20))
}

test "the same holds on a drive of versions of one project" (
  versions: Versions,
  denied: u8?,
  is_strict: Bool,
) {
  check_report(Model.of_versions(versions, denied, if is_strict { 1 } else { 20 }))
}

test "what's inside a .git folder is spared, and no other choice changes" (steps: Steps) {
  check_git_is_spared(Model.build(steps), each("a", "b", "s"))
}

test "the same for .git folders among versions of one project" (versions: Versions) {
  check_git_is_spared(Model.of_versions(versions, none, 20), each("a", "j", "s"))
}
