import file_details
import io
import system { FakeDisk }

with Fs, Disk, FileInfo, FileControl = FakeDisk.new()

// Writes files below d. Each word of `files` is a path, an equals sign and the file's text.
fn write(files: Str) {
  for word in files.words() {
    (path, some(text)) = word.cut('=') else panic("a word has an equals sign")
    Fs.files["d/{path}"] = copy text.bytes
  }
}

// Returns a line for each finding, with its waste, its kept entry and its extra ones.
fn found() -> List<Text> {
  (tree, all) = survey(["d"])
  all.map(finding => {
    extras = finding.extras.map(id => tree.path_below_top(id)).join(" ")
    sign = if finding.relation is :same_folder { "==" } else { "=" }
    "{finding.waste}: {tree.path_below_top(finding.kept)} {sign} {extras}"
  })
}

test "identical folders are one finding, and the one nearest the top is kept" {
  write("a/old/p/x=1 a/old/p/s/y=22 a/own=333 p/x=1 p/s/y=22 q/x=1 q/s/y=22")
  expect found() == ["6: p == a/old/p q"]
}

test "a match from a pair to the outside is listed by its kept name" {
  write("a/s/x=1 a/y=22 b/s/x=1 b/y=22 s/x=1 z=22")
  expect found() == ["3: a == b", "1: a/s == s", "2: a/y = z"]
}

test "a repeat within the kept folder is listed once" {
  write("a/x=1 a/y=1 b/x=1 b/y=1")
  expect found() == ["2: a == b", "1: a/x = a/y"]
}

test "a folder of hard links wastes nothing" {
  write("a/x=1")
  io.make_folders("d/b")
  file_details.make_hard_link("d/a/x", "d/b/x")
  expect found().is_empty()

  write("c/x=1")
  expect found() == ["1: a == c"]

  write("a/y=22 b/y=22 c/y=22")
  expect found() == ["5: a == b c"]
}

test "folders with nothing but empty files and folders aren't reported" {
  write("a/x= b/x=")
  io.make_folders("d/c")
  io.make_folders("d/e")
  expect found().is_empty()
}

test "folders with something that can't be compared aren't identical" {
  write("a/x=1 a/s/y=22 b/x=1 b/s/y=22")
  for folder in ["a", "b"] {
    match each(0..3) {
      0 => file_details.chmod("d/{folder}/s/y", 0)
      1 => file_details.chmod("d/{folder}/s", 0)
      else => {
        io.remove("d/{folder}/s/y")
        file_details.make_pipe("d/{folder}/s/y", 0o600)
      }
    }
  }

  expect found() == ["1: a/x = b/x"]
}
