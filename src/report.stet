// The words that the user reads.
import shlex
import system
import ./tree { Problem, Tree }

// Quotes a path so that a shell reads it back, and no name can fake a line or steer the terminal.
fn quoted(path: Str) -> Text {
  if not path.char_list().any(char => char.is_unsafe_to_print()) { return shlex.quote(path) }

  var text = "$'"
  for byte in system.raw_name_bytes(path) {
    is_plain = byte is ' '..='~' and byte != '\'' and byte != '\\'
    text.add(if is_plain { "{Char(byte)}" } else { "\\x{Int(byte).hex(2)}" })
  }

  text + "'"
}

fn describe(problem: Problem) -> Text {
  match problem {
    :unreadable(reason) => "can't be read: {reason}"
    :changed => "changed during the scan"
    :other_file_system => "another file system, which is scanned only if you name it"
    :scanned_already => "skipped, as it was scanned under another name"
  }
}

// Returns a line for each entry whose contents aren't known.
pub fn warnings(tree: Tree) -> List<Text> {
  var lines = List<Text>()
  for id, entry in tree.entries {
    if entry.problem is some(problem) { lines.push("{quoted(tree.path(id))}: {describe(problem)}") }
  }

  lines
}

pub fn summary(tree: Tree) -> Text {
  folders = tree.entries.count(entry => entry.kind is :folder(_))
  "Scanned {tree.files.size.with_noun("file")} in {folders.with_noun("folder")}.\n"
}

test quoted {
  "a/b.txt"  => "a/b.txt"
  "a b"      => "'a b'"
  "a\nb"     => `$'a\x0ab'`
  "it's\t\\" => `$'it\x27s\x09\x5c'`
}

expect quoted(system.decode_file_name(['a', 0xff])) == `$'a\xff'`
