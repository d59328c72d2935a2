// The words that the user reads.
import io
import printf
import shlex
import system
import ./findings { Finding }
import ./tree { Problem, Tree }

// Quotes a path so that a shell reads it back, and no name can fake a line or steer the terminal.
fn quoted(path: Str) -> Text {
  if not path.char_list().any(char => char.is_unsafe_to_print()) { return shlex.quote(path) }

  var text = "$'"
  for byte in system.raw_name_bytes(path) {
    is_plain = byte is ' '..='~' and byte != '\'' and byte != '\\'
    text.add(if is_plain { "{Char(byte)}" } else { "\\x{Int(byte).hex(2)}" })
  }

  text + "'"
}

fn describe(problem: Problem) -> Text {
  match problem {
    :unreadable(reason) => "can't be read: {reason}"
    :changed => "changed during the scan, or is open for writing"
    :other_file_system => "another file system, which is scanned only if you name it"
    :scanned_already => "skipped, as it was scanned under another name"
    :second_view => "skipped, as it seems to be a second view of an entry that was scanned"
  }
}

// Returns a line for each entry whose contents aren't known.
pub fn warnings(tree: Tree) -> List<Text> {
  var lines = List<Text>()
  for id, entry in tree.entries {
    if entry.problem is some(problem) { lines.push("{quoted(tree.path(id))}: {describe(problem)}") }
  }

  lines
}

fn size_text(bytes: Int) -> Text { printf.format_size(bytes, :binary) }

fn heading(tree: Tree, finding: Finding) -> Text {
  files = tree.files_at(finding.extras[0]).size.with_noun("file")
  match finding.relation {
    :same_folder => "identical folders ({files} each)"
    :contained if finding.extras.size == 1 =>
      "a folder whose contents all exist in another ({files})"
    :contained => "identical folders whose contents all exist in another ({files} each)"
    :near(near) => {
      all = (near.matches.size + near.unmatched.size).with_noun("file")
      "nearly the same folders ({near.matches.size.with_commas()} of {all} match)"
    }
    :same_file => "identical files"
  }
}

fn finding_text(tree: Tree, finding: Finding) -> Text {
  var text = "{size_text(finding.waste)} wasted: {heading(tree, finding)}\n"
  text.add("  keep   {quoted(tree.path(finding.kept))}\n")
  if finding.relation is :near(near) {
    text.add("  near   {quoted(tree.path(near.folder))}\n")
    for line in near.unmatched {
      text.add("  {line.difference.name}   {quoted(tree.path(line.file))}\n")
    }
  } else {
    for extra in finding.extras { text.add("  extra  {quoted(tree.own_path(extra))}\n") }
  }

  if finding.has_hard_links {
    text.add("  (hard links: a file's space is freed only with its last name)\n")
  }

  text + "\n"
}

fn summary(tree: Tree, findings: [Finding], left_out: Size) -> Text {
  folders = tree.entries.count(entry => entry.kind is :folder(_))
  scanned = "Scanned {tree.files.size.with_noun("file")} in {folders.with_noun("folder")}"
  if findings.is_empty() and left_out > 0 { return "{scanned}: no findings that large.\n" }
  if findings.is_empty() { return "{scanned}: no duplicates.\n" }

  waste = findings.sum(finding => finding.waste)
  "{scanned}: {size_text(waste)} wasted in {findings.size.with_noun("finding")}.\n"
}

pub fn write(tree: Tree, findings: [Finding], left_out: Size, add: fn([u8]) fails io.Error) {
  for finding in findings { add(finding_text(tree, finding)) }
  add(summary(tree, findings, left_out))
  if left_out > 0 { add("Left out {left_out.with_noun("smaller finding")}.\n") }
}

test quoted {
  "a/b.txt"  => "a/b.txt"
  "a b"      => "'a b'"
  "a\nb"     => `$'a\x0ab'`
  "it's\t\\" => `$'it\x27s\x09\x5c'`
}

expect quoted(system.decode_file_name(['a', 0xff])) == `$'a\xff'`
