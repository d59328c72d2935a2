import system { FileTime }
import ./findings { Relation }
import ./likeness { Match, Unmatched }
import ./tree { Stamp }

// Builds a tree from words. `a(` opens a folder, `)` closes it, `x=1` is a link, and `p` is a pipe.
fn tree_of(words: Str) -> Tree {
  time = FileTime.from_seconds(0)
  stamp = Stamp { device: 0, inode: 0, size: 0, modified: time, changed: time }
  var drive = Tree.new()
  var open: List<EntryId> = [drive.add_top("top", stamp)]
  for word in "{words} )".words() {
    parent = open.last() else panic("the brackets match")
    if word == ")" {
      drive.close(parent)
      _ = open.pop()
    } else if word.strip_suffix("(") is some(name) {
      open.push(drive.add(parent, name, :folder(stamp)))
    } else if word.cut('=') is (name, some(target)) {
      _ = drive.add(parent, name, :link(copy target.bytes, time))
    } else {
      _ = drive.add(parent, word, :other)
    }
  }

  drive
}

fn id_of(drive: Tree, path: Str) -> EntryId {
  paths = List.filled_by(drive.entries.size, id => drive.path_below_top(id))
  paths.find(path) else panic("no such entry")
}

// In a near folder, `file:counterpart` is a match, and a path by itself is an unmatched file.
fn near_of(drive: Tree, folder: Str, words: [Str]) -> Near {
  var near = Near { folder: id_of(drive, folder) }
  for word in words {
    (path, kept_path) = word.cut(':')
    file = id_of(drive, path)
    if kept_path is some(other) {
      near.matches.push(Match { file, counterpart: id_of(drive, other) })
    } else {
      near.unmatched.push(Unmatched { file, difference: :only })
    }
  }

  near
}

// Reads the kept entry, a sign as `drives.outline` gives it, and then the extras. After `~` come
// the near folder and its files.
fn finding_of(drive: Tree, said: Str) -> Finding {
  words = said.words().list()
  relation: Relation = match words[1] {
    "==" => :same_folder
    "has" => :contained
    "=" => :same_file
    "~" => :near(near_of(drive, words[2], words[3..]))
    else => panic("no such sign")
  }

  extras = if relation is :near(near) {
    near.matches.map(found => found.file)
  } else {
    words[2..].map(path => id_of(drive, path))
  }

  Finding {
    relation,
    kept: id_of(drive, words[0]),
    extras,
    waste: 0,
    turn: 0,
    has_hard_links: false,
  }
}

fn accepts(words: Str, said: [Str]) -> Bool {
  drive = tree_of(words)
  passes(drive, Contents.of(drive, []), said.map(one => finding_of(drive, one)))
}

// The top folder's path is "".
fn may_go(drive: Tree, paths: [Str]) -> Bool {
  is_safe(drive, Contents.of(drive, []), paths.map(path => id_of(drive, path)))
}

test "either copy may go, but not both, and nothing may go twice or uncompared" {
  drive = tree_of("a( link=x ) b( link=x ) pipe")
  expect may_go(drive, [each("a", "b", "b/link")])
  expect not may_go(drive, ["a", each("b", "b/link", "a/link", "a")])
  expect not may_go(drive, [each("", "pipe")])
}

test "a copy may not go if it, or the only other copy, has a problem" {
  var drive = tree_of("a( link=x ) b( link=x ) pipe")
  drive.flag(id_of(drive, each("a", "a/link", "b/link")), :changed)
  expect not may_go(drive, ["a"])
}

test "the copies have to be in the kept folder, and not just somewhere" {
  words = "a( x=1 y=2 ) b( v=1 s( w=2 ) ) c( x=1 ) d( y=2 )"
  expect accepts(words, ["b has a"]) and accepts(words, ["a has b"])
  expect not accepts(words, [each("c has a", "d has a", "b/s has a")])
}

test "a folder's own files aren't its copies in the folder above it" {
  expect accepts("a( s( x=1 ) y=1 )", ["a has a/s"])
  expect not accepts("a( s( x=1 ) t( x=1 ) ) y=1", [each("a has a/s a/t", "a/s has a/s")])
}

test "folders that are called identical have the same names, places and contents" {
  expect accepts("a( s( x=1 ) y=2 ) b( s( x=1 ) y=2 )", ["a == b"])

  // Each of these is contained in a, and no more.
  inside = each(
    "s( z=1 ) y=2",
    "t( x=1 ) y=2",
    "s( x=2 ) y=1",
    "s( x=1 y=2 )",
    "s( x=1 )",
    "s( x=1 ) y=2 z( )",
  )
  words = "a( s( x=1 ) y=2 ) b( {inside} ) c( s( x=1 ) y=2 )"
  expect accepts(words, ["a has b"])
  expect not accepts(words, [each("a == b", "a == c b")])
  expect not accepts(words, ["a has b c"])  // Its heading would call b and c identical.
}

test "a pipe isn't identical to an empty folder" {
  expect not accepts("a( p x=1 ) b( p( ) x=1 )", ["a == b"])
}

test "a kept entry isn't extra in another finding, and a heading fits its entries" {
  words = "a( x=1 ) b( x=1 ) c( x=1 )"
  expect accepts(words, ["a == b", "a == c"])
  expect not accepts(words, ["a == b", "b == c"])
  expect not accepts(words, ["a = b"])
  expect not accepts(words, [each("a/x == b/x", "a ==")])
}

test "each file in a near folder has a line, or else a copy at its path in the kept one" {
  words = "a( s( x=1 ) t( x=1 ) v=1 y=2 z=3 ) b( s( x=1 ) w=1 y=2 z=4 ) c( y=2 )"
  expect accepts(words, ["a ~ b b/s/x:a/s/x b/y:a/y b/w b/z"])
  expect not accepts(words, [
    each(
      "a ~ b b/s/x:a/s/x b/y:a/y b/w",
      "a ~ b b/s/x:a/s/x b/y:a/y b/w b/y b/z",
      "a ~ b b/s/x:a/s/x b/y:a/y b/z:a/z b/w",
      "a ~ b b/s/x:a/s/x b/w:a/v b/y:a/y b/z",
      "a ~ b b/s/x:a/t/x b/y:a/y b/w b/z",
      "a ~ b b/s/x:a/s/x b/y:c/y b/w b/z",
      "a ~ b b/s/x:a/s/x b/y:a/y c/y:a/y b/w b/z",
    ),
  ])
}

test "a near folder has no pipe, and isn't inside the kept one" {
  expect not accepts("a( x=1 ) b( p x=1 )", ["a ~ b b/x:a/x b/p"])
  expect not accepts("a( b( x=1 y=2 ) x=1 )", ["a ~ a/b a/b/x:a/x a/b/y"])
}

test "a kept folder can be near another, but not the one that it's kept for" {
  words = "a( x=1 y=2 ) b( x=1 y=3 ) c( x=1 y=4 )"
  expect accepts(words, ["b ~ a a/x:b/x a/y", "c ~ b b/x:c/x b/y"])
  expect not accepts("a( x=1 y=2 ) b( x=1 y=3 )", ["b ~ a a/x:b/x a/y", "a ~ b b/x:a/x b/y"])
}
