import system { FileTime }
import ./findings { Relation }
import ./likeness { Match, Unmatched }
import ./tree { Stamp }

// The entries are the top (0), a (1), a/link (2), b (3), b/link (4) and a pipe (5).
fn two_copies() -> Tree {
  time = FileTime.from_seconds(0)
  stamp = Stamp { device: 0, inode: 0, size: 0, modified: time, changed: time }
  var drive = Tree.new()
  top = drive.add_top("top", stamp)
  for name in ["a", "b"] {
    folder = drive.add(top, name, :folder(stamp))
    _ = drive.add(folder, "link", :link(['x'], time))
    drive.close(folder)
  }

  _ = drive.add(top, "pipe", :other)
  drive.close(top)
  drive
}

fn may_go(drive: Tree, extras: [EntryId]) -> Bool { is_safe(drive, Contents.of(drive, []), extras) }

test "either copy may go, but not both, and nothing may go twice or uncompared" {
  drive = two_copies()
  expect may_go(drive, [1]) and may_go(drive, [3]) and may_go(drive, [4])
  expect not may_go(drive, [1, 3]) and not may_go(drive, [1, 4]) and not may_go(drive, [0])
  expect not may_go(drive, [1, 2]) and not may_go(drive, [1, 1]) and not may_go(drive, [5])
}

test "a copy may not go if it, or the only other copy, has a problem" {
  var drive = two_copies()
  drive.flag(each(1, 2, 4), :changed)
  expect not may_go(drive, [1])
}

// Builds a tree from words. `a(` opens a folder, `)` closes it, `x=1` is a link, and `p` is a pipe.
fn tree_of(words: Str) -> Tree {
  time = FileTime.from_seconds(0)
  stamp = Stamp { device: 0, inode: 0, size: 0, modified: time, changed: time }
  var drive = Tree.new()
  var open: List<EntryId> = [drive.add_top("top", stamp)]
  for word in "{words} )".words() {
    parent = open.last() else panic("the brackets match")
    if word == ")" {
      drive.close(parent)
      _ = open.pop()
    } else if word.strip_suffix("(") is some(name) {
      open.push(drive.add(parent, name, :folder(stamp)))
    } else if word.cut('=') is (name, some(target)) {
      _ = drive.add(parent, name, :link(copy target.bytes, time))
    } else {
      _ = drive.add(parent, word, :other)
    }
  }

  drive
}

// Audits findings that are each a relation, and then the paths of the kept entry and the extras.
fn accepts(words: Str, said: [(Relation, Str)]) -> Bool {
  drive = tree_of(words)
  all_paths = List.filled_by(drive.entries.size, id => drive.path_below_top(id))
  found = said.map(((relation, paths)) => {
    ids: List<EntryId> = paths.words().map(path => all_paths.find(path) else panic("no such entry"))
    Finding { relation, kept: ids[0], extras: ids[1..], waste: 0, turn: 0, has_hard_links: false }
  })

  passes(drive, Contents.of(drive, []), found)
}

test "the copies have to be in the kept folder, and not just somewhere" {
  words = "a( x=1 y=2 ) b( v=1 s( w=2 ) ) c( x=1 ) d( y=2 )"
  expect accepts(words, [(:contained, "b a")]) and accepts(words, [(:contained, "a b")])
  expect not accepts(words, [(:contained, each("c a", "d a", "b/s a"))])
}

test "a folder's own files aren't its copies in the folder above it" {
  expect accepts("a( s( x=1 ) y=1 )", [(:contained, "a a/s")])
  expect not accepts("a( s( x=1 ) t( x=1 ) ) y=1", [(:contained, each("a a/s a/t", "a/s a/s"))])
}

test "folders that are called identical have the same names, places and contents" {
  expect accepts("a( s( x=1 ) y=2 ) b( s( x=1 ) y=2 )", [(:same_folder, "a b")])

  // Each of these is contained in a, and no more.
  inside = each(
    "s( z=1 ) y=2",
    "t( x=1 ) y=2",
    "s( x=2 ) y=1",
    "s( x=1 y=2 )",
    "s( x=1 )",
    "s( x=1 ) y=2 z( )",
  )
  words = "a( s( x=1 ) y=2 ) b( {inside} ) c( s( x=1 ) y=2 )"
  expect accepts(words, [(:contained, "a b")])
  expect not accepts(words, [(:same_folder, each("a b", "a c b"))])
  expect not accepts(words, [(:contained, "a b c")])  // Its heading would call b and c identical.
}

test "a pipe isn't identical to an empty folder" {
  expect not accepts("a( p x=1 ) b( p( ) x=1 )", [(:same_folder, "a b")])
}

test "a kept entry isn't extra in another finding, and a heading fits its entries" {
  words = "a( x=1 ) b( x=1 ) c( x=1 )"
  expect accepts(words, [(:same_folder, "a b"), (:same_folder, "a c")])
  expect not accepts(words, [(:same_folder, "a b"), (:same_folder, "b c")])
  expect not accepts(words, [(:same_file, "a b")])
  expect not accepts(words, [(:same_folder, each("a/x b/x", "a"))])
}

// Audits near findings. Each is the kept folder and the near one, and then `file:counterpart` for
// each match, and the path of each unmatched file.
fn accepts_near(words: Str, said: [Str]) -> Bool {
  drive = tree_of(words)
  all_paths = List.filled_by(drive.entries.size, id => drive.path_below_top(id))
  found = said.map(paths => {
    ids = paths.words().map(word => {
      word.split(':').map(path => all_paths.find(path) else panic("no such entry"))
    })

    var near = Near { folder: ids[1][0] }
    for line in ids[2..] {
      if line is [file, counterpart] {
        near.matches.push(Match { file, counterpart })
      } else {
        near.unmatched.push(Unmatched { file: line[0], difference: :only })
      }
    }

    extras = near.matches.map(one => one.file)
    Finding {
      relation: :near(near),
      kept: ids[0][0],
      extras,
      waste: 0,
      turn: 0,
      has_hard_links: false,
    }
  })

  passes(drive, Contents.of(drive, []), found)
}

test "each file in a near folder has a line, or else a copy at its path in the kept one" {
  words = "a( s( x=1 ) t( x=1 ) v=1 y=2 z=3 ) b( s( x=1 ) w=1 y=2 z=4 ) c( y=2 )"
  expect accepts_near(words, ["a b b/s/x:a/s/x b/y:a/y b/w b/z"])
  expect not accepts_near(words, [
    each(
      "a b b/s/x:a/s/x b/y:a/y b/w",
      "a b b/s/x:a/s/x b/y:a/y b/w b/y b/z",
      "a b b/s/x:a/s/x b/y:a/y b/z:a/z b/w",
      "a b b/s/x:a/s/x b/w:a/v b/y:a/y b/z",
      "a b b/s/x:a/t/x b/y:a/y b/w b/z",
      "a b b/s/x:a/s/x b/y:c/y b/w b/z",
      "a b b/s/x:a/s/x b/y:a/y c/y:a/y b/w b/z",
    ),
  ])
}

test "a near folder has no pipe, and isn't inside the kept one" {
  expect not accepts_near("a( x=1 ) b( p x=1 )", ["a b b/x:a/x b/p"])
  expect not accepts_near("a( b( x=1 y=2 ) x=1 )", ["a a/b a/b/x:a/x a/b/y"])
}

test "a kept folder can be near another, but not the one that it's kept for" {
  words = "a( x=1 y=2 ) b( x=1 y=3 ) c( x=1 y=4 )"
  expect accepts_near(words, ["b a a/x:b/x a/y", "c b b/x:c/x b/y"])
  expect not accepts_near("a( x=1 y=2 ) b( x=1 y=3 )", ["b a a/x:b/x a/y", "a b b/x:a/x b/y"])
}
