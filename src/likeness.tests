import file_details
import system { FakeDisk }
import ./drives { id_of, make, scanned }

with Fs, Disk, FileInfo, FileControl = FakeDisk.new()

fn unmatched(folder: Str, kept: Str, limit: Limit = default_limit) -> Size? {
  (tree, contents) = scanned()
  Listings.new(tree, contents, limit).unmatched_if_near(id_of(tree, folder), id_of(tree, kept))
}

test "a near folder has an unmatched file, and four matches for each" {
  make("a/p,q,r a/v=1 b/p,q,r b/v=2")
  expect unmatched("a", "b") is none
  make("a/s/t b/s/t")
  expect unmatched("a", "b") == 1 and unmatched("b", "a") == 1
  make("a/own a/s/u,v,w b/s/u,v,w")
  expect unmatched("a", "b") is none and unmatched("b", "a") == 1
  make("a/x b/x")
  expect unmatched("a", "b") == 2 and unmatched("a", "b", 2) == 2
  expect unmatched("a", "b", each(0, 1)) is none
  make("b/v=1")
  expect unmatched("a", "b") == 1 and unmatched("b", "a") is none
}

test "a copy under another name or in another subfolder doesn't match" {
  make("a/p,q,r,s a/t/x b/p,q,r,s")
  make(each("b/t/y=x", "b/u/x", "b/x", "b/t=x", "b/t/x/x"))
  expect unmatched("a", "b") == 1
}

test "neither folder is inside the other" {
  make("a/p,q,r,s,own a/b/p,q,r,s,v c/p,q,r,s")
  expect unmatched("a/b", "c") == 1 and unmatched("a/b", "a") is none
}

test "the matches aren't all in one subfolder" {
  make("a/s/p,q a/s/t/r,u a/own b/s/p,q b/s/t/r,u")
  expect unmatched("a", "b") is none
  make(each("a/x b/x", "a/e= b/e=", "a/t/x b/t/x"))
  expect unmatched("a", "b") == 1
}

test "links and empty files match, but some match has to be a real copy" {
  make("b/p,q b/e= b/l>p a/p:b/p a/q:b/q a/e= a/l>p a/own")
  expect unmatched("a", "b") is none
  make("a/q")
  expect unmatched("a", "b") == 1
  make("a/r,s,t,u b/r,s,t,u a/m>p b/m>q")
  expect unmatched("a", "b") == 2
}

test "a folder with a pipe or an unreadable file isn't near, but can be kept" {
  make("a/p,q,r,s,t,u,v,w,x,own b/p,q,r,s,t,u,v,w,x,mine")
  is_pipe = each(true, false)
  if is_pipe { make("b/z/pipe|") } else { file_details.chmod("d/b/x", 0) }
  expect unmatched("b", "a") is none
  expect unmatched("a", "b") == if is_pipe { 1 } else { 2 }
}

test "the newest unmatched file can be a link, and is never a match" {
  make("a/p@9 a/v=1@3 a/s/l>p@5 b/p@9 b/v=2@4 c/p")
  (tree, contents) = scanned()
  listings = Listings.new(tree, contents, default_limit)
  (a, b, c) = (id_of(tree, "a"), id_of(tree, "b"), id_of(tree, "c"))
  expect listings.newest_unmatched(a, b) == FileTime.from_seconds(5)
  expect listings.newest_unmatched(b, a) == FileTime.from_seconds(4)
  expect listings.newest_unmatched(c, a) is none
}

test "unmatched files are in byte order of path, and are diff if anything is at that path" {
  make("a/p,z a/s/x a/s.txt=1 a/t/x a/u=1 a/v=1 a/w/x b/p b/s/x=2 b/t=x b/u/x b/v| b/w/x")
  file_details.chmod("d/b/w", 0)
  (tree, contents) = scanned()
  near = Listings.new(tree, contents, default_limit).compare(id_of(tree, "a"), id_of(tree, "b"))
  expect near.matches == [Match { file: id_of(tree, "a/p"), counterpart: id_of(tree, "b/p") }]
  expect near.unmatched.map(line => "{line.difference.name} {tree.path_below_top(line.file)}") == [
    "only a/s.txt", "diff a/s/x", "only a/t/x", "diff a/u", "diff a/v", "only a/w/x", "only a/z",
  ]
}
