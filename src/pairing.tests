import system { FakeDisk }
import ./drives { make, scanned }

with Fs, Disk, FileInfo, FileControl = FakeDisk.new()

// Returns each pair as `near>kept`, in order of name.
fn paired(paths: [Path] = ["d"], extra: Str? = none, kept: Str? = none) -> Text {
  (tree, contents) = scanned(paths)
  names = List.filled_by(tree.entries.size, id => Text(tree.path(id).trim_prefix("d/")))
  standings: List<Standing> = names.map(name => {
    if extra == name { Standing.extra } else if kept == name { :kept } else { :free }
  })

  pairs = choose(Listings.new(tree, contents, likeness.default_limit), standings)
  pairs.map(pair => "{names[pair.near]}>{names[pair.kept]}").sorted().join(" ")
}

test "the kept one is named first, or has the newest unmatched file, or else is as for copies" {
  make("a/p,q,r,s@9 a/v=1 b/p,q,r,s b/v=2")
  expect paired() == "b>a" and paired(kept: "b") == "a>b" and paired(["d/b", "d"]) == "a>b"
  make("b/v=2@1")
  expect paired() == "a>b" and paired(kept: "a") == "a>b" and paired(["d/a", "d/b"]) == "b>a"
}

test "a folder that isn't near the other is kept, even if it's older and named later" {
  make("a/p,q,r,s a/v=1@9 b/p,q,r,s,own b/v=2")
  expect paired(["d/a", "d/b"]) == "a>b"
}

test "an extra is neither near nor kept" {
  make("a/p,q,r,s a/v=1 b/p,q,r,s b/v=2 c/p,q,r,s c/v=3")
  expect paired(extra: "a") == "c>b" and paired(extra: "b") == "c>a"
}

type Times = List<u8> where 1 <= it.size <= 8

test "all the versions are near the newest, in whatever order they come" (times: Times) {
  for n, time in times { make("{n}/p,q,r,s {n}/v={n}@{time % 4}") }
  newest = try times.find_min_by(time => 3 - time % 4)
  others = List.filled_by(times.size, n => n).filter(n => n != newest)
  expect paired() == others.map(n => "{n}>{newest}").join(" ")
}

test "one version is kept even if each is newer than the one before, in a circle" {
  for name in ["a", "b", "c"] { make("{name}/p,q,r,s") }
  make("a/x@3 a/y@0 b/y@3 b/z@0 c/z@3 c/x@0")
  expect paired() == "b>a c>b"  // c is newer than a, so it isn't called near that.
}

test "a kept folder is near itself only if there's no other" {
  make("a/p,q,r,s,t b/p,q,r,s b/u@1 c/p,q,r,u c/v@2 e/p,q,u,v e/w@3")
  expect paired() == "a>b b>c c>e"
  make("f/p,q,r,s,own,more")
  expect paired() == "a>f b>f c>e"
}

test "of the kept folders that aren't near, the closest wins, and then as between two versions" {
  for name in ["a", "b", "c"] { make("{name}/p,q,r,s,t,u,v,w") }
  make("a/x,y b/b1,b2,b3 c/c1,c2,c3")
  expect paired() == "a>b"
  make("c/c1@1")
  expect paired() == "a>c" and paired(["d/b", "d"]) == "a>b"
  make("b/x")
  expect paired(["d/c", "d"]) == "a>b"
}

test "the outermost pair outranks one between its subfolders, whichever is scanned first" {
  (old, new) = each(("a", "b"), ("b", "a"))
  make("{old}/x {old}/s/p,q,r,t,u,v,w,y {old}/s/plan=1@1")
  make("{new}/x,n1,n2,n3 {new}/s/p,q,r,t,u,v,w,y {new}/s/plan=2")
  expect paired() == "{old}>{new}"
}

test "a subfolder of a kept folder can be near a third" {
  make("a/x a/plan=1 a/s/p,q,r,t,u b/x b/plan=2@1 b/s/p,q,r,t,u c/p,q,r,t c/own@2")
  expect paired() == "a>b b/s>c"
}

test "a folder is paired with one whose first kept folder was above it, but whose best isn't" {
  make("b/j/p,q,r,t,u c/p=1 c/q,r,t,u,v,w,x,y,z b/r,t,u,v,w,x,y,z e/r,t,u,v,w,x,y,z e/e1,e2,e3@1")
  expect paired() == "b/j>c c>e"
}

type Shuffle = List<u8> where it.size <= 6

// Each folder is near the next, and the last is near the first or is above it. Only the first two
// are near each other.
test "in a circle, the better of two that are near each other is spared" (
  is_nested: Bool,
  is_by_time: Bool,
  shuffle: Shuffle,
) {
  var names: List<Text> = ["a", "b", "c"]
  for at, choice in shuffle { names.swap(at % 3, Int(choice) % 3) }
  (better, third) = (names[0], names[1])
  worse = if is_nested { "{third}/{names[2]}" } else { names[2] }
  for folder in [worse, better, third] { make("{folder}/e,f,g,h,i,j,k,l,m,n,o,p") }
  make("{worse}/t,u,v {worse}/w1,w2@1 {better}/u,v {third}/t,t1,t2,t3")
  make("{better}/own@{if is_by_time { 2 } else { 0 }}")

  paths: List<Path> = if is_by_time { ["d"] } else { ["d/{better}", "d"] }
  var expected: List<Text> = ["{worse}>{better}"]
  if not is_nested { expected.push("{third}>{worse}") }
  expect paired(paths) == expected.sorted().join(" ")
}

test "the better one is spared even if the other's subfolder is near the third's" {
  for folder in ["work", "old", "old/backup"] {
    make("{folder}/e,f,g,h,i,j,k,l {folder}/s/p,q,r,t")
  }

  make("work/v=1@1 old/backup/v=2 work/s/u old/backup/s/u old/s/o1,o2")
  expect paired() == "old/backup>work work/s>old/s"
}
