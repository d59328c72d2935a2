import system { FakeDisk }
import ./drives
import ./survey

with Fs, Disk, FileInfo, FileControl = FakeDisk.new()

// Returns each shown finding's waste and extras, on the drive that these words make.
fn shown_on(words: Str, min_waste: Int) -> List<Text> {
  drives.make(words)
  (tree, found) = survey.survey(["d"])
  to_show(tree, found, min_waste).map(finding => {
    "{finding.waste} {finding.extras.map(id => tree.path_below_top(id)).join(" ")}"
  })
}

test "a finding is judged by its whole waste" {
  expect shown_on("a/p,q,r b/p,q,r m=22 n=22 w=1 x=1 y=1 z=1", 3) == ["3 b", "3 x y z"]
}

// Removing the folder b frees only b/p, since b/x has another name.
const linked = "a/p=p a/x=55555 b/p=p b/x=55555 y:b/x"

test "a small finding stays if a large one's space isn't freed without it" {
  expect shown_on(linked, each(0..=5)) == ["1 b", "5 y"]
}

test "it goes when the large one does" { expect shown_on(linked, 6).is_empty() }

test "a small finding that has a file's last name isn't needed by a large one" {
  expect shown_on("a/p=666666 a/x=1 b/p=666666 b/x=1 y:b/x", 2) == ["6 b"]
}

test "a small finding that stays can need another" {
  kept = "a/p,q,r a/s=22 c/t=t c/s:a/s c/x=55555 f/u=u f/x:c/x m=1"
  extra = "b/p,q,r b/s=22 e/t=t e/s:b/s e/x=55555 g/u=u g/x:e/x n=1"
  expect shown_on("{kept} {extra}", 6) == ["6 g", "3 b", "3 e"]
}

test "a near finding stays if a large one needs its matches to go" {
  words = "a/p,q,r a/x=55555 a/z=new@1 b/p,q,r b/x=55555 b/z=old y:b/x"
  expect shown_on(words, 5) == ["3 b/p b/q b/r b/x", "5 y"]
}

test "a shared file that takes no space doesn't bring in a small finding" {
  // Whichever of b and e is removed last, it's the large one in one of these.
  (first, second, expected) = each(("1", "55555", "5 e"), ("55555", "1", "5 b"))
  words = "a/x={first} a/z= b/x={first} b/z= c/x={second} c/z= e/x={second} e/z:b/z"
  expect shown_on(words, 5) == [expected]
}
