// How the near findings and the others bear on each other.
import file_details
import system { FakeDisk }
import ./drives { found, make }

with Fs, Disk, FileInfo, FileControl = FakeDisk.new()

// Which folders can be in a near pair

test "the kept one of identical folders can be near another, or be kept for it" {
  make("a/p,q,r,s a/v=1 b/p,q,r,s b/v=1 c/p,q,r,s c/v=2@1")
  expect found() == ["5: a == b", "4: c ~ a, diff a/v"]
  make("a/v=1@2")
  expect found() == ["5: a == b", "4: a ~ c, diff c/v"]
}

test "a folder that's identical to a near one is extra, even inside the kept one" {
  make("a/p,q,r,s a/v=1 k/p,q,r,s k/v=2 k/old/p,q,r,s k/old/v=1 k/old/e= a/e= k/e=")
  expect found() == ["5: a == k/old", "4: k ~ a, diff a/v"]
}

test "identical folders stay a finding if a subfolder of one is near the folder above the other" {
  for folder in ["a", "k/c"] {
    make("{folder}/p {folder}/u/q,r,s {folder}/u/c/p {folder}/u/v=1")
  }

  make("k/q,r,s,own")
  expect found() == ["6: a == k/c", "4: k ~ a/u, only a/u/v"]
}

test "a contained folder isn't near, though its container can be" {
  make("a/p,q,r,s,t,u a/v=1 b/p,q,r,s,t,u b/v=2@1 c/p,q,r,s c/w=1")
  expect found() == ["6: b ~ a, diff a/v", "5: a has c"]
}

// The kept folder's subfolders

test "a copy of the kept folder's subfolder is extra, and isn't near the near one's" {
  make("a/x a/s/p,q,r,t a/s/v=1@1 k/x,own k/s/p,q,r,t k/s/v=2 o/p,q,r,t o/v=2")
  expect found() == ["5: k ~ a, diff a/s/v", "5: k/s == o"]
}

test "a kept folder's subfolder isn't extra for the near one's" {
  make("a/x a/s/p,q,r,own a/t/u,v k/x k/s/p,q,r k/t/u,v k/mine@1")
  expect found() == ["6: k ~ a, only a/s/own"]
}

test "a kept folder's subfolder is extra for the near one as a whole, but not for its subfolder" {
  make("a/e,f,g,h,x,y,z,own a/s/p a/s/v=1 k/e,f,g,h,x,y,z k/s/p k/s/v=2 k/old/p k/old/v=1")
  near = "8: k ~ a, only a/own, diff a/s/v"
  expect found() == [near, "1: k/old/v = a/s/v", "1: k/old/p = k/s/p"]
  make("k/old/x")
  expect found() == [near, "3: a has k/old"]
}

test "a third copy of a matching subfolder is extra for the kept one's" {
  make("a/x a/v=1 a/s/p,q,r k/x k/v=2@1 k/s/p,q,r z/p,q,r")
  expect found() == ["4: k ~ a, diff a/v", "3: k/s == z"]
}

test "a subfolder whose identical pair was outranked can be near a third" {
  make("a/x a/v=1 a/s/p,q,r,t,u k/x k/v=2@1 k/s/p,q,r,t,u z/p,q,r,t z/own@2")
  expect found() == ["6: k ~ a, diff a/v", "4: z ~ k/s, only k/s/u"]
  make("z/own@0")
  expect found() == ["6: k ~ a, diff a/v", "4: k/s ~ z, only z/own"]
}

test "the newest of a chain of versions loses no subfolder to the oldest" {
  make("a/p,q,r,t a/s/x a/s/y=1 b/p,q,r b/u@1 b/s/x b/s/y=1 c/p,q,u c/v@2 c/s/x c/s/y=1")
  make("m/x,own n/y=1 n/mine")
  expect found()[..2] == ["5: b ~ a, only a/t", "5: c ~ b, only b/r"]
  expect found()[2..] == ["1: c/s/x = m/x", "1: c/s/y = n/y"]
}

// The near folder's subfolders and files

test "a near folder's subfolder is kept if no other will do" {
  make("a/x,y,z a/s/p,q,r,own a/s/t@1 k/x,y,z k/s/p,q,r,t k/mine@1 o/p,q,r,own,more")
  expect found() == ["7: k ~ a, only a/s/own", "6: a/s ~ o, only o/more"]
}

test "a subfolder with matches is never extra, but can be kept if it has more" {
  make("a/x,y,z a/s/p a/s/v=1 k/x,y,z k/s/p k/s/v=2@1 o/own o/s/p o/s/v=1")
  expect found() == ["4: k ~ a, diff a/s/v", "2: a/s == o/s"]

  make("b/p b/v=1")
  expect found() == ["4: k ~ a, diff a/s/v", "4: a/s == b o/s"]
}

test "a renamed file or subfolder is unmatched, and is extra in its own finding" {
  for folder in ["a", "k"] { make("{folder}/e,f,g,h,p,q,r,s,t,u,v,w") }
  make("a/one=1 a/old/x a/plan=2 k/two=1 k/new/x k/plan=3@1")
  expect found()
    == ["12: k ~ a, only a/old/x, only a/one, diff a/plan", "1: k/new == a/old", "1: k/two = a/one"]
}

test "a match that's a hard link frees nothing" {
  make("k/p,q,r,s k/v=2@1 a/p:k/p a/q,r,s a/v=1")
  file_details.make_hard_link("d/a/q", "outside")
  expect found() == ["2: k ~ a, diff a/v"]
}
