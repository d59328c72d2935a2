import system { FakeDisk }
import ./drives { Versions, make, scanned, words_of }

with Fs, Disk, FileInfo, FileControl = FakeDisk.new()

// Expects each search to find what comparing with every folder would. Returns the number of pairs.
fn check_searches(limit: likeness.Limit = likeness.default_limit) -> Int {
  (tree, contents) = scanned()
  listings = Listings.new(tree, contents, limit)
  is_folder = tree.entries.map(entry => entry.kind is :folder(_))
  folders = List<EntryId>.filled_by(is_folder.size, id => id).filter(id => is_folder[id])
  var neighbors = Neighbors.among(listings, is_folder), pairs = 0
  for folder in folders {
    var found = List<(EntryId, Size)>()
    _ = neighbors.find(folder, (other, unmatched) => {
      found.push((other, unmatched))
      false
    })

    expect found.sorted() == folders.filter_map(other => {
      listings.unmatched_if_near(folder, other).map(unmatched => (other, unmatched))
    })

    pairs += found.size
  }

  pairs
}

test "a search finds each folder that one is near, once" (versions: Versions, is_strict: Bool) {
  make(words_of(versions).join(" "))
  _ = check_searches(if is_strict { 1 } else { 2 })
}

test "the same holds for many versions, whose places are remembered" {
  for n in 0..40 { make("{n}/p,q {n}/s/p,q,r,t {n}/s/own={n}") }
  expect check_searches() == 2 * 40 * 39
}

test "a snapshot of hard links is near just the one that has a real copy" {
  make("a/p,q,r,s a/own=a")
  for name in ["b", "c", "e"] {
    make("{name}/p:a/p {name}/q:a/q {name}/r:a/r {name}/own={name}")
  }

  make("b/s:a/s c/s e/s:a/s")
  expect check_searches() == 6
}

test "a wrapper is near just the one that has a match outside the subfolder" {
  for name in ["a", "b", "c", "e"] { make("{name}/s/p,q,r,t {name}/s/own={name}") }
  make("a/x c/x")
  expect check_searches() == 4 * 3 + 2
}

test "a search starts at its own place, and skips its hard links only if it needs a real copy" {
  files: List<FileId> = [0, 0, 1, 1, 1, 2]
  places = List.filled_by(files.size, folder => Place { folder, file: files[folder] })
  expect split_around(places, places[3], false) == (places[..3], places[3..])
  expect split_around(places, places[3], true) == (places[..2], places[5..])
  expect split_around(places, places[1], true) == (places[..0], places[2..])
}
