import file_details
import system { FakeDisk }
import ./drives { found, make }
import ./survey { survey }

with Fs, Disk, FileInfo, FileControl = FakeDisk.new()

type Order = List<u8> where it.size <= 4

test "the kept copy is in the folder that's named first, however they nest" (order: Order) {
  folders: List<Path> = ["d", "d/a", "d/a/s", "d/b", "d/b/mount"]
  for index, folder in folders {
    prefix = "{folder.display()}/"
    below = prefix.trim_prefix("d/")
    make("{below}x=same {below}y=same {below}own={index}")
  }

  Fs.mount("d/b/mount")
  named = order.map(choice => folders[Int(choice) % folders.size])
  first = named.first() else return
  (tree, all) = survey(named)
  expect all.map(finding => tree.path(finding.kept)) == ["{first.display()}/x"]
}

table Spot   | path: Str {
  early      | "b"
  late       | "z"
  level      | "c/s"
  deep_early | "e/f/g"
  deep_late  | "y/h/i"
}

type Spots = List<Spot> where 1 <= it.size <= 3

test "a copy of a near folder's subfolder is extra as a whole, wherever it lies" (spots: Spots) {
  make("m/s/p m/s/v=1 m/e,f,g,h n/e,f,g,h n/s/p n/s/v=2@1")
  copies = Set.of(spots.map(spot => Text(spot.path))).keys().sorted()
  for folder in copies { make("{folder}/p {folder}/v=1") }
  expect found().sorted()
    == ["5: n ~ m, diff m/s/v", "{2 * copies.size}: m/s == {copies.join(" ")}"].sorted()
}

test "such a copy is still kept if it's named first, linked outside, or in a kept folder" {
  make("m/s/p m/s/v=1 m/e,f,g,h n/e,f,g,h n/s/p n/s/v=2@1 z/s/p z/s/v=1")
  var paths: List<Path> = ["d"]
  match each(0..3) {
    0 => paths = ["d/z", "d"]
    1 => file_details.make_hard_link("d/z/s/v", "outside")
    else => make("z/w,x,y,own o/x,y o/w2=w")
  }

  (tree, all) = survey(paths)
  expect all.any(
    finding => tree.path(finding.kept) == "d/z/s/v" and tree.path(finding.extras[0]) == "d/m/s/v"
  )
}
