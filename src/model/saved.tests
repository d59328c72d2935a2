// Drives that the drawn tests reach only rarely. Each gets all the checks, and is named for the
// rule that it puts to the test.
import system { FakeDisk }
import /src/drives { Version, Versions }
import ./checks { check_report }
import ./model { Model }

with Fs, Disk, FileInfo, FileControl = FakeDisk.new()

// Containers

test "a folder that's above only one of two identical folders can contain them both" {
  check_report(Model.build([
    :write(:a_t, :x, :one),
    :write(:a, :z, :two),
    :symlink(:c, :x, :z),
    :deny(8),
    :symlink(:a_t, :y, :z),
    :copy_folder(:top, :c),
  ]))
}

test "a folder stays if its containers have only extra copies of some of its files" {
  versions: Versions = [
    Version { home: :e, is_small: false, edits: [(2, :removed)] },
    Version { home: :c, is_small: true, edits: [(0, :symlink)] },
    Version { home: :b_j, is_small: false, edits: [] },
    Version { home: :b, is_small: false, edits: [(2, :renamed), (0, :empty)] },
    Version { home: :c_j, is_small: false, edits: [] },
  ]

  check_report(Model.of_versions(versions, 0, 1))
}

// Near folders

test "an outer pair outranks a pair of subfolders, even by way of a third folder" {
  versions: Versions = [
    Version { home: :a, is_small: true, edits: [(0, :removed), (2, :symlink)] },
    Version { home: :b_j, is_small: false, edits: [] },
    Version { home: :a_k, is_small: false, edits: [(2, :symlink)] },
    Version { home: :e, is_small: false, edits: [] },
  ]

  check_report(Model.of_versions(versions, 3, 20))
}

test "a pair gets its best kept folder, though that leads back until another pair gets its own" {
  versions: Versions = [
    Version { home: :c_j, is_small: false, edits: [(0, :symlink)] },
    Version { home: :b, is_small: false, edits: [] },
    Version { home: :a_k, is_small: false, edits: [(0, :rewritten)] },
    Version { home: :c, is_small: false, edits: [(0, :rewritten_later)] },
  ]

  check_report(Model.of_versions(versions, none, 20))
}

test "a pair is found even if a tie could fall the other way in each round" {
  versions: Versions = [
    Version { home: :a, is_small: false, edits: [(0, :symlink)] },
    Version { home: :c, is_small: false, edits: [(2, :empty), (1, :rewritten)] },
    Version { home: :b_j, is_small: false, edits: [(0, :rewritten)] },
    Version { home: :a_k, is_small: false, edits: [] },
  ]

  check_report(Model.of_versions(versions, none, 20))
}

test "the rounds end even if the pairs and the other findings change each other in a circle" {
  versions: Versions = [
    Version { home: :a, is_small: false, edits: [(0, :empty), (2, :rewritten_later)] },
    Version { home: :b, is_small: false, edits: [(0, :removed)] },
    Version { home: :a_k, is_small: true, edits: [(0, :rewritten)] },
    Version { home: :b_j, is_small: false, edits: [] },
  ]

  check_report(Model.of_versions(versions, none, 1))
}

test "a contained folder isn't near, even if the one above it is near for a round" {
  versions: Versions = [
    Version { home: :c, is_small: false, edits: [(0, :rewritten_later)] },
    Version { home: :b, is_small: true, edits: [] },
    Version { home: :a, is_small: false, edits: [(7, :empty), (2, :renamed)] },
    Version { home: :a_j, is_small: false, edits: [(1, :removed), (2, :renamed)] },
    Version { home: :b_j, is_small: false, edits: [(1, :rewritten)] },
  ]

  check_report(Model.of_versions(versions, none, 20))
}

test "a contained folder isn't near, however a tie between versions falls" {
  versions: Versions = [
    Version { home: :a_j, is_small: false, edits: [(0, :symlink)] },
    Version { home: :b, is_small: true, edits: [(0, :empty)] },
    Version { home: :a_k, is_small: true, edits: [] },
    Version { home: :e, is_small: false, edits: [(1, :rewritten)] },
  ]

  check_report(Model.of_versions(versions, 1, 20))
}

test "a contained folder isn't near, even if a pair changes its container" {
  versions: Versions = [
    Version { home: :e, is_small: false, edits: [(2, :rewritten_later)] },
    Version { home: :c_j, is_small: false, edits: [(1, :rewritten)] },
    Version { home: :a, is_small: false, edits: [(2, :renamed), (0, :removed)] },
    Version { home: :a_j, is_small: false, edits: [(2, :rewritten), (0, :rewritten_later)] },
  ]

  check_report(Model.of_versions(versions, none, 1))
}

// Hard links

fn check_words(words: Str) {
  check_report(Model.of_words(words.words().map(word => Text(word)), none, 20))
}

test "a folder of hard links is no container for the identical one that has a repeat" {
  check_report(Model.build([
    :write(:c_s, :y, :long),
    :link_file(1, :c_s, :z),
    :write(:b, :y, :long),
    :link_file(1, :b, :z),
  ]))
}

test "a folder of hard links is no container for an identical one that's in a wrapper" {
  check_report(Model.build([
    :write(:c, :z, :one),
    :link_file(1, :b_s, :z),
    :link_file(1, :c, :y),
    :write(:b_s, :y, :one),
    :link_file(0, :a_t, :y),
  ]))
}

test "a folder isn't passed over for a container that goes itself" {
  check_words("b/x=1 a/t/x=2 a/s/x=1 c/x:a/s/x a/s/y:b/x c/s/y:a/s/x b/s/x=333 a/x:b/s/x")
}

test "a folder that was only links in one attempt can go in the next" {
  check_words("a/x=1 c/s/y:a/x a/s/x=1 c/s/x:a/s/x a/t/y:a/x b/s/y=1 b/y=1")
}

test "a folder that was only links in one attempt can be kept for an identical one in the next" {
  check_words("a/x=2 b/s/x:a/x a/y=2 b/x=1 b/s/y:a/x c/s/y=1 c/s/x:a/x y:b/x")
}

test "an extra is more than links to its keep, even if the folder that was kept for it goes late" {
  check_words("c/z=2 c/y=1 a/s/y=2 b/s/y:c/z a/z=333 c/s/x:a/s/y")
}

test "a folder that goes late doesn't rely on extras for which a part of it was kept" {
  check_words("""
    c/own=0 c/x=1 c/s/y=2 c/s/z=3 c/s/t/v:c/s/y c/s/t/z:c/s/z f/m/v:c/s/y f/z:c/s/z
    d/x=1 d/s/y=2 d/s/z=3 d/s/t/z=3 a/v:d/x a/s/y:d/s/y a/s/w:d/s/z a/s/t/z:d/s/t/z
    e/x=1 e/m/s/y=2 e/s/w=3 e/s/t/w=3 e/p/z=3
    """)
}
