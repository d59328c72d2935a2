// What's inside a .git folder, and what isn't.
import file_details
import server/scenarios { run_command }
import ./machine { expect_report, lines_in, on_host, with_files }

// Returns the .git folder of a repository that was pushed. Three of its files have the same bytes.
fn pushed(folder: Str) -> List<(Text, Text)> {
  lines_in("{folder}/.git", [
    ("HEAD", "ref: main"),
    ("ORIG_HEAD", "c0ffee"),
    ("refs/heads/main", "c0ffee"),
    ("refs/remotes/origin/main", "c0ffee"),
  ])
}

test "the repeats inside a .git folder aren't extra" with scenarios {
  files = pushed("g") + lines_in("g", [("a", "alpha")])
  expect_report(files, "g", "Scanned 5 files in 6 folders: no duplicates.\n")
}

test "a .git folder goes with the folder above it" with scenarios {
  files =
    pushed("d/job") + pushed("d/old") + lines_in("d", [("job/a", "alpha"), ("old/a", "alpha")])
  expect_report(
    files,
    "d",
    """
      37 B wasted: identical folders (5 files each)
        keep   d/job
        extra  d/old

      Scanned 10 files in 13 folders: 37 B wasted in 1 finding.

      """,
  )
}

test "a whole .git folder can be extra" with scenarios {
  files = pushed("site")
    + pushed("fork")
    + lines_in("site", [("page", "site page"), ("y", "y")])
    + lines_in("fork", [("page", "fork page"), ("x", "x")])
  expect_report(
    files,
    "site fork",
    """
      31 B wasted: identical folders (4 files each)
        keep   site/.git
        extra  fork/.git

      Scanned 12 files in 12 folders: 31 B wasted in 1 finding.

      """,
  )
}

test "a folder above a .git folder can be near, by the files in that too" with scenarios {
  shared: List<(Str, Str)> = [
    ("a", "alpha"),
    ("b", "bravo!"),
    (".git/HEAD", "charlie"),
    (".git/config", "delta ok"),
  ]
  files = lines_in("work", shared + [(".git/index", "index two")])
    + lines_in("old", shared + [(".git/index", "index one")])
  expect_report(
    files,
    "work old",
    """
      30 B wasted: nearly the same folders (4 of 5 files match)
        keep   work
        near   old
        diff   old/.git/index

      Scanned 10 files in 4 folders: 30 B wasted in 1 finding.

      """,
  )
}

test "a file inside .git can be kept, and a bare repository is ordinary" with scenarios {
  files = lines_in("g/.git/refs", [("x", "alpha"), ("y", "alpha"), ("own", "bravo!")])
    + lines_in("site.git", [("z", "alpha"), ("own", "charlie")])
  expect_report(
    files,
    "g/.git/refs site.git",
    """
      6 B wasted: identical files
        keep   g/.git/refs/x
        extra  site.git/z

      Scanned 5 files in 2 folders: 6 B wasted in 1 finding.

      """,
  )
}

// Returns the files of a clone, which has one object of its own.
fn clone_in(folder: Str, own_object: Str) -> List<(Text, Text)> {
  lines_in("{folder}/.git/objects", [("o1", "1"), ("o2", "22"), ("o3", "333"), ("o4", "4444")])
    + lines_in(folder, [
      (".git/objects/{own_object}", "{folder} work"),
      (".git/hooks/h", "hook"),
      (".git/index", "index of {folder}"),
      (".git/config", "config of {folder}"),
      (".github/ci", "echo echo"),
      ("logo", "charlie"),
      ("page", "{folder} page"),
    ])
}

test "nothing in a second clone's .git is extra or near, but .github is ordinary" with scenarios {
  expect_report(
    clone_in("site", "o5") + clone_in("fork", "o6"),
    "site fork",
    """
      10 B wasted: identical folders (1 file each)
        keep   site/.github
        extra  fork/.github

      8 B wasted: identical files
        keep   site/logo
        extra  fork/logo

      Scanned 22 files in 10 folders: 18 B wasted in 2 findings.

      """,
  )
}

test "a .git folder is noticed if it's named, or if what's named is in it" with scenarios {
  with_files(pushed("g"), () => {
    on_host(() => {
      file_details.make_symlink("g/.git", "whole")
      file_details.make_symlink("g/.git/refs", "part")
    })

    command = each("g/.git", "g/.git/", "g/.git/refs/heads g/.git/refs/remotes", "whole", "part")
    expect run_command(command).stdout.ends_with("no duplicates.\n")
  })
}

test "what's named by way of a link called .git is inside a .git folder" with scenarios {
  with_files([("store/s/x", "1"), ("store/s/y", "1")], () => {
    on_host(() => file_details.make_symlink("store", ".git"))
    expect run_command(each(".git", ".git/s")).stdout.ends_with("no duplicates.\n")
  })
}

test "a path that leads out of a .git folder again is ordinary" with scenarios {
  with_files([("g/.git/HEAD", "main"), ("g/s/x", "1"), ("g/s/y", "1")], () => {
    expect run_command("g/.git/../s").stdout.contains("  extra  g/.git/../s/y\n")
  })
}
