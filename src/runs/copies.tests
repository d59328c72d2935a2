// The report of identical files, identical folders and contained folders.
import server/scenarios { CommandResult, run_command }
import ./machine { expect_report, lines_in, with_files }

test "repeated files are listed, the largest waste first" with scenarios {
  files: List<(Text, Text)> = [
    ("d/a", "four"),
    ("d/b", "four"),
    ("d/c", "five"),
    ("d/x", "abc"),
    ("d/y", "abc"),
    ("d/z z", "abc"),
  ]

  with_files(files, () => {
    expect run_command("d") == CommandResult {
      stdout: """
        6 B wasted: identical files
          keep   d/x
          extra  d/y
          extra  'd/z z'

        4 B wasted: identical files
          keep   d/a
          extra  d/b

        Scanned 6 files in 1 folder: 10 B wasted in 2 findings.

        """,
    }
  })
}

test "identical folders come before a larger file, and what's in them isn't listed" with scenarios {
  files: List<(Text, Text)> = [
    ("d/a/x", "1"),
    ("d/a/s/y", "22"),
    ("d/b/x", "1"),
    ("d/b/s/y", "22"),
    ("d/large", "1234567"),
    ("d/large2", "1234567"),
  ]

  with_files(files, () => {
    expect run_command("d") == CommandResult {
      stdout: """
        3 B wasted: identical folders (2 files each)
          keep   d/a
          extra  d/b

        7 B wasted: identical files
          keep   d/large
          extra  d/large2

        Scanned 6 files in 5 folders: 10 B wasted in 2 findings.

        """,
    }
  })
}

test "contained folders are listed with the identical ones, by their waste" with scenarios {
  files: List<(Text, Text)> = [
    ("d/all/x", "1"),
    ("d/all/y", "333"),
    ("d/all/z", "55555"),
    ("d/a/x", "1"),
    ("d/b/x", "1"),
    ("d/c/renamed", "55555"),
    ("d/e/w", "4444"),
    ("d/f/w", "4444"),
  ]

  with_files(files, () => {
    expect run_command("d") == CommandResult {
      stdout: """
        5 B wasted: a folder whose contents all exist in another (1 file)
          keep   d/all
          extra  d/c

        4 B wasted: identical folders (1 file each)
          keep   d/e
          extra  d/f

        2 B wasted: identical folders whose contents all exist in another (1 file each)
          keep   d/all
          extra  d/a
          extra  d/b

        Scanned 8 files in 7 folders: 11 B wasted in 3 findings.

        """,
    }
  })
}

test "a copy is found inside its wrappers, and a backup inside its own folder" with scenarios {
  job: List<(Str, Str)> = [("a", "alpha"), ("docs/b", "bravo!")]
  pics: List<(Str, Str)> = [("c", "charlie"), ("d", "delta ok")]
  files = lines_in("d/job", job)
    + lines_in("d/job/backup", job)
    + lines_in("d/old/2019/pics", pics)
    + lines_in("d/pics", pics)
  expect_report(
    files,
    "d",
    """
      17 B wasted: identical folders (2 files each)
        keep   d/pics
        extra  d/old/2019/pics

      13 B wasted: a folder whose contents all exist in another (2 files)
        keep   d/job
        extra  d/job/backup

      Scanned 8 files in 9 folders: 30 B wasted in 2 findings.

      """,
  )
}

test "identical folders are all extra if another has their files under any names" with scenarios {
  picks: List<(Str, Str)> = [("one", "alpha"), ("two", "bravo!")]
  files = lines_in("d/all", [("a", "alpha"), ("more/b", "bravo!"), ("own", "charlie")])
    + lines_in("d/p", picks)
    + lines_in("d/q", picks)
  expect_report(
    files,
    "d",
    """
      26 B wasted: identical folders whose contents all exist in another (2 files each)
        keep   d/all
        extra  d/p
        extra  d/q

      Scanned 7 files in 5 folders: 26 B wasted in 1 finding.

      """,
  )
}

test "a folder with an empty file is contained only in one with that name" with scenarios {
  empty: List<(Text, Text)> = [("d/all/done", ""), ("d/p/done", ""), ("d/q/todo", "")]
  files = lines_in("d/all", [("a", "alpha"), ("b", "bravo!"), ("own", "charlie")])
    + lines_in("d", [("p/a", "alpha"), ("q/b", "bravo!")])
  expect_report(
    files + empty,
    "d",
    """
      6 B wasted: a folder whose contents all exist in another (2 files)
        keep   d/all
        extra  d/p

      7 B wasted: identical files
        keep   d/all/b
        extra  d/q/b

      Scanned 8 files in 4 folders: 13 B wasted in 2 findings.

      """,
  )
}
