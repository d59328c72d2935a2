// What `--min` leaves out of the report.
import file_details
import server/scenarios { CommandResult, run_command }
import ./machine { expect_report, lines_in, on_host, project, with_files }

// Its findings waste 30 B and 2 B in folders, and 100 B and 5 B in files.
fn large_and_small() -> List<(Text, Text)> {
  film = "f".repeat(99)
  project("d/x", [])
    + project("d/y", [])
    + lines_in("d", [("m/t", "t"), ("n/t", "t"), ("s1", "call"), ("s2", "call")])
    + lines_in("d", [("film1", film), ("film2", film)])
}

test "--min shows a finding that wastes just that much" with scenarios {
  expect_report(
    large_and_small(),
    "--min 30 d",
    """
      30 B wasted: identical folders (4 files each)
        keep   d/x
        extra  d/y

      100 B wasted: identical files
        keep   d/film1
        extra  d/film2

      Scanned 14 files in 7 folders: 130 B wasted in 2 findings.
      Left out 2 smaller findings.

      """,
  )
}

test "--min leaves out a finding that wastes a byte less" with scenarios {
  expect_report(
    large_and_small(),
    "--min 31 d",
    """
      100 B wasted: identical files
        keep   d/film1
        extra  d/film2

      Scanned 14 files in 7 folders: 100 B wasted in 1 finding.
      Left out 3 smaller findings.

      """,
  )
}

test "--min can leave out all the findings" with scenarios {
  expect_report(
    large_and_small(),
    "--min 1M d",
    """
      Scanned 14 files in 7 folders: no findings that large.
      Left out 4 smaller findings.

      """,
  )
}

test "--min goes by exact bytes, and counts all of a file's copies" with scenarios {
  (a, b) = ("a".repeat(511), "b".repeat(1022))
  files = lines_in("d", [("a1", a), ("a2", a), ("a3", a), ("b1", b), ("b2", b)])
  expect_report(
    files,
    "--min 1k d",
    """
      1.0 KiB wasted: identical files
        keep   d/a1
        extra  d/a2
        extra  d/a3

      Scanned 5 files in 1 folder: 1.0 KiB wasted in 1 finding.
      Left out 1 smaller finding.

      """,
  )
}

test "--min leaves out near and contained folders too" with scenarios {
  files = project("v3", [("e", "echo echo"), ("plan", "plan 3")])
    + project("v2", [("e", "echo echo"), ("plan", "plan 2")])
    + project("v1", [("plan", "plan 1")])
    + lines_in("picks", [("best", "alpha")])
  expect_report(
    files,
    "--near 1 --min 35 v3 v2 v1 picks",
    """
      40 B wasted: nearly the same folders (5 of 6 files match)
        keep   v3
        near   v2
        diff   v2/plan

      Scanned 18 files in 7 folders: 40 B wasted in 1 finding.
      Left out 2 smaller findings.

      """,
  )
}

test "--min adds no line if nothing is left out" with scenarios {
  files = lines_in("d", [("s1", "call"), ("s2", "call")])
  expect_report(files, each("d", "--min 0 d", "--min 0G d", "--min 5 d"), """
    5 B wasted: identical files
      keep   d/s1
      extra  d/s2

    Scanned 2 files in 1 folder: 5 B wasted in 1 finding.

    """)
}

test "a drive with no findings has no duplicates, whatever --min is" with scenarios {
  files = lines_in("d", [("a", "alpha"), ("b", "bravo!")])
  expect_report(files, "--min 999999999G d", "Scanned 2 files in 1 folder: no duplicates.\n")
}

test "--min shows a smaller finding without which the total wouldn't be freed" with scenarios {
  with_files([("d/a/p", "1"), ("d/a/x", "four"), ("d/b/p", "1"), ("d/b/x", "four")], () => {
    on_host(() => file_details.make_hard_link("d/b/x", "d/y"))
    expect run_command("--min 4 d") == CommandResult {
      stdout: """
        1 B wasted: identical folders (2 files each)
          keep   d/a
          extra  d/b
          (hard links: a file's space is freed only with its last name)

        4 B wasted: identical files
          keep   d/a/x
          extra  d/y
          (hard links: a file's space is freed only with its last name)

        Scanned 4 files in 3 folders: 5 B wasted in 2 findings.

        """,
    }
  })
}

test "--min leaves the warnings and the exit code" with scenarios {
  with_files([("d/a/x", "1"), ("d/y", "22"), ("d/z", "22")], () => {
    on_host(() => file_details.chmod("d/a", 0))
    expect run_command("--min 3 d") == CommandResult {
      exit_code: 1,
      stdout: "Scanned 2 files in 2 folders: no findings that large.\nLeft out 1 smaller finding.\n",
      stderr: "dupfolders: d/a: can't be read: access is denied\n",
    }
  })
}
