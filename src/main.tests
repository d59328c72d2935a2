// These tests run the real main on a simulated machine.
import file_details
import io
import server/scenarios { CommandResult, main_host, run_command, start_command }
import ./runs/machine { expect_report, lines_in, on_host, project, run_with_change, with_files }

test "links aren't followed, and two names are one file" with scenarios {
  with_files([("d/x", "1"), ("e/y", "1")], () => {
    on_host(() => {
      file_details.make_symlink("../e", "d/link")
      file_details.make_hard_link("d/x", "d/z")
    })

    expect run_command("d")
      == CommandResult { stdout: "Scanned 1 file in 1 folder: no duplicates.\n" }
  })
}

test "a folder that can't be read is named, and the scan goes on" with scenarios {
  with_files([("d/a/x", "1"), ("d/y", "22")], () => {
    on_host(() => file_details.chmod("d/a", 0))
    expect run_command("d") == CommandResult {
      exit_code: 1,
      stdout: "Scanned 1 file in 2 folders: no duplicates.\n",
      stderr: "dupfolders: d/a: can't be read: access is denied\n",
    }
  })
}

test "a wrong command line exits with 2" with scenarios {
  with_files([("d/x", "1")], () => {
    expect run_command("d gone")
      == CommandResult { exit_code: 2, stderr: "dupfolders: \"gone\": no such file or folder\n" }
    expect run_command(each("", "d/x", "--delete d")).exit_code == 2
  })
}

test "a reader that goes away ends the tool with 141" with scenarios {
  with_files([("d/x", "1")], () => {
    process = start_command("d")
    process.close_output()
    expect process.wait_for_exit(1m) == 141
  })
}

test "repeated files are listed, the largest waste first" with scenarios {
  files: List<(Text, Text)> = [
    ("d/a", "four"),
    ("d/b", "four"),
    ("d/c", "five"),
    ("d/x", "abc"),
    ("d/y", "abc"),
    ("d/z z", "abc"),
  ]

  with_files(files, () => {
    expect run_command("d") == CommandResult {
      stdout: """
        6 B wasted: identical files
          keep   d/x
          extra  d/y
          extra  'd/z z'

        4 B wasted: identical files
          keep   d/a
          extra  d/b

        Scanned 6 files in 1 folder: 10 B wasted in 2 findings.

        """,
    }
  })
}

test "a copy with two names wastes its space once" with scenarios {
  with_files([("d/a", "four"), ("d/c", "four")], () => {
    on_host(() => {
      file_details.make_hard_link("d/a", "d/b")
      file_details.make_hard_link("d/c", "d/e")
    })

    expect run_command("d") == CommandResult {
      stdout: """
        4 B wasted: identical files
          keep   d/a
          extra  d/c
          extra  d/e
          (hard links: a file's space is freed only with its last name)

        Scanned 2 files in 1 folder: 4 B wasted in 1 finding.

        """,
    }
  })
}

test "a file with a name outside the scan is kept, and is never waste" with scenarios {
  with_files([("d/a", "four"), ("d/b", "four")], () => {
    on_host(() => file_details.make_hard_link("d/b", "outside"))
    expect run_command("d").stdout.starts_with("4 B wasted: identical files\n  keep   d/b\n")
    on_host(() => file_details.make_hard_link("d/a", "also-outside"))
    expect run_command("d").stdout.starts_with("0 B wasted")
  })
}

test "identical folders come before a larger file, and what's in them isn't listed" with scenarios {
  files: List<(Text, Text)> = [
    ("d/a/x", "1"),
    ("d/a/s/y", "22"),
    ("d/b/x", "1"),
    ("d/b/s/y", "22"),
    ("d/large", "1234567"),
    ("d/large2", "1234567"),
  ]

  with_files(files, () => {
    expect run_command("d") == CommandResult {
      stdout: """
        3 B wasted: identical folders (2 files each)
          keep   d/a
          extra  d/b

        7 B wasted: identical files
          keep   d/large
          extra  d/large2

        Scanned 6 files in 5 folders: 10 B wasted in 2 findings.

        """,
    }
  })
}

test "contained folders are listed with the identical ones, by their waste" with scenarios {
  files: List<(Text, Text)> = [
    ("d/all/x", "1"),
    ("d/all/y", "333"),
    ("d/all/z", "55555"),
    ("d/a/x", "1"),
    ("d/b/x", "1"),
    ("d/c/renamed", "55555"),
    ("d/e/w", "4444"),
    ("d/f/w", "4444"),
  ]

  with_files(files, () => {
    expect run_command("d") == CommandResult {
      stdout: """
        5 B wasted: a folder whose contents all exist in another (1 file)
          keep   d/all
          extra  d/c

        4 B wasted: identical folders (1 file each)
          keep   d/e
          extra  d/f

        2 B wasted: identical folders whose contents all exist in another (1 file each)
          keep   d/all
          extra  d/a
          extra  d/b

        Scanned 8 files in 7 folders: 11 B wasted in 3 findings.

        """,
    }
  })
}

test "files that trade their contents at any point of a run aren't duplicates" with scenarios {
  // They differ only where no sample looks.
  one = "x".repeat(5000) + "1" + "x".repeat(15_000)
  two = one.replace("1", "2")
  with_files([("d/a/x", one), ("d/b/x", two)], () => {
    result = run_with_change("d", 90, () => on_host(() => {
      io.open_to_write("d/a/x").write_at(0, two)
      io.open_to_write("d/b/x").write_at(0, one)
    }))

    expect result.stdout.ends_with("no duplicates.\n")
    expect result.exit_code == if result.stderr.is_empty() { 0 } else { 1 }
  })
}

test "a folder's only copy of a file isn't missed if it moves during a run" with scenarios {
  files: List<(Text, Text)> = [
    ("d/a/x", "1"),
    ("d/a/own", "22"),
    ("d/b/first/x", "1"),
    ("d/b/last/only", "333"),
  ]

  with_files(files, () => {
    result =
      run_with_change("d", 110, () => on_host(() => io.rename("d/b/last/only", "d/b/first/only")))
    expect result.stdout.contains("Scanned") and not result.stdout.contains("extra  d/b\n")
  })
}

test "--near takes a whole number from 0 to 1000" with scenarios {
  with_files([("d/a", "alpha\n")], () => {
    result =
      run_command("{each("--near 1001", "--near -1", "--near 1.5", "--near many", "--near=")} d")
    expect result.exit_code == 2 and result.stdout == "" and result.stderr.contains("near")
  })
}

// Its findings waste 30 B and 2 B in folders, and 100 B and 5 B in files.
fn large_and_small() -> List<(Text, Text)> {
  film = "f".repeat(99)
  project("d/x", [])
    + project("d/y", [])
    + lines_in("d", [("m/t", "t"), ("n/t", "t"), ("s1", "call"), ("s2", "call")])
    + lines_in("d", [("film1", film), ("film2", film)])
}

test "--min shows a finding that wastes just that much" with scenarios {
  expect_report(
    large_and_small(),
    "--min 30 d",
    """
      30 B wasted: identical folders (4 files each)
        keep   d/x
        extra  d/y

      100 B wasted: identical files
        keep   d/film1
        extra  d/film2

      Scanned 14 files in 7 folders: 130 B wasted in 2 findings.
      Left out 2 smaller findings.

      """,
  )
}

test "--min leaves out a finding that wastes a byte less" with scenarios {
  expect_report(
    large_and_small(),
    "--min 31 d",
    """
      100 B wasted: identical files
        keep   d/film1
        extra  d/film2

      Scanned 14 files in 7 folders: 100 B wasted in 1 finding.
      Left out 3 smaller findings.

      """,
  )
}

test "--min can leave out all the findings" with scenarios {
  expect_report(
    large_and_small(),
    "--min 1M d",
    """
      Scanned 14 files in 7 folders: no findings that large.
      Left out 4 smaller findings.

      """,
  )
}

test "--min goes by exact bytes, and counts all of a file's copies" with scenarios {
  (a, b) = ("a".repeat(511), "b".repeat(1022))
  files = lines_in("d", [("a1", a), ("a2", a), ("a3", a), ("b1", b), ("b2", b)])
  expect_report(
    files,
    "--min 1k d",
    """
      1.0 KiB wasted: identical files
        keep   d/a1
        extra  d/a2
        extra  d/a3

      Scanned 5 files in 1 folder: 1.0 KiB wasted in 1 finding.
      Left out 1 smaller finding.

      """,
  )
}

test "--min leaves out near and contained folders too" with scenarios {
  files = project("v3", [("e", "echo echo"), ("plan", "plan 3")])
    + project("v2", [("e", "echo echo"), ("plan", "plan 2")])
    + project("v1", [("plan", "plan 1")])
    + lines_in("picks", [("best", "alpha")])
  expect_report(
    files,
    "--near 1 --min 35 v3 v2 v1 picks",
    """
      40 B wasted: nearly the same folders (5 of 6 files match)
        keep   v3
        near   v2
        diff   v2/plan

      Scanned 18 files in 7 folders: 40 B wasted in 1 finding.
      Left out 2 smaller findings.

      """,
  )
}

test "--min adds no line if nothing is left out" with scenarios {
  files = lines_in("d", [("s1", "call"), ("s2", "call")])
  expect_report(files, each("d", "--min 0 d", "--min 0G d", "--min 5 d"), """
    5 B wasted: identical files
      keep   d/s1
      extra  d/s2

    Scanned 2 files in 1 folder: 5 B wasted in 1 finding.

    """)
}

test "a drive with no findings has no duplicates, whatever --min is" with scenarios {
  files = lines_in("d", [("a", "alpha"), ("b", "bravo!")])
  expect_report(files, "--min 999999999G d", "Scanned 2 files in 1 folder: no duplicates.\n")
}

test "--min shows a smaller finding without which the total wouldn't be freed" with scenarios {
  with_files([("d/a/p", "1"), ("d/a/x", "four"), ("d/b/p", "1"), ("d/b/x", "four")], () => {
    on_host(() => file_details.make_hard_link("d/b/x", "d/y"))
    expect run_command("--min 4 d") == CommandResult {
      stdout: """
        1 B wasted: identical folders (2 files each)
          keep   d/a
          extra  d/b
          (hard links: a file's space is freed only with its last name)

        4 B wasted: identical files
          keep   d/a/x
          extra  d/y
          (hard links: a file's space is freed only with its last name)

        Scanned 4 files in 3 folders: 5 B wasted in 2 findings.

        """,
    }
  })
}

test "--min leaves the warnings and the exit code" with scenarios {
  with_files([("d/a/x", "1"), ("d/y", "22"), ("d/z", "22")], () => {
    on_host(() => file_details.chmod("d/a", 0))
    expect run_command("--min 3 d") == CommandResult {
      exit_code: 1,
      stdout: "Scanned 2 files in 2 folders: no findings that large.\nLeft out 1 smaller finding.\n",
      stderr: "dupfolders: d/a: can't be read: access is denied\n",
    }
  })
}

test "a wrong size exits with 2, and the message names --min" with scenarios {
  with_files([("d/a", "alpha\n")], () => {
    result = run_command("d --min{each(" 1.5M", " 1000000000", " -1", " -K", " 1KB", "=", "")}")
    expect result.exit_code == 2 and result.stdout == "" and result.stderr.contains("--min")
  })
}

test "--help describes --min" with scenarios {
  with_files([], () => {
    expect run_command("--help").stdout.contains("--min SIZE  leave out")
  })
}

// Makes the numbered photos in a folder. Each has the lines that `seq N 3000` prints.
fn photos(folder: Str, count: Size) -> List<(Text, Text)> {
  lines = List.filled_by(3000, n => "{n + 1}\n")
  List.filled_by(count, n => ("{folder}/{n + 1}.jpg", lines[n..].join("")))
}

// Like `expect_report`, after giving each of the files in `from` another name, which `rename`
// returns.
fn expect_with_snapshot(
  files: [(Text, Text)],
  from: Str,
  rename: concurrent fn(Str) -> Text,
  command: Str,
  stdout: Str,
) {
  with_files(files, () => {
    on_host(() => {
      top = io.Folder.open_to_edit(".")
      for (path, _) in files {
        link = rename(path.strip_prefix(from) else continue)
        top.make_folders(link.cut_last('/').0)
        file_details.make_hard_link_in(top, path, link)
      }
    })

    expect run_command(command) == CommandResult { stdout }
  })
}

test "a contained folder and its hard-linked snapshot are one finding" with scenarios {
  files = photos("d/mon", 100) + photos("d/mon/picks", 50)
  expect_with_snapshot(files, "d/mon/", name => "d/tue/{name}", each("d", "--min 100K d"), """
    675.2 KiB wasted: identical folders whose contents all exist in another (50 files each)
      keep   d/mon
      extra  d/mon/picks
      extra  d/tue/picks
      (hard links: a file's space is freed only with its last name)

    Scanned 150 files in 5 folders: 675.2 KiB wasted in 1 finding.

    """)
}

fn in_trip_if_early(name: Str) -> Text {
  is_early = name.trim_suffix(".jpg").to_int() is some(number) and number <= 50
  if is_early { "e/tue/trip/{name}" } else { "e/tue/{name}" }
}

test "a contained folder and a snapshot in which files were moved are two findings" with scenarios {
  files = photos("e/photos", 130) + photos("e/mon", 100)
  expect_with_snapshot(files, "e/mon/", in_trip_if_early, each("e", "--min 100K e"), """
    1.3 MiB wasted: a folder whose contents all exist in another (100 files)
      keep   e/photos
      extra  e/tue
      (hard links: a file's space is freed only with its last name)

    0 B wasted: a folder whose contents all exist in another (100 files)
      keep   e/photos
      extra  e/mon
      (hard links: a file's space is freed only with its last name)

    Scanned 230 files in 5 folders: 1.3 MiB wasted in 2 findings.

    """)
}

test "a copy is found inside its wrappers, and a backup inside its own folder" with scenarios {
  job: List<(Str, Str)> = [("a", "alpha"), ("docs/b", "bravo!")]
  pics: List<(Str, Str)> = [("c", "charlie"), ("d", "delta ok")]
  files = lines_in("d/job", job)
    + lines_in("d/job/backup", job)
    + lines_in("d/old/2019/pics", pics)
    + lines_in("d/pics", pics)
  expect_report(
    files,
    "d",
    """
      17 B wasted: identical folders (2 files each)
        keep   d/pics
        extra  d/old/2019/pics

      13 B wasted: a folder whose contents all exist in another (2 files)
        keep   d/job
        extra  d/job/backup

      Scanned 8 files in 9 folders: 30 B wasted in 2 findings.

      """,
  )
}

test "identical folders are all extra if another has their files under any names" with scenarios {
  picks: List<(Str, Str)> = [("one", "alpha"), ("two", "bravo!")]
  files = lines_in("d/all", [("a", "alpha"), ("more/b", "bravo!"), ("own", "charlie")])
    + lines_in("d/p", picks)
    + lines_in("d/q", picks)
  expect_report(
    files,
    "d",
    """
      26 B wasted: identical folders whose contents all exist in another (2 files each)
        keep   d/all
        extra  d/p
        extra  d/q

      Scanned 7 files in 5 folders: 26 B wasted in 1 finding.

      """,
  )
}

test "a folder with an empty file is contained only in one with that name" with scenarios {
  empty: List<(Text, Text)> = [("d/all/done", ""), ("d/p/done", ""), ("d/q/todo", "")]
  files = lines_in("d/all", [("a", "alpha"), ("b", "bravo!"), ("own", "charlie")])
    + lines_in("d", [("p/a", "alpha"), ("q/b", "bravo!")])
  expect_report(
    files + empty,
    "d",
    """
      6 B wasted: a folder whose contents all exist in another (2 files)
        keep   d/all
        extra  d/p

      7 B wasted: identical files
        keep   d/all/b
        extra  d/q/b

      Scanned 8 files in 4 folders: 13 B wasted in 2 findings.

      """,
  )
}

test "if one named folder is missing, the others aren't reported" with scenarios {
  with_files([("d/a", "alpha\n"), ("d/b", "alpha\n")], () => {
    expect run_command("d gone")
      == CommandResult { exit_code: 2, stderr: "dupfolders: \"gone\": no such file or folder\n" }
  })
}
