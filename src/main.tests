// These tests run the real main on a simulated machine.
import file_details
import io
import server/scenarios { CommandResult, main_host, run_command, start_command }
import ./runs/machine { expect_report, lines_in, on_host, project, run_with_change, with_files }

test "a folder that can't be read is named, and the scan goes on" with scenarios {
  with_files([("d/a/x", "1"), ("d/y", "22")], () => {
    on_host(() => file_details.chmod("d/a", 0))
    expect run_command("d") == CommandResult {
      exit_code: 1,
      stdout: "Scanned 1 file in 2 folders: no duplicates.\n",
      stderr: "dupfolders: d/a: can't be read: access is denied\n",
    }
  })
}

test "a wrong command line exits with 2" with scenarios {
  with_files([("d/x", "1")], () => {
    expect run_command("d gone")
      == CommandResult { exit_code: 2, stderr: "dupfolders: \"gone\": no such file or folder\n" }
    expect run_command(each("", "d/x", "--delete d")).exit_code == 2
  })
}

test "a reader that goes away ends the tool with 141" with scenarios {
  with_files([("d/x", "1")], () => {
    process = start_command("d")
    process.close_output()
    expect process.wait_for_exit(1m) == 141
  })
}

test "repeated files are listed, the largest waste first" with scenarios {
  files: List<(Text, Text)> = [
    ("d/a", "four"),
    ("d/b", "four"),
    ("d/c", "five"),
    ("d/x", "abc"),
    ("d/y", "abc"),
    ("d/z z", "abc"),
  ]

  with_files(files, () => {
    expect run_command("d") == CommandResult {
      stdout: """
        6 B wasted: identical files
          keep   d/x
          extra  d/y
          extra  'd/z z'

        4 B wasted: identical files
          keep   d/a
          extra  d/b

        Scanned 6 files in 1 folder: 10 B wasted in 2 findings.

        """,
    }
  })
}

test "identical folders come before a larger file, and what's in them isn't listed" with scenarios {
  files: List<(Text, Text)> = [
    ("d/a/x", "1"),
    ("d/a/s/y", "22"),
    ("d/b/x", "1"),
    ("d/b/s/y", "22"),
    ("d/large", "1234567"),
    ("d/large2", "1234567"),
  ]

  with_files(files, () => {
    expect run_command("d") == CommandResult {
      stdout: """
        3 B wasted: identical folders (2 files each)
          keep   d/a
          extra  d/b

        7 B wasted: identical files
          keep   d/large
          extra  d/large2

        Scanned 6 files in 5 folders: 10 B wasted in 2 findings.

        """,
    }
  })
}

test "contained folders are listed with the identical ones, by their waste" with scenarios {
  files: List<(Text, Text)> = [
    ("d/all/x", "1"),
    ("d/all/y", "333"),
    ("d/all/z", "55555"),
    ("d/a/x", "1"),
    ("d/b/x", "1"),
    ("d/c/renamed", "55555"),
    ("d/e/w", "4444"),
    ("d/f/w", "4444"),
  ]

  with_files(files, () => {
    expect run_command("d") == CommandResult {
      stdout: """
        5 B wasted: a folder whose contents all exist in another (1 file)
          keep   d/all
          extra  d/c

        4 B wasted: identical folders (1 file each)
          keep   d/e
          extra  d/f

        2 B wasted: identical folders whose contents all exist in another (1 file each)
          keep   d/all
          extra  d/a
          extra  d/b

        Scanned 8 files in 7 folders: 11 B wasted in 3 findings.

        """,
    }
  })
}

test "files that trade their contents at any point of a run aren't duplicates" with scenarios {
  // They differ only where no sample looks.
  one = "x".repeat(5000) + "1" + "x".repeat(15_000)
  two = one.replace("1", "2")
  with_files([("d/a/x", one), ("d/b/x", two)], () => {
    result = run_with_change("d", 90, () => on_host(() => {
      io.open_to_write("d/a/x").write_at(0, two)
      io.open_to_write("d/b/x").write_at(0, one)
    }))

    expect result.stdout.ends_with("no duplicates.\n")
    expect result.exit_code == if result.stderr.is_empty() { 0 } else { 1 }
  })
}

test "a folder's only copy of a file isn't missed if it moves during a run" with scenarios {
  files: List<(Text, Text)> = [
    ("d/a/x", "1"),
    ("d/a/own", "22"),
    ("d/b/first/x", "1"),
    ("d/b/last/only", "333"),
  ]

  with_files(files, () => {
    result =
      run_with_change("d", 110, () => on_host(() => io.rename("d/b/last/only", "d/b/first/only")))
    expect result.stdout.contains("Scanned") and not result.stdout.contains("extra  d/b\n")
  })
}

test "--near takes a whole number from 0 to 1000" with scenarios {
  with_files([("d/a", "alpha\n")], () => {
    result =
      run_command("{each("--near 1001", "--near -1", "--near 1.5", "--near many", "--near=")} d")
    expect result.exit_code == 2 and result.stdout == "" and result.stderr.contains("near")
  })
}

test "a wrong size exits with 2, and the message names --min" with scenarios {
  with_files([("d/a", "alpha\n")], () => {
    result = run_command("d --min{each(" 1.5M", " 1000000000", " -1", " -K", " 1KB", "=", "")}")
    expect result.exit_code == 2 and result.stdout == "" and result.stderr.contains("--min")
  })
}

test "--help describes --min" with scenarios {
  with_files([], () => {
    expect run_command("--help").stdout.contains("--min SIZE  leave out")
  })
}

test "a copy is found inside its wrappers, and a backup inside its own folder" with scenarios {
  job: List<(Str, Str)> = [("a", "alpha"), ("docs/b", "bravo!")]
  pics: List<(Str, Str)> = [("c", "charlie"), ("d", "delta ok")]
  files = lines_in("d/job", job)
    + lines_in("d/job/backup", job)
    + lines_in("d/old/2019/pics", pics)
    + lines_in("d/pics", pics)
  expect_report(
    files,
    "d",
    """
      17 B wasted: identical folders (2 files each)
        keep   d/pics
        extra  d/old/2019/pics

      13 B wasted: a folder whose contents all exist in another (2 files)
        keep   d/job
        extra  d/job/backup

      Scanned 8 files in 9 folders: 30 B wasted in 2 findings.

      """,
  )
}

test "identical folders are all extra if another has their files under any names" with scenarios {
  picks: List<(Str, Str)> = [("one", "alpha"), ("two", "bravo!")]
  files = lines_in("d/all", [("a", "alpha"), ("more/b", "bravo!"), ("own", "charlie")])
    + lines_in("d/p", picks)
    + lines_in("d/q", picks)
  expect_report(
    files,
    "d",
    """
      26 B wasted: identical folders whose contents all exist in another (2 files each)
        keep   d/all
        extra  d/p
        extra  d/q

      Scanned 7 files in 5 folders: 26 B wasted in 1 finding.

      """,
  )
}

test "a folder with an empty file is contained only in one with that name" with scenarios {
  empty: List<(Text, Text)> = [("d/all/done", ""), ("d/p/done", ""), ("d/q/todo", "")]
  files = lines_in("d/all", [("a", "alpha"), ("b", "bravo!"), ("own", "charlie")])
    + lines_in("d", [("p/a", "alpha"), ("q/b", "bravo!")])
  expect_report(
    files + empty,
    "d",
    """
      6 B wasted: a folder whose contents all exist in another (2 files)
        keep   d/all
        extra  d/p

      7 B wasted: identical files
        keep   d/all/b
        extra  d/q/b

      Scanned 8 files in 4 folders: 13 B wasted in 2 findings.

      """,
  )
}

test "if one named folder is missing, the others aren't reported" with scenarios {
  with_files([("d/a", "alpha\n"), ("d/b", "alpha\n")], () => {
    expect run_command("d gone")
      == CommandResult { exit_code: 2, stderr: "dupfolders: \"gone\": no such file or folder\n" }
  })
}
