// The report of near folders, and `--near`.
import file_details
import io
import system { FileTime }
import server/scenarios { CommandResult, run_command }
import ./machine { expect_report, lines_in, on_host, project, with_files }

fn work_and_old() -> List<(Text, Text)> {
  project("work", [("docs/plan", "plan two")]) + project("old", [("docs/plan", "plan one")])
}

test "folders that differ in one file are one finding" with scenarios {
  expect_report(work_and_old(), each("work old", "--near 1000 work old"), """
    30 B wasted: nearly the same folders (4 of 5 files match)
      keep   work
      near   old
      diff   old/docs/plan

    Scanned 10 files in 4 folders: 30 B wasted in 1 finding.

    """)
}

test "--near 0 reports no near folders" with scenarios {
  expect_report(
    work_and_old(),
    "--near 0 work old",
    """
      9 B wasted: identical files
        keep   work/docs/d
        extra  old/docs/d

      8 B wasted: identical files
        keep   work/docs/c
        extra  old/docs/c

      7 B wasted: identical files
        keep   work/b
        extra  old/b

      6 B wasted: identical files
        keep   work/a
        extra  old/a

      Scanned 10 files in 4 folders: 30 B wasted in 4 findings.

      """,
  )
}

const four_photos: List<(Str, Str)> = [
  ("photos/p1", "11111111111"),
  ("photos/p2", "222222222222"),
  ("photos/p3", "3333333333333"),
  ("photos/p4", "44444444444444"),
]

fn job_and_copy() -> List<(Text, Text)> {
  project("d/job", [("docs/plan", "plan two"), ("new1", "n1"), ("new2", "n2")])
    + project("d/Copy of job", [("docs/plan", "plan one"), ("todo", "call")])
    + lines_in("d/job", four_photos)
    + lines_in("d/Copy of job", four_photos)
    + lines_in("d", [("todo", "call")])
}

test "a near folder outranks its subfolders, and an unmatched file can be extra" with scenarios {
  expect_report(
    job_and_copy(),
    "d",
    """
      84 B wasted: nearly the same folders (8 of 10 files match)
        keep   d/job
        near   'd/Copy of job'
        diff   'd/Copy of job/docs/plan'
        only   'd/Copy of job/todo'

      5 B wasted: identical files
        keep   d/todo
        extra  'd/Copy of job/todo'

      Scanned 22 files in 7 folders: 89 B wasted in 2 findings.

      """,
  )
}

test "a folder with more unmatched files than --near allows isn't near" with scenarios {
  expect_report(
    job_and_copy(),
    "--near 1 d",
    """
      54 B wasted: identical folders (4 files each)
        keep   'd/Copy of job/photos'
        extra  d/job/photos

      9 B wasted: identical files
        keep   'd/Copy of job/docs/d'
        extra  d/job/docs/d

      8 B wasted: identical files
        keep   'd/Copy of job/docs/c'
        extra  d/job/docs/c

      7 B wasted: identical files
        keep   'd/Copy of job/b'
        extra  d/job/b

      6 B wasted: identical files
        keep   'd/Copy of job/a'
        extra  d/job/a

      5 B wasted: identical files
        keep   d/todo
        extra  'd/Copy of job/todo'

      Scanned 22 files in 7 folders: 89 B wasted in 6 findings.

      """,
  )
}

test "three matches are too few, and matches in one subfolder are its own" with scenarios {
  three: List<(Str, Str)> = [("a", "alpha"), ("b", "bravo!"), ("c", "charlie")]
  files = lines_in("d/m", three + [("plan", "plan one")])
    + lines_in("d/n", three + [("plan", "plan two")])
    + lines_in("d/x", four_photos)
    + lines_in("d/y", four_photos)
    + lines_in("d", [("x/own", "x"), ("y/own", "y")])
  expect_report(
    files,
    "d",
    """
      54 B wasted: identical folders (4 files each)
        keep   d/x/photos
        extra  d/y/photos

      8 B wasted: identical files
        keep   d/m/c
        extra  d/n/c

      7 B wasted: identical files
        keep   d/m/b
        extra  d/n/b

      6 B wasted: identical files
        keep   d/m/a
        extra  d/n/a

      Scanned 18 files in 7 folders: 75 B wasted in 4 findings.

      """,
  )
}

test "a contained folder is extra, and isn't kept for its container" with scenarios {
  expect_report(
    project("old", []) + project("work", [("new", "n1")]),
    "old work",
    """
      30 B wasted: a folder whose contents all exist in another (4 files)
        keep   work
        extra  old

      Scanned 9 files in 4 folders: 30 B wasted in 1 finding.

      """,
  )
}

test "a whole copy of a near folder's subfolder is one finding" with scenarios {
  top: List<(Str, Str)> = [("a", "alpha"), ("b", "bravo!"), ("c", "charlie")]
  docs: List<(Str, Str)> = [("d", "delta ok"), ("e", "echo echo")]
  files = lines_in("job", top)
    + lines_in("job/docs", docs + [("plan", "plan number two")])
    + lines_in("d/old/job", top)
    + lines_in("d/old/job/docs", docs + [("plan", "plan number one")])
    + lines_in("d/docs", docs + [("plan", "plan number one")])
  expect_report(files, each("job d", "--min 35 job d"), """
    40 B wasted: nearly the same folders (5 of 6 files match)
      keep   job
      near   d/old/job
      diff   d/old/job/docs/plan

    35 B wasted: identical folders (3 files each)
      keep   d/old/job/docs
      extra  d/docs

    Scanned 15 files in 7 folders: 75 B wasted in 2 findings.

    """)
}

test "a near finding notes hard links after its lines, and counts links as files" with scenarios {
  with_files([("k/a", "four"), ("k/b", "five"), ("k/e", ""), ("n/a", "four"), ("n/e", "")], () => {
    on_host(() => {
      file_details.make_hard_link("k/b", "n/b")
      for link in ["k/link", "n/link", "k/one", "n/two"] {
        file_details.make_symlink_below(io.Folder.open_to_edit("."), link, link.last_bytes(3))
      }
    })

    expect run_command("k n") == CommandResult {
      stdout: """
        4 B wasted: nearly the same folders (4 of 5 files match)
          keep   k
          near   n
          only   n/two
          (hard links: a file's space is freed only with its last name)

        Scanned 5 files in 2 folders: 4 B wasted in 1 finding.

        """,
    }
  })
}

test "each older version has its own finding, sorted among the other folders" with scenarios {
  files = project("v3", [("e", "echo echo"), ("plan", "plan 3")])
    + project("v2", [("e", "echo echo"), ("plan", "plan 2")])
    + project("v1", [("plan", "plan 1")])
    + lines_in("x", [("f", "f".repeat(34))])
    + lines_in("y", [("f", "f".repeat(34))])
  expect_report(
    files,
    "v3 v2 v1 x y",
    """
      40 B wasted: nearly the same folders (5 of 6 files match)
        keep   v3
        near   v2
        diff   v2/plan

      35 B wasted: identical folders (1 file each)
        keep   x
        extra  y

      30 B wasted: nearly the same folders (4 of 5 files match)
        keep   v3
        near   v1
        diff   v1/plan

      Scanned 19 files in 8 folders: 105 B wasted in 3 findings.

      """,
  )
}

test "a version that's near only the next one has that as its kept folder" with scenarios {
  shared: List<(Str, Str)> = [("a", "alpha"), ("b", "bravo!"), ("c", "charlie")]
  files = lines_in("v1", shared + [("d", "d one"), ("e", "e one")])
    + lines_in("v2", shared + [("d", "d one"), ("e", "echo echo")])
    + lines_in("v3", shared + [("d", "delta ok"), ("e", "echo echo")])
  expect_report(
    files,
    "v3 v2 v1",
    """
      31 B wasted: nearly the same folders (4 of 5 files match)
        keep   v3
        near   v2
        diff   v2/d

      27 B wasted: nearly the same folders (4 of 5 files match)
        keep   v2
        near   v1
        diff   v1/e

      Scanned 15 files in 3 folders: 58 B wasted in 2 findings.

      """,
  )
}

// work and old/backup are each near the other, and work is also near old.
fn work_and_backup() -> List<(Text, Text)> {
  numbered: List<Text> = ["work", "old", "old/backup"]
  numbered.flat_map(folder => {
    List.filled_by(8, n => ("{folder}/f{n + 1}", "{n + 1}".repeat(n + 1) + "\n"))
  })
    + lines_in("work", [("notes", "some notes"), ("plan", "the final plan")])
    + lines_in("old/backup", [("notes", "some notes"), ("plan", "the draft plan")])
}

test "work that's named first or is newer is kept, though it's near its backup's parent"
    with scenarios {
  with_files(work_and_backup(), () => {
    // The simulated machine has a folder of its own, which `.` counts.
    (command, above, folders, newer): (Str, Str, Int, Path) =
      each(("work old", "", 3, "old/backup/plan"), (".", "./", 5, "work/plan"))
    later = FileTime.from_seconds(4_000_000_000)
    on_host(() => file_details.set_times(newer, later, later))

    var stdout = """
      55 B wasted: nearly the same folders (9 of 10 files match)
        keep   {above}work
        near   {above}old/backup
        diff   {above}old/backup/plan


      """
    for n in reverse 1..=8 {
      stdout.add("{n + 1} B wasted: identical files\n")
      stdout.add("  keep   {above}work/f{n}\n  extra  {above}old/f{n}\n\n")
    }

    stdout.add("Scanned 28 files in {folders} folders: 99 B wasted in 9 findings.\n")
    expect run_command(command) == CommandResult { stdout }
  })
}
