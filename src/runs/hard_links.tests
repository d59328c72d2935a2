// Files that have several names, and snapshots that are made of them.
import file_details
import io
import server/scenarios { CommandResult, run_command }
import ./machine { on_host, with_files }

test "links aren't followed, and two names are one file" with scenarios {
  with_files([("d/x", "1"), ("e/y", "1")], () => {
    on_host(() => {
      file_details.make_symlink("../e", "d/link")
      file_details.make_hard_link("d/x", "d/z")
    })

    expect run_command("d")
      == CommandResult { stdout: "Scanned 1 file in 1 folder: no duplicates.\n" }
  })
}

test "a copy with two names wastes its space once" with scenarios {
  with_files([("d/a", "four"), ("d/c", "four")], () => {
    on_host(() => {
      file_details.make_hard_link("d/a", "d/b")
      file_details.make_hard_link("d/c", "d/e")
    })

    expect run_command("d") == CommandResult {
      stdout: """
        4 B wasted: identical files
          keep   d/a
          extra  d/c
          extra  d/e
          (hard links: a file's space is freed only with its last name)

        Scanned 2 files in 1 folder: 4 B wasted in 1 finding.

        """,
    }
  })
}

test "a file with a name outside the scan is kept, and is never waste" with scenarios {
  with_files([("d/a", "four"), ("d/b", "four")], () => {
    on_host(() => file_details.make_hard_link("d/b", "outside"))
    expect run_command("d").stdout.starts_with("4 B wasted: identical files\n  keep   d/b\n")
    on_host(() => file_details.make_hard_link("d/a", "also-outside"))
    expect run_command("d").stdout.starts_with("0 B wasted")
  })
}

// Makes the numbered photos in a folder. Each has the lines that `seq N 3000` prints.
fn photos(folder: Str, count: Size) -> List<(Text, Text)> {
  lines = List.filled_by(3000, n => "{n + 1}\n")
  List.filled_by(count, n => ("{folder}/{n + 1}.jpg", lines[n..].join("")))
}

// Like `expect_report`, after giving each of the files in `from` another name, which `rename`
// returns.
fn expect_with_snapshot(
  files: [(Text, Text)],
  from: Str,
  rename: concurrent fn(Str) -> Text,
  command: Str,
  stdout: Str,
) {
  with_files(files, () => {
    on_host(() => {
      top = io.Folder.open_to_edit(".")
      for (path, _) in files {
        link = rename(path.strip_prefix(from) else continue)
        top.make_folders(link.cut_last('/').0)
        file_details.make_hard_link_in(top, path, link)
      }
    })

    expect run_command(command) == CommandResult { stdout }
  })
}

test "a contained folder and its hard-linked snapshot are one finding" with scenarios {
  files = photos("d/mon", 100) + photos("d/mon/picks", 50)
  expect_with_snapshot(files, "d/mon/", name => "d/tue/{name}", each("d", "--min 100K d"), """
    675.2 KiB wasted: identical folders whose contents all exist in another (50 files each)
      keep   d/mon
      extra  d/mon/picks
      extra  d/tue/picks
      (hard links: a file's space is freed only with its last name)

    Scanned 150 files in 5 folders: 675.2 KiB wasted in 1 finding.

    """)
}

fn in_trip_if_early(name: Str) -> Text {
  is_early = name.trim_suffix(".jpg").to_int() is some(number) and number <= 50
  if is_early { "e/tue/trip/{name}" } else { "e/tue/{name}" }
}

test "a contained folder and a snapshot in which files were moved are two findings" with scenarios {
  files = photos("e/photos", 130) + photos("e/mon", 100)
  expect_with_snapshot(files, "e/mon/", in_trip_if_early, each("e", "--min 100K e"), """
    1.3 MiB wasted: a folder whose contents all exist in another (100 files)
      keep   e/photos
      extra  e/tue
      (hard links: a file's space is freed only with its last name)

    0 B wasted: a folder whose contents all exist in another (100 files)
      keep   e/photos
      extra  e/mon
      (hard links: a file's space is freed only with its last name)

    Scanned 230 files in 5 folders: 1.3 MiB wasted in 2 findings.

    """)
}
