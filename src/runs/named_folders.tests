// Folders that are named twice, in some order, inside each other or by a link.
import file_details
import io
import server/scenarios { CommandResult, main_host, run_command }
import ./machine { expect_report, lines_in, on_host, project, run_with_change, with_files }

test "a folder that's named twice, or inside another, is scanned once" with scenarios {
  with_files([("d/a/x", "1"), ("d/y", "22")], () => {
    on_host(() => file_details.make_symlink("d", "alias"))
    expect run_command(each("d", "d d/", "d/a d", "d d/a", "d alias"))
      == CommandResult { stdout: "Scanned 2 files in 2 folders: no duplicates.\n" }
  })
}

test "another file system is scanned only if it's named" with scenarios {
  with_files([("d/x", "1"), ("d/mount/y", "22")], () => {
    main_host().edit_disk(disk => disk.mount("d/mount"))
    stderr = "dupfolders: d/mount: another file system, which is scanned only if you name it\n"
    expect run_command("d")
      == CommandResult { stdout: "Scanned 1 file in 2 folders: no duplicates.\n", stderr }
    expect run_command("d d/mount").stdout.starts_with("Scanned 2 files")
  })
}

test "the copy in the folder that's named first is kept, however deep it is" with scenarios {
  with_files([("dd/s/x", "1"), ("dd/s/own", "22"), ("d/x", "1"), ("d/own", "333")], () => {
    expect run_command("dd/ d").stdout.contains("  keep   dd/s/x\n  extra  d/x\n")
    expect run_command("d dd/").stdout.contains("  keep   d/x\n  extra  dd/s/x\n")
  })
}

test "the folder that's named first is kept even if it's inside a later one" with scenarios {
  with_files([("d/copy/x", "1"), ("d/master/x", "1")], () => {
    expect run_command("d/master d").stdout.contains("  keep   d/master\n  extra  d/copy\n")
  })
}

test "a folder that's named first and again is kept, and its own repeat is listed" with scenarios {
  repeats: List<(Str, Str)> = [("a", "alpha"), ("b", "alpha")]
  files = lines_in("d/copy", repeats) + lines_in("d/master", repeats)
  expect_report(
    files,
    "d/master d d/master",
    """
      12 B wasted: identical folders (2 files each)
        keep   d/master
        extra  d/copy

      6 B wasted: identical files
        keep   d/master/a
        extra  d/master/b

      Scanned 4 files in 3 folders: 18 B wasted in 2 findings.

      """,
  )
}

test "the extra is the folder that a named link leads to, by its other name" with scenarios {
  with_files([("f/archive/x", "four"), ("f/v2/x", "four")], () => {
    on_host(() => file_details.make_symlink_below(io.Folder.open_to_edit("."), "f/latest", "v2"))
    expect run_command("f/archive f/latest{each("", "/")} f/v2") == CommandResult {
      stdout: """
        4 B wasted: identical folders (1 file each)
          keep   f/archive
          extra  f/v2

        Scanned 2 files in 2 folders: 4 B wasted in 1 finding.

        """,
    }
  })
}

test "a named link stays in a kept, near or longer path" with scenarios {
  files = project("f/archive", [("plan", "plan one")]) + project("f/v2", [("plan", "plan two")])
  with_files(files, () => {
    on_host(() => file_details.make_symlink("f/v2", "latest"))
    (command, lines) = each(
      ("latest f/archive f/v2", "  keep   latest\n  near   f/archive\n"),
      ("f/archive latest f/v2", "  near   latest\n  diff   latest/plan\n"),
      ("--near 0 f/archive latest f/v2", "  keep   f/archive/docs\n  extra  latest/docs\n"),
    )
    expect run_command(command).stdout.contains(lines)
  })
}

test "a named link's old folder isn't the extra if the link changes during a run" with scenarios {
  with_files([("archive/x", "1"), ("v2/x", "2"), ("v3/x", "1")], () => {
    on_host(() => file_details.make_symlink("v2", "latest"))
    result = run_with_change("archive latest", 90, () => on_host(() => {
      file_details.make_symlink("v3", "next")
      io.Folder.open_to_edit(".").rename("next", "latest")
    }))

    expect result.stdout.contains("Scanned") and not result.stdout.contains("/v2")
  })
}

// Some ways to name three identical folders. `leads_to` is below f.
table Spelling   | text: Str        | leads_to: Str | is_link: Bool {
  one            | "f/v1"           | "v1"          | false
  two            | "f/v2"           | "v2"          | false
  two_slash      | "f/v2/"          | "v2"          | false
  two_by_link    | "alias/v2"       | "v2"          | false
  latest         | "f/latest"       | "v2"          | true
  latest_slash   | "f/latest/"      | "v2"          | true
  latest_slashes | "alias/latest//" | "v2"          | true
  link_to_link   | "f/newest"       | "v2"          | true
  three          | "f/v3"           | "v3"          | false
  draft          | "f/draft"        | "v3"          | true
}

type Spellings = List<Spelling> where 1 <= it.size <= 5

test "however folders are named, each extra is a folder's own name" (named: Spellings)
    with scenarios {
  set_time_limit(120s)
  with_files([("f/v1/x", "1"), ("f/v2/x", "1"), ("f/v3/x", "1")], () => {
    real = main_host().run_function(() => {
      for (link, to) in [
        ("alias", "f"),
        ("f/latest", "v2"),
        ("f/newest", "latest"),
        ("f/draft", "v3"),
      ] {
        file_details.make_symlink_below(io.Folder.open_to_edit("."), link, to)
      }

      io.real_path("f")
    })

    var expected = List<Text>()
    for folder, names in named.group_by(name => Text(name.leads_to)) {
      own = names.first_where(name => not name.is_link)
      expected.push(
        if expected.is_empty() {
          "  keep   {names[0].text}"
        } else if own is some(name) {
          "  extra  {name.text}"
        } else {
          "  extra  {real}/{folder}"
        }
      )
    }

    lines = run_command(named.map(name => name.text).join(" ")).stdout
      .lines()
      .filter(line => line.starts_with(" "))
      .join("\n")
    expect lines == if expected.size > 1 { expected.join("\n") } else { "" }
  })
}
