// The command line, the exit codes, and drives that change during a run. src/runs/ has the tests of
// the report, which run the real main too.
import file_details
import io
import server/scenarios { CommandResult, run_command, start_command }
import ./runs/machine { on_host, run_with_change, with_files }

test "a wrong command line exits with 2" with scenarios {
  with_files([("d/x", "1")], () => {
    expect run_command("d gone")
      == CommandResult { exit_code: 2, stderr: "dupfolders: \"gone\": no such file or folder\n" }
    expect run_command(each("", "d/x", "--delete d")).exit_code == 2
  })
}

test "if one named folder is missing, the others aren't reported" with scenarios {
  with_files([("d/a", "alpha\n"), ("d/b", "alpha\n")], () => {
    expect run_command("d gone")
      == CommandResult { exit_code: 2, stderr: "dupfolders: \"gone\": no such file or folder\n" }
  })
}

test "--near takes a whole number from 0 to 1000" with scenarios {
  with_files([("d/a", "alpha\n")], () => {
    result =
      run_command("{each("--near 1001", "--near -1", "--near 1.5", "--near many", "--near=")} d")
    expect result.exit_code == 2 and result.stdout == "" and result.stderr.contains("near")
  })
}

test "a wrong size exits with 2, and the message names --min" with scenarios {
  with_files([("d/a", "alpha\n")], () => {
    result = run_command("d --min{each(" 1.5M", " 1000000000", " -1", " -K", " 1KB", "=", "")}")
    expect result.exit_code == 2 and result.stdout == "" and result.stderr.contains("--min")
  })
}

test "--help describes --min" with scenarios {
  with_files([], () => {
    expect run_command("--help").stdout.contains("--min SIZE  leave out")
  })
}

test "a folder that can't be read is named, and the scan goes on" with scenarios {
  with_files([("d/a/x", "1"), ("d/y", "22")], () => {
    on_host(() => file_details.chmod("d/a", 0))
    expect run_command("d") == CommandResult {
      exit_code: 1,
      stdout: "Scanned 1 file in 2 folders: no duplicates.\n",
      stderr: "dupfolders: d/a: can't be read: access is denied\n",
    }
  })
}

test "a reader that goes away ends the tool with 141" with scenarios {
  with_files([("d/x", "1")], () => {
    process = start_command("d")
    process.close_output()
    expect process.wait_for_exit(1m) == 141
  })
}

test "files that trade their contents at any point of a run aren't duplicates" with scenarios {
  // They differ only where no sample looks.
  one = "x".repeat(5000) + "1" + "x".repeat(15_000)
  two = one.replace("1", "2")
  with_files([("d/a/x", one), ("d/b/x", two)], () => {
    result = run_with_change("d", 90, () => on_host(() => {
      io.open_to_write("d/a/x").write_at(0, two)
      io.open_to_write("d/b/x").write_at(0, one)
    }))

    expect result.stdout.ends_with("no duplicates.\n")
    expect result.exit_code == if result.stderr.is_empty() { 0 } else { 1 }
  })
}

test "a folder's only copy of a file isn't missed if it moves during a run" with scenarios {
  files: List<(Text, Text)> = [
    ("d/a/x", "1"),
    ("d/a/own", "22"),
    ("d/b/first/x", "1"),
    ("d/b/last/only", "333"),
  ]

  with_files(files, () => {
    result =
      run_with_change("d", 110, () => on_host(() => io.rename("d/b/last/only", "d/b/first/only")))
    expect result.stdout.contains("Scanned") and not result.stdout.contains("extra  d/b\n")
  })
}
