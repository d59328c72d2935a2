// These tests run the real main on a simulated machine.
import file_details
import server/scenarios { CommandResult, main_host, run_command, start_command }

fn with_files(files: [(Str, [u8])], scene: fn()) {
  scenarios.run(main, autostart: false, files: files, scene)
}

fn on_host(change: fn()) { main_host().run_function(change) }

test "a folder that's named twice, or inside another, is scanned once" with scenarios {
  with_files([("d/a/x", "1"), ("d/y", "22")], () => {
    on_host(() => file_details.make_symlink("d", "alias"))
    expect run_command(each("d", "d d/", "d/a d", "d d/a", "d alias"))
      == CommandResult { stdout: "Scanned 2 files in 2 folders.\n" }
  })
}

test "links aren't followed, and two names are one file" with scenarios {
  with_files([("d/x", "1"), ("e/y", "1")], () => {
    on_host(() => {
      file_details.make_symlink("../e", "d/link")
      file_details.make_hard_link("d/x", "d/z")
    })

    expect run_command("d") == CommandResult { stdout: "Scanned 1 file in 1 folder.\n" }
  })
}

test "another file system is scanned only if it's named" with scenarios {
  with_files([("d/x", "1"), ("d/mount/y", "22")], () => {
    main_host().edit_disk(disk => disk.mount("d/mount"))
    stderr = "dupfolders: d/mount: another file system, which is scanned only if you name it\n"
    expect run_command("d") == CommandResult { stdout: "Scanned 1 file in 2 folders.\n", stderr }
    expect run_command("d d/mount").stdout.starts_with("Scanned 2 files")
  })
}

test "a folder that can't be read is named, and the scan goes on" with scenarios {
  with_files([("d/a/x", "1"), ("d/y", "22")], () => {
    on_host(() => file_details.chmod("d/a", 0))
    expect run_command("d") == CommandResult {
      exit_code: 1,
      stdout: "Scanned 1 file in 2 folders.\n",
      stderr: "dupfolders: d/a: can't be read: access is denied\n",
    }
  })
}

test "a wrong command line exits with 2" with scenarios {
  with_files([("d/x", "1")], () => {
    expect run_command("d gone")
      == CommandResult { exit_code: 2, stderr: "dupfolders: \"gone\": no such file or folder\n" }
    expect run_command(each("", "d/x", "--delete d")).exit_code == 2
  })
}

test "a reader that goes away ends the tool with 141" with scenarios {
  with_files([("d/x", "1")], () => {
    process = start_command("d")
    process.close_output()
    expect process.wait_for_exit(1m) == 141
  })
}
