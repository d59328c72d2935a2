// The whole job, from the named folders to the findings.
import ./audit
import ./contents { Contents }
import ./findings { Finding }
import ./matching { Matches }
import ./reading
import ./recheck
import ./scan { Drive }
import ./tree { EntryId, FileId, Tree }

// People delete what the report calls extra, so it's better to print nothing than a wrong one.
fn audited_findings(tree: Tree, contents: Contents) -> List<Finding> {
  claim audit.are_sound(tree, contents, result, audit.extras_of(result))

  found = findings.find(tree, contents)
  if not audit.passes(tree, contents, found) { panic("the findings aren't safe to act on") }

  found
}

// Leaves out whatever was unreadable or has changed since the scan, and settles the rest.
fn conclude(take drive: Drive, matches: Matches) -> (Tree, List<Finding>) {
  claim every trouble in matches.troubles { result.0.is_file_flagged(trouble.file) }
  claim every id: EntryId {
    if recheck.has_failed(id) { result.0.is_flagged(id) }
  }

  for at, trouble in matches.troubles {
    invariant every done in matches.troubles[..at] { drive.tree.is_file_flagged(done.file) }

    drive.tree.flag(drive.tree.files[trouble.file].names[0], trouble.problem)
  }

  problems = recheck.find_problems(drive, Contents.of(drive.tree, matches.groups))
  for at, (id, problem) in problems {
    invariant every trouble in matches.troubles { drive.tree.is_file_flagged(trouble.file) }
    invariant every done in problems[..at] { drive.tree.is_flagged(done.0) }

    drive.tree.flag(id, problem)
  }

  found = audited_findings(drive.tree, Contents.of(drive.tree, matches.groups))
  (take drive.tree, found)
}

pub fn survey(paths: [Path]) -> (Tree, List<Finding>) {
  // Whatever failed a read or its last check has a problem, and a file has it under all its names.
  claim if succeeds {
    every file: FileId {
      if reading.has_failed(file) { result.0.is_file_flagged(file) }
    }
  }

  claim if succeeds {
    every id: EntryId {
      if recheck.has_failed(id) { result.0.is_flagged(id) }
    }
  }

  drive = scan.scan(paths)
  recheck.wait_for_stamps_to_settle(drive.tree)
  matches = matching.find_matches(drive)
  conclude(drive, matches)
}
