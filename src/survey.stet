// The whole job, from the named folders to the findings.
import ./audit
import ./contents { Contents }
import ./findings { Finding }
import ./likeness { Limit }
import ./matching { Matches }
import ./promises
import ./reading
import ./recheck
import ./scan { Drive }
import ./search
import ./sparing
import ./tree { EntryId, FileId, Problem, Tree }
import ./wastes

// People delete what the report calls extra, so it's better to print nothing than a wrong one.
fn audited_findings(tree: Tree, groups: [List<FileId>], near_limit: Limit) -> List<Finding> {
  claim audit.are_sound(tree, Contents.of(tree, groups), result, audit.extras_of(result))
  claim promises.are_kept(tree, groups, result)
  claim findings.are_in_order(result) and wastes.have_true_wastes(tree, result)
  claim sparing.leave_git_whole(tree, result)

  contents = Contents.of(tree, groups)
  found = search.find(tree, contents, near_limit)
  if not audit.passes(tree, contents, found) { panic("the findings aren't safe to act on") }

  // The lemma requires this, which otherwise takes a long search.
  prove every extra in audit.extras_of(found) { extra < tree.entries.size }
  proof promises.follow_from_audit(tree, groups, contents, found, audit.extras_of(found))
  found
}

fn flag_all(edit tree: Tree, problems: [(EntryId, Problem)]) {
  claim tree.only_adds_flags_to(old tree)
  claim every problem in problems { tree.is_flagged(problem.0) }

  for (id, problem) in problems { tree.flag(id, problem) }
}

fn unmatched_files(found: [Finding]) -> List<EntryId> {
  found.flat_map(finding => {
    if finding.relation is :near(near) { near.unmatched.map(line => line.file) } else { [] }
  })
}

// Leaves out whatever was unreadable or has changed since the scan, and settles the rest.
fn conclude(take drive: Drive, matches: Matches, near_limit: Limit) -> (Tree, List<Finding>) {
  claim promises.are_kept(result.0, matches.groups, result.1)
  claim findings.are_in_order(result.1) and wastes.have_true_wastes(result.0, result.1)
  claim sparing.leave_git_whole(result.0, result.1)
  claim every trouble in matches.troubles { result.0.is_file_flagged(trouble.file) }
  claim every id: EntryId {
    if recheck.has_failed(id) { result.0.is_flagged(id) }
  }

  for trouble in matches.troubles {
    drive.tree.flag(drive.tree.files[trouble.file].names[0], trouble.problem)
  }

  var problems = recheck.find_problems(drive, Contents.of(drive.tree, matches.groups))
  loop {
    invariant every id: EntryId {
      if recheck.has_failed(id) {
        drive.tree.is_flagged(id) or any problem in problems { problem.0 == id }
      }
    }

    flag_all(edit drive.tree, problems)
    found = audited_findings(drive.tree, matches.groups, near_limit)

    // An unmatched file may have no copy, and so never have been opened. If it has a problem, its
    // folder isn't near after all.
    problems = recheck.find_problems_by_opening(drive, unmatched_files(found))
    if problems.is_empty() { return (take drive.tree, found) }
  }
}

pub fn survey(paths: [Path], near_limit: Limit = likeness.default_limit) -> (Tree, List<Finding>) {
  // Whatever is extra has a copy, by groups in which each file was fully compared with the first.
  claim if succeeds {
    any matching.find_matches returned matches {
      matching.are_confirmed(matches.groups)
        and promises.are_kept(result.0, matches.groups, result.1)
    }
  }

  claim if succeeds {
    findings.are_in_order(result.1) and wastes.have_true_wastes(result.0, result.1)
  }

  // Nothing inside a .git folder is extra or near by itself.
  claim if succeeds { sparing.leave_git_whole(result.0, result.1) }

  // Whatever failed a read or its last check has a problem, and a file has it under all its names.
  claim if succeeds {
    every file: FileId {
      if reading.has_failed(file) { result.0.is_file_flagged(file) }
    }
  }

  claim if succeeds {
    every id: EntryId {
      if recheck.has_failed(id) { result.0.is_flagged(id) }
    }
  }

  // No file is read until the wait after which any write to it has to show in its stamp.
  claim before matching.find_matches(_) { recheck.wait_for_stamps_to_settle returned _ }

  // A program that already has a file open or mapped can write to it and leave its stamp, and be
  // gone by the last check. So no file is compared unless it was first found to have no writer.
  claim before reading.Source.has_same_bytes(one, other) {
    (any Drive.has_writer(_, file) returned false { file == one.file })
      and (any Drive.has_writer(_, file) returned false { file == other.file })
  }

  drive = scan.scan(paths)
  recheck.wait_for_stamps_to_settle(drive.tree)
  matches = matching.find_matches(drive)
  conclude(drive, matches, near_limit)
}
