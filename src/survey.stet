// The whole job, from the named folders to the findings.
import ./audit
import ./contents { Contents }
import ./findings { Finding }
import ./matching { Matches }
import ./recheck
import ./scan { Drive }
import ./tree { EntryId, Tree }

fn extras_of(found: [Finding]) -> List<EntryId> {
  found.flat_map(finding => finding.extras).sorted()
}

// People delete what the report calls extra, so it's better to print nothing than a wrong one.
fn audited_findings(tree: Tree, contents: Contents) -> List<Finding> {
  claim audit.are_apart(tree, extras_of(result))
  claim audit.are_all_known(tree, contents, extras_of(result))
  claim audit.lose_nothing(tree, contents, extras_of(result))

  found = findings.find(tree, contents)
  if not audit.is_safe(tree, contents, extras_of(found)) {
    panic("the findings aren't safe to act on")
  }

  found
}

// Leaves out whatever was unreadable or has changed since the scan, and settles the rest.
fn conclude(take drive: Drive, matches: Matches) -> (Tree, List<Finding>) {
  for trouble in matches.troubles {
    drive.tree.flag(drive.tree.files[trouble.file].names[0], trouble.problem)
  }

  problems = recheck.find_problems(drive, Contents.of(drive.tree, matches.groups))
  for (id, problem) in problems { drive.tree.flag(id, problem) }

  found = audited_findings(drive.tree, Contents.of(drive.tree, matches.groups))
  (take drive.tree, found)
}

pub fn survey(paths: [Path]) -> (Tree, List<Finding>) {
  drive = scan.scan(paths)
  recheck.wait_for_stamps_to_settle(drive.tree)
  matches = matching.find_matches(drive)
  conclude(drive, matches)
}
