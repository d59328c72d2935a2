// The whole job, from the named folders to the findings.
import ./contents { Contents }
import ./findings { Finding }
import ./matching { Matches }
import ./recheck
import ./scan { Drive }
import ./tree { Tree }

// Leaves out whatever was unreadable or has changed since the scan, and settles the rest.
fn conclude(take drive: Drive, matches: Matches) -> (Tree, List<Finding>) {
  for trouble in matches.troubles {
    drive.tree.flag(drive.tree.files[trouble.file].names[0], trouble.problem)
  }

  problems = recheck.find_problems(drive, Contents.of(drive.tree, matches.groups))
  for (id, problem) in problems { drive.tree.flag(id, problem) }

  found = findings.find(drive.tree, Contents.of(drive.tree, matches.groups))
  (take drive.tree, found)
}

pub fn survey(paths: [Path]) -> (Tree, List<Finding>) {
  drive = scan.scan(paths)
  recheck.wait_for_stamps_to_settle(drive.tree)
  matches = matching.find_matches(drive)
  conclude(drive, matches)
}
