// The whole job, from the named folders to the findings.
import ./contents { Contents }
import ./findings { Finding }
import ./matching
import ./scan
import ./tree { Tree }

pub fn survey(paths: [Path]) -> (Tree, List<Finding>) {
  var drive = scan.scan(paths)
  matches = matching.find_matches(drive)
  for trouble in matches.troubles { drive.tree.flag_file(trouble.file, trouble.problem) }

  found = findings.find(drive.tree, Contents.of(drive.tree, matches.groups))
  (take drive.tree, found)
}
