// What a survey promises about the extras. It's said of the groups of compared files and of the
// findings that are printed, and so doesn't rely on the content numbers that come between.
import ./audit
import ./contents { Contents, are_alike }
import ./findings { Finding }
import ./likeness { Near }
import ./tree { EntryId, FileId, Tree }

// True if the entry is at or below one of this finding's extras.
spec fn is_extra_in(tree: Tree, finding: Finding, id: EntryId) -> Bool {
  any extra in finding.extras {
    tree.entries.get(extra) is some(top) and extra <= id < top.end
  }
}

spec fn is_extra(tree: Tree, found: [Finding], id: EntryId) -> Bool {
  any finding in found { is_extra_in(tree, finding, id) }
}

// If I remove all that's extra, I lose only folders that had no problem, and entries of which I
// still have a copy.
pub spec fn loses_nothing(tree: Tree, groups: [List<FileId>], found: [Finding]) -> Bool {
  every id, entry in tree.entries {
    if is_extra(tree, found, id) {
      (entry.kind is :folder(_) and entry.problem is none) or any at, other in tree.entries {
        not is_extra(tree, found, at) and are_alike(tree, groups, entry, other)
      }
    }
  }
}

// If I remove one finding's extras, its kept entry still has a copy of all that was in them.
pub spec fn keeps_copies(tree: Tree, groups: [List<FileId>], finding: Finding) -> Bool {
  tree.entries.get(finding.kept) is some(kept) and every id, entry in tree.entries {
    if is_extra_in(tree, finding, id) and entry.kind is not :folder(_) {
      any at, other in tree.entries {
        finding.kept <= at < kept.end
          and not is_extra_in(tree, finding, at)
          and are_alike(tree, groups, entry, other)
      }
    }
  }
}

// What I remove from a near folder, going by the report, is just what's called extra above. Nothing
// in the folder had a problem.
spec fn leaves_just_the_lines(tree: Tree, finding: Finding, near: Near) -> Bool {
  tree.entries.get(near.folder) is some(folder) and every id, entry in tree.entries {
    is_inside = near.folder <= id < folder.end
    has_line = any line in near.unmatched { line.file == id }
    is_extra_in(tree, finding, id) == (is_inside and entry.kind is not :folder(_) and not has_line)
      and (not is_inside or (entry.problem is none and entry.kind is not :other))
  }
}

// Each of the files that has no line is like the kept folder's entry at the same relative path.
spec fn matches_by_path(tree: Tree, groups: [List<FileId>], finding: Finding, near: Near) -> Bool {
  every file in finding.extras {
    tree.entries.get(file) is some(entry) and any at, other in tree.entries {
      audit.have_one_path(tree, near.folder, file, finding.kept, at)
        and are_alike(tree, groups, entry, other)
    }
  }
}

spec fn is_true_if_near(tree: Tree, groups: [List<FileId>], finding: Finding) -> Bool {
  :near(near) = finding.relation else return true
  leaves_just_the_lines(tree, finding, near) and matches_by_path(tree, groups, finding, near)
}

// It's as safe to act on only some of the findings.
pub proof fn some_lose_nothing(
  tree: Tree,
  groups: [List<FileId>],
  found: [Finding],
  chosen: [Finding],
) {
  require loses_nothing(tree, groups, found)
  require every finding in chosen {
    any other in found { identical(other, finding) }
  }

  claim loses_nothing(tree, groups, chosen)
}

pub spec fn are_kept(tree: Tree, groups: [List<FileId>], found: [Finding]) -> Bool {
  opaque
  loses_nothing(tree, groups, found)
    and (every finding in found { keeps_copies(tree, groups, finding) })
    and every finding in found { is_true_if_near(tree, groups, finding) }
}

pub proof fn follow_from_audit(
  tree: Tree,
  groups: [List<FileId>],
  contents: Contents,
  found: [Finding],
  extras: [EntryId],
) {
  require contents.is_true_to(tree, groups)
  require is_permutation(extras, found.flat_map(finding => finding.extras))
  require every extra in extras { extra < tree.entries.size }
  require audit.are_sound(tree, contents, found, extras)
  claim are_kept(tree, groups, found)

  prove every id in 0..tree.entries.size {
    audit.is_removed(tree, extras, id) == is_extra(tree, found, id)
  }

  prove every finding in found { keeps_copies(tree, groups, finding) } by {
    prove every id in 0..tree.entries.size {
      audit.is_removed(tree, finding.extras, id) == is_extra_in(tree, finding, id)
    }
  }
}
