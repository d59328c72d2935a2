// The orders that say which copy is kept, as NOTES.md lists them under that heading. Each record's
// fields are compared from first to last, and the greatest is the best. So where less is better,
// as with a depth, the field holds the number's negative.
import system { FileTime }
import ./likeness { Listings }
import ./tree { EntryId, Tree }

// The order of identical files or folders.
pub data CopyMerit {
  is_pinned: Bool,    // It's a folder of a near pair, or is above one, and so has to stay.
  is_kept: Bool,      // It's in a folder that's already kept.
  linked_space: Int,  // Removing it wouldn't free this much, which has names outside the scan.
  named_early: Int,
  // It's a near folder's subfolder, which can't be extra. To keep another copy leaves their files
  // to be listed singly, and that isn't done just for that copy's depth or name.
  is_in_near_folder: Bool,
  shallow: Int,
  early_by_name: Int,
}

CopyMerit is Ordered

pub fn CopyMerit.of(
  tree: Tree,
  id: EntryId,
  is_kept: Bool,
  is_pinned: Bool = false,
  is_in_near_folder: Bool = false,
) -> CopyMerit {
  CopyMerit {
    is_pinned,
    is_kept,
    linked_space: space_linked_outside(tree, id),
    named_early: -tree.entries[id].rank,
    is_in_near_folder,
    shallow: -tree.entries[id].depth,
    early_by_name: -id,
  }
}

fn space_linked_outside(tree: Tree, id: EntryId) -> Int {
  tree.entries[id..tree.entries[id].end].sum(entry => {
    :file(file) = entry.kind else return 0
    if tree.files[file].is_linked_outside() { tree.files[file].space } else { 0 }
  })
}

// The order of the folders that one is near. Those that are near themselves, or inside a near one,
// are searched only if no other will do. Ties go by VersionMerit, which takes longer to work out.
pub data Closeness { few_unmatched: Int, named_early: Int }

Closeness is Ordered

pub fn Closeness.of(tree: Tree, kept: EntryId, unmatched: Size) -> Closeness {
  Closeness { few_unmatched: -unmatched, named_early: -tree.entries[kept].rank }
}

// The order of two folders that are near each other, and of those that are as close to a third.
pub data VersionMerit {
  named_early: Int,
  has_unmatched: Bool,
  newest_unmatched: FileTime,  // It's the same for all the folders that have no such file.
  as_copy: CopyMerit,
}

VersionMerit is Ordered

// The folder's unmatched files are those that `other` doesn't match.
pub fn VersionMerit.of(
  listings: Listings,
  folder: EntryId,
  other: EntryId,
  is_kept: Bool,
) -> VersionMerit {
  newest = listings.newest_unmatched(folder, other)
  VersionMerit {
    named_early: -listings.tree.entries[folder].rank,
    has_unmatched: newest is not none,
    newest_unmatched: newest else FileTime.from_seconds(0),
    as_copy: CopyMerit.of(listings.tree, folder, is_kept),
  }
}
