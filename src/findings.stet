// Decides which entries are extra, and which are kept in their place.
import ./contents { Contents }
import ./ledger { Ledger }
import ./tree { EntryId, Tree }

pub data Finding {
  kept: EntryId,
  extras: List<EntryId>,
  waste: Int,            // in bytes
  has_hard_links: Bool,  // some extra file has another name
}

type Planner { tree: read Tree, contents: read Contents, ledger: Ledger, findings: List<Finding> }

// Returns the entry that's best to keep. Removing a file that has a name outside the scan would
// free nothing, so that comes first.
fn Planner.best_to_keep(self, entries: [EntryId]) -> EntryId {
  entries.min_by(id => {
    entry = @tree.entries[id]
    is_linked_outside = entry.kind is :file(file) and @tree.files[file].is_linked_outside()
    (not is_linked_outside, entry.top, entry.depth, id)
  }) else panic("a set of copies isn't empty")
}

fn Planner.record(edit self, kept: EntryId, take extras: List<EntryId>) {
  freed_before = @ledger.freed
  var has_hard_links = false
  for extra in extras {
    :file(file) = @tree.entries[extra].kind else continue
    @ledger.remove_name(file)
    if @tree.files[file].name_count() > 1 { has_hard_links = true }
  }

  @findings.push(Finding { kept, extras, waste: @ledger.freed - freed_before, has_hard_links })
}

fn Planner.settle_files(edit self, copies: [EntryId]) {
  kept = @best_to_keep(copies)
  file = @tree.file_with_bytes(kept) else return
  extras = copies.filter(id => @tree.file_with_bytes(id) != file)
  if not extras.is_empty() { @record(kept, extras) }
}

// Returns the findings in the report's order.
pub fn find(tree: Tree, contents: Contents) -> List<Finding> {
  var planner = Planner { tree, contents, ledger: Ledger.new(tree.files), findings: [] }
  for copies in contents.copies { planner.settle_files(copies) }
  planner.findings.sorted_by(finding => (-finding.waste, finding.extras[0]))
}
