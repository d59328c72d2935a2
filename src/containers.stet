// Looks for a folder that has a copy of everything in another, under any names.
import bitset { BitSet }
import ./contents { ContentId, Contents }
import ./folders { Twins }
import ./tree { EntryId, Tree }

// A content is common if one entry in this many has it. Each such content takes a bit per entry.
const common_one_in = 1024

pub type Containers {
  tree: read Tree,
  contents: read Contents,
  duplicates_by_parent: Set<(EntryId, ContentId)>,
  // for each common content, the folders that have it at any depth
  holders: Map<ContentId, BitSet>,
}

pub fn Containers.new(tree: Tree, contents: Contents) -> Containers {
  var duplicates_by_parent = Set<(EntryId, ContentId)>()
  for id, entry in tree.entries {
    content = contents.of_entry[id] else continue
    if contents.is_duplicated[content] and entry.parent is some(parent) {
      duplicates_by_parent.add((parent, content))
    }
  }

  var holders = Map<ContentId, BitSet>()
  for content, copies in contents.copies {
    if copies.size > tree.entries.size / common_one_in {
      holders[content] = tree.folders_above(copies)
    }
  }

  Containers { tree, contents, duplicates_by_parent, holders }
}

// Returns the folders that have all these contents, or none unless they're all common.
fn Containers.holders_of_all(self, needed: [ContentId]) -> BitSet? {
  var of_all = copy try @holders.get(needed[0])
  for content in needed[1..] { of_all.retain_all(try @holders.get(content)) }
  of_all
}

// Returns true if all that the folder holds is in one subfolder, which makes a clearer finding.
fn Containers.is_wrapper(self, folder: EntryId) -> Bool {
  filled = @tree.children(folder).filter(child => {
    @contents.of_entry[child..@tree.entries[child].end].any(content => content is not none)
  })

  filled is [only] and @tree.entries[only].kind is :folder(_)
}

// Returns a folder that has all the twins' contents, among the entries outside them that count.
// It's one apart from some twin if possible. A folder above them all has to have a copy directly in
// it, or any scattered copies would make the top a container.
pub fn Containers.find(self, twins: Twins, counts: fn(EntryId) -> Bool) -> EntryId? {
  if @is_wrapper(twins.folders[0]) { return none }

  // Any container is above a copy of the rarest content. The rarest also rule one out the soonest.
  needed = twins.contents.sorted_by(content => @contents.copies[content].size)
  var tried = Set<EntryId>(), above_twins = List<EntryId>()
  var starts = @contents.copies[needed[0]][..]
  holders = @holders_of_all(needed)
  while starts.first() is some(start) {
    starts = starts[1..]
    if not counts(start) or twins.holds(@tree, start) { continue }

    var at = start
    while @tree.entries[at].parent is some(folder) and not tried.has(folder) {
      tried.add(folder)
      at = folder
      if not counts(folder) { continue }

      is_above = @tree.within(folder, twins.folders).size == twins.folders.size
      if is_above and not needed.any(content => @duplicates_by_parent.has((folder, content))) {
        continue
      }

      has_all = needed.all(content => {
        @tree.within(folder, @contents.copies[content])
          .any(id => { counts(id) and not twins.holds(@tree, id) })
      })

      if not has_all { continue }
      if not is_above { return folder }
      above_twins.push(folder)
    }

    // The folders above this copy are done, so skip to the next one that could be a container.
    if holders is some(possible) {
      next = possible.first_from(start) else break
      starts = starts[starts.partition_point(id => id < next)..]
    }
  }

  above_twins.max_by(folder => @tree.entries[folder].depth)
}
