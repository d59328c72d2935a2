// Builds upward from the files' contents, to find the folders that might be redundant.
import ./contents { ContentId, Contents }
import ./tree { EntryId, Tree }

type ShapeId = Size

// A folder's shape is the list of its names and what each one is. Shapes are numbered by comparing
// those lists, and not by a hash, so folders with the same number really are identical.
type Part = leaf(ContentId) | folder(ShapeId)
type Shape = List<(Text, Part)>

// Returns none unless everything in the folder is known, and has a copy somewhere.
fn shape_of(tree: Tree, contents: Contents, shape_ids: [ShapeId?], folder: EntryId) -> Shape? {
  if tree.entries[folder].problem is not none { return none }

  var shape = Shape()
  for child in tree.children(folder) {
    part: Part = if contents.of_entry[child] is some(content) {
      if not contents.is_repeated(child) { return none }
      :leaf(content)
    } else {
      :folder(try shape_ids[child])
    }

    shape.push((tree.entries[child].name, part))
  }

  shape
}

// One or more identical folders, in ascending order, and the distinct contents of each.
pub data Twins { folders: List<EntryId>, contents: List<ContentId> }

pub fn Twins.filter(self, is_wanted: fn(EntryId) -> Bool) -> Twins {
  Twins { ..self, folders: @folders.filter(is_wanted) }
}

// Returns true if the entry is in one of the twins. No twin is inside another.
pub fn Twins.holds(self, tree: Tree, id: EntryId) -> Bool {
  before = @folders.partition_point(folder => folder <= id)
  before > 0 and tree.holds(@folders[before - 1], id)
}

// Returns true if the folder is in one of the twins, or is above one.
pub fn Twins.overlap(self, tree: Tree, folder: EntryId) -> Bool {
  @holds(tree, folder) or not tree.within(folder, @folders).is_empty()
}

// Returns the sets of folders that might be redundant. A folder comes before those below it, and
// before those that have only a part of its contents.
pub fn candidates(tree: Tree, contents: Contents) -> List<Twins> {
  var ids = Map<Shape, ShapeId>(), shape_ids = List<ShapeId?>.filled(tree.entries.size, none)
  var shaped = List<(EntryId, ShapeId)>()
  for id, entry in reverse tree.entries {
    if entry.kind is not :folder(_) { continue }
    shape = shape_of(tree, contents, shape_ids, id) else continue
    shape_id = ids.get_or_insert(shape, ids.size)
    shape_ids[id] = shape_id
    shaped.push((id, shape_id))
  }

  var all = List<Twins>()
  for _, members in shaped.group_by(((_, shape_id)) => shape_id) {
    folders = members.map(((id, _)) => id).reversed()
    held = contents.below(tree, folders[0])
    if held.any(content => contents.is_duplicated[content]) {
      all.push(Twins { folders, contents: held })
    }
  }

  all.sort_by(twins => {
    first = twins.folders[0]
    (-twins.contents.size, first - tree.entries[first].end)
  })

  all
}
