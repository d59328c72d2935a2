// Numbers the distinct contents on the drive, so that two entries hold the same thing exactly when
// they have the same number.
import ./tree { EntryId, FileId, Tree }

pub type ContentId = Size

// An empty file says nothing but its name, and a symbolic link nothing but its target.
type Content = bytes(like: FileId) | empty_file(name: Text) | link(target: List<u8>)

pub data Contents {
  of_entry: List<ContentId?> = [],   // none for a folder, and for what couldn't be compared
  copies: List<List<EntryId>> = [],  // for each content, its entries in ascending order
  is_duplicated: List<Bool> = [],    // for each content, whether separate files have those bytes
}

// Each of `groups` lists files that have the same bytes.
pub fn Contents.of(tree: Tree, groups: [List<FileId>]) -> Contents {
  var like = List.filled_by(tree.files.size, file => file)
  for group in groups {
    for file in group { like[file] = group[0] }
  }

  var contents = Contents {}, ids = Map<Content, ContentId>()
  for id, entry in tree.entries {
    content: Content? = match entry.kind {
      _ if entry.problem is not none => none
      :file(file) if tree.files[file].stamp.size == 0 => :empty_file(entry.name)
      :file(file) => :bytes(like[file])
      :link(target) => :link(target)
      :folder(_) | :other => none
    }

    number = content.map(known => ids.get_or_insert(known, contents.copies.size))
    contents.of_entry.push(number)
    if number is some(at) {
      contents.copies.grow_to(max(at + 1, contents.copies.size), [])
      contents.copies[at].push(id)
    }
  }

  contents.is_duplicated = contents.copies.map(copies => {
    copies.any(id => tree.file_with_bytes(id) != tree.file_with_bytes(copies[0]))
  })

  contents
}

// Returns true if another entry has the same content, even if it's a name for the same file.
pub fn Contents.is_repeated(self, id: EntryId) -> Bool {
  @of_entry[id] is some(content) and @copies[content].size > 1
}

// Returns each content that's in the folder, at any depth, once.
pub fn Contents.below(self, tree: Tree, folder: EntryId) -> List<ContentId> {
  var held = @of_entry[folder..tree.entries[folder].end].filter_map(content => content)
  held.sort()
  held.dedup()
  held
}
