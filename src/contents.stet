// Numbers the distinct contents on the drive, so that two entries hold the same thing exactly when
// they have the same number.
import ./tree { Entry, EntryId, FileId, Tree }

pub type ContentId = Size

// An empty file says nothing but its name, and a symbolic link nothing but its target.
type Content = bytes(like: FileId) | empty_file(name: Text) | link(target: List<u8>)

pub data Contents {
  of_entry: List<ContentId?> = [],   // none for a folder, and for what couldn't be compared
  copies: List<List<EntryId>> = [],  // for each content, its entries in ascending order
  is_duplicated: List<Bool> = [],    // for each content, whether separate files have those bytes
}

// True if the file is the leader, or is in a group that starts with it.
pub spec fn is_led_by(groups: [List<FileId>], leader: FileId, file: FileId) -> Bool {
  file == leader or any group in groups { group.has(file) and group[0] == leader }
}

// True if neither entry has a problem, and they're links with one target, empty files with one
// name, or files that have one leader.
pub spec fn are_alike(tree: Tree, groups: [List<FileId>], one: Entry, other: Entry) -> Bool {
  one.problem is none and other.problem is none and match (one.kind, other.kind) {
    (:link(a, _), :link(b, _)) => a == b
    (:file(a), :file(b)) if tree.is_empty_file(a) or tree.is_empty_file(b) =>
      tree.is_empty_file(a) and tree.is_empty_file(b) and one.name == other.name
    (:file(a), :file(b)) => any leader: FileId {
      is_led_by(groups, leader, a) and is_led_by(groups, leader, b)
    }
    else => false
  }
}

// Two entries have the same number only if they're alike.
pub spec fn Contents.is_true_to(self, tree: Tree, groups: [List<FileId>]) -> Bool {
  @of_entry.size == tree.entries.size and every a, one in tree.entries {
    every b, other in tree.entries {
      if @of_entry[a] is not none and @of_entry[a] == @of_entry[b] {
        are_alike(tree, groups, one, other)
      }
    }
  }
}

// Returns, for each file, the first of its group, or the file itself if it's in none.
fn leaders(file_count: Size, groups: [List<FileId>]) -> List<FileId> {
  claim result.size == file_count
  claim every file, leader in result { is_led_by(groups, leader, file) }

  var like = List<FileId>.filled_by(file_count, file => file)
  for group in groups {
    invariant every file, leader in like { is_led_by(groups, leader, file) }

    for file in group { like[file] = group[0] }
  }

  like
}

fn content_of(tree: Tree, like: [FileId], entry: Entry) -> Content? {
  match entry.kind {
    _ if entry.problem is not none => none
    :file(file) if tree.files[file].stamp.size == 0 => :empty_file(entry.name)
    :file(file) => :bytes(like[file])
    :link(target, _) => :link(target)
    :folder(_) | :other => none
  }
}

// Each of `groups` lists files that have the same bytes.
pub fn Contents.of(tree: Tree, groups: [List<FileId>]) -> Contents {
  claim result.of_entry.size == tree.entries.size

  // An entry has a number exactly when it's a file or a link that had no problem.
  claim every id, entry in tree.entries {
    (result.of_entry[id] is not none)
      == (entry.problem is none and entry.kind is :file(_) | :link(_, _))
  }

  claim result.is_true_to(tree, groups)

  like = leaders(tree.files.size, groups)
  var contents = Contents {}, ids = Map<Content, ContentId>()
  spec var numbered = List<Content>()
  for id, entry in tree.entries {
    invariant contents.of_entry.size == id and numbered.size == contents.copies.size
    invariant every known, at in ids { at < numbered.size and numbered[at] == known }
    invariant every done, number in contents.of_entry {
      match number {
        some(at) =>
          at < numbered.size and content_of(tree, like, tree.entries[done]) == numbered[at]
        none => content_of(tree, like, tree.entries[done]) is none
      }
    }

    content = content_of(tree, like, entry) else {
      contents.of_entry.push(none)
      continue
    }

    number = ids.get_or_insert(content, contents.copies.size)
    if number == contents.copies.size {
      contents.copies.push([])
      spec numbered = numbered + [content]
    }

    contents.of_entry.push(number)
    contents.copies[number].push(id)
  }

  contents.is_duplicated = contents.copies.map(copies => {
    copies.any(id => tree.file_with_bytes(id) != tree.file_with_bytes(copies[0]))
  })

  contents
}

// Returns true if another entry has the same content, even if it's a name for the same file.
pub fn Contents.is_repeated(self, id: EntryId) -> Bool {
  @of_entry[id] is some(content) and @copies[content].size > 1
}

// Returns each content that's in the folder, at any depth, once.
pub fn Contents.below(self, tree: Tree, folder: EntryId) -> List<ContentId> {
  var held = @of_entry[folder..tree.entries[folder].end].filter_map(content => content)
  held.sort()
  held.dedup()
  held
}
