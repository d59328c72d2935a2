// A plain list of what was written to a drive, and slow, obvious answers about it. It shares no
// logic with the program.
import file_details
import io
import system { FakeDisk }
import /src/drives { Version, disk_path }
import /src/likeness { Limit }

with Fs, Disk, FileInfo, FileControl = FakeDisk.new()

// The drives use few places, names and texts, so that most of them have repeats.
pub table Place | path: Str {
  top           | "d/"
  a             | "d/a/"
  b             | "d/b/"
  c             | "d/c/"
  a_s           | "d/a/s/"
  a_t           | "d/a/t/"
  b_s           | "d/b/s/"
  c_s           | "d/c/s/"
}

pub table Body | text: Str {
  one          | "1"
  two          | "2"
  long         | "333"
  empty        | ""
}

pub type Name = x | y | z

pub type Step =
  | write(Place, Name, Body)
  | symlink(Place, Name, target: Name)
  | copy_folder(from: Place, to: Place)
  | link_folder(from: Place, to: Place)
  | link_file(u8, Place, Name)
  | link_outside(u8)
  | deny(u8)

// One name on the drive. Hard links have the same `file`.
pub data Item { path: Text, file: Int, text: Text, is_symlink: Bool = false, modified: Int = 0 }
pub data Model { items: List<Item> = [], denied: List<Int> = [], near_limit: Limit = 20 }

pub fn Item.has_bytes(self) -> Bool { not @is_symlink and not @text.is_empty() }
fn Item.is_in(self, path: Str) -> Bool { @path == path or @path.starts_with("{path}/") }

fn Item.says(self) -> Text {
  if @is_symlink { return "a link to {@text}" }
  if @text.is_empty() { "an empty {@path.cut_last('/').1 else @path}" } else { @text }
}

// Making a drive and its model together

fn Model.add(edit self, item: Item, linked_to: Str? = none) {
  if @items.any(other => other.path == item.path) { return }

  io.make_folders(disk_path(item.path.cut_last('/').0), durable: false)
  if item.is_symlink {
    file_details.make_symlink_below(io.Folder.open_to_edit("."), item.path, item.text)
  } else if linked_to is some(original) {
    file_details.make_hard_link(disk_path(original), disk_path(item.path))
  } else {
    Fs.write_file(item.path, item.text)
  }

  @items.push(item)
}

fn Model.copy_folder(edit self, from: Place, to: Place, as_links: Bool) {
  for item in copy @items {
    path = "{to.path}{item.path.strip_prefix(from.path) else continue}"
    if as_links {
      @add(Item { ..item, path }, item.path)
    } else {
      @add(Item { ..item, path, file: @items.size })
    }
  }
}

fn Model.pick_file(self, choice: u8) -> Item? {
  files = @items.filter(item => not item.is_symlink)
  if files.is_empty() { none } else { files[Int(choice) % files.size] }
}

fn Model.deny_files(self) {
  for item in @items {
    if not item.is_symlink and @denied.has(item.file) {
      file_details.chmod(disk_path(item.path), 0)
    }
  }
}

pub fn Model.build(steps: [Step]) -> Model {
  var model = Model {}
  io.make_folders("d")
  model.add(Item { path: "d/a/x", file: 0, text: "1" })
  for step in steps {
    if model.items.size > 40 { break }  // Each copy can double the drive.
    file = model.items.size
    match step {
      :write(place, name, body) =>
        model.add(Item { path: "{place.path}{name}", file, text: body.text })
      :symlink(place, name, target) =>
        model.add(Item { path: "{place.path}{name}", file, text: target.name, is_symlink: true })
      :copy_folder(from, to) => model.copy_folder(from, to, false)
      :link_folder(from, to) => model.copy_folder(from, to, true)
      :link_file(choice, place, name) => if model.pick_file(choice) is some(item) {
        model.add(Item { ..item, path: "{place.path}{name}" }, item.path)
      }
      :link_outside(choice) => if model.pick_file(choice) is some(item) {
        model.add(Item { ..item, path: "outside/{file}" }, item.path)
      }
      :deny(choice) => if model.pick_file(choice) is some(item) { model.denied.push(item.file) }
    }
  }

  model.deny_files()
  model
}

// Builds a drive from words for `drives.make`, each of which is one file or link.
pub fn Model.of_words(words: [Text], denied: u8?, near_limit: Limit) -> Model {
  drives.make(words.join(" "))
  var model = Model { near_limit }
  for file, word in words {
    (entry, seconds) = word.cut('@')
    modified = (seconds else "0").to_int() else panic("a time is a number")
    model.items.push(match (entry.cut('='), entry.cut('>'), entry.cut(':')) {
      ((path, some(text)), _, _) => Item { path: "d/{path}", file, text, modified }
      (_, (path, some(text)), _) => Item { path: "d/{path}", file, text, is_symlink: true }
      (_, _, (path, some(original))) => Item { ..model.at("d/{original}")[0], path: "d/{path}" }
      else => panic("a word has a sign")
    })
  }

  if denied is some(choice) and model.pick_file(choice) is some(item) {
    model.denied.push(item.file)
  }

  model.deny_files()
  model
}

pub fn Model.of_versions(versions: [Version], denied: u8?, near_limit: Limit) -> Model {
  Model.of_words(drives.words_of(versions), denied, near_limit)
}

// Gives a new name to each folder that has this one.
pub fn Model.rename_folders(edit self, name: Str, new_name: Str) {
  for folder in @folders().sorted().reversed() {
    above = folder.strip_suffix("/{name}") else continue
    io.rename(disk_path(folder), disk_path("{above}/{new_name}"), durable: false)
  }

  for edit item in @items {
    item.path =
      item.path.split('/').map(part => Text(if part == name { new_name } else { part })).join("/")
  }
}

// What's on the drive

pub fn Model.at(self, path: Str) -> List<Item> { @items.filter(item => item.is_in(path)) }

pub fn Model.folders(self) -> List<Text> {
  var folders = Set<Text>()
  for item in @items {
    var path = item.path[..]
    while item.is_in("d") and path.cut_last('/') is (above, some(_)) {
      folders.add(above)
      path = above
    }
  }

  folders.keys()
}

pub fn Model.apart_from(self, paths: [Text]) -> Model {
  Model { ..self, items: @items.filter(item => not paths.any(path => item.is_in(path))) }
}

pub fn Model.listing(self, folder: Str) -> List<Text> {
  @at(folder).map(item => "{item.path.trim_prefix(folder)} {item.says()}").sorted()
}

pub fn Model.space(self) -> Int {
  var sizes = Map<Int, Int>()
  for item in @items {
    if item.has_bytes() { sizes[item.file] = item.text.size }
  }

  sizes.values().sum()
}

pub fn overlap(one: Str, other: Str) -> Bool {
  "{one}/".starts_with("{other}/") or "{other}/".starts_with("{one}/")
}

pub fn is_in_any(path: Str, folders: [Text]) -> Bool {
  folders.any(folder => "{path}/".starts_with("{folder}/"))
}

// Copies and containers

pub fn Model.has_copies(self, folder: Str, items: [Item]) -> Bool {
  readable = @at(folder).filter(item => not @denied.has(item.file))
  items.all(
    item => not @denied.has(item.file) and readable.any(other => other.says() == item.says())
  )
}

// Returns true if `folder` has another name for each of these items that takes space.
pub fn Model.has_names(self, folder: Str, items: [Item]) -> Bool {
  items.all(item => not item.has_bytes() or @at(folder).any(other => other.file == item.file))
}

// Returns true if some folder apart from this one has real copies of all that's in it, among the
// `unsettled` items. An identical folder is no container.
pub fn Model.has_real_container(self, unsettled: Model, folder: Str) -> Bool {
  held = @at(folder)
  folders = @folders()
  rest = unsettled.apart_from(folders.filter(twin => @listing(twin) == @listing(folder)))
  files = held.filter(item => item.has_bytes()).map(item => item.file)
  real = Model { ..rest, items: rest.items.filter(item => not files.has(item.file)) }
  folders.any(other => not overlap(other, folder) and real.has_copies(other, held))
}

// Near folders

// Returns the kept folder's copy of an item in `folder`, at the same relative path.
fn Model.match_for(self, item: Item, folder: Str, kept: Str) -> Item? {
  path = "{kept}{item.path.trim_prefix(folder)}"
  other = try @items.first_where(other => other.path == path)
  is_denied = @denied.has(item.file) or @denied.has(other.file)
  if other.says() == item.says() and not is_denied { other } else { none }
}

pub fn Model.unmatched(self, folder: Str, kept: Str) -> List<Item> {
  @at(folder).filter(item => @match_for(item, folder, kept) is none)
}

pub fn Model.newest_unmatched(self, folder: Str, kept: Str) -> Int {
  @unmatched(folder, kept).map(item => item.modified).max() else -1
}

pub fn Model.is_near(self, folder: Str, kept: Str) -> Bool {
  if overlap(folder, kept) or @at(folder).any(item => @denied.has(item.file)) { return false }

  matches = @at(folder).filter(item => @match_for(item, folder, kept) is not none)
  unmatched = @at(folder).size - matches.size
  first_names = matches.map(item => item.path.trim_prefix("{folder}/").cut('/').0)
  1 <= unmatched <= @near_limit
    and matches.size >= 4 * unmatched
    and first_names.any(name => name != first_names[0])
    and matches.any(item => item.has_bytes() and @match_for(item, folder, kept)?.file != item.file)
}

// Returns true if each folder is near the other, and the first has the newer unmatched file.
pub fn Model.supersedes(self, folder: Str, other: Str) -> Bool {
  @is_near(folder, other)
    and @is_near(other, folder)
    and @newest_unmatched(folder, other) > @newest_unmatched(other, folder)
}
