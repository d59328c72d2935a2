// Runs whole surveys on generated drives, and checks the findings against a plain list of what was
// written there.
import file_details
import io
import system { FakeDisk }
import ./drives { Version, Versions, disk_path }
import ./findings { Finding, Relation }
import ./likeness { Limit }
import ./selection
import ./survey
import ./tree { Tree }

with Fs, Disk, FileInfo, FileControl = FakeDisk.new()

// The drives use few places, names and texts, so that most of them have repeats.
table Place | path: Str {
  top       | "d/"
  a         | "d/a/"
  b         | "d/b/"
  c         | "d/c/"
  a_s       | "d/a/s/"
  a_t       | "d/a/t/"
  b_s       | "d/b/s/"
  c_s       | "d/c/s/"
}

table Body | text: Str {
  one      | "1"
  two      | "2"
  long     | "333"
  empty    | ""
}

type Name = x | y | z

type Step =
  | write(Place, Name, Body)
  | symlink(Place, Name, target: Name)
  | copy_folder(from: Place, to: Place)
  | link_folder(from: Place, to: Place)
  | link_file(u8, Place, Name)
  | link_outside(u8)
  | deny(u8)

type Steps = List<Step> where it.size <= 16

// One name on the drive. Hard links have the same `file`.
data Item { path: Text, file: Int, text: Text, is_symlink: Bool = false, modified: Int = 0 }
data Model { items: List<Item> = [], denied: List<Int> = [], near_limit: Limit = 20 }

fn Item.has_bytes(self) -> Bool { not @is_symlink and not @text.is_empty() }
fn Item.is_in(self, path: Str) -> Bool { @path == path or @path.starts_with("{path}/") }

fn Item.says(self) -> Text {
  if @is_symlink { return "a link to {@text}" }
  if @text.is_empty() { "an empty {@path.cut_last('/').1 else @path}" } else { @text }
}

fn Model.add(edit self, item: Item, linked_to: Str? = none) {
  if @items.any(other => other.path == item.path) { return }

  io.make_folders(disk_path(item.path.cut_last('/').0), durable: false)
  if item.is_symlink {
    file_details.make_symlink_below(io.Folder.open_to_edit("."), item.path, item.text)
  } else if linked_to is some(original) {
    file_details.make_hard_link(disk_path(original), disk_path(item.path))
  } else {
    Fs.write_file(item.path, item.text)
  }

  @items.push(item)
}

fn Model.copy_folder(edit self, from: Place, to: Place, as_links: Bool) {
  for item in copy @items {
    path = "{to.path}{item.path.strip_prefix(from.path) else continue}"
    if as_links {
      @add(Item { ..item, path }, item.path)
    } else {
      @add(Item { ..item, path, file: @items.size })
    }
  }
}

fn Model.pick_file(self, choice: u8) -> Item? {
  files = @items.filter(item => not item.is_symlink)
  if files.is_empty() { none } else { files[Int(choice) % files.size] }
}

fn Model.build(steps: [Step]) -> Model {
  var model = Model {}
  io.make_folders("d")
  model.add(Item { path: "d/a/x", file: 0, text: "1" })
  for step in steps {
    if model.items.size > 40 { break }  // Each copy can double the drive.
    file = model.items.size
    match step {
      :write(place, name, body) =>
        model.add(Item { path: "{place.path}{name}", file, text: body.text })
      :symlink(place, name, target) =>
        model.add(Item { path: "{place.path}{name}", file, text: target.name, is_symlink: true })
      :copy_folder(from, to) => model.copy_folder(from, to, false)
      :link_folder(from, to) => model.copy_folder(from, to, true)
      :link_file(choice, place, name) => if model.pick_file(choice) is some(item) {
        model.add(Item { ..item, path: "{place.path}{name}" }, item.path)
      }
      :link_outside(choice) => if model.pick_file(choice) is some(item) {
        model.add(Item { ..item, path: "outside/{file}" }, item.path)
      }
      :deny(choice) => if model.pick_file(choice) is some(item) { model.denied.push(item.file) }
    }
  }

  model.deny_files()
  model
}

fn Model.deny_files(self) {
  for item in @items {
    if not item.is_symlink and @denied.has(item.file) {
      file_details.chmod(disk_path(item.path), 0)
    }
  }
}

// Builds a drive from words for `drives.make`, each of which is one file or link.
fn Model.of_words(words: [Text], denied: u8?, near_limit: Limit) -> Model {
  drives.make(words.join(" "))
  var model = Model { near_limit }
  for file, word in words {
    (entry, seconds) = word.cut('@')
    modified = (seconds else "0").to_int() else panic("a time is a number")
    model.items.push(match (entry.cut('='), entry.cut('>'), entry.cut(':')) {
      ((path, some(text)), _, _) => Item { path: "d/{path}", file, text, modified }
      (_, (path, some(text)), _) => Item { path: "d/{path}", file, text, is_symlink: true }
      (_, _, (path, some(original))) => Item { ..model.at("d/{original}")[0], path: "d/{path}" }
      else => panic("a word has a sign")
    })
  }

  if denied is some(choice) and model.pick_file(choice) is some(item) {
    model.denied.push(item.file)
  }

  model.deny_files()
  model
}

fn Model.of_versions(versions: [Version], denied: u8?, near_limit: Limit) -> Model {
  Model.of_words(drives.words_of(versions), denied, near_limit)
}

fn Model.at(self, path: Str) -> List<Item> { @items.filter(item => item.is_in(path)) }

fn Model.folders(self) -> List<Text> {
  var folders = Set<Text>()
  for item in @items {
    var path = item.path[..]
    while item.is_in("d") and path.cut_last('/') is (above, some(_)) {
      folders.add(above)
      path = above
    }
  }

  folders.keys()
}

fn Model.apart_from(self, paths: [Text]) -> Model {
  Model { ..self, items: @items.filter(item => not paths.any(path => item.is_in(path))) }
}

fn Model.listing(self, folder: Str) -> List<Text> {
  @at(folder).map(item => "{item.path.trim_prefix(folder)} {item.says()}").sorted()
}

fn Model.has_copies(self, folder: Str, items: [Item]) -> Bool {
  readable = @at(folder).filter(item => not @denied.has(item.file))
  items.all(
    item => not @denied.has(item.file) and readable.any(other => other.says() == item.says())
  )
}

// Returns true if `folder` has another name for each of these items that takes space.
fn Model.has_names(self, folder: Str, items: [Item]) -> Bool {
  items.all(item => not item.has_bytes() or @at(folder).any(other => other.file == item.file))
}

fn Model.space(self) -> Int {
  var sizes = Map<Int, Int>()
  for item in @items {
    if item.has_bytes() { sizes[item.file] = item.text.size }
  }

  sizes.values().sum()
}

// A near finding's extras are what a reader would remove: all in its folder that has no line.
data Said {
  relation: Relation,
  kept: Text,
  extras: List<Text>,
  waste: Int,
  near: Text? = none,
  lines: List<Text> = [],
}

fn report(model: Model) -> List<Said> {
  (tree, found) = survey.survey(["d"], model.near_limit)
  said_by(model, tree, found)
}

fn said_by(model: Model, tree: Tree, found: [Finding]) -> List<Said> {
  found.map(finding => {
    said = Said {
      relation: finding.relation,
      kept: tree.path(finding.kept),
      extras: finding.extras.map(id => tree.path(id)),
      waste: finding.waste,
    }

    :near(near) = finding.relation else return said
    listed = near.unmatched.map(line => tree.path(line.file))
    Said {
      ..said,
      near: tree.path(near.folder),
      extras: model.apart_from(listed).at(tree.path(near.folder)).map(item => item.path),
      lines: near.unmatched.map(line => "{line.difference.name} {tree.path(line.file)}"),
    }
  })
}

// Returns the kept folder's copy of an item in `folder`, at the same relative path.
fn Model.match_for(self, item: Item, folder: Str, kept: Str) -> Item? {
  path = "{kept}{item.path.trim_prefix(folder)}"
  other = try @items.first_where(other => other.path == path)
  is_denied = @denied.has(item.file) or @denied.has(other.file)
  if other.says() == item.says() and not is_denied { other } else { none }
}

fn Model.unmatched(self, folder: Str, kept: Str) -> List<Item> {
  @at(folder).filter(item => @match_for(item, folder, kept) is none)
}

fn Model.newest_unmatched(self, folder: Str, kept: Str) -> Int {
  @unmatched(folder, kept).map(item => item.modified).max() else -1
}

fn Model.is_near(self, folder: Str, kept: Str) -> Bool {
  if overlap(folder, kept) or @at(folder).any(item => @denied.has(item.file)) { return false }

  matches = @at(folder).filter(item => @match_for(item, folder, kept) is not none)
  unmatched = @at(folder).size - matches.size
  first_names = matches.map(item => item.path.trim_prefix("{folder}/").cut('/').0)
  1 <= unmatched <= @near_limit
    and matches.size >= 4 * unmatched
    and first_names.any(name => name != first_names[0])
    and matches.any(item => item.has_bytes() and @match_for(item, folder, kept)?.file != item.file)
}

// Returns true if each folder is near the other, and the first has the newer unmatched file.
fn Model.supersedes(self, folder: Str, other: Str) -> Bool {
  @is_near(folder, other)
    and @is_near(other, folder)
    and @newest_unmatched(folder, other) > @newest_unmatched(other, folder)
}

fn Model.without_extra_folders(self, all: [Said]) -> Model {
  @apart_from(all.filter(said => said.relation != :same_file).flat_map(said => said.extras))
}

// An extra is more than other names for the files in the kept one.
fn check_extras_are_separate(model: Model, all: [Said]) {
  rest = model.without_extra_folders(all)
  for said in all.filter(said => said.near is none) {
    for extra in said.extras { expect not rest.has_names(said.kept, model.at(extra)) }
  }
}

fn check_is_true(model: Model, said: Said) {
  if said.near is some(near) {
    expect model.is_near(near, said.kept) and not model.supersedes(near, said.kept)
    expect said.lines
      == model.unmatched(near, said.kept).map(item => item.path).sorted().map(path => {
        is_there = not model.at("{said.kept}{path.trim_prefix(near)}").is_empty()
        "{if is_there { "diff" } else { "only" }} {path}"
      })

    return
  }

  for extra in said.extras {
    expect model.apart_from(said.extras).has_copies(said.kept, model.at(extra))
    expect model.listing(extra) == model.listing(said.extras[0])
    if said.relation is :same_folder { expect model.listing(extra) == model.listing(said.kept) }
  }
}

// The findings can be acted on in some order, folders first, in which each frees just its waste.
// Without hard links, any order does.
fn check_wastes(model: Model, all: [Said]) {
  var rest = copy model, waiting = copy all
  while not waiting.is_empty() {
    next = waiting.find_where(said => {
      (said.relation == :same_file) == (waiting[0].relation == :same_file)
        and said.waste == rest.space() - rest.apart_from(said.extras).space()
    }) else panic("no finding frees the waste that it reports")

    rest = rest.apart_from(waiting.remove(next).extras)
  }
}

fn overlap(one: Str, other: Str) -> Bool {
  "{one}/".starts_with("{other}/") or "{other}/".starts_with("{one}/")
}

// No folder that another contains is left to be listed file by file, unless it only has hard links
// to the files of a folder that contains it.
fn check_no_container_is_missed(model: Model, all: [Said]) {
  unsettled = model.without_extra_folders(all)
  folders = model.folders()
  matches = all.filter(said => said.near is not none).flat_map(said => said.extras)
  for folder in folders {
    held = model.at(folder)
    if not held.any(item => item.has_bytes()) or unsettled.at(folder) != held { continue }

    // A wrapper is checked by way of the subfolder that has all its contents.
    if folders.any(inner => inner.starts_with("{folder}/") and model.at(inner) == held) { continue }

    outside = model.apart_from([folder])
    if folders.any(other => outside.has_copies(other, held) and outside.has_names(other, held)) {
      continue
    }

    // An identical folder that's only hard links to this one isn't reported, and doesn't contain
    // it. Nor is one that has a near folder's matches, if this is kept already or has to stay.
    can_go = unsettled.apart_from([folder]).has_copies("d", held)
    pairs = all.filter(said => said.relation != :same_file)
    is_in_pair = pairs.any(said => overlap(said.kept, folder))
    unlisted_twins = folders.filter(twin => {
      is_hollow = matches.any(path => is_in_any(path, [twin]))
      model.listing(twin) == model.listing(folder)
        and ((is_hollow and (is_in_pair or not can_go)) or model.has_names(folder, model.at(twin)))
    })

    // If it's in no reported pair, the drive as it stands has no container for it, extras and all.
    // That doesn't apply if it has the last copy of something.
    extras = pairs.flat_map(said => said.extras)
    for other in folders {
      if overlap(other, folder) { continue }

      expect not unsettled.apart_from(unlisted_twins).has_copies(other, held)
      is_extra = extras.any(extra => "{other}/".starts_with("{extra}/"))
      if can_go and not is_in_pair and not is_extra {
        expect not model.apart_from(unlisted_twins).has_copies(other, held)
      }
    }
  }
}

// Returns true if some folder apart from this one has real copies of all that's in it, among the
// `unsettled` items. An identical folder is no container.
fn Model.has_real_container(self, unsettled: Model, folder: Str) -> Bool {
  held = @at(folder)
  folders = @folders()
  rest = unsettled.apart_from(folders.filter(twin => @listing(twin) == @listing(folder)))
  files = held.filter(item => item.has_bytes()).map(item => item.file)
  real = Model { ..rest, items: rest.items.filter(item => not files.has(item.file)) }
  folders.any(other => not overlap(other, folder) and real.has_copies(other, held))
}

// However many names a file has, it isn't left to the single files if they could all go as parts of
// contained folders.
fn check_links_hide_no_container(model: Model, all: [Said]) {
  if all.any(said => said.near is not none) { return }

  unsettled = model.without_extra_folders(all)
  contained = model.folders().filter(folder => model.has_real_container(unsettled, folder))
  for _, names in unsettled.at("d").filter(item => item.has_bytes()).group_by(item => item.file) {
    expect not names.all(item => contained.has(item.path.cut_last('/').0))
  }
}

fn is_in_any(path: Str, folders: [Text]) -> Bool {
  folders.any(folder => "{path}/".starts_with("{folder}/"))
}

// Returns true if a chain of near findings leads from `kept` back to `folder`.
fn leads_back(all: [Said], kept: Str, folder: Str) -> Bool {
  overlap(kept, folder) or all.any(said => {
    said.near is some(near) and overlap(near, kept) and leads_back(all, said.kept, folder)
  })
}

// A folder that's extra without near findings is in no near pair, unless its finding may have been
// outranked: it's below a pair's kept folder, and isn't a near one's subfolder with matches.
fn is_barred(all: [Said], plain: [Said], folder: Str) -> Bool {
  pairs = all.filter(said => said.near is not none)
  is_hollow = pairs.any(said => {
    said.near != folder
      and said.near is some(near)
      and is_in_any(folder, [near])
      and said.extras.any(path => is_in_any(path, [folder]))
  })

  is_paired = pairs.any(said => said.kept == folder)
  is_freed = pairs.any(said => folder.starts_with("{said.kept}/")) and (is_paired or not is_hollow)
  is_in_any(folder, plain.flat_map(said => said.extras)) and not is_freed
}

// Each outermost folder that's near a better one is reported, with the best folder to keep.
fn check_near_choices(model: Model, all: [Said], plain: [Said]) {
  nears = all.filter_map(said => said.near)
  extras = all.filter(said => said.near is none).flat_map(said => said.extras)

  expect plain.all(said => said.near is none)
  folders = model.folders().filter(folder => {
    not is_in_any(folder, extras) and not is_barred(all, plain, folder)
  })

  expect nears.all(near => folders.has(near))
  for folder in folders {
    choices =
      folders.filter(kept => model.is_near(folder, kept) and not leads_back(all, kept, folder))
    said = all.first_where(said => said.near == folder) else {
      if is_in_any(folder, nears) { continue }

      // A newer version doesn't go in its place, unless it's superseded in turn.
      for other in all {
        if other.near is some(near)
            and model.supersedes(near, folder)
            and leads_back(all, near, folder) {
          expect model.is_near(other.kept, near)
        }
      }

      // Any folder that this one is near was less fit to keep, and has gone to some other.
      for kept in choices {
        expect model.is_near(kept, folder)
        expect model.newest_unmatched(folder, kept) >= model.newest_unmatched(kept, folder)
        expect is_in_any(kept, nears) or leads_back(all, folder, kept)
      }

      continue
    }

    expect choices.has(said.kept) and nears.count(near => overlap(near, folder)) == 1
    whole = choices.filter(kept => not is_in_any(kept, nears))
    best = whole.map(kept => closeness(model, folder, kept)).min() else continue
    expect whole.has(said.kept) and closeness(model, folder, said.kept) == best
  }
}

fn closeness(model: Model, folder: Str, kept: Str) -> (Int, Int) {
  (model.unmatched(folder, kept).size, -model.newest_unmatched(kept, folder))
}

fn Model.frees_total(self, all: [Said]) -> Bool {
  rest = @apart_from(all.flat_map(said => said.extras))
  all.sum(said => said.waste) == @space() - rest.space()
}

// Tries `--min` at each finding's waste, and just above it.
fn check_minimums(model: Model, tree: Tree, found: [Finding]) {
  all = said_by(model, tree, found)
  for min_waste in Set.of(all.flat_map(said => [said.waste, said.waste + 1])) {
    shown = said_by(model, tree, selection.to_show(tree, found, min_waste))
    expect shown == all.filter(said => said.waste >= min_waste or shown.has(said))
    expect model.frees_total(shown)

    // A smaller finding is shown only if the total would be false without it.
    for small in shown.filter(said => said.waste < min_waste) {
      expect not model.frees_total(shown.filter(said => said != small))
    }
  }
}

fn check_report(model: Model) {
  (tree, found) = survey.survey(["d"], model.near_limit)
  check_minimums(model, tree, found)

  all = said_by(model, tree, found)
  for said in all { check_is_true(model, said) }
  check_extras_are_separate(model, all)
  check_wastes(model, all)
  check_no_container_is_missed(model, all)
  check_links_hide_no_container(model, all)
  has_near = all.any(said => said.near is not none)
  plain = if has_near { report(Model { ..model, near_limit: 0 }) } else { all }
  check_near_choices(model, all, plain)
  expect all.map(said => (said.relation == :same_file, -said.waste)).is_sorted()

  // Nothing at or below an extra entry is named again.
  extras = all.flat_map(said => said.extras)
  named = extras + all.map(said => said.kept)
  for extra in extras {
    expect named.count(path => path == extra or path.starts_with("{extra}/")) == 1
  }

  // Removing all that's extra loses nothing, frees exactly the waste, and leaves no duplicates.
  rest = model.apart_from(extras)
  for extra in extras { expect rest.has_copies("d", model.at(extra)) }
  expect all.sum(said => said.waste) == model.space() - rest.space()
  comparable = rest.at("d").filter(item => item.has_bytes() and not model.denied.has(item.file))
  for item in comparable {
    expect comparable.all(other => other.text != item.text or other.file == item.file)
  }
}

test "the findings are true, safe and complete" (steps: Steps) { check_report(Model.build(steps)) }

type PlainSteps = List<(Place, Name, Bool)> where it.size <= 12

test "the same holds on a drive of plain files, where folders often contain each other" (
  files: PlainSteps,
) {
  check_report(Model.build(files.map(((place, name, is_one)) => {
    Step.write(place, name, if is_one { :one } else { :long })
  })))
}

// Each is a new file, or else a hard link to an earlier one.
type LinkedSteps = List<(Place, Name, Bool, u8?)> where it.size <= 12

test "the same holds on a drive where many of the names are hard links" (files: LinkedSteps) {
  check_report(Model.build(files.map(((place, name, is_one, original)) => {
    if original is some(choice) { return Step.link_file(choice, place, name) }
    Step.write(place, name, if is_one { :one } else { :long })
  })))
}

// A folder has two of the three texts, or just one if both are the same.
type Picks = List<(Place, Name, Name)> where it.size <= 8

table body_of(name: Name) -> Body {
  :x => :one
  :y => :two
  :z => :long
}

test "the same holds on a drive where folders share only some of their files" (picks: Picks) {
  check_report(Model.build(picks.flat_map(((place, one, other)) => {
    [Step.write(place, one, body_of(one)), Step.write(place, other, body_of(other))]
  })))
}

// Each is a name for one of two files with that text, so folders often share all of theirs.
type SharedFiles = List<(Place, Name, Name, Bool)> where it.size <= 12

test "the same holds on a drive of snapshots, which have a few files under many names" (
  names: SharedFiles,
) {
  var words = List<Text>(), originals = Map<(Name, Bool), Text>(), paths = Set<Text>()
  for (place, name, text, is_copy) in names {
    path = "{place.path.trim_prefix("d/")}{name}"
    if not paths.add(path) { continue }
    original = originals.get_or_insert((text, is_copy), path)
    words.push(if original == path { "{path}={body_of(text).text}" } else { "{path}:{original}" })
  }

  check_report(Model.of_words(words, none, 20))
}

test "the same holds on a drive of versions of one project" (
  versions: Versions,
  denied: u8?,
  is_strict: Bool,
) {
  check_report(Model.of_versions(versions, denied, if is_strict { 1 } else { 20 }))
}

test "an outer pair outranks a pair of subfolders, even by way of a third folder" {
  versions: Versions = [
    Version { home: :a, is_small: true, edits: [(0, :removed), (2, :symlink)] },
    Version { home: :b_j, is_small: false, edits: [] },
    Version { home: :a_k, is_small: false, edits: [(2, :symlink)] },
    Version { home: :e, is_small: false, edits: [] },
  ]

  check_report(Model.of_versions(versions, 3, 20))
}

test "a contained folder isn't near, even if the one above it is near for a round" {
  versions: Versions = [
    Version { home: :c, is_small: false, edits: [(0, :rewritten_later)] },
    Version { home: :b, is_small: true, edits: [] },
    Version { home: :a, is_small: false, edits: [(7, :empty), (2, :renamed)] },
    Version { home: :a_j, is_small: false, edits: [(1, :removed), (2, :renamed)] },
    Version { home: :b_j, is_small: false, edits: [(1, :rewritten)] },
  ]

  check_report(Model.of_versions(versions, none, 20))
}

test "a contained folder isn't near, however a tie between versions falls" {
  versions: Versions = [
    Version { home: :a_j, is_small: false, edits: [(0, :symlink)] },
    Version { home: :b, is_small: true, edits: [(0, :empty)] },
    Version { home: :a_k, is_small: true, edits: [] },
    Version { home: :e, is_small: false, edits: [(1, :rewritten)] },
  ]

  check_report(Model.of_versions(versions, 1, 20))
}

test "a folder stays if its containers have only extra copies of some of its files" {
  versions: Versions = [
    Version { home: :e, is_small: false, edits: [(2, :removed)] },
    Version { home: :c, is_small: true, edits: [(0, :symlink)] },
    Version { home: :b_j, is_small: false, edits: [] },
    Version { home: :b, is_small: false, edits: [(2, :renamed), (0, :empty)] },
    Version { home: :c_j, is_small: false, edits: [] },
  ]

  check_report(Model.of_versions(versions, 0, 1))
}

test "a contained folder isn't near, even if a pair changes its container" {
  versions: Versions = [
    Version { home: :e, is_small: false, edits: [(2, :rewritten_later)] },
    Version { home: :c_j, is_small: false, edits: [(1, :rewritten)] },
    Version { home: :a, is_small: false, edits: [(2, :renamed), (0, :removed)] },
    Version { home: :a_j, is_small: false, edits: [(2, :rewritten), (0, :rewritten_later)] },
  ]

  check_report(Model.of_versions(versions, none, 1))
}

test "the rounds end even if the pairs and the other findings change each other in a circle" {
  versions: Versions = [
    Version { home: :a, is_small: false, edits: [(0, :empty), (2, :rewritten_later)] },
    Version { home: :b, is_small: false, edits: [(0, :removed)] },
    Version { home: :a_k, is_small: true, edits: [(0, :rewritten)] },
    Version { home: :b_j, is_small: false, edits: [] },
  ]

  check_report(Model.of_versions(versions, none, 1))
}

test "a pair is found even if a tie could fall the other way in each round" {
  versions: Versions = [
    Version { home: :a, is_small: false, edits: [(0, :symlink)] },
    Version { home: :c, is_small: false, edits: [(2, :empty), (1, :rewritten)] },
    Version { home: :b_j, is_small: false, edits: [(0, :rewritten)] },
    Version { home: :a_k, is_small: false, edits: [] },
  ]

  check_report(Model.of_versions(versions, none, 20))
}

test "a pair gets its best kept folder, though that leads back until another pair gets its own" {
  versions: Versions = [
    Version { home: :c_j, is_small: false, edits: [(0, :symlink)] },
    Version { home: :b, is_small: false, edits: [] },
    Version { home: :a_k, is_small: false, edits: [(0, :rewritten)] },
    Version { home: :c, is_small: false, edits: [(0, :rewritten_later)] },
  ]

  check_report(Model.of_versions(versions, none, 20))
}

test "a folder that's above only one of two identical folders can contain them both" {
  check_report(Model.build([
    :write(:a_t, :x, :one),
    :write(:a, :z, :two),
    :symlink(:c, :x, :z),
    :deny(8),
    :symlink(:a_t, :y, :z),
    :copy_folder(:top, :c),
  ]))
}

test "a folder of hard links is no container for the identical one that has a repeat" {
  check_report(Model.build([
    :write(:c_s, :y, :long),
    :link_file(1, :c_s, :z),
    :write(:b, :y, :long),
    :link_file(1, :b, :z),
  ]))
}

test "a folder of hard links is no container for an identical one that's in a wrapper" {
  check_report(Model.build([
    :write(:c, :z, :one),
    :link_file(1, :b_s, :z),
    :link_file(1, :c, :y),
    :write(:b_s, :y, :one),
    :link_file(0, :a_t, :y),
  ]))
}

// Gives a new name to each folder that has this one.
fn Model.rename_folders(edit self, name: Str, new_name: Str) {
  for folder in @folders().sorted().reversed() {
    above = folder.strip_suffix("/{name}") else continue
    io.rename(disk_path(folder), disk_path("{above}/{new_name}"), durable: false)
  }

  for edit item in @items {
    item.path =
      item.path.split('/').map(part => Text(if part == name { new_name } else { part })).join("/")
  }
}

// Returns the findings' paths as they'd be with .git for .gits, in no useful order.
fn paths_in(all: [Said]) -> List<Text> {
  all.map(said => "{said.kept} {said.near else ""} {said.extras}".replace(".gits", ".git")).sorted()
}

// Calling some folders .git takes just what's inside them off the report.
fn check_git_is_spared(take model: Model, name: Str) {
  model.rename_folders(name, ".gits")
  ordinary = report(model)
  model.rename_folders(".gits", ".git")
  (tree, found) = survey.survey(["d"], model.near_limit)
  all = said_by(model, tree, found)
  expect paths_in(all) == paths_in(ordinary.filter_map(said => {
    if said.near is some(near) {
      return if near.contains("/.gits/") { none } else { said }
    }

    extras = said.extras.filter(extra => not extra.contains("/.gits/"))
    if extras.is_empty() { none } else { Said { ..said, extras } }
  }))

  for said in all { check_is_true(model, said) }
  check_wastes(model, all)
  check_minimums(model, tree, found)
  extras = all.flat_map(said => said.extras)
  for extra in extras {
    expect model.apart_from(extras).has_copies("d", model.at(extra))
  }
}

test "what's inside a .git folder is spared, and no other choice changes" (steps: Steps) {
  check_git_is_spared(Model.build(steps), each("a", "b", "s"))
}

test "the same for .git folders among versions of one project" (versions: Versions) {
  check_git_is_spared(Model.of_versions(versions, none, 20), each("a", "j", "s"))
}

fn check_words(words: Str) {
  check_report(Model.of_words(words.words().map(word => Text(word)), none, 20))
}

test "a folder isn't passed over for a container that goes itself" {
  check_words("b/x=1 a/t/x=2 a/s/x=1 c/x:a/s/x a/s/y:b/x c/s/y:a/s/x b/s/x=333 a/x:b/s/x")
}

test "a folder that was only links in one attempt can go in the next" {
  check_words("a/x=1 c/s/y:a/x a/s/x=1 c/s/x:a/s/x a/t/y:a/x b/s/y=1 b/y=1")
}

test "a folder that was only links in one attempt can be kept for an identical one in the next" {
  check_words("a/x=2 b/s/x:a/x a/y=2 b/x=1 b/s/y:a/x c/s/y=1 c/s/x:a/x y:b/x")
}

test "an extra is more than links to its keep, even if the folder that was kept for it goes late" {
  check_words("c/z=2 c/y=1 a/s/y=2 b/s/y:c/z a/z=333 c/s/x:a/s/y")
}

test "a folder that goes late doesn't rely on extras for which a part of it was kept" {
  check_words("""
    c/own=0 c/x=1 c/s/y=2 c/s/z=3 c/s/t/v:c/s/y c/s/t/z:c/s/z f/m/v:c/s/y f/z:c/s/z
    d/x=1 d/s/y=2 d/s/z=3 d/s/t/z=3 a/v:d/x a/s/y:d/s/y a/s/w:d/s/z a/s/t/z:d/s/t/z
    e/x=1 e/m/s/y=2 e/s/w=3 e/s/t/w=3 e/p/z=3
    """)
}
