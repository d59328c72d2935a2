// Runs whole surveys on generated drives, and checks the findings against a plain list of what was
// written there.
import file_details
import io
import system { FakeDisk }
import ./findings { Relation }
import ./survey

with Fs, Disk, FileInfo, FileControl = FakeDisk.new()

// The drives use few places, names and texts, so that most of them have repeats.
table Place | path: Str {
  top       | "d/"
  a         | "d/a/"
  b         | "d/b/"
  c         | "d/c/"
  a_s       | "d/a/s/"
  a_t       | "d/a/t/"
  b_s       | "d/b/s/"
  c_s       | "d/c/s/"
}

table Body | text: Str {
  one      | "1"
  two      | "2"
  long     | "333"
  empty    | ""
}

type Name = x | y | z

type Step =
  | write(Place, Name, Body)
  | symlink(Place, Name, target: Name)
  | copy_folder(from: Place, to: Place)
  | link_folder(from: Place, to: Place)
  | link_file(u8, Place, Name)
  | link_outside(u8)
  | deny(u8)

type Steps = List<Step> where it.size <= 16

// One name on the drive. Hard links have the same `file`.
data Item { path: Text, file: Int, text: Text, is_symlink: Bool = false }
data Model { items: List<Item> = [], denied: List<Int> = [] }

fn Item.has_bytes(self) -> Bool { not @is_symlink and not @text.is_empty() }
fn Item.is_in(self, path: Str) -> Bool { @path == path or @path.starts_with("{path}/") }

fn Item.says(self) -> Text {
  if @is_symlink { return "a link to {@text}" }
  if @text.is_empty() { "an empty {@path.cut_last('/').1 else @path}" } else { @text }
}

fn disk_path(path: Str) -> Path {
  here: Path = "."
  here.inside(path) else panic("the model's paths are relative")
}

fn Model.add(edit self, item: Item, linked_to: Str? = none) {
  if @items.any(other => other.path == item.path) { return }

  io.make_folders(disk_path(item.path.cut_last('/').0), durable: false)
  if item.is_symlink {
    file_details.make_symlink_below(io.Folder.open_to_edit("."), item.path, item.text)
  } else if linked_to is some(original) {
    file_details.make_hard_link(disk_path(original), disk_path(item.path))
  } else {
    Fs.write_file(item.path, item.text)
  }

  @items.push(item)
}

fn Model.copy_folder(edit self, from: Place, to: Place, as_links: Bool) {
  for item in copy @items {
    path = "{to.path}{item.path.strip_prefix(from.path) else continue}"
    if as_links {
      @add(Item { ..item, path }, item.path)
    } else {
      @add(Item { ..item, path, file: @items.size })
    }
  }
}

fn Model.pick_file(self, choice: u8) -> Item? {
  files = @items.filter(item => not item.is_symlink)
  if files.is_empty() { none } else { files[Int(choice) % files.size] }
}

fn Model.build(steps: [Step]) -> Model {
  var model = Model {}
  io.make_folders("d")
  model.add(Item { path: "d/a/x", file: 0, text: "1" })
  for step in steps {
    if model.items.size > 40 { break }  // Each copy can double the drive.
    file = model.items.size
    match step {
      :write(place, name, body) =>
        model.add(Item { path: "{place.path}{name}", file, text: body.text })
      :symlink(place, name, target) =>
        model.add(Item { path: "{place.path}{name}", file, text: target.name, is_symlink: true })
      :copy_folder(from, to) => model.copy_folder(from, to, false)
      :link_folder(from, to) => model.copy_folder(from, to, true)
      :link_file(choice, place, name) => if model.pick_file(choice) is some(item) {
        model.add(Item { ..item, path: "{place.path}{name}" }, item.path)
      }
      :link_outside(choice) => if model.pick_file(choice) is some(item) {
        model.add(Item { ..item, path: "outside/{file}" }, item.path)
      }
      :deny(choice) => if model.pick_file(choice) is some(item) { model.denied.push(item.file) }
    }
  }

  for item in model.items {
    if not item.is_symlink and model.denied.has(item.file) {
      file_details.chmod(disk_path(item.path), 0)
    }
  }

  model
}

fn Model.at(self, path: Str) -> List<Item> { @items.filter(item => item.is_in(path)) }

fn Model.apart_from(self, paths: [Text]) -> Model {
  Model { ..self, items: @items.filter(item => not paths.any(path => item.is_in(path))) }
}

fn Model.listing(self, folder: Str) -> List<Text> {
  @at(folder).map(item => "{item.path.trim_prefix(folder)} {item.says()}").sorted()
}

fn Model.has_copies(self, folder: Str, items: [Item]) -> Bool {
  readable = @at(folder).filter(item => not @denied.has(item.file))
  items.all(
    item => not @denied.has(item.file) and readable.any(other => other.says() == item.says())
  )
}

// Returns true if `folder` has another name for each of these items that takes space.
fn Model.has_names(self, folder: Str, items: [Item]) -> Bool {
  items.all(item => not item.has_bytes() or @at(folder).any(other => other.file == item.file))
}

fn Model.space(self) -> Int {
  var sizes = Map<Int, Int>()
  for item in @items {
    if item.has_bytes() { sizes[item.file] = item.text.size }
  }

  sizes.values().sum()
}

data Said { relation: Relation, kept: Text, extras: List<Text>, waste: Int }

fn report() -> List<Said> {
  (tree, found) = survey.survey(["d"])
  found.map(finding => Said {
    relation: finding.relation,
    kept: tree.path(finding.kept),
    extras: finding.extras.map(id => tree.path(id)),
    waste: finding.waste,
  })
}

fn Model.without_extra_folders(self, all: [Said]) -> Model {
  @apart_from(all.filter(said => said.relation != :same_file).flat_map(said => said.extras))
}

// An extra is more than other names for the files in the kept one.
fn check_extras_are_separate(model: Model, all: [Said]) {
  rest = model.without_extra_folders(all)
  for said in all {
    for extra in said.extras { expect not rest.has_names(said.kept, model.at(extra)) }
  }
}

fn check_is_true(model: Model, said: Said) {
  for extra in said.extras {
    expect model.apart_from(said.extras).has_copies(said.kept, model.at(extra))
    expect model.listing(extra) == model.listing(said.extras[0])
    if said.relation is :same_folder { expect model.listing(extra) == model.listing(said.kept) }
  }
}

// The findings can be acted on in some order, folders first, in which each frees just its waste.
// Without hard links, any order does.
fn check_wastes(model: Model, all: [Said]) {
  var rest = copy model, waiting = copy all
  while not waiting.is_empty() {
    next = waiting.find_where(said => {
      (said.relation == :same_file) == (waiting[0].relation == :same_file)
        and said.waste == rest.space() - rest.apart_from(said.extras).space()
    }) else panic("no finding frees the waste that it reports")

    rest = rest.apart_from(waiting.remove(next).extras)
  }
}

fn overlap(one: Str, other: Str) -> Bool {
  "{one}/".starts_with("{other}/") or "{other}/".starts_with("{one}/")
}

// No folder that another contains is left to be listed file by file, unless it only has hard links
// to the files of a folder that contains it.
fn check_no_container_is_missed(model: Model, all: [Said]) {
  unsettled = model.without_extra_folders(all)
  folders = Place.all.map(place => Text(place.path.trim_suffix("/")))
  for folder in folders {
    held = model.at(folder)
    if not held.any(item => item.has_bytes()) or unsettled.at(folder) != held { continue }

    // A wrapper is checked by way of the subfolder that has all its contents.
    if folders.any(inner => inner.starts_with("{folder}/") and model.at(inner) == held) { continue }

    outside = model.apart_from([folder])
    if folders.any(other => outside.has_copies(other, held) and outside.has_names(other, held)) {
      continue
    }

    // An identical folder that's only hard links to this one isn't reported, and doesn't contain
    // it.
    linked_twins = folders.filter(twin => {
      model.listing(twin) == model.listing(folder) and model.has_names(folder, model.at(twin))
    })

    // If it's in no reported pair, the drive as it stands has no container for it, extras and all.
    pairs = all.filter(said => said.relation != :same_file)
    is_in_pair = pairs.any(said => overlap(said.kept, folder))
    extras = pairs.flat_map(said => said.extras)
    for other in folders {
      if overlap(other, folder) { continue }

      expect not unsettled.apart_from(linked_twins).has_copies(other, held)
      is_extra = extras.any(extra => "{other}/".starts_with("{extra}/"))
      if not is_in_pair and not is_extra {
        expect not model.apart_from(linked_twins).has_copies(other, held)
      }
    }
  }
}

fn check_report(model: Model) {
  all = report()
  for said in all { check_is_true(model, said) }
  check_extras_are_separate(model, all)
  check_wastes(model, all)
  check_no_container_is_missed(model, all)
  expect all.map(said => (said.relation == :same_file, -said.waste)).is_sorted()

  // Nothing at or below an extra entry is named again.
  extras = all.flat_map(said => said.extras)
  named = extras + all.map(said => said.kept)
  for extra in extras {
    expect named.count(path => path == extra or path.starts_with("{extra}/")) == 1
  }

  // Removing all that's extra loses nothing, frees exactly the waste, and leaves no duplicates.
  rest = model.apart_from(extras)
  for extra in extras { expect rest.has_copies("d", model.at(extra)) }
  expect all.sum(said => said.waste) == model.space() - rest.space()
  comparable = rest.at("d").filter(item => item.has_bytes() and not model.denied.has(item.file))
  for item in comparable {
    expect comparable.all(other => other.text != item.text or other.file == item.file)
  }
}

test "the findings are true, safe and complete" (steps: Steps) { check_report(Model.build(steps)) }

type PlainSteps = List<(Place, Name, Bool)> where it.size <= 12

test "the same holds on a drive of plain files, where folders often contain each other" (
  files: PlainSteps,
) {
  check_report(Model.build(files.map(((place, name, is_one)) => {
    Step.write(place, name, if is_one { :one } else { :long })
  })))
}

// Each is a new file, or else a hard link to an earlier one.
type LinkedSteps = List<(Place, Name, Bool, u8?)> where it.size <= 12

test "the same holds on a drive where many of the names are hard links" (files: LinkedSteps) {
  check_report(Model.build(files.map(((place, name, is_one, original)) => {
    if original is some(choice) { return Step.link_file(choice, place, name) }
    Step.write(place, name, if is_one { :one } else { :long })
  })))
}

// A folder has two of the three texts, or just one if both are the same.
type Picks = List<(Place, Name, Name)> where it.size <= 8

table body_of(name: Name) -> Body {
  :x => :one
  :y => :two
  :z => :long
}

test "the same holds on a drive where folders share only some of their files" (picks: Picks) {
  check_report(Model.build(picks.flat_map(((place, one, other)) => {
    [Step.write(place, one, body_of(one)), Step.write(place, other, body_of(other))]
  })))
}

test "a drive on which a container was once missed" {
  check_report(Model.build([
    :write(:a_t, :x, :one),
    :write(:a, :z, :two),
    :symlink(:c, :x, :z),
    :deny(8),
    :symlink(:a_t, :y, :z),
    :copy_folder(:top, :c),
  ]))
}

test "a kept folder has a repeat of its own, and an identical folder of hard links" {
  check_report(Model.build([
    :write(:c_s, :y, :long),
    :link_file(1, :c_s, :z),
    :write(:b, :y, :long),
    :link_file(1, :b, :z),
  ]))
}

test "the same, with the kept folder in a wrapper" {
  check_report(Model.build([
    :write(:c, :z, :one),
    :link_file(1, :b_s, :z),
    :link_file(1, :c, :y),
    :write(:b_s, :y, :one),
    :link_file(0, :a_t, :y),
  ]))
}
