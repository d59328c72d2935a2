// Runs a whole survey of a model's drive, and checks the findings against the model.
import /src/findings { Finding, Relation }
import /src/selection
import /src/survey
import /src/tree { Tree }
import ./model { Model, is_in_any, overlap }

// A near finding's extras are what a reader would remove: all in its folder that has no line.
data Said {
  relation: Relation,
  kept: Text,
  extras: List<Text>,
  waste: Int,
  near: Text? = none,
  lines: List<Text> = [],
}

fn report(model: Model) -> List<Said> {
  (tree, found) = survey.survey(["d"], model.near_limit)
  said_by(model, tree, found)
}

fn said_by(model: Model, tree: Tree, found: [Finding]) -> List<Said> {
  found.map(finding => {
    said = Said {
      relation: finding.relation,
      kept: tree.path(finding.kept),
      extras: finding.extras.map(id => tree.path(id)),
      waste: finding.waste,
    }

    :near(near) = finding.relation else return said
    listed = near.unmatched.map(line => tree.path(line.file))
    Said {
      ..said,
      near: tree.path(near.folder),
      extras: model.apart_from(listed).at(tree.path(near.folder)).map(item => item.path),
      lines: near.unmatched.map(line => "{line.difference.name} {tree.path(line.file)}"),
    }
  })
}

fn without_extra_folders(model: Model, all: [Said]) -> Model {
  model.apart_from(all.filter(said => said.relation != :same_file).flat_map(said => said.extras))
}

// What each finding says is true.

fn check_is_true(model: Model, said: Said) {
  if said.near is some(near) {
    expect model.is_near(near, said.kept) and not model.supersedes(near, said.kept)
    expect said.lines
      == model.unmatched(near, said.kept).map(item => item.path).sorted().map(path => {
        is_there = not model.at("{said.kept}{path.trim_prefix(near)}").is_empty()
        "{if is_there { "diff" } else { "only" }} {path}"
      })

    return
  }

  for extra in said.extras {
    expect model.apart_from(said.extras).has_copies(said.kept, model.at(extra))
    expect model.listing(extra) == model.listing(said.extras[0])
    if said.relation is :same_folder { expect model.listing(extra) == model.listing(said.kept) }
  }
}

// An extra is more than other names for the files in the kept one.
fn check_extras_are_separate(model: Model, all: [Said]) {
  rest = without_extra_folders(model, all)
  for said in all.filter(said => said.near is none) {
    for extra in said.extras { expect not rest.has_names(said.kept, model.at(extra)) }
  }
}

// The findings can be acted on in some order, folders first, in which each frees just its waste.
// Without hard links, any order does.
fn check_wastes(model: Model, all: [Said]) {
  var rest = copy model, waiting = copy all
  while not waiting.is_empty() {
    next = waiting.find_where(said => {
      (said.relation == :same_file) == (waiting[0].relation == :same_file)
        and said.waste == rest.space() - rest.apart_from(said.extras).space()
    }) else panic("no finding frees the waste that it reports")

    rest = rest.apart_from(waiting.remove(next).extras)
  }
}

// No container is missed.

// No folder that another contains is left to be listed file by file, unless it only has hard links
// to the files of a folder that contains it.
fn check_no_container_is_missed(model: Model, all: [Said]) {
  unsettled = without_extra_folders(model, all)
  folders = model.folders()
  matches = all.filter(said => said.near is not none).flat_map(said => said.extras)
  for folder in folders {
    held = model.at(folder)
    if not held.any(item => item.has_bytes()) or unsettled.at(folder) != held { continue }

    // A wrapper is checked by way of the subfolder that has all its contents.
    if folders.any(inner => inner.starts_with("{folder}/") and model.at(inner) == held) { continue }

    outside = model.apart_from([folder])
    if folders.any(other => outside.has_copies(other, held) and outside.has_names(other, held)) {
      continue
    }

    // An identical folder that's only hard links to this one isn't reported, and doesn't contain
    // it. Nor is one that has a near folder's matches, if this is kept already or has to stay.
    can_go = unsettled.apart_from([folder]).has_copies("d", held)
    pairs = all.filter(said => said.relation != :same_file)
    is_in_pair = pairs.any(said => overlap(said.kept, folder))
    unlisted_twins = folders.filter(twin => {
      is_hollow = matches.any(path => is_in_any(path, [twin]))
      model.listing(twin) == model.listing(folder)
        and ((is_hollow and (is_in_pair or not can_go)) or model.has_names(folder, model.at(twin)))
    })

    // If it's in no reported pair, the drive as it stands has no container for it, extras and all.
    // That doesn't apply if it has the last copy of something.
    extras = pairs.flat_map(said => said.extras)
    for other in folders {
      if overlap(other, folder) { continue }

      expect not unsettled.apart_from(unlisted_twins).has_copies(other, held)
      is_extra = extras.any(extra => "{other}/".starts_with("{extra}/"))
      if can_go and not is_in_pair and not is_extra {
        expect not model.apart_from(unlisted_twins).has_copies(other, held)
      }
    }
  }
}

// However many names a file has, it isn't left to the single files if they could all go as parts of
// contained folders.
fn check_links_hide_no_container(model: Model, all: [Said]) {
  if all.any(said => said.near is not none) { return }

  unsettled = without_extra_folders(model, all)
  contained = model.folders().filter(folder => model.has_real_container(unsettled, folder))
  for _, names in unsettled.at("d").filter(item => item.has_bytes()).group_by(item => item.file) {
    expect not names.all(item => contained.has(item.path.cut_last('/').0))
  }
}

// The right folders are near, and are kept for them.

// Returns true if a chain of near findings leads from `kept` back to `folder`.
fn leads_back(all: [Said], kept: Str, folder: Str) -> Bool {
  overlap(kept, folder) or all.any(said => {
    said.near is some(near) and overlap(near, kept) and leads_back(all, said.kept, folder)
  })
}

// A folder that's extra without near findings is in no near pair, unless its finding may have been
// outranked: it's below a pair's kept folder, and isn't a near one's subfolder with matches.
fn is_barred(all: [Said], plain: [Said], folder: Str) -> Bool {
  pairs = all.filter(said => said.near is not none)
  is_hollow = pairs.any(said => {
    said.near != folder
      and said.near is some(near)
      and is_in_any(folder, [near])
      and said.extras.any(path => is_in_any(path, [folder]))
  })

  is_paired = pairs.any(said => said.kept == folder)
  is_freed = pairs.any(said => folder.starts_with("{said.kept}/")) and (is_paired or not is_hollow)
  is_in_any(folder, plain.flat_map(said => said.extras)) and not is_freed
}

fn closeness(model: Model, folder: Str, kept: Str) -> (Int, Int) {
  (model.unmatched(folder, kept).size, -model.newest_unmatched(kept, folder))
}

// Each outermost folder that's near a better one is reported, with the best folder to keep.
fn check_near_choices(model: Model, all: [Said], plain: [Said]) {
  nears = all.filter_map(said => said.near)
  extras = all.filter(said => said.near is none).flat_map(said => said.extras)

  expect plain.all(said => said.near is none)
  folders = model.folders().filter(folder => {
    not is_in_any(folder, extras) and not is_barred(all, plain, folder)
  })

  expect nears.all(near => folders.has(near))
  for folder in folders {
    choices =
      folders.filter(kept => model.is_near(folder, kept) and not leads_back(all, kept, folder))
    said = all.first_where(said => said.near == folder) else {
      if is_in_any(folder, nears) { continue }

      // A newer version doesn't go in its place, unless it's superseded in turn.
      for other in all {
        if other.near is some(near)
            and model.supersedes(near, folder)
            and leads_back(all, near, folder) {
          expect model.is_near(other.kept, near)
        }
      }

      // Any folder that this one is near was less fit to keep, and has gone to some other.
      for kept in choices {
        expect model.is_near(kept, folder)
        expect model.newest_unmatched(folder, kept) >= model.newest_unmatched(kept, folder)
        expect is_in_any(kept, nears) or leads_back(all, folder, kept)
      }

      continue
    }

    expect choices.has(said.kept) and nears.count(near => overlap(near, folder)) == 1
    whole = choices.filter(kept => not is_in_any(kept, nears))
    best = whole.map(kept => closeness(model, folder, kept)).min() else continue
    expect whole.has(said.kept) and closeness(model, folder, said.kept) == best
  }
}

// `--min` leaves out the right findings.

fn frees_total(model: Model, all: [Said]) -> Bool {
  rest = model.apart_from(all.flat_map(said => said.extras))
  all.sum(said => said.waste) == model.space() - rest.space()
}

// Tries `--min` at each finding's waste, and just above it.
fn check_minimums(model: Model, tree: Tree, found: [Finding]) {
  all = said_by(model, tree, found)
  for min_waste in Set.of(all.flat_map(said => [said.waste, said.waste + 1])) {
    shown = said_by(model, tree, selection.to_show(tree, found, min_waste))
    expect shown == all.filter(said => said.waste >= min_waste or shown.has(said))
    expect frees_total(model, shown)

    // A smaller finding is shown only if the total would be false without it.
    for small in shown.filter(said => said.waste < min_waste) {
      expect not frees_total(model, shown.filter(said => said != small))
    }
  }
}

// The whole report

pub fn check_report(model: Model) {
  (tree, found) = survey.survey(["d"], model.near_limit)
  check_minimums(model, tree, found)

  all = said_by(model, tree, found)
  for said in all { check_is_true(model, said) }
  check_extras_are_separate(model, all)
  check_wastes(model, all)
  check_no_container_is_missed(model, all)
  check_links_hide_no_container(model, all)
  has_near = all.any(said => said.near is not none)
  plain = if has_near { report(Model { ..model, near_limit: 0 }) } else { all }
  check_near_choices(model, all, plain)
  expect all.map(said => (said.relation == :same_file, -said.waste)).is_sorted()

  // Nothing at or below an extra entry is named again.
  extras = all.flat_map(said => said.extras)
  named = extras + all.map(said => said.kept)
  for extra in extras {
    expect named.count(path => path == extra or path.starts_with("{extra}/")) == 1
  }

  // Removing all that's extra loses nothing, frees exactly the waste, and leaves no duplicates.
  rest = model.apart_from(extras)
  for extra in extras { expect rest.has_copies("d", model.at(extra)) }
  expect all.sum(said => said.waste) == model.space() - rest.space()
  comparable = rest.at("d").filter(item => item.has_bytes() and not model.denied.has(item.file))
  for item in comparable {
    expect comparable.all(other => other.text != item.text or other.file == item.file)
  }
}

// Returns the findings' paths as they'd be with .git for .gits, in no useful order.
fn paths_in(all: [Said]) -> List<Text> {
  all.map(said => "{said.kept} {said.near else ""} {said.extras}".replace(".gits", ".git")).sorted()
}

// Calling some folders .git takes just what's inside them off the report.
pub fn check_git_is_spared(take model: Model, name: Str) {
  model.rename_folders(name, ".gits")
  ordinary = report(model)
  model.rename_folders(".gits", ".git")
  (tree, found) = survey.survey(["d"], model.near_limit)
  all = said_by(model, tree, found)
  expect paths_in(all) == paths_in(ordinary.filter_map(said => {
    if said.near is some(near) {
      return if near.contains("/.gits/") { none } else { said }
    }

    extras = said.extras.filter(extra => not extra.contains("/.gits/"))
    if extras.is_empty() { none } else { Said { ..said, extras } }
  }))

  for said in all { check_is_true(model, said) }
  check_wastes(model, all)
  check_minimums(model, tree, found)
  extras = all.flat_map(said => said.extras)
  for extra in extras {
    expect model.apart_from(extras).has_copies("d", model.at(extra))
  }
}
