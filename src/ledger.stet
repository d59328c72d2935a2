// Counts the space that removing entries would free. A file's space is freed with its last name.
import ./tree { EntryId, File, Tree }

// Entries that are removed together, each with all that's below it.
pub type Removal = List<EntryId>

spec fn removes(tree: Tree, removal: Removal, id: EntryId) -> Bool {
  any top in removal {
    tree.entries.get(top) is some(entry) and top <= id < entry.end
  }
}

// True if the first `count` removals leave the file no name, in the scan or outside it.
spec fn is_gone(tree: Tree, removals: [Removal], count: Int, file: File) -> Bool {
  file.names.size > 0 and file.links <= file.names.size and every name in file.names {
    any turn, removal in removals { turn < count and removes(tree, removal, name) }
  }
}

// The space that all these removals free. Each file counts once, however many names it has.
pub spec fn freed_by_all(tree: Tree, removals: [Removal]) -> Int {
  tree.files.sum(file => if is_gone(tree, removals, removals.size, file) { file.space } else { 0 })
}

pub proof fn order_is_ignored(tree: Tree, one: [Removal], other: [Removal]) {
  require is_permutation(one, other)
  claim freed_by_all(tree, one) == freed_by_all(tree, other)
}

spec fn goes_in_turn(tree: Tree, removals: [Removal], turn: Int, file: File) -> Bool {
  is_gone(tree, removals, turn + 1, file) and not is_gone(tree, removals, turn, file)
}

// The space that one removal frees, when it comes after those before it.
pub spec fn freed_in_turn(tree: Tree, removals: [Removal], turn: Int) -> Int {
  tree.files.sum(file => if goes_in_turn(tree, removals, turn, file) { file.space } else { 0 })
}

// True if `turns` has, for each entry, the first of the removals from `start` on that removes it.
spec fn are_first_turns(tree: Tree, removals: [Removal], start: Int, turns: [Size?]) -> Bool {
  turns.size == tree.entries.size
    and (every id, first in turns {
      if first is some(turn) {
        start <= turn < removals.size and removes(tree, removals[turn], id)
      }
    })
    and every id, first in turns {
      every turn, removal in removals {
        if turn >= start and removes(tree, removal, id) { first is some(at) and at <= turn }
      }
    }
}

fn first_turns(tree: Tree, removals: [Removal]) -> List<Size?> {
  claim are_first_turns(tree, removals, 0, result)

  var turns = List<Size?>.filled(tree.entries.size, none)
  for turn, removal in reverse removals {
    // Going backward, an earlier removal overwrites a later one.
    invariant are_first_turns(tree, removals, turn, turns)

    spec later = turns
    for at, top in removal {
      invariant turns.size == later.size and every id, first in turns {
        if removes(tree, removal[..at], id) { first == turn } else { first == later[id] }
      }

      turns[top..tree.entries[top].end].fill(turn)
    }
  }

  turns
}

// Returns the turn in which the file's last name goes, or none if it has a name that stays.
fn last_turn(file: File, turns: [Size?]) -> Size? {
  claim (result is not none)
    == (file.names.size > 0
      and file.links <= file.names.size
      and every name in file.names { turns.get(name) is some(some(_)) })
  claim if result is some(last) {
    any name in file.names { turns.get(name) is some(some(turn)) and turn == last }
  }

  claim if result is some(last) {
    every name in file.names { turns.get(name) is some(some(turn)) and turn <= last }
  }

  if file.is_linked_outside() { return none }

  var last: Size? = none
  for name in file.names {
    turn = try turns[name]
    last = max(turn, last else 0)
  }

  last
}

// Returns the space that each removal frees, if they're made in this order.
pub fn wastes(tree: Tree, removals: [Removal]) -> List<Int> {
  claim result.size == removals.size
  claim every turn, waste in result { waste == freed_in_turn(tree, removals, turn) }
  claim result.sum() == freed_by_all(tree, removals)

  turns = first_turns(tree, removals)
  var freed = List.filled(removals.size, 0)
  for at, file in tree.files {
    invariant every turn, waste in freed {
      waste == tree.files[..at].sum(done => if goes_in_turn(tree, removals, turn, done) {
        done.space
      } else {
        0
      })
    }

    last = last_turn(file, turns)
    prove every count in 0..=removals.size {
      is_gone(tree, removals, count, file) == (last is some(turn) and turn < count)
    }

    if last is some(turn) { freed[turn] += file.space }
  }

  freed
}

// Returns whether each removal is needed for the wanted ones to free all their waste. One needs the
// earlier removals that have other names for the files that it frees, and those may need more.
pub fn needed_turns(tree: Tree, removals: [Removal], wanted: [Size]) -> List<Bool> {
  turns = first_turns(tree, removals)
  var needs = List.filled(removals.size, List<Size>())
  for file in tree.files {
    if file.names.size > 1 and file.space > 0 and last_turn(file, turns) is some(last) {
      needs[last].extend(file.names.filter_map(name => turns[name]))
    }
  }

  var is_needed = List.filled(removals.size, false)
  for turn in wanted { is_needed[turn] = true }
  for turn in reverse 0..removals.size {
    if not is_needed[turn] { continue }
    for earlier in needs[turn] { is_needed[earlier] = true }
  }

  is_needed
}
