// Gives each finding its waste, by the ledger's count of what its extras free.
import ./findings { Choice, Finding }
import ./ledger
import ./tree { EntryId, Tree }

pub spec fn removals_of(found: [Finding]) -> [ledger.Removal] {
  found.map(finding => finding.extras)
}

// Each finding's waste is what removing its extras frees, after those of the findings before it.
pub spec fn have_wastes_in_turn(tree: Tree, found: [Finding]) -> Bool {
  every turn, finding in found {
    finding.waste == ledger.freed_in_turn(tree, removals_of(found), turn)
  }
}

pub spec fn have_true_total(tree: Tree, found: [Finding]) -> Bool {
  found.sum(finding => finding.waste) == ledger.freed_by_all(tree, removals_of(found))
}

// The wastes are right for some order of removal, and add up to what removing all extras frees.
pub spec fn have_true_wastes(tree: Tree, found: [Finding]) -> Bool {
  have_true_total(tree, found) and any order: List<Finding> {
    is_permutation(found, order) and have_wastes_in_turn(tree, order)
  }
}

fn has_hard_links(tree: Tree, extras: [EntryId]) -> Bool {
  extras.any(extra => tree.files_at(extra).any(file => tree.files[file].name_count() > 1))
}

// Turns the choices into findings, whose extras are taken to be removed in this order.
pub fn count(tree: Tree, choices: [Choice]) -> List<Finding> {
  claim have_wastes_in_turn(tree, result)
  claim result.sum(finding => finding.waste) == ledger.freed_by_all(tree, removals_of(result))
  claim result.size == choices.size and every turn, finding in result {
    identical(finding.relation, choices[turn].relation) and finding.extras == choices[turn].extras
  }

  removals = choices.map(choice => choice.extras)
  wastes = ledger.wastes(tree, removals)
  found = List.filled_by(choices.size, turn => {
    Choice { relation, kept, extras } = choices[turn]
    Finding {
      relation,
      kept,
      extras,
      waste: wastes[turn],
      turn,
      has_hard_links: has_hard_links(tree, extras),
    }
  })

  prove removals_of(found) == removals
  found
}
