// Chooses the findings that `--min` leaves in the report.
import ./findings { Finding }
import ./ledger
import ./tree { Tree }
import ./wastes

spec fn large_ones(found: [Finding], min_waste: Int) -> [Finding] {
  found.filter(finding => finding.waste >= min_waste)
}

// What's shown is a part of the full report, in which the large findings are just as they were.
pub spec fn is_faithful(found: [Finding], min_waste: Int, shown: [Finding]) -> Bool {
  (min_waste != 0 or identical(shown, found))
    and identical(large_ones(shown, min_waste), large_ones(found, min_waste))
    and every finding in shown {
      any other in found { identical(other, finding) }
    }
}

// Returns the findings that waste `min_waste` or more. A smaller one stays too if it has a hard
// link to a file that a shown one counts as waste, since that space wouldn't be freed without it.
pub fn to_show(tree: Tree, take found: List<Finding>, min_waste: Int) -> List<Finding> {
  claim is_faithful(old found, min_waste, result)
  claim if wastes.have_true_total(tree, old found) { wastes.have_true_total(tree, result) }

  if min_waste == 0 { return found }

  var removals = List<ledger.Removal>.filled(found.size, []), large = List<Size>()
  for finding in found {
    removals[finding.turn] = finding.extras
    if finding.waste >= min_waste { large.push(finding.turn) }
  }

  is_needed = ledger.needed_turns(tree, removals, large)
  var shown = List<Finding>()
  for finding in found {
    if finding.waste >= min_waste or is_needed[finding.turn] { shown.push(finding) }
  }

  freed = ledger.wastes(tree, shown.map(finding => finding.extras)).sum()
  if shown.sum(finding => finding.waste) != freed { panic("the total waste isn't true") }
  shown
}
