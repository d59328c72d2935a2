// Goes from the files' contents to the findings: folders first, and then the files that are left.
import ./contents { Contents }
import ./findings { Choice, Finding }
import ./ledger
import ./likeness { Limit }
import ./rounds
import ./settling
import ./sparing
import ./tree { Tree }
import ./wastes

// Returns the choices of folders and then of files, in the order in which they were made.
fn choose(tree: Tree, contents: Contents, near_limit: Limit) -> List<Choice> {
  claim every choice in result {
    sparing.lies_outside_git(tree, choice.relation, choice.extras)
  }

  var plan = rounds.plan_folders(tree, contents, near_limit)
  settling.settle_files(edit plan)

  // This comes last, so that a copy in a .git folder is never kept just because it has to stay.
  plan.choices.filter_map(choice => sparing.trim(tree, choice))
}

// Returns the findings in the report's order.
pub fn find(tree: Tree, contents: Contents, near_limit: Limit) -> List<Finding> {
  claim findings.are_in_order(result)
  claim wastes.have_true_wastes(tree, result)
  claim sparing.leave_git_whole(tree, result)

  var found = wastes.count(tree, choose(tree, contents, near_limit))
  spec unsorted = found
  found.sort_by(finding => (finding.relation is :same_file, -finding.waste, finding.extras[0]))
  proof ledger.order_is_ignored(tree, wastes.removals_of(found), wastes.removals_of(unsorted))
  found
}
