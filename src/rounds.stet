// Alternates between choosing the near pairs and settling the other folders, until nothing is new.
// Each depends on the other. An extra folder is in no near pair, but a pair outranks the findings
// between its subfolders, which can then be in pairs of their own.
import bitset { BitSet }
import ./chains { Pair }
import ./containers { Containers }
import ./contents { Contents }
import ./folders
import ./likeness { Limit, Listings }
import ./pairing { Standing }
import ./plan { Plan }
import ./settling
import ./tree { EntryId, Tree }

fn standing_of(plan: Plan, id: EntryId) -> Standing {
  match plan.roles[id] {
    :undecided | :matched(_) => :free
    :kept => :kept
    :extra(_) => :extra
  }
}

// Folders stand as they did in the plan with no pairs, unless they're extra now. But below a pair's
// kept folder, a finding of that plan may have been outranked, so there only this one counts.
fn standings_after(
  plan: Plan,
  listings: Listings,
  pairs: [Pair],
  unpaired: [Standing],
) -> List<Standing> {
  var below_kept = BitSet.new(), below_near = BitSet.new()
  for pair in pairs {
    _ = below_kept.add_range(pair.kept + 1, plan.tree.entries[pair.kept].end)
    _ = below_near.add_range(pair.near + 1, plan.tree.entries[pair.near].end)
  }

  List.filled_by(unpaired.size, id => {
    if not listings.can_be_paired(id) { return Standing.free }

    is_settled_anew = below_kept.has(id) and not plan.is_in_near_folder(id)
    standing = if is_settled_anew or plan.is_extra(id) {
      standing_of(plan, id)
    } else {
      unpaired[id]
    }

    if below_near.has(id) and standing is not :extra { :below_near } else { standing }
  })
}

// Returns a plan that has all the choices of folders.
pub fn plan_folders(tree: Tree, contents: Contents, near_limit: Limit) -> Plan {
  containers = Containers.new(tree, contents)
  candidates = folders.candidates(tree, contents)
  var plan = settling.settle_folders(Plan.new(tree, contents), containers, candidates)
  if near_limit == 0 { return plan }

  listings = Listings.new(tree, contents, near_limit)
  var unpaired = List.filled_by(tree.entries.size, id => standing_of(plan, id))
  var pairs = List<Pair>(), tried = List<List<Standing>>()
  loop {
    standings = standings_after(plan, listings, pairs, unpaired)

    // A folder that has counted as kept goes on doing so, or a tie could flip back and forth.
    for id, edit standing in unpaired {
      if standing is :free and standings[id] is :kept { standing = :kept }
    }

    // Choosing again from the same standings could go on forever, so then pairs are only dropped.
    chosen = if tried.has(standings) {
      pairs.filter(
        pair => standings[pair.near] is not :extra and standings[pair.kept] is not :extra
      )
    } else {
      pairing.choose(listings, standings)
    }

    if chosen == pairs { return plan }

    pairs = chosen
    tried.push(standings)
    plan = Plan.new(tree, contents)
    plan.record_near(listings, pairs)
    plan = settling.settle_folders(plan, containers, candidates)
  }
}
