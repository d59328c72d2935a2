// What a finding says, and the order in which a report has them. search.stet makes them.
import ./likeness { Near }
import ./tree { EntryId }

// How each extra entry relates to the kept one. A near folder's extras are its matching files.
pub type Relation = same_folder | contained | near(Near) | same_file

pub data Finding {
  relation: Relation,
  kept: EntryId,
  extras: List<EntryId>,
  waste: Int,            // in bytes
  turn: Size,            // its place in the order of removal that the wastes assume
  has_hard_links: Bool,  // some extra file has another name
}

// A finding whose waste isn't known yet.
pub data Choice { relation: Relation, kept: EntryId, extras: List<EntryId> }

spec fn may_precede(first: Finding, second: Finding) -> Bool {
  if (first.relation is :same_file) == (second.relation is :same_file) {
    first.waste >= second.waste
  } else {
    second.relation is :same_file
  }
}

pub spec fn are_in_order(found: [Finding]) -> Bool {
  every at in 1..found.size { may_precede(found[at - 1], found[at]) }
}
