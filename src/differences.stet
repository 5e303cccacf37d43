// Finds the placed devices that the catalog now gives another height, depth or mount.
import ./catalog { Catalog }
import ./plan { PlacedId, Plan }
import ./rack { Name, Placement }

// How many there are, and the first of them with its rack.
pub data Differences { count: Size, first: Placement, rack: Name }

pub spec fn has_differences(plan: Plan, catalog: Catalog) -> Bool {
  any id: PlacedId {
    plan.placed.has(id) and catalog.differs_from(plan.placed.at(id).device)
  }
}

// The first is by the racks' order, and then by the order in its rack.
pub fn find_differences(plan: Plan, catalog: Catalog) -> Differences? {
  claim (result is not none) == has_differences(plan, catalog)
  claim if result is some(found) {
    found.count == plan.placed.values.count(placement => catalog.differs_from(placement.device))
      and catalog.differs_from(found.first.device)
  }

  for home in plan.order {
    first = plan.homes.members_of(home)
        .filter(id => catalog.revision_of(plan.placed.at(id).device) is not none)
        .min_by(id => plan.placed.at(id).order_in_rack())
      else continue
    count = plan.placed.values.count(placement => catalog.revision_of(placement.device) is not none)
    return Differences { count, first: plan.placed.at(first), rack: plan.racks.at(home).name }
  }

  none
}
