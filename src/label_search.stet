// Finds placed devices by their labels.
import unicode
import ./plan { PlacedId, Plan }
import ./rack { Placement }

fn has_in_label(placement: Placement, lowercase: Str) -> Bool {
  placement.label is some(label) and label.lower_ascii().contains(lowercase)
}

// Returns the devices whose labels contain the text. A whole label comes first, and the rest go by
// rack and then by their order in it.
pub fn find_labeled(plan: Plan, typed: Str) -> List<PlacedId> {
  claim every id: PlacedId {
    result.has(id)
      == (plan.placed.get(id)?.label is some(label)
        and label.lower_ascii().contains(unicode.trim(typed).lower_ascii()))
  }

  // Typing a whole label and pressing Enter never goes to another device.
  claim every id: PlacedId {
    if plan.is_labeled(id, unicode.trim(typed)) { result.first() == id }
  }

  text = unicode.trim(typed)
  lowercase = text.lower_ascii()
  whole = plan.holder_of(text)
  var found = List<PlacedId>()
  if whole is some(id) { found.push(id) }
  for at, home in plan.order {
    invariant if whole is some(id) { found.first() == id }
    invariant every id: PlacedId {
      found.has(id)
        == (id == whole
          or (plan.homes.owner_of(id) is some(done)
            and plan.order[..at].has(done)
            and has_in_label(plan.placed.at(id), lowercase)))
    }

    var ids = plan.homes.members_of(home)
      .filter(id => id != whole and has_in_label(plan.placed.at(id), lowercase))
    ids.sort_by(id => plan.placed.at(id).order_in_rack())
    found.append(ids)
  }

  found
}
