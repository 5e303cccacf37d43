// Places several devices of one model up a rack.
must only panic explicitly

import ./form { Refusal }
import ./label { Label, is_same_label }
import ./plan { LabelTaken, Obstacle, PlacedId, Plan, RackId }
import ./rack { Device, Placement, Units }

// Where a series starts, and what it's made of.
pub data Series { home: RackId, device: Device, first: Units }

spec fn Series.fits_at(self, plan: Plan, bottom: Units) -> Bool {
  plan.fits(@home, Placement { device: @device, bottom }, none)
}

// True if the first of these is where the series starts, and each other is the lowest position
// above the one before where the device fits.
spec fn Series.goes_at(self, plan: Plan, bottoms: [Units]) -> Bool {
  (bottoms.size == 0 or bottoms[0] == @first)
    and (every bottom in bottoms { @fits_at(plan, bottom) })
    and (every upper in 0..bottoms.size {
      every lower in 0..upper { bottoms[lower] + @device.height <= bottoms[upper] }
    })
    and every i in 1..bottoms.size {
      every skipped: Units {
        if bottoms[i - 1] + @device.height <= skipped < bottoms[i] { not @fits_at(plan, skipped) }
      }
    }
}

// Returns the bottom unit of each device, for as many as the rack has room for.
pub fn Series.bottoms(self, plan: Plan) -> List<Units> {
  require plan.racks.has(@home)
  claim @goes_at(plan, result)
  claim match result.last() {
    some(last) => every bottom: Units {
      if bottom >= last + @device.height { not @fits_at(plan, bottom) }
    }
    none => not @fits_at(plan, @first)
  }

  if plan.obstacle(@home, Placement { device: @device, bottom: @first }) is not none { return [] }
  var bottoms: List<Units> = [@first], last = @first
  while plan.lowest_fit(@home, @device, from: last + @device.height) is some(bottom) {
    invariant @goes_at(plan, bottoms) and bottoms.last() == last

    bottoms.push(bottom)
    last = bottom
  }

  bottoms
}

// True if the only change is a new device for each label, at the same place among the bottoms.
pub spec fn Series.is_added(
  self,
  plan: Plan,
  before: Plan,
  bottoms: [Units],
  labels: [Label?],
) -> Bool {
  identical(plan.racks, before.racks)
    and plan.order == before.order
    and labels.size <= bottoms.size
    and plan.homes.members_of(@home).size == before.homes.members_of(@home).size + labels.size
    and (every i in 0..labels.size {
      any id: PlacedId {
        not before.placed.has(id)
          and plan.homes.owner_of(id) == @home
          and plan.placed.get(id)
            == Placement { device: @device, bottom: bottoms[i], label: labels[i] }
      }
    })
    and every id: PlacedId {
      if before.placed.has(id) or plan.homes.owner_of(id) != @home {
        plan.homes.owner_of(id) == before.homes.owner_of(id)
          and plan.placed.get(id) == before.placed.get(id)
      }
    }
}

// True if no device has any of these labels, and no two of them are the same.
pub spec fn are_free(plan: Plan, labels: [Label?]) -> Bool {
  every i in 0..labels.size {
    plan.is_free(labels[i], none) and every earlier in 0..i {
      if labels[earlier] is some(a) and labels[i] is some(b) { not is_same_label(a, b) }
    }
  }
}

// Places a device for each label, or none at all. Returns the last one's bottom unit.
pub fn Series.place(self, edit plan: Plan, labels: [Label?]) -> Units {
  require plan.racks.has(@home) and labels.size >= 1
  claim if fails { identical(plan, old plan) }
  claim if labels.size <= @bottoms(old plan).size and are_free(old plan, labels) { succeeds }
  claim if succeeds {
    @is_added(plan, old plan, @bottoms(old plan), labels)
      and result == @bottoms(old plan)[labels.size - 1]
  }

  bottoms = @bottoms(plan)
  if bottoms.size < labels.size {
    fail Refusal.too_few_fit(fitting: bottoms.size, count: labels.size, from: @first)
  }

  // A refusal partway through leaves only this copy half done.
  var draft = copy plan
  for at, label in labels {
    invariant @is_added(draft, plan, bottoms, labels[..at])
    invariant every id: PlacedId {
      if draft.placed.has(id) and not plan.placed.has(id) {
        any i in 0..at {
          draft.placed.at(id) == Placement { device: @device, bottom: bottoms[i], label: labels[i] }
        }
      }
    }

    prove if are_free(plan, labels) { draft.is_free(label, none) }
    prove @fits_at(draft, bottoms[at])

    _ = draft.place(@home, Placement { device: @device, bottom: bottoms[at], label }) catch e {
      match e {
        LabelTaken(taken) => fail Refusal.label_taken(taken)
        Obstacle(_) => panic("the device fits at each of the bottoms")
      }
    }
  }

  plan = draft
  bottoms[labels.size - 1]
}
