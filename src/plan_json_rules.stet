// What it means for a saved file to be true to its plan. Only claims use this.
part of plan_json

// True if these bytes are JSON that has each of the plan's racks, in order, and nothing else.
pub spec fn is_file_of(source: [u8], plan: Plan) -> Bool {
  any saved: SavedPlan { json.means_as_saved(source, saved) and saved.describes(plan) }
}

spec fn SavedPlan.describes(self, plan: Plan) -> Bool {
  @racks.size == plan.order.size
    and every i in 0..@racks.size { @racks[i].describes(plan, plan.order[i]) }
}

spec fn SavedRack.describes(self, plan: Plan, home: RackId) -> Bool {
  plan.racks.get(home) is some(rack)
    and @name == rack.name
    and @units == rack.units
    and @depth_mm == rack.depth
    and has_devices_of(@devices, plan, home)
    and @elevation is some(rows)
    and is_elevation_of(rows, plan, home)
}

spec fn SavedDevice.describes(self, placement: Placement) -> Bool {
  @bottom_unit == placement.bottom
    and @model == placement.device.model
    and @height_u == placement.device.height
    and @depth_mm == placement.device.depth
    and @mount == placement.device.side
    and @label == placement.label
}

// True if each entry is a device in the rack, and each device in the rack has an entry. Without the
// count, two entries that are alike could pass for one device.
spec fn has_devices_of(entries: [SavedDevice], plan: Plan, home: RackId) -> Bool {
  plan.homes.members_of(home).size == entries.size
    and (every entry in entries {
      any id: PlacedId {
        plan.homes.owner_of(id) == home and entry.describes(plan.placed.at(id))
      }
    })
    and every id: PlacedId {
      if plan.homes.owner_of(id) == home {
        any entry in entries { entry.describes(plan.placed.at(id)) }
      }
    }
}

// True if the plan has the racks that these bytes list, in order, and nothing else.
pub spec fn is_opened_from(plan: Plan, source: [u8]) -> Bool {
  any saved: SavedPlan {
    json.means_as_saved(json.unmarked(source), saved) and has_racks_of(saved.racks, plan)
  }
}

spec fn has_racks_of(racks: [SavedRack], plan: Plan) -> Bool {
  racks.size == plan.order.size
    and every i in 0..racks.size { racks[i].is_opened_as(plan, plan.order[i]) }
}

spec fn SavedRack.is_opened_as(self, plan: Plan, home: RackId) -> Bool {
  plan.racks.get(home) is some(rack)
    and @name == rack.name
    and @units == rack.units
    and @depth_mm == rack.depth
    and has_devices_of(@devices, plan, home)
}

// True if the racks that were there before, and their devices, are as they were.
spec fn keeps_racks_of(plan: Plan, before: Plan) -> Bool {
  every home: RackId {
    if before.racks.has(home) {
      plan.racks.get(home) == before.racks.get(home)
        and plan.homes.members_of(home).size == before.homes.members_of(home).size
        and every id: PlacedId {
          (plan.homes.owner_of(id) == home) == (before.homes.owner_of(id) == home)
            and if before.homes.owner_of(id) == home {
              plan.placed.get(id) == before.placed.get(id)
            }
        }
    }
  }
}

spec fn Row.lowest(self) -> Int { @empty_down_to else @unit }

// True if these are the model and the label that are on these rails in this unit. Both are none if
// the rails are empty.
spec fn are_names_at(
  model: Text?,
  label: Text?,
  plan: Plan,
  home: RackId,
  unit: Int,
  side: Side,
) -> Bool {
  match model {
    some(name) => any id: PlacedId {
      plan.is_mounted(id, home, unit, side)
        and plan.placed.at(id).device.model == name
        and plan.placed.at(id).label == label
    }
    none => label is none and every id: PlacedId { not plan.is_mounted(id, home, unit, side) }
  }
}

// True if the row has the right front and rear for each of its units.
spec fn Row.is_true_of(self, plan: Plan, home: RackId) -> Bool {
  @lowest() <= @unit and every unit in @lowest()..=@unit {
    are_names_at(@front, @front_label, plan, home, unit, :front)
      and are_names_at(@rear, @rear_label, plan, home, unit, :rear)
  }
}

// True if the rows go down from `top` to `bottom`, and neither skip a unit nor repeat one.
spec fn runs_down(rows: [Row], top: Int, bottom: Int) -> Bool {
  if rows.size == 0 { return bottom == top + 1 }
  rows[0].unit == top
    and rows[rows.size - 1].lowest() == bottom
    and every i in 1..rows.size { rows[i].unit == rows[i - 1].lowest() - 1 }
}

spec fn is_elevation_of(rows: [Row], plan: Plan, home: RackId) -> Bool {
  plan.racks.has(home)
    and runs_down(rows, plan.racks.at(home).units, 1)
    and every row in rows { row.is_true_of(plan, home) }
}

// Whatever unit a technician looks up, one row has it, and that row names just what's mounted
// there.
pub proof fn every_unit_is_shown_once(rows: [Row], plan: Plan, home: RackId, unit: Int) {
  require is_elevation_of(rows, plan, home) and 1 <= unit <= plan.racks.at(home).units

  claim rows.count(row => row.lowest() <= unit <= row.unit) == 1
  claim every row in rows {
    if row.lowest() <= unit <= row.unit {
      every id: PlacedId {
        (if plan.is_mounted(id, home, unit, :front) {
          row.front == plan.placed.at(id).device.model
            and row.front_label == plan.placed.at(id).label
        })
          and (if plan.is_mounted(id, home, unit, :rear) {
            row.rear == plan.placed.at(id).device.model
              and row.rear_label == plan.placed.at(id).label
          })
      }
    }
  }

  count_rows(rows, plan.racks.at(home).units, 1, unit)
}

proof fn count_rows(rows: [Row], top: Int, bottom: Int, unit: Int) {
  require runs_down(rows, top, bottom), every row in rows { row.lowest() <= row.unit }

  claim bottom <= top + 1
  claim rows.count(row => row.lowest() <= unit <= row.unit) == Int(bottom <= unit <= top)

  if rows.last() is some(last) { count_rows(rows[..rows.size - 1], top, last.unit + 1, unit) }
}
