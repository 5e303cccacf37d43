// Racks, devices and plans that many tests use.
import ../label { Label }
import ../plan { Plan }
import ../rack { Device, Placement, Rack, Units }

pub const small_rack = Rack { name: "A1", units: 6, depth: 1000 }
pub const rack_a = Rack { ..small_rack, name: "A" }

pub const server = Device { model: "Deep Server", height: 2, depth: 800, side: :front }
pub const panel = Device { model: "Patch Panel", height: 1, depth: 100, side: :front }
pub const switch = Device { model: "Short Switch", height: 1, depth: 300, side: :rear }
pub const chassis = Device { model: "Blade Chassis", height: 10, depth: 500, side: :front }

// These come in pairs that differ by one short word, and the last fits in no rack.
pub const similar_devices = [
  Device { model: "Server 2U Gen 1", height: 2, depth: 600, side: :front },
  Device { model: "Server 2U Gen 2", height: 2, depth: 800, side: :front },
  Device { model: "Brocade Switch A", height: 1, depth: 300, side: :rear },
  Device { model: "Brocade Switch B", height: 1, depth: 450, side: :rear },
  Device { model: "Tower", height: 101, depth: 500, side: :front },
]

pub const sample_catalog: Str = embed "../../catalog.csv"

pub fn at(bottom: Units, device: Device, label: Label? = none) -> Placement {
  Placement { device, bottom, label }
}

// A1 has a server in U1-U2, and a panel and a switch in U3. B1 is tall, shallow and empty.
pub fn two_racks() -> Plan {
  var plan = Plan.new()
  first = plan.add_rack(small_rack)
  for placement in [at(1, server), at(3, panel), at(3, switch)] { _ = plan.place(first, placement) }
  _ = plan.add_rack(Rack { name: "B1", units: 42, depth: 600 })
  plan
}

// Returns each rack with its placements, in a fixed order and without their ids.
pub fn contents(plan: Plan) -> List<(Rack, List<Placement>)> {
  plan.order.map(home => {
    (plan.racks.at(home), in_order(plan.homes.members_of(home).map(id => plan.placed.at(id))))
  })
}

pub fn in_order(placements: [Placement]) -> List<Placement> {
  placements.sorted_by(item => (item.bottom, Int(item.device.side)))
}
