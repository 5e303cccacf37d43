// A rack and some devices that many tests use.
import ./label { Label }
import ./rack { Device, Placement, Rack, Units }

pub const small_rack = Rack { name: "A1", units: 6, depth: 1000 }

pub const server = Device { model: "Deep Server", height: 2, depth: 800, side: :front }
pub const panel = Device { model: "Patch Panel", height: 1, depth: 100, side: :front }
pub const switch = Device { model: "Short Switch", height: 1, depth: 300, side: :rear }

// These come in pairs that differ by one short word, and the last fits in no rack.
pub const similar_devices = [
  Device { model: "Server 2U Gen 1", height: 2, depth: 600, side: :front },
  Device { model: "Server 2U Gen 2", height: 2, depth: 800, side: :front },
  Device { model: "Brocade Switch A", height: 1, depth: 300, side: :rear },
  Device { model: "Brocade Switch B", height: 1, depth: 450, side: :rear },
  Device { model: "Tower", height: 101, depth: 500, side: :front },
]

pub fn at(bottom: Units, device: Device, label: Label? = none) -> Placement {
  Placement { device, bottom, label }
}
