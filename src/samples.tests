// A rack and some devices that many tests use.
import ./rack { Device, Placement, Rack, Units }

pub const small_rack = Rack { name: "A1", units: 6, depth: 1000 }

pub const server = Device { model: "Deep Server", height: 2, depth: 800, side: :front }
pub const panel = Device { model: "Patch Panel", height: 1, depth: 100, side: :front }
pub const switch = Device { model: "Short Switch", height: 1, depth: 300, side: :rear }

pub fn at(bottom: Units, device: Device) -> Placement { Placement { device, bottom } }
