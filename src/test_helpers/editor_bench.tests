// Runs the view with no terminal. A test that uses this provides a fake disk, for plan.json.
import extra/term_ui as ui
import extra/tui { Frame }
import ../catalog { Catalog, devices_in }
import ../catalog_csv
import ../editor { Editor }
import ../plan { Plan }
import ../plan_file { PlanFile }
import ../rack { Device, Rack }
import ../view
import ./samples { chassis, panel, sample_catalog, server, similar_devices, switch }

// An editor, and the screen that it's on.
pub data Bench { editor: Editor, file: PlanFile, session: ui.Session }

pub fn Bench.new(
  take plan: Plan,
  size: (Int, Int) = (80, 14),
  devices: [Device] = [server, panel, switch, chassis],
) -> Bench {
  catalog = Catalog.new(devices)
  (file, _) = plan_file.open("plan.json")
  Bench { editor: Editor.new(catalog, plan), file, session: ui.Session.new(size) }
}

pub fn Bench.frame_after(edit self, keys: Str) -> Frame {
  @session.send_keys(keys, uses_alt: false)
  @session.render((edit provider) => with ui.View = edit provider {
    view.show(edit @editor, edit @file)
  })
}

// Returns the text on the screen after these keys.
pub fn Bench.press(edit self, keys: Str) -> Text { @frame_after(keys).text() }

pub fn bench_with_empty_rack() -> Bench {
  var plan = Plan.new()
  _ = plan.add_rack(Rack { name: "A1", units: 42, depth: 1000 })
  Bench.new(plan, (120, 14), similar_devices)
}

const sample_racks = [
  Rack { name: "A1", units: 10, depth: 1000 },
  Rack { name: "A2", units: 6, depth: 1000 },
]

// The sample catalog, and these racks, which are empty.
pub fn sample_bench(racks: [Rack] = sample_racks) -> Bench {
  var plan = Plan.new()
  for rack in racks { _ = plan.add_rack(rack) }
  Bench.new(plan, (80, 24), devices_in(catalog_csv.decode(sample_catalog)))
}

pub fn saved_plan() -> Plan { plan_file.open("plan.json").1 }
