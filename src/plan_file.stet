// The file that a plan is kept in.
import file_changes { Snapshot }
import ./plan { Plan }
import ./plan_json

// `seen` is what the file held when this run last read or wrote it.
pub type PlanFile { path: Path, seen: Snapshot }

// A file that's missing is a plan with no racks.
pub fn open(path: Path) -> (PlanFile, Plan) {
  seen = file_changes.snapshot(path)
  plan = if seen.bytes is some(source) { plan_json.decode(source) } else { Plan.new() }
  (PlanFile { path, seen }, plan)
}
