// The file that a plan is kept in.
import file_changes { Snapshot }
import io
import ./plan { Plan }
import ./plan_json

// `seen` is what the file held when this run last read or wrote it.
pub type PlanFile { path: Path, seen: Snapshot }

// A file that's missing is a plan with no racks.
pub fn open(path: Path) -> (PlanFile, Plan) {
  seen = file_changes.snapshot(path)
  plan = if seen.bytes is some(source) { plan_json.decode(source) } else { Plan.new() }
  (PlanFile { path, seen }, plan)
}

// Fails with `changed` if something else has written the file since this run saw it.
pub fn PlanFile.save(edit self, plan: Plan) {
  contents = plan_json.encode(plan).into_bytes()
  @seen.replace_if_unchanged(@path, contents)
  @seen.bytes = contents
}

pub fn PlanFile.overwrite(edit self, plan: Plan) {
  contents = plan_json.encode(plan).into_bytes()
  io.save(@path, contents)
  @seen.bytes = contents
}
