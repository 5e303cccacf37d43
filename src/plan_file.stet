// The file that a plan is kept in.
import file_changes { Snapshot }
import file_details
import io
import ./plan { Plan }
import ./plan_json

// A new plan gets this less the umask. Without it, one that the limits name would be private.
const shared_mode = 0o666

// `seen` is what the file held when this run last read or wrote it.
pub type PlanFile { path: Path, seen: Snapshot }

// Saves a plan with no racks, unless there's a file already.
pub fn create_if_missing(path: Path) {
  claim before io.save_new(_, contents) {
    any plan: Plan {
      plan.order.is_empty() and plan_json.is_file_of(contents, plan)
    }
  }

  if io.stat(path) is not none { return }

  // `PlanFile.save` looks and then renames, so it could replace a file that another program has
  // just created. `save_new` can't, but it won't follow a link to a plan that doesn't exist yet.
  contents = plan_json.encode(Plan.new())
  io.save_new(file_details.resolve_link(path), contents) catch io.Error { reason: :exists, .. } {}
}

// A file that's missing is a plan with no racks.
pub fn open(path: Path) -> (PlanFile, Plan) {
  // The plan comes from the same bytes that the next save will expect to find.
  claim if succeeds {
    match result.0.seen.bytes {
      some(source) => plan_json.is_opened_from(result.1, source)
      none => result.1.order.is_empty()
    }
  }

  seen = file_changes.snapshot(path)
  plan = if seen.bytes is some(source) { plan_json.decode(source) } else { Plan.new() }
  (PlanFile { path, seen }, plan)
}

spec fn PlanFile.has_last_seen(self, plan: Plan) -> Bool {
  @seen.bytes is some(contents) and plan_json.is_file_of(contents, plan)
}

// Fails with `changed` if something else has written the file since this run saw it.
pub fn PlanFile.save(edit self, plan: Plan) {
  claim before Snapshot.replace_if_unchanged(seen, _, contents) {
    seen.bytes == old @seen.bytes and plan_json.is_file_of(contents, plan)
  }

  claim if succeeds { Snapshot.replace_if_unchanged returned _ }

  // A save that's refused doesn't count as having seen the other changes, so the next one asks too.
  claim if fails { @seen.bytes == old @seen.bytes }
  claim if succeeds { @has_last_seen(plan) }

  contents = plan_json.encode(plan).into_bytes()
  @seen.replace_if_unchanged(@path, contents, mode: shared_mode)
  @seen.bytes = contents
}

// Returns what the file holds now, for a question about it. That doesn't count as having seen it.
pub fn PlanFile.current(self) -> Snapshot { file_changes.snapshot(@path) }

// Replaces someone else's file, and fails with `changed` if it's no longer `theirs`.
pub fn PlanFile.overwrite(edit self, plan: Plan, theirs: Snapshot) {
  claim before Snapshot.replace_if_unchanged(seen, _, contents) {
    seen.bytes == theirs.bytes and plan_json.is_file_of(contents, plan)
  }

  claim if succeeds { Snapshot.replace_if_unchanged returned _ }

  // The technician agreed to this one attempt, so if it fails, the next save asks again.
  claim if fails { @seen.bytes == old @seen.bytes }
  claim if succeeds { @has_last_seen(plan) }

  var agreed = PlanFile { path: copy @path, seen: theirs }
  agreed.save(plan)
  @seen = agreed.seen
}
