import io
import system { FakeDisk }
import tasks
import ./rack { Rack }
import ./test_helpers/samples { small_rack }

with Fs, Disk, FileInfo, FileControl = FakeDisk.new()

fn plan_of(name: Str) -> Plan {
  var plan = Plan.new()
  _ = plan.add_rack(Rack { ..small_rack, name })
  plan
}

fn saved_rack_name() -> Text { open("plan.json").1.racks.values[0].name }

test "after a power cut, the file is the old plan or the new one, and the new one if it was saved" {
  var (file, _) = open("plan.json")
  file.save(plan_of("old"))

  Disk.power_loss_after = each(0..12)
  is_saved = {
    if each(true, false) {
      file.save(plan_of("new"))
    } else {
      file.overwrite(plan_of("new"), file.current())
    }

    true
  } catch _ {
    false
  }

  Disk.restart(each(0..10))

  expect saved_rack_name() == "new" or (not is_saved and saved_rack_name() == "old")
}

test "after a power cut at the start, there's a whole plan or none" {
  Disk.power_loss_after = each(0..12)
  is_created = {
    create_if_missing("plan.json")
    true
  } catch _ {
    false
  }

  Disk.restart(each(0..10))

  expect open("plan.json").1.order.is_empty()
  expect Fs.files.has("plan.json") or not is_created
}

test "editors that start on a new plan at the same time all start, and none erases a save" {
  names: List<Text> = ["A", "B", "C"]
  winners = simulate(only: [], () => tasks.map(names, name => {
    create_if_missing("plan.json")
    var (file, plan) = open("plan.json")
    _ = plan.add_rack(Rack { ..small_rack, name })
    file.save(plan) catch io.Error { reason: :changed, .. } { return false }
    true
  }))

  racks = open("plan.json").1.racks.values
  expect winners.has(true)
  for at, name in names { expect racks.any(rack => rack.name == name) == winners[at] }
}

test "of several editors that save at the same time, one succeeds and the others are told" {
  (original, _) = open("plan.json")
  names: List<Text> = ["A", "B", "C"]
  winners = tasks.map(names, name => {
    var file = copy original
    file.save(plan_of(name)) catch io.Error { reason: :changed, .. } { return false }
    true
  })

  expect winners.count(has_won => has_won) == 1
  expect winners.find(true) == names.find(saved_rack_name())
}

test "a plain save doesn't erase a replacement that another editor makes at the same time" {
  var (original, _) = open("plan.json")
  original.save(plan_of("old"))

  names: List<Text> = ["replacer", "saver"]
  is_saved = simulate(only: [], () => tasks.map(names, name => {
    var file = copy original
    {
      if name == "replacer" {
        file.overwrite(plan_of(name), file.current())
      } else {
        file.save(plan_of(name))
      }

      true
    } catch io.Error { reason: :changed | :busy, .. } {
      false
    }
  }))

  // Only the replacer was asked, so if both saved, it has to have come last.
  expect is_saved.has(true)
  expect saved_rack_name() == if is_saved[0] { "replacer" } else { "saver" }
}

test "of several editors that were asked about one file, only one replaces it" {
  (original, _) = open("plan.json")
  io.save("plan.json", "theirs")
  theirs = original.current()

  names: List<Text> = ["A", "B", "C"]
  winners = simulate(only: [], () => tasks.map(names, name => {
    var file = copy original
    file.overwrite(plan_of(name), theirs) catch io.Error { reason: :changed, .. } { return false }
    true
  }))

  expect winners.count(has_won => has_won) == 1
  expect winners.find(true) == names.find(saved_rack_name())
}
