// Runs the real main as a process, which can be paused. The fakes in main.tests don't allow that.
import sim
import server/scenarios { read_file, run_command, write_file }
import ./main

test "a plan that another program creates at any moment of the start is kept" with scenarios {
  theirs = `{"racks":[{"name":"Theirs","units":6,"depth_mm":1000,"devices":[]}]}`
  scenarios.run(main.main, autostart: false, () => {
    write_file("catalog.csv", "model,height_u,depth_mm,mount\n")
    operation = each(1..=40)

    // With no terminal, the editor ends once it has opened the plan.
    (ended, written) = sim.pause_at_file_operation(
      operation,
      1m,
      () => run_command("catalog.csv plan.json"),
      _ => write_file("plan.json", theirs),
    )

    if operation == 40 { expect written is none }  // So no operation was left out.
    expect ended.stderr.contains("can't use the terminal")
    expect written is none or read_file("plan.json") == theirs
  })
}
