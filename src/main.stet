// rack-slots CATALOG PLAN
//
// Edits the rack elevations in PLAN on a full screen.
import cli
import file_changes
import file_details
import io
import screen_io { ScreenIo }
import terminal
import extra/term_ui as ui
import ./catalog_csv
import ./editor { Editor }
import ./plan_file { PlanFile }
import ./view

// Every write is a save, which replaces the whole file or none of it.
claim never uses files except [
  io.read_text,
  io.stat,
  io.save_new,
  file_details.resolve_link,
  file_changes.snapshot,
  file_changes.Snapshot.replace_if_unchanged,
]

claim never uses file_changes.Snapshot.replace_if_unchanged except [PlanFile.save]

// Starting the editor replaces nothing, since `io.save_new` only takes a name that's free.
claim never uses PlanFile.save except [run_on_screen]

// Plans rack elevations.
data Options {
  catalog: cli.File,  // a CSV file with the columns model, height_u, depth_mm and mount
  plan: cli.File,     // the JSON file of racks to edit, which needn't exist yet
}

Options is cli.Cli { catalog as "CATALOG", plan as "PLAN" }

// How long the program has to finish after a signal such as SIGTERM.
const time_to_stop = 5s

type State { editor: Editor, file: PlanFile }

// Takes over the terminal, runs the view until it ends, and then puts the terminal back.
fn run_on_screen(edit state: State) -> ui.Ending {
  // With Alt keys, Esc and a quick next key would be read as one of those. quick_escape.stet
  // deals with the few that are still joined.
  options = ui.Options { uses_mouse: false, uses_alt: false }
  (ending, received) = terminal.full_screen(time_to_stop, screen => with ScreenIo = screen.io() {
    ui.run(edit state, options, (edit draft, edit provider) => with ui.View = edit provider {
      view.show(edit draft.editor, edit draft.file)
    })
  })

  // If a signal stopped the program, it exits by that signal once main has returned.
  if received is some(signal) { Signals.exit_with_signal(signal) }
  ending
}

fn main() -> u8 {
  options = cli.read<Options>("rack-slots") catch e { return cli.report(e) }
  catalog = catalog_csv.decode(io.read_text(options.catalog.path())) catch e {
    return io.report(1, "rack-slots: can't read the catalog: {e}")
  }

  // Work on a plan that can't be created could never be saved.
  plan_file.create_if_missing(options.plan.path()) catch e {
    return io.report(1, "rack-slots: can't create the plan: {e}")
  }

  (file, plan) = plan_file.open(options.plan.path()) catch e {
    return io.report(1, "rack-slots: can't open the plan: {e}")
  }

  var state = State { editor: Editor.new(catalog, plan), file }
  ending = run_on_screen(edit state) catch e {
    return io.report(1, "rack-slots: can't use the terminal: {e}")
  }

  match ending {
    :quit => 0
    :interrupted => 130  // as a shell reports Ctrl-C
  }
}
