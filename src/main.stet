// slips
//
// An archive's order form, on the terminal.
import cli
import file_trees
import io
import screen_io { ScreenIo }
import system
import terminal
import zone { Zone }
import extra/term_ui as ui
import ./app { App }
import ./catalog { Catalog }
import ./options { Command }
import ./orders
import ./placing
import ./setup { Office }
import ./staff
import ./view { Screen }

// How long the program has to finish after a signal such as SIGTERM.
const time_to_stop = 5s

// There's one way to save an order, so its claims hold for the whole program.
claim never uses file_trees.save_tree_with except [placing.place]

// Takes over the terminal, runs the view until it ends, and then puts the terminal back.
fn run_on_screen(edit form: Screen, local_zone: Zone) -> ui.Ending {
  (ending, received) = terminal.full_screen(time_to_stop, screen => with ScreenIo = screen.io() {
    ui.run(edit form, (edit draft, edit provider) => with ui.View = edit provider {
      draft.show(() => local_zone.to_local(Clock.now()))
    })
  })

  // If a signal stopped the program, it exits by that signal once main has returned.
  if received is some(signal) { Signals.exit_with_signal(signal) }
  ending
}

fn run_form(take form: Screen, local_zone: Zone) -> u8 {
  ending = run_on_screen(edit form, local_zone) catch e {
    return io.report(1, "slips: can't use the terminal: {e}")
  }

  match ending {
    :quit => 0
    :interrupted => 130  // as a shell reports Ctrl-C
  }
}

fn run_trial() -> u8 {
  local_zone = zone.local(system.time_zone()) catch e { return io.report(1, "slips: {e}") }
  sample = App.new(Catalog.sample(), local_zone.to_local(Clock.now()))
  run_form(Screen.new(sample, :trial), local_zone)
}

// Every command needs the catalog and the orders folder, so none starts unless both can be used.
fn run_command(office: Office, command: Command) -> u8 {
  archive = Catalog.load(office.catalog_file) catch e {
    return io.report(1, "slips: can't use the catalog: {system.unquoted_line(e.reason)}")
  }

  local_zone = zone.local(system.time_zone()) catch e { return io.report(1, "slips: {e}") }
  orders.check_folder(:real(office)) catch e {
    return io.report(1, "slips: can't use the orders folder: {system.unquoted_line(e.reason)}")
  }

  now = local_zone.to_local(Clock.now())
  match command {
    :form => run_form(Screen.new(App.new(archive, now), :real(office)), local_zone)
    :recalls => staff.print_recalls(archive, office, now.date)
    :fetch(date, round) => staff.print_fetch_list(archive, office, date else now.date, round)
    :return_box(slip) => staff.return_box(office, slip, now.date)
    :undo_return(slip) => staff.undo_return(office, slip, now.date)
  }
}

fn main() -> u8 {
  // Nothing that staff are told, and no return or undoing, goes by the sample.
  claim before Console.print(_) { Catalog.sample never called }
  claim before io.save(_, _, _) { Catalog.sample never called }

  if Env.args().is_empty() { return run_trial() }

  (office, command) = options.read() catch e { return cli.report(e) }
  run_command(office, command)
}
