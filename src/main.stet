// slips
//
// An archive's order form, on the terminal.
import cli
import file_trees
import io
import screen_io { ScreenIo }
import system
import terminal
import zone { Zone }
import extra/term_ui as ui
import ./app { App }
import ./catalog { Catalog }
import ./orders
import ./view { Screen }

// Orders documents for a visit to the reading room.
data Options {
  catalog: cli.File?,  // the archive's catalog, in JSON. Without one, a small sample is used
  orders: cli.File?,   // the folder that orders are saved in. The default is ./orders
}

Options is cli.Cli { catalog as "CATALOG", orders as "--orders FOLDER" }

// How long the program has to finish after a signal such as SIGTERM.
const time_to_stop = 5s

// There's one way to save an order, so its claims hold for the whole program.
claim never uses file_trees.save_tree_with except [orders.place]

// Takes over the terminal, runs the view until it ends, and then puts the terminal back.
fn run_on_screen(edit form: Screen, local_zone: Zone) -> ui.Ending {
  (ending, received) = terminal.full_screen(time_to_stop, screen => with ScreenIo = screen.io() {
    ui.run(edit form, (edit draft, edit provider) => with ui.View = edit provider {
      draft.show(() => local_zone.to_local(Clock.now()))
    })
  })

  // If a signal stopped the program, it exits by that signal once main has returned.
  if received is some(signal) { Signals.exit_with_signal(signal) }
  ending
}

fn main() -> u8 {
  options = cli.read<Options>("slips") catch e { return cli.report(e) }
  catalog_file = options.catalog?.path()
  archive = Catalog.load(catalog_file) catch e {
    return io.report(1, "slips: can't use the catalog: {system.unquoted_line(e.reason)}")
  }

  local_zone = zone.local(system.time_zone()) catch e { return io.report(1, "slips: {e}") }
  orders_folder: Path = options.orders?.path() else "orders"
  var form =
    Screen.new(App.new(archive, local_zone.to_local(Clock.now())), catalog_file, orders_folder)
  ending = run_on_screen(edit form, local_zone) catch e {
    return io.report(1, "slips: can't use the terminal: {e}")
  }

  match ending {
    :quit => 0
    :interrupted => 130  // as a shell reports Ctrl-C
  }
}
