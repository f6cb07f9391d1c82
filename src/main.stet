// slips
//
// An archive's order form, on the terminal.
import cli
import file_trees
import io
import screen_io { ScreenIo }
import system
import terminal
import time { Date, TimeOfDay }
import zone { Zone }
import extra/term_ui as ui
import ./app { App }
import ./catalog { Catalog }
import ./fetch
import ./orders
import ./placing
import ./recalls
import ./returns
import ./setup { Office }
import ./view { Screen }
import ./visit { Visit }

// Orders documents for a visit to the reading room. With no arguments, it tries a small sample.
pub data Options {
  catalog: cli.File,  // the archive's catalog, in JSON
  orders: cli.File?,  // the folder that orders are saved in. The default is ./orders
  recalls: Bool,      // list the saved slips that are now wrong by the catalog, and change nothing
  fetch: Bool,        // list what the porters have to fetch, and change nothing
  round: Text?,       // keep just the round that arrives at this time, such as 09:45
  returned: Text?,    // end a reader's hold on this box
  undone: Text?,      // undo the return of this box, if no other reader has it now
  reader: Text?,      // the reader who has returned it
  date: Date?,        // the day for --fetch, --return or --undo-return. The default is today
}
  where [recalls, fetch, returned is not none, undone is not none].count(is_given => is_given) <= 1,
    "give only one of --recalls, --fetch, --return and --undo-return",
    (returned is none and undone is none) == (reader is none),
    "--reader goes together with --return or --undo-return",
    round is none or fetch, "--round needs --fetch",
    date is none or fetch or reader is not none, "--date needs --fetch, --return or --undo-return"

Options is cli.Cli {
  catalog as "CATALOG",
  orders as "--orders FOLDER",
  round as "--round TIME",
  returned as "--return BOX",
  undone as "--undo-return BOX",
  reader as "--reader TICKET",
  date as "--date DATE"
}

// How long the program has to finish after a signal such as SIGTERM.
const time_to_stop = 5s

// There's one way to save an order, so its claims hold for the whole program.
claim never uses file_trees.save_tree_with except [placing.place]

// Takes over the terminal, runs the view until it ends, and then puts the terminal back.
fn run_on_screen(edit form: Screen, local_zone: Zone) -> ui.Ending {
  (ending, received) = terminal.full_screen(time_to_stop, screen => with ScreenIo = screen.io() {
    ui.run(edit form, (edit draft, edit provider) => with ui.View = edit provider {
      draft.show(() => local_zone.to_local(Clock.now()))
    })
  })

  // If a signal stopped the program, it exits by that signal once main has returned.
  if received is some(signal) { Signals.exit_with_signal(signal) }
  ending
}

// Returns the exit code, which is 0 only if every order was read and no slip is recalled.
fn print_recalls(archive: Catalog, office: Office, today: Date) -> u8 {
  claim never uses files except [files.read]

  saved = orders.survey(office.orders_folder, today)
  recalled = recalls.find(archive, saved.slips)
  for recall in recalled { Console.print("{recall}") }
  for problem in saved.problems { Log.line("slips: {system.unquoted_line(problem)}") }
  if not recalled.is_empty() or not saved.problems.is_empty() { return 1 }

  Console.print("No slips to recall.")
  0
}

// Returns the exit code, which is 0 only if every order was read and the round is known.
fn print_fetch_list(archive: Catalog, office: Office, day: Date, typed_round: Text?) -> u8 {
  claim never uses files except [files.read]

  saved = orders.survey_day(:real(office), day)
  for problem in saved.problems { Log.line("slips: {system.unquoted_line(problem)}") }

  var round: TimeOfDay? = none
  if typed_round is some(typed) {
    known = archive.rounds.map(each => each.arrives)
      + saved.slips.map(slip => slip.arrival.booking.arrives)
    round = known.first_where(arrives => some(arrives) == TimeOfDay.parse(typed))
    if round is none {
      return io.report(1, "slips: no round or slip arrives at {system.unquoted_line(typed)}")
    }
  }

  errands = fetch.errands(archive, saved.slips, round)
  for line in fetch.lines(day, errands) { Console.print(line) }
  if not saved.problems.is_empty() { return 1 }

  if errands.is_empty() { Console.print("Nothing to fetch.") }
  0
}

fn return_box(office: Office, box: Str, chosen: Visit) -> u8 {
  spelling = returns.return_box(office, chosen, box) catch e {
    return report_unmarked(e, "return", box, chosen)
  }

  Console.print("{spelling} returned by {chosen.ticket}.")
  0
}

fn undo_return(office: Office, box: Str, chosen: Visit) -> u8 {
  undone = returns.undo_return(office, chosen, box) catch e {
    return report_unmarked(e, "undo the return of", box, chosen)
  }

  if undone.was_returned {
    Console.print("Return of {undone.box} by {chosen.ticket} undone.")
  } else {
    Console.print("{undone.box} wasn't returned by {chosen.ticket}.")
  }

  0
}

fn report_unmarked(failure: returns.NotMarked, action: Str, box: Str, chosen: Visit) -> u8 {
  message = match failure {
    :no_such_slip => "{chosen.ticket} has no slip for {box} on {chosen.day}"
    :failed(reason) => "can't {action} {box} for {chosen.ticket}: {reason}"
  }

  io.report(1, "slips: {system.unquoted_line(message)}")
}

fn run_form(take form: Screen, local_zone: Zone) -> u8 {
  ending = run_on_screen(edit form, local_zone) catch e {
    return io.report(1, "slips: can't use the terminal: {e}")
  }

  match ending {
    :quit => 0
    :interrupted => 130  // as a shell reports Ctrl-C
  }
}

fn run_trial() -> u8 {
  local_zone = zone.local(system.time_zone()) catch e { return io.report(1, "slips: {e}") }
  sample = App.new(Catalog.sample(), local_zone.to_local(Clock.now()))
  run_form(Screen.new(sample, :trial), local_zone)
}

fn main() -> u8 {
  // Nothing that staff are told, and no return or undoing, goes by the sample.
  claim before Console.print(_) { Catalog.sample never called }
  claim before io.save(_, _, _) { Catalog.sample never called }

  if Env.args().is_empty() { return run_trial() }

  options = cli.read<Options>("slips", reject_repeats: true) catch e {
    if e.reason is :too_few {
      return cli.report(cli.invalid("slips", "a catalog must be named"))
    }

    return cli.report(e)
  }

  office = Office {
    catalog_file: options.catalog.path(),
    orders_folder: options.orders?.path() else setup.default_orders_folder(),
  }

  archive = Catalog.load(office.catalog_file) catch e {
    return io.report(1, "slips: can't use the catalog: {system.unquoted_line(e.reason)}")
  }

  local_zone = zone.local(system.time_zone()) catch e { return io.report(1, "slips: {e}") }
  orders.check_folder(:real(office)) catch e {
    return io.report(1, "slips: can't use the orders folder: {system.unquoted_line(e.reason)}")
  }

  now = local_zone.to_local(Clock.now())
  if options.recalls { return print_recalls(archive, office, now.date) }

  day = options.date else now.date
  if options.fetch { return print_fetch_list(archive, office, day, options.round) }

  if options.reader is some(reader) {
    ticket = visit.parse_ticket(reader)
      else return io.report(1, "slips: there's no slip for {reader}, which isn't a ticket")
    chosen = Visit { ticket, day }
    if options.returned is some(box) { return return_box(office, box, chosen) }
    if options.undone is some(box) { return undo_return(office, box, chosen) }
  }

  run_form(Screen.new(App.new(archive, now), :real(office)), local_zone)
}
