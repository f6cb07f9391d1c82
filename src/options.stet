// Reads the command line of any run but the trial.
import cli
import time { Date }
import ./setup { Office }
import ./visit { Visit }

// With no date, a command is for today.
pub type Command =
  | form
  | recalls
  | fetch(date: Date?, round: Text?)
  | return_box(TypedSlip)
  | undo_return(TypedSlip)

// A slip as staff have named it, which may match none.
pub data TypedSlip { box: Text, reader: Text, date: Date? }

// This is none if the reader isn't a ticket.
pub fn TypedSlip.visit(self, today: Date) -> Visit? {
  Visit { ticket: try visit.parse_ticket(@reader), day: @date else today }
}

// Orders documents for a visit to the reading room. With no arguments, it tries a small sample.
data Options {
  catalog: cli.File,  // the archive's catalog, in JSON
  orders: cli.File?,  // the folder that orders are saved in. The default is ./orders
  recalls: Bool,      // list the saved slips that are now wrong by the catalog, and change nothing
  fetch: Bool,        // list what the porters have to fetch, and change nothing
  round: Text?,       // keep just the round that arrives at this time, such as 09:45
  returned: Text?,    // end a reader's hold on this box
  undone: Text?,      // undo the return of this box, if no other reader has it now
  reader: Text?,      // the reader who has returned it
  date: Date?,        // the day for --fetch, --return or --undo-return. The default is today
}
  where [recalls, fetch, returned is not none, undone is not none].count(is_given => is_given) <= 1,
    "give only one of --recalls, --fetch, --return and --undo-return",
    (returned is none and undone is none) == (reader is none),
    "--reader goes together with --return or --undo-return",
    round is none or fetch, "--round needs --fetch",
    date is none or fetch or reader is not none, "--date needs --fetch, --return or --undo-return"

Options is cli.Cli {
  catalog as "CATALOG",
  orders as "--orders FOLDER",
  round as "--round TIME",
  returned as "--return BOX",
  undone as "--undo-return BOX",
  reader as "--reader TICKET",
  date as "--date DATE"
}

pub fn read() -> (Office, Command) {
  given = cli.read<Options>("slips", reject_repeats: true) catch e {
    if e.reason is :too_few { fail cli.invalid("slips", "a catalog must be named") }
    fail e
  }

  office = Office {
    catalog_file: given.catalog.path(),
    orders_folder: given.orders?.path() else setup.default_orders_folder(),
  }

  (office, given.command())
}

fn Options.command(self) -> Command {
  if @recalls { return :recalls }
  if @fetch { return :fetch(@date, @round) }

  reader = @reader else return :form
  if @returned is some(box) { return :return_box(TypedSlip { box, reader, date: @date }) }

  box = @undone else panic("--reader goes together with --return or --undo-return")
  :undo_return(TypedSlip { box, reader, date: @date })
}
