// Runs the real main on a fake terminal. Time is simulated, so waiting takes no time.
import sockets { FakeSignals }
import system { FakeEnv, FakeLog, FakeStdin, FakeStdout }
import tasks
import time
import unix { FakeTerminal }
import extra/tui

with orders

with Env = FakeEnv.new(),
  Log = FakeLog.new(),
  Signals = FakeSignals.new(),
  Stdin = FakeStdin { input: [], stays_open: true },
  Stdout, Console = FakeStdout.new(),
  Terminal = FakeTerminal.new()

// Runs the form until `reader` has finished with it.
pub fn at_terminal(reader: fn(), arguments: List<Text> = ["catalog.json"]) {
  run_as_written()
  Stdout.out = []
  Env.arguments = arguments
  _ = tasks.all(
    () => main(),
    () => {
      reader()
      _ = press("\x03")
    },
  )
}

// Types these keys, and returns the words on the screen, with single spaces and no borders.
pub fn press(keys: Str) -> Text {
  Stdin.after(1s, keys)
  _ = tasks.sleep(2s)
  var screen = tui.Pane.new(80, 24, 0)
  _ = screen.push(Stdout.out)
  screen.frame(0).text().replace("│", " ").words().list().join(" ")
}

// The keys that fill in the dialog about the visit.
pub fn visit_keys(ticket: Str, day: Str = "2030-03-04") -> Text { "\x15{ticket}\r\x15{day}\r" }

// Places one order for these references, at a terminal of its own.
pub fn place_order(ticket: Str, references: [Str], day: Str = "2030-03-04") {
  keys = visit_keys(ticket, day) + references.map(each => "a{each}\r").join("") + "py"
  at_terminal(() => { expect press(keys).contains("Order placed") })
}

// Places an order that takes no notice of other readers, as all did before there were holds.
pub fn place_old_order(ticket: Str, references: [Str], day: Str = "2030-03-04") {
  others = io.list_names("orders/{day}").filter(name => name != ticket)
  for name in others { io.rename("orders/{day}/{name}", "./{name}") }
  place_order(ticket, references, day)
  for name in others { io.rename("./{name}", "orders/{day}/{name}") }
}

pub data Printed { exit_code: u8, out: Text = "", errors: List<Text> = [] }

pub fn run_with(arguments: List<Text>) -> Printed {
  run_as_written()
  Env.arguments = arguments
  Stdout.out = []
  Log.lines = []
  exit_code = main()
  Printed { exit_code, out: Stdout.out.utf8_lossy(), errors: Log.lines }
}

// This and `list_fetches` also check that the list changes no file.
pub fn list_recalls() -> Printed {
  changes = Fs.changes_tried
  printed = run_with(["catalog.json", "--recalls"])
  expect Fs.changes_tried == changes
  printed
}

pub const nothing_to_recall = Printed { exit_code: 0, out: "No slips to recall.\n" }

pub fn list_fetches(more: List<Text> = []) -> Printed {
  changes = Fs.changes_tried
  words: List<Text> = ["catalog.json", "--fetch", "--date", "2030-03-04"]
  printed = run_with(words + more)
  expect Fs.changes_tried == changes
  printed
}

pub const nothing_to_fetch = Printed { exit_code: 0, out: "Nothing to fetch.\n" }

pub fn run_return(box: Str, ticket: Str) -> Printed {
  run_with(["catalog.json", "--return", box, "--reader", ticket, "--date", "2030-03-04"])
}

pub fn return_all(boxes: [Str], ticket: Str) {
  for box in boxes { expect run_return(box, ticket).exit_code == 0 }
}

pub fn run_undo(box: Str, ticket: Str) -> Printed {
  run_with(["catalog.json", "--undo-return", box, "--reader", ticket, "--date", "2030-03-04"])
}

// Returns the day that begins. The clock starts after the first round has closed.
pub fn wait_for_midnight() -> Text {
  _ = tasks.sleep(24h - Duration.from_ms(time.time_of_day(Clock.now()).ms_since_midnight()))
  "{time.date(Clock.now())}"
}
