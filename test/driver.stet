// Runs the built program, PROGRAM, on a terminal of its own.
import exec
import io
import net
import tasks
import extra/tui

pub const sample: [u8] = embed "../sample/catalog.json"

const patience = 60s

// Gives this folder a catalog.json, and an empty orders folder.
pub fn set_up(catalog: [u8] = sample) {
  io.make_folders("orders")
  io.save("catalog.json", catalog)
}

fn command(words: [Text]) -> Command {
  exec.any_program(Env.get("PROGRAM") else panic("PROGRAM isn't set"), words)
}

// Runs the program with no terminal. It has to exit with 1. Returns its output and its errors.
pub fn complaints(words: [Text]) -> (Text, Text) {
  ran = exec.run(command(words), timeout: patience)
  if ran.status is not :exited(1) { panic("it should have exited with 1") }
  (ran.unchecked_output.utf8_lossy(), ran.error.utf8_lossy())
}

// The same, for a run that has to exit with 0. Returns its output.
pub fn output_of(words: [Text]) -> Text {
  ran = exec.run(command(words), timeout: patience)
  if ran.status is not :exited(0) { panic("it failed: {ran.error.utf8_lossy()}") }
  ran.unchecked_output.utf8_lossy()
}

// The same, for a run that may end either way. Returns its output and then its errors.
pub fn all_printed(words: [Text]) -> Text {
  ran = exec.run(command(words), timeout: patience)
  ran.unchecked_output.utf8_lossy() + ran.error.utf8_lossy()
}

// `screen` is a terminal emulator, on which the program's output is played.
pub type Desk { child: exec.Child, terminal: net.ConnId, screen: tui.Pane }

// Starts the program on the folder's catalog.json, and gives a ticket and a day that's far off.
pub fn Desk.start(folder: Path = ".", orders: Text? = none, ticket: Str = "r1") -> Desk {
  var words: List<Text> = ["catalog.json"]
  if orders is some(path) { words.append(["--orders", path]) }

  options = exec.Start {
    folder,
    input: :terminal,
    output: :terminal,
    rows: 24,
    columns: 80,
    input_permit: exec.any_input(),
  }

  :started(child) = exec.start(command(words), options) else panic("it didn't start")
  terminal = Exec.stream(child, :input) else panic("it has no terminal")
  var desk = Desk { child, terminal, screen: tui.Pane.new(80, 24, 0) }
  desk.wait_for("Your visit")
  desk.press("{ticket}\r\x152900-01-01\r")
  desk.wait_for("Reader {ticket.upper_ascii()}, visiting on 2900-01-01")
  desk
}

pub fn Desk.press(edit self, keys: Str) { @terminal.add(keys.bytes) }

pub fn Desk.text(self) -> Text { @screen.frame(0).text() }

pub fn Desk.shows(self, text: Str) -> Bool { @text().contains(text) }

pub fn Desk.wait_for(edit self, text: Str) {
  while not @shows(text) { @read_more("show {text}") }
}

// Closes a notice with Esc. This waits, since a key straight after Esc would be read as Alt.
pub fn Desk.dismiss(edit self) {
  @press("\x1b")
  while @shows(" continue") { @read_more("close its notice") }
}

fn Desk.read_more(edit self, expected: Str) {
  output = tasks.limit_waits(patience, () => @terminal.next()) catch _ { none }
  _ = @screen.push(output else panic("it didn't {expected}, but has {@text()}"))
}

pub fn Desk.quit(edit self) {
  @press("q")

  // Read to the end, since it can't end while the terminal's buffer is full.
  while tasks.limit_waits(patience, () => @terminal.next()) is not none {}
  if not exec.wait_for_end(@child) is :exited(0) { panic("it didn't end cleanly") }
}
