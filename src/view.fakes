// A Desk runs the form with no terminal, on a clock that the test sets.
import io
import tasks
import ./fixtures { today_at }
import ./orders { at_office }

pub const down = "\x1b[B"

pub data Desk { screen: Screen, session: ui.Session, now: LocalTime }

pub fn Desk.at_start() -> Desk {
  now = today_at(8, 0)
  Desk {
    screen: Screen.new(App.new(Catalog.load("catalog.json"), now), at_office),
    session: ui.Session.new((80, 24)),
    now,
  }
}

// A desk at which this reader is ordering for today.
pub fn Desk.new(ticket: Str = "r1") -> Desk {
  var desk = Desk.at_start()
  _ = desk.press("{ticket}\r\r")
  desk
}

// Types these keys, and returns the text on the screen. The desk's clock runs while the form waits.
pub fn Desk.press(edit self, keys: Str) -> Text {
  @session.send_keys(keys)
  (start, started_at) = (@now, Clock.monotonic())
  @session
    .render((edit provider) => with ui.View = edit provider {
      @screen.show(() => start.plus(Clock.monotonic() - started_at) else panic("it's today"))
    })
    .text()
}

// Closes any dialog, and then types the keys.
pub fn Desk.start_afresh(edit self, keys: Str) {
  if @screen.dialog is not none { _ = @press("\x1b") }
  _ = @press(keys)
}

// Moves the clock on, and returns the text on the screen.
pub fn Desk.wait_until(edit self, now: LocalTime) -> Text {
  @now = now
  @session.advance(1s)
  @press("")
}

pub fn do_nothing() {}

// Types these keys 10 seconds before the hour, while another terminal has the day's lock
// until 10 seconds after it. `meanwhile` runs just before it lets go.
pub fn Desk.press_while_busy(
  edit self,
  keys: Str,
  hour: Int,
  meanwhile: fn() = do_nothing,
) -> Text {
  @now = today_at(hour, 0).plus(-10s) else panic("it's today")
  folder: Path = "orders/2027-01-06/"
  io.make_folders(folder)
  (screen, _) = tasks.all(
    () => {
      _ = tasks.sleep(1s)
      @press(keys)
    },
    () => {
      _lock = io.lock(folder)
      _ = tasks.sleep(21s)
      meanwhile()
    },
  )

  @now = today_at(hour, 0).plus(10s) else panic("it's today")
  screen
}

pub fn Desk.requests(self) -> Text { @screen.app.requests.map(request => "{request}").join("; ") }

// Returns the row that has this text, with single spaces and no border.
pub fn row_with(screen: Str, text: Str) -> Text {
  row = screen.lines().first_where(line => line.contains(text)) else panic("no {text} in {screen}")
  row.replace("│", " ").words().list().join(" ")
}
