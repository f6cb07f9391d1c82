// A Session runs the view with no terminal.
import ./catalog { Catalog }
import ./fixtures { today_at }

const down = "\x1b[B"

type Desk { screen: Screen, session: ui.Session, now: LocalTime }

fn Desk.at_start() -> Desk {
  now = today_at(8, 0)
  Desk {
    screen: Screen.new(App.new(Catalog.sample(), now)),
    session: ui.Session.new((80, 24)),
    now,
  }
}

// A desk at which reader R1 is ordering for today.
fn Desk.new() -> Desk {
  var desk = Desk.at_start()
  _ = desk.press("r1\r\r")
  desk
}

// Types these keys, and returns the text on the screen.
fn Desk.press(edit self, keys: Str) -> Text {
  @session.send_keys(keys)
  @session.render((edit provider) => with ui.View = edit provider { @screen.show(@now) }).text()
}

fn Desk.requests(self) -> Text { @screen.app.requests.map(request => "{request}").join("; ") }

test "references are added once each, and can be deleted" {
  var desk = Desk.new()
  expect desk.press("").contains("Nothing is on the form yet")
  expect desk.press("aho45/9/1-3,10\r").contains("HO 45/9/1-3")
  _ = desk.press("aHO 45/9/10\r")
  expect desk.requests() == "HO 45/9/1-3; HO 45/9/10"

  _ = desk.press("d")
  expect desk.requests() == "HO 45/9/1-3"
  expect desk.press("dd").contains("Nothing is on the form yet")
}

test "a mistake is explained, and can be corrected" {
  var desk = Desk.new()
  expect desk.press("aHO 45/9/10-9\r").contains("A range goes from the lower number")
  _ = desk.press("\x7f12\r")
  expect desk.requests() == "HO 45/9/10-12"
}

test "the selected request is shown item by item" {
  var desk = Desk.new()
  screen = desk.press("aHO 45/10/2-4\r")
  expect screen.contains("Terms of settlement") and screen.contains("not in the catalog")
}

test "the form starts by asking about the visit" {
  var desk = Desk.at_start()
  expect desk.press("\r\r").contains("A ticket has only letters and digits")
  expect desk.press("r7\r\x7f5\r").contains("That day has passed")
  expect desk.press("\x7f9\r").contains("Reader R7, visiting on 2027-01-09")

  _ = desk.press("v8")
  expect desk.press("\x1b").contains("Reader R7, visiting on 2027-01-09")
}

// Moves the clock on, and returns the text on the screen.
fn Desk.wait_until(edit self, now: LocalTime) -> Text {
  @now = now
  @session.advance(1s)
  @press("")
}

// Returns the row that has this text, with single spaces and no border.
fn row_with(screen: Str, text: Str) -> Text {
  row = screen.lines().first_where(line => line.contains(text)) else panic("no {text} in {screen}")
  row.replace("│", " ").words().list().join(" ")
}

test "moving a request up brings its box sooner" {
  var desk = Desk.new()
  screen = desk.press("aRAIL 2/1/1-3\raHO 45/12\r")
  expect row_with(screen, "Warnings") == "HO 45/12/1 Warnings issued Box 12 11:15"
  expect row_with(desk.press("++"), "Warnings").ends_with("09:45")
  expect row_with(desk.press("--"), "Warnings").ends_with("11:15")
}

test "the form is planned again as the rounds close" {
  var desk = Desk.new()
  expect row_with(desk.press("aHO 45/12\r"), "Warnings").ends_with("09:45")
  expect row_with(desk.wait_until(today_at(9, 0)), "Warnings").ends_with("11:15")
  expect row_with(desk.wait_until(today_at(15, 0)), "Warnings")
    .ends_with("too late for the last round")
}

test "Page Down scrolls a long request" {
  var desk = Desk.new()
  expect not desk.press("aHO 45\r").contains("HO 45/12/3")
  expect desk.press("\x1b[6~").contains("HO 45/12/3")
  expect desk.press("\x1b[5~").contains("HO 45/8/1")
}

test "a digit or an arrow turns to another page" {
  var desk = Desk.new()
  expect desk.press("aHO 45/10\r2").contains("Box 11, these items only")
  expect desk.press("3").contains("DO NOT ISSUE THE BOX")
  expect desk.press("\x1b[C\x1b[C").contains("3 items coming")
  expect desk.press("d\x1b[D\x1b[D").contains("There's nothing to fetch")
}

test "requests can be ticked off in the catalog" {
  var desk = Desk.new()
  screen = desk.press("4{down}\r")
  expect screen.contains("Admiralty: courts martial")
  expect row_with(screen, "Gannet").ends_with("closed until 2033-01-01")

  expect row_with(desk.press(" "), "Mutiny").starts_with("[x] ADM 10/1")
  _ = desk.press("\r{down} {down}  ")
  _ = desk.press("\x1b")
  _ = desk.press("\x1b")
  _ = desk.press("{down} ")
  expect desk.requests() == "ADM 10/1; ADM 10/1/2; HO 45"
}

test "the catalog says which items are fragile" {
  var desk = Desk.new()
  screen = desk.press("4\r\r")
  expect row_with(screen, "Master's log").ends_with("fragile, so a copy is issued")
  expect row_with(screen, "Muster book").ends_with("fragile, and has no copy")
}
