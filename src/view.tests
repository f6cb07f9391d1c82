// The form's pages and their keys.
import ./fixtures { today_at }

with orders

test "references are added once each, and can be deleted" {
  var desk = Desk.new()
  expect desk.press("").contains("Nothing is on the form yet")
  expect desk.press("aho45/9/1-3,10\r").contains("HO 45/9/1-3")
  _ = desk.press("aHO 45/9/10\r")
  expect desk.requests() == "HO 45/9/1-3; HO 45/9/10"

  _ = desk.press("d")
  expect desk.requests() == "HO 45/9/1-3"
  expect desk.press("dd").contains("Nothing is on the form yet")
}

test "the selected request is shown item by item" {
  var desk = Desk.new()
  screen = desk.press("aHO 45/10/2-4\r")
  expect screen.contains("Terms of settlement") and screen.contains("not in the catalog")
}

test "moving a request up brings its box sooner" {
  var desk = Desk.new()
  screen = desk.press("aRAIL 2/1/1-3\raHO 45/12\r")
  expect row_with(screen, "Warnings") == "HO 45/12/1 Warnings issued Box 12 11:15"
  expect row_with(desk.press("++"), "Warnings").ends_with("09:45")
  expect row_with(desk.press("--"), "Warnings").ends_with("11:15")
}

test "the form is planned again as the rounds close" {
  var desk = Desk.new()
  expect row_with(desk.press("aHO 45/12\r"), "Warnings").ends_with("09:45")
  expect row_with(desk.wait_until(today_at(9, 0)), "Warnings").ends_with("11:15")
  expect row_with(desk.wait_until(today_at(15, 0)), "Warnings")
    .ends_with("too late for the last round")
}

test "Page Down scrolls a long request" {
  var desk = Desk.new()
  expect not desk.press("aHO 45\r").contains("HO 45/12/3")
  expect desk.press("\x1b[6~").contains("HO 45/12/3")
  expect desk.press("\x1b[5~").contains("HO 45/8/1")
}

test "a digit or an arrow turns to another page" {
  var desk = Desk.new()
  expect desk.press("aHO 45/10\r2").contains("Box 11, these items only")
  expect desk.press("3").contains("DO NOT ISSUE THE BOX")
  expect desk.press("\x1b[C\x1b[C").contains("3 items coming")
  expect desk.press("d\x1b[D\x1b[D").contains("There's nothing new to fetch")
}

test "requests can be ticked off in the catalog" {
  var desk = Desk.new()
  screen = desk.press("4{down}\r")
  expect screen.contains("Admiralty: courts martial")
  expect row_with(screen, "Gannet").ends_with("closed until 2033-01-01")

  expect row_with(desk.press(" "), "Mutiny").starts_with("[x] ADM 10/1")
  _ = desk.press("\r{down} {down}  ")
  _ = desk.press("\x1b")
  _ = desk.press("\x1b")
  _ = desk.press("{down} ")
  expect desk.requests() == "ADM 10/1; ADM 10/1/2; HO 45"
}

test "the catalog says which items are fragile" {
  var desk = Desk.new()
  screen = desk.press("4\r\r")
  expect row_with(screen, "Master's log").ends_with("fragile, so a copy is issued")
  expect row_with(screen, "Muster book").ends_with("fragile, and has no copy")
}

test "the screen says when boxes haven't been ordered yet" {
  var desk = Desk.new()
  expect desk.press("aHO 45/8,12\r2").contains("2 boxes not ordered yet")
  expect not desk.press("py\r").contains("not ordered yet")
}

test "no run of keys breaks the form, however small the screen" (choices: List<u8>, is_tiny: Bool) {
  var desk = Desk.new()
  if is_tiny { desk.session.resize((12, 4)) }
  _ = desk.press("aHO 45/8-12,9\r")
  for choice in choices.first_items(40) {
    events = desk.session.active_events()
    desk.session.send_event(events[choice % events.size])
    _ = desk.press("")
  }
}
