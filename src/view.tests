// A Session runs the view with no terminal.
import ./catalog { Catalog }

type Desk { screen: Screen, session: ui.Session }

fn Desk.new() -> Desk {
  Desk { screen: Screen.new(App.new(Catalog.sample())), session: ui.Session.new((80, 24)) }
}

// Types these keys, and returns the text on the screen.
fn Desk.press(edit self, keys: Str) -> Text {
  @session.send_keys(keys)
  @session.render((edit provider) => with ui.View = edit provider { @screen.show() }).text()
}

fn Desk.requests(self) -> Text { @screen.app.requests.map(request => "{request}").join("; ") }

test "references are added once each, and can be deleted" {
  var desk = Desk.new()
  expect desk.press("").contains("Nothing is on the form yet")
  expect desk.press("aho45/9/1-3,10\r").contains("HO 45/9/1-3")
  _ = desk.press("aHO 45/9/10\r")
  expect desk.requests() == "HO 45/9/1-3; HO 45/9/10"

  _ = desk.press("d")
  expect desk.requests() == "HO 45/9/1-3"
  expect desk.press("dd").contains("Nothing is on the form yet")
}

test "a mistake is explained, and can be corrected" {
  var desk = Desk.new()
  expect desk.press("aHO 45/9/10-9\r").contains("A range goes from the lower number")
  _ = desk.press("\x7f12\r")
  expect desk.requests() == "HO 45/9/10-12"
}

test "the selected request is shown item by item" {
  var desk = Desk.new()
  screen = desk.press("aHO 45/10/2-4\r")
  expect screen.contains("Terms of settlement") and screen.contains("not in the catalog")
}
