// A Session runs the view with no terminal.
import io
import ./fixtures { Wish, today_at }
import ./orders { order_count }

with orders

test "references are added once each, and can be deleted" {
  var desk = Desk.new()
  expect desk.press("").contains("Nothing is on the form yet")
  expect desk.press("aho45/9/1-3,10\r").contains("HO 45/9/1-3")
  _ = desk.press("aHO 45/9/10\r")
  expect desk.requests() == "HO 45/9/1-3; HO 45/9/10"

  _ = desk.press("d")
  expect desk.requests() == "HO 45/9/1-3"
  expect desk.press("dd").contains("Nothing is on the form yet")
}

test "a mistake is explained, and can be corrected" {
  var desk = Desk.new()
  expect desk.press("aHO 45/9/10-9\r").contains("A range goes from the lower number")
  _ = desk.press("\x7f12\r")
  expect desk.requests() == "HO 45/9/10-12"
}

test "the selected request is shown item by item" {
  var desk = Desk.new()
  screen = desk.press("aHO 45/10/2-4\r")
  expect screen.contains("Terms of settlement") and screen.contains("not in the catalog")
}

test "the form starts by asking about the visit" {
  var desk = Desk.at_start()
  expect desk.press("\r\r").contains("A ticket has only letters and digits")
  expect desk.press("r7\r\x7f5\r").contains("That day has passed")
  expect desk.press("\x7f9\r").contains("Reader R7, visiting on 2027-01-09")

  _ = desk.press("v8")
  expect desk.press("\x1b").contains("Reader R7, visiting on 2027-01-09")
}

test "moving a request up brings its box sooner" {
  var desk = Desk.new()
  screen = desk.press("aRAIL 2/1/1-3\raHO 45/12\r")
  expect row_with(screen, "Warnings") == "HO 45/12/1 Warnings issued Box 12 11:15"
  expect row_with(desk.press("++"), "Warnings").ends_with("09:45")
  expect row_with(desk.press("--"), "Warnings").ends_with("11:15")
}

test "the form is planned again as the rounds close" {
  var desk = Desk.new()
  expect row_with(desk.press("aHO 45/12\r"), "Warnings").ends_with("09:45")
  expect row_with(desk.wait_until(today_at(9, 0)), "Warnings").ends_with("11:15")
  expect row_with(desk.wait_until(today_at(15, 0)), "Warnings")
    .ends_with("too late for the last round")
}

test "Page Down scrolls a long request" {
  var desk = Desk.new()
  expect not desk.press("aHO 45\r").contains("HO 45/12/3")
  expect desk.press("\x1b[6~").contains("HO 45/12/3")
  expect desk.press("\x1b[5~").contains("HO 45/8/1")
}

test "a digit or an arrow turns to another page" {
  var desk = Desk.new()
  expect desk.press("aHO 45/10\r2").contains("Box 11, these items only")
  expect desk.press("3").contains("DO NOT ISSUE THE BOX")
  expect desk.press("\x1b[C\x1b[C").contains("3 items coming")
  expect desk.press("d\x1b[D\x1b[D").contains("There's nothing new to fetch")
}

test "requests can be ticked off in the catalog" {
  var desk = Desk.new()
  screen = desk.press("4{down}\r")
  expect screen.contains("Admiralty: courts martial")
  expect row_with(screen, "Gannet").ends_with("closed until 2033-01-01")

  expect row_with(desk.press(" "), "Mutiny").starts_with("[x] ADM 10/1")
  _ = desk.press("\r{down} {down}  ")
  _ = desk.press("\x1b")
  _ = desk.press("\x1b")
  _ = desk.press("{down} ")
  expect desk.requests() == "ADM 10/1; ADM 10/1/2; HO 45"
}

test "the catalog says which items are fragile" {
  var desk = Desk.new()
  screen = desk.press("4\r\r")
  expect row_with(screen, "Master's log").ends_with("fragile, so a copy is issued")
  expect row_with(screen, "Muster book").ends_with("fragile, and has no copy")
}

test "a visit whose orders can't be read can't order more" {
  io.make_folders("orders/2027-01-06/R1/1")
  var desk = Desk.at_start()
  expect desk.press("r1\r\r").contains("can't be read")
  _ = desk.press("\x1b")
  expect desk.press("aHO 45/8\rp").contains("Your visit")
}

test "leaving asks first if an order would be lost" {
  var desk = Desk.new()
  expect desk.press("aHO 45/8\rq").contains("Leave without ordering?")
    and not desk.session.has_quit()
  _ = desk.press("y")
  expect desk.session.has_quit() and io.list_names("orders").is_empty()
}

test "the screen says when boxes haven't been ordered yet" {
  var desk = Desk.new()
  expect desk.press("aHO 45/8,12\r2").contains("2 boxes not ordered yet")
  expect not desk.press("py\r").contains("not ordered yet")
}

test "no run of keys breaks the form, however small the screen" (choices: List<u8>, is_tiny: Bool) {
  var desk = Desk.new()
  if is_tiny { desk.session.resize((12, 4)) }
  _ = desk.press("aHO 45/8-12,9\r")
  for choice in choices.first_items(40) {
    events = desk.session.active_events()
    desk.session.send_event(events[choice % events.size])
    _ = desk.press("")
  }
}

type Action =
  | ask(Wish)
  | leave_half_typed
  | browse
  | place
  | place_on_full_disk
  | place_after_another_terminal
  | enter_visit(is_r1: Bool, is_today: Bool)

// The page that's showing, then the catalog, and then the dialog that adds a reference.
fn Desk.look_around(edit self) -> List<Text> { ["", "4", "a"].map(keys => @press(keys)) }

test "a reader who follows one who has ordered gets a new form, and any other keeps theirs" (
  actions: [Action; 12],
) {
  var desk = Desk.new(), asked = List<Text>(), has_ordered = false
  var ticket = "r1", visit_keys = "v\r\r"
  for action in actions {
    match action {
      :ask(wish) => {
        desk.start_afresh("a\x15{wish.line}\r")
        asked.push_unique(wish.line)
      }
      :leave_half_typed => desk.start_afresh("aHO 4")
      :browse => desk.start_afresh("4{down}\r")
      :place | :place_on_full_disk | :place_after_another_terminal => {
        desk.start_afresh("p")
        if action is :place_after_another_terminal {
          var other = Desk.new()
          _ = other.press(visit_keys + asked.map(line => "a{line}\r").join("") + "py")
        }

        before = order_count()
        Fs.free_bytes = if action is :place_on_full_disk { 0 } else { 1 << 20 }
        _ = desk.press("y")
        Fs.free_bytes = 1 << 20
        if order_count() > before { has_ordered = true }
      }
      :enter_visit(is_r1, is_today) => {
        previous = replace(edit ticket, if is_r1 { "r1" } else { "r2" })
        visit_keys = "v\x15{ticket}\r\x152027-01-0{if is_today { 6 } else { 7 }}\r"
        desk.start_afresh(visit_keys)
        if has_ordered and ticket != previous {
          (asked, has_ordered) = ([], false)
          var fresh = Desk.new()
          _ = fresh.press(visit_keys)
          expect desk.look_around() == fresh.look_around()
        }
      }
    }

    expect desk.requests() == asked.join("; ")
  }
}

test "an order that went through although its save failed is an order all the same" {
  var desk = Desk.new()
  Fs.syncs_before_failure = each(0..12)
  _ = desk.press("aHO 45/8\rpy")
  desk.start_afresh("v\x15r2\r\r")
  expect desk.requests().is_empty() == io.exists("orders/2027-01-06/R1/1")
}

// What a reader may do in the ticket's field. The idle ones leave its text and cursor as they were.
type Effect = types | edits | idle

table Stroke | keys: Str              | effect: Effect {
  letter     | "r"                    | :types
  capital    | "R"                    | :types
  digit      | "2"                    | :types
  paste      | "\x1b[200~R7\x1b[201~" | :types
  backspace  | "\x7f"                 | :edits
  left       | "\x1b[D"               | :edits
  right      | "\x1b[C"               | :edits
  home       | "\x1b[H"               | :edits
  end        | "\x1b[F"               | :edits
  ctrl_a     | "\x01"                 | :edits
  ctrl_b     | "\x02"                 | :edits
  ctrl_e     | "\x05"                 | :edits
  ctrl_f     | "\x06"                 | :edits
  ctrl_h     | "\x08"                 | :edits
  ctrl_u     | "\x15"                 | :edits
  ctrl_w     | "\x17"                 | :edits
  alt_b      | "\x1bb"                | :edits
  alt_f      | "\x1bf"                | :edits
  delete     | "\x1b[3~"              | :idle
  page_up    | "\x1b[5~"              | :idle
  tab_around | "\t\t"                 | :idle
  enter_back | "\r\x1b[Z"             | :idle
  date_back  | "\t\x7f6\t"            | :idle
}

// What a plain field, which starts with this ticket in it, has after these keys.
fn in_plain_field(ticket: Str, keys: Str) -> Text {
  var value = "{ticket}", day = "", session = ui.Session.new((80, 24))
  session.send_keys(keys)
  _ = session.render((edit provider) => with ui.View = edit provider {
    if field("Ticket", edit value) { ui.focus("Day") }
    _ = field("Day", edit day)
  })

  value
}

test "nothing is typed onto the last ticket unless it has been edited first" (
  visits: [[Stroke; 3]; 3],
) {
  var desk = Desk.new("r10")
  for strokes in visits {
    last = desk.screen.app.visit?.ticket else panic("it has a ticket")
    keys = strokes.map(stroke => "{stroke.keys}").join("")
    first = strokes.first_where(stroke => stroke.effect is not :idle)
    is_replaced = first?.effect == some(:types)
    desk.start_afresh("v{keys}")
    expect desk.screen.typed_ticket == in_plain_field(if is_replaced { "" } else { last }, keys)
    expect desk.screen.typed_day == "2027-01-06"
    _ = desk.press("\r\r")
  }
}
