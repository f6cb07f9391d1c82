// The dialogs for the visit, for a reference and for leaving, and how one reader follows another.
import io
import ./fixtures { Wish }
import ./main { at_terminal, press, visit_keys }
import ./orders { order_count }

with main

type Action =
  | ask(Wish)
  | leave_half_typed
  | browse
  | place
  | place_on_full_disk
  | place_after_another_terminal
  | enter_visit(is_r1: Bool, is_today: Bool)

// The page that's showing, then the catalog, and then the dialog that adds a reference.
fn look_around(edit desk: Desk) -> List<Text> { ["", "4", "a"].map(keys => desk.press(keys)) }

// What a reader may do in the ticket's field. The idle ones leave its text and cursor as they were.
type Effect = types | edits | idle

table Stroke | keys: Str              | effect: Effect {
  letter     | "r"                    | :types
  capital    | "R"                    | :types
  digit      | "2"                    | :types
  paste      | "\x1b[200~R7\x1b[201~" | :types
  backspace  | "\x7f"                 | :edits
  left       | "\x1b[D"               | :edits
  right      | "\x1b[C"               | :edits
  home       | "\x1b[H"               | :edits
  end        | "\x1b[F"               | :edits
  ctrl_a     | "\x01"                 | :edits
  ctrl_b     | "\x02"                 | :edits
  ctrl_e     | "\x05"                 | :edits
  ctrl_f     | "\x06"                 | :edits
  ctrl_h     | "\x08"                 | :edits
  ctrl_u     | "\x15"                 | :edits
  ctrl_w     | "\x17"                 | :edits
  alt_b      | "\x1bb"                | :edits
  alt_f      | "\x1bf"                | :edits
  delete     | "\x1b[3~"              | :idle
  page_up    | "\x1b[5~"              | :idle
  tab_around | "\t\t"                 | :idle
  enter_back | "\r\x1b[Z"             | :idle
  date_back  | "\t\x7f6\t"            | :idle
}

// What a plain field, which starts with this ticket in it, has after these keys.
fn in_plain_field(ticket: Str, keys: Str) -> Text {
  var value = "{ticket}", day = "", session = ui.Session.new((80, 24))
  session.send_keys(keys)
  _ = session.render((edit provider) => with ui.View = edit provider {
    if field("Ticket", edit value) { ui.focus("Day") }
    _ = field("Day", edit day)
  })

  value
}

test "the form starts by asking about the visit" {
  var desk = Desk.at_start()
  expect desk.press("\r\r").contains("A ticket has only letters and digits")
  expect desk.press("r7\r\x7f5\r").contains("That day has passed")
  expect desk.press("\x7f9\r").contains("Reader R7, visiting on 2027-01-09")

  _ = desk.press("v8")
  expect desk.press("\x1b").contains("Reader R7, visiting on 2027-01-09")
}

test "a visit whose orders can't be read can't order more" {
  io.make_folders("orders/2027-01-06/R1/1")
  var desk = Desk.at_start()
  expect desk.press("r1\r\r").contains("can't be read")
  _ = desk.press("\x1b")
  expect desk.press("aHO 45/8\rp").contains("Your visit")
}

test "a mistake is explained, and can be corrected" {
  var desk = Desk.new()
  expect desk.press("aHO 45/9/10-9\r").contains("A range goes from the lower number")
  _ = desk.press("\x7f12\r")
  expect desk.requests() == "HO 45/9/10-12"
}

test "leaving asks first if an order would be lost" {
  var desk = Desk.new()
  expect desk.press("aHO 45/8\rq").contains("Leave without ordering?")
    and not desk.session.has_quit()
  _ = desk.press("y")
  expect desk.session.has_quit() and io.list_names("orders").is_empty()
}

test "the next reader doesn't inherit the requests of one who has ordered" {
  at_terminal(() => {
    expect press("{visit_keys("R1")}aHO 45/8/1\rpy").contains("Order placed")
    expect press("\rv{visit_keys("r1", "2030-03-05")}1").contains("HO 45/8/1 1 item coming")
    expect press("v{visit_keys("R2")}").contains("Nothing is on the form yet")

    screen = press("aADM 10/1\rv{visit_keys("R3")}")
    expect screen.contains("Reader R3") and screen.contains("ADM 10/1 3 items coming")
  })
}

test "a reader who follows one who has ordered gets a new form, and any other keeps theirs" (
  actions: [Action; 12],
) {
  var desk = Desk.new(), asked = List<Text>(), has_ordered = false
  var ticket = "r1", entry_keys = "v\r\r"
  for action in actions {
    match action {
      :ask(wish) => {
        desk.start_afresh("a\x15{wish.line}\r")
        asked.push_unique(wish.line)
      }
      :leave_half_typed => desk.start_afresh("aHO 4")
      :browse => desk.start_afresh("4{down}\r")
      :place | :place_on_full_disk | :place_after_another_terminal => {
        desk.start_afresh("p")
        if action is :place_after_another_terminal {
          var other = Desk.new()
          _ = other.press(entry_keys + asked.map(line => "a{line}\r").join("") + "py")
        }

        before = order_count()
        Fs.free_bytes = if action is :place_on_full_disk { 0 } else { 1 << 20 }
        _ = desk.press("y")
        Fs.free_bytes = 1 << 20
        if order_count() > before { has_ordered = true }
      }
      :enter_visit(is_r1, is_today) => {
        previous = replace(edit ticket, if is_r1 { "r1" } else { "r2" })
        entry_keys = "v\x15{ticket}\r\x152027-01-0{if is_today { 6 } else { 7 }}\r"
        desk.start_afresh(entry_keys)
        if has_ordered and ticket != previous {
          (asked, has_ordered) = ([], false)
          var fresh = Desk.new()
          _ = fresh.press(entry_keys)
          expect look_around(edit desk) == look_around(edit fresh)
        }
      }
    }

    expect desk.requests() == asked.join("; ")
  }
}

test "an order that went through although its save failed is an order all the same" {
  var desk = Desk.new()
  Fs.syncs_before_failure = each(0..12)
  _ = desk.press("aHO 45/8\rpy")
  desk.start_afresh("v\x15r2\r\r")
  expect desk.requests().is_empty() == io.exists("orders/2027-01-06/R1/1")
}

test "the next reader's ticket replaces the last one's, unless they edit it or keep it" {
  at_terminal(() => {
    expect press("{visit_keys("R1")}aHO 45/8\rpy").contains("Order placed")
    expect press("\rv").contains("Reader's ticket > R1")
    screen = press("R2\r\r")
    expect screen.contains("Reader R2, visiting on 2030-03-04")
    expect screen.contains("Nothing is on the form yet")
    expect press("aHO 45/12\rpy").contains("Order placed")
    expect press("\rv\x7f5\r\r").contains("Reader R5, visiting on 2030-03-04")
    expect press("v\r\r").contains("Reader R5, visiting on 2030-03-04")
  })

  expect io.list_names("orders/2030-03-04") == ["R1", "R2"]
}

test "nothing is typed onto the last ticket unless it has been edited first" (
  visits: [[Stroke; 3]; 3],
) {
  var desk = Desk.new("r10")
  for strokes in visits {
    last = desk.screen.app.visit?.ticket else panic("it has a ticket")
    keys = strokes.map(stroke => "{stroke.keys}").join("")
    first = strokes.first_where(stroke => stroke.effect is not :idle)
    is_replaced = first?.effect == some(:types)
    desk.start_afresh("v{keys}")
    expect desk.screen.typed_ticket == in_plain_field(if is_replaced { "" } else { last }, keys)
    expect desk.screen.typed_day == "2027-01-06"
    _ = desk.press("\r\r")
  }
}
