// What one reader's slips keep from the others. app.tests compares that with a model.
import io
import tasks
import ./fixtures { Wish, edit_catalog, withdraw_closed_file }
import ./main {
  at_terminal, list_recalls, place_old_order, place_order, press, run_return, visit_keys,
}
import ./orders { at_office, cancel_order, expect_nothing_promised_twice, slips_for, words_in }
import ./placing { Order }
import ./view { Desk }

with main

test "a box that one reader has is refused to another that day, and takes no place in a round" {
  place_order("R1", ["HO 45/8/1"])
  at_terminal(() => {
    screen = press("{visit_keys("R2")}aHO 45/8/2\r")
    expect screen.contains("Gas company's reply in use by another reader")
    expect press("aRAIL 2/1/1-3\rp").contains("09:45 Box 31, Box 32, Box 33")
    expect press("y").contains("Order placed")
    expect not Stdout.out.contains("R1")
  })

  timetable = words_in("orders/2030-03-04/R2/1/timetable.txt")
  expect timetable.ends_with("Refused HO 45/8/2 in use by another reader")
  expect not timetable.contains("R1")
  expect not words_in("orders/2030-03-04/R2/1/slips.txt").contains("R1")

  place_order("R2", ["HO 45/8/2"], "2030-03-05")
  expect words_in("orders/2030-03-05/R2/1/timetable.txt")
    .ends_with("09:45 1 box Box 8, whole box HO 45/8/2")
}

test "orders from before there were holds hold too, and both stand if they clash" {
  place_order("R1", ["HO 45/8/1"])
  place_old_order("R2", ["HO 45/8/1"])
  at_terminal(() => {
    expect press("{visit_keys("R3")}aHO 45/8/2\r").contains("in use by another reader")
    expect press("v{visit_keys(each("R1", "R2"))}").contains("Gas company's reply Box 8 09:45")
  })
}

test "a box that would now go whole is in use until another reader's extract is returned" {
  place_order("R1", ["HO 45/10/1"])
  withdraw_closed_file()
  at_terminal(() => {
    expect press("{visit_keys("R2")}aHO 45/10/2\r").contains("in use by another reader")
  })

  expect run_return("Box 11", "R1").exit_code == 0
  place_order("R2", ["HO 45/10/2"])
  expect words_in("orders/2030-03-04/R2/1/timetable.txt").ends_with("Box 11, whole box HO 45/10/2")
}

test "an item that's moved into a reader's own whole box comes with it, whoever else lists it" {
  place_order("R1", ["HO 45/12/1"])
  place_order("R2", ["HO 45/8/1"])
  edit_catalog(`ratepayers", "box": "Box 8"`, `ratepayers", "box": "Box 12"`)
  expect list_recalls().out == "2030-03-04  09:45  Box 8  reader R2  order 1  changed\n"
  at_terminal(() => {
    expect press("{visit_keys("R1")}aHO 45/8/1\r").contains("ratepayers Box 12 09:45")
    expect press("v{visit_keys("R3")}").contains("ratepayers in use by another reader")
  })
}

test "an order isn't placed if another reader has taken part of it since it was shown" {
  var first = Desk.new(), second = Desk.new("r2")
  _ = first.press("aHO 45/12\rp")
  _ = second.press("aHO 45/12\raADM 10/1\rp")
  expect first.press("y").contains("Order placed")
  expect second.press("y").contains("Not placed") and slips_for("R2").is_empty()
  expect second.screen.app.timetable.text().contains("HO 45/12/1-3  in use by another reader")
  if each(false, true) { _ = second.press("\x1b") }
  expect second.press("py").contains("Order placed")
  expect slips_for("R2") == ["09:45 round  Shelf B-1-1  Box 25"]
}

test "another reader's order that leaves the plan as it was doesn't stop it" {
  var first = Desk.new(), second = Desk.new("r2")
  _ = first.press("a{each("HO 45/8", "HO 45/10/1")}\rp")
  _ = second.press("aHO 45/12\raADM 10/1\raHO 45/10/2\rp")
  expect first.press("y").contains("Order placed")
  expect second.press("y").contains("Order placed") and slips_for("R2").size == 3
}

test "an order isn't placed if something that it was refused has been freed" {
  var first = Desk.new(), second = Desk.new("r2")
  _ = first.press("aHO 45/12\rpy")
  expect second.press("aHO 45/12\raADM 10/1\rp").contains("3 refused. The timetable")
  cancel_order(0)
  expect second.press("y").contains("Not placed") and slips_for("R2").is_empty()
  expect second.press("py").contains("Order placed") and slips_for("R2").size == 2
}

test "nothing is placed for a day while any of its orders can't be read" {
  var first = Desk.new(), second = Desk.new("r2")
  _ = first.press("aHO 45/8/1\rpy")
  _ = second.press("aADM 10/1\r")
  is_confirming = each(false, true)
  if is_confirming { _ = second.press("p") }

  path: Path = "orders/2027-01-06/R1/1/order.json"
  saved = io.read(path)
  if each(false, true) { io.save(path, saved[..20]) } else { Fs.denied = ["orders/2027-01-06/R1"] }
  screen = second.press(if is_confirming { "y" } else { "py" })
  expect screen.contains("Not placed") and screen.contains("ask staff")
  expect not screen.contains("R1") and slips_for("R2").is_empty()

  Fs.denied = []
  io.save(path, saved)
  screen_after = second.press("py")
  expect screen_after.contains("Order placed") and not screen_after.contains("ask staff")
}

test "of readers who confirm at the same moment, no two are promised one thing" (
  wishes: [Wish; 3],
) {
  tickets: List<Str> = ["R1", "R2", "R3"]
  var planned = List<Order>()
  for index, wish in wishes {
    var desk = Desk.new(tickets[index])
    _ = desk.press("a{wish.line}\r")
    planned.push(desk.screen.app.order() else panic("each wish brings something"))
  }

  are_placed = tasks.map(planned, order => {
    // A slow look at the clock gives the others time to come between the reading and the save.
    _ = placing.place(at_office, order, () => tasks.sleep(1s) is :woke) catch :holds_changed {
      return false
    }

    true
  })

  expect are_placed.has(true)
  expect_nothing_promised_twice(tickets)
}
