// Returning a box with --return. undo.tests has the undoing of a return.
import sim
import tasks
import time
import ./fixtures { close_box_8, close_file, edit_catalog }
import ./main {
  Printed, at_terminal, list_fetches, list_recalls, nothing_to_fetch, nothing_to_recall,
  place_order, press, return_all, run_return, run_with, visit_keys,
}
import ./orders { all_saved, at_office, office, order_for, place_in_time, reader, words_in }
import ./placing { Order }
import ./view { Desk }

with main

test "a returned box is free for another reader, and still counts for the one who had it" {
  place_order("R1", ["RAIL 2/1/1-3"])
  at_terminal(() => {
    expect press("{visit_keys("R2")}aRAIL 2/1/1\r").contains("in use by another reader")
    screen = copy Stdout.out
    returned = Printed { exit_code: 0, out: "Box 31 returned by R1.\n" }
    expect run_return("box 031", "r1") == returned
    saved = all_saved()
    expect run_return("box 031", "r1") == returned and all_saved() == saved

    Stdout.out = screen
    expect press("py").contains("Order placed")
  })

  expect words_in("orders/2030-03-04/R2/1/timetable.txt")
    .ends_with("09:45 1 box Box 31, whole box RAIL 2/1/1")

  place_order("R1", ["RAIL 2/1/1", "RAIL 2/1/4"])
  expect io.read_text("orders/2030-03-04/R1/2/timetable.txt") == """
    Timetable for reader R1 on 2030-03-04

    09:45  3 boxes
      Box 31, returned
      Box 32, whole box
        RAIL 2/1/2
      Box 33, whole box
        RAIL 2/1/3

    11:15  1 box
      Box 34, whole box
        RAIL 2/1/4

    Refused
      RAIL 2/1/1  box already returned

    """

  expect list_fetches().out.contains("Box 31\n  R2  whole box\nC-4-2")
  expect run_return("Box 12", "R1").exit_code == 1
}

test "a return that matches no slip says so, and changes nothing" {
  if each(false, true) { place_order("R1", ["HO 45/8"]) }
  saved = all_saved()
  (box, ticket) = each(("Box 12", "R1"), ("", "R1"), ("Box 8", "R2"), ("Box 8", "../R1"))
  printed = run_return(box, ticket)
  expect printed.exit_code == 1 and printed.out == "" and all_saved() == saved
  expect printed.errors is [line] and line.contains("no slip")
}

test "a return is for today unless it's given a date, and goes by the box on the slip" {
  place_order("R1", ["HO 45/8"], "{time.date(Clock.now())}")
  edit_catalog("Box 8", "Box 8A")
  expect run_return("Box 8", "R1").exit_code == 1
  expect run_with(["catalog.json", "--return", "Box 8", "--reader", "R1"])
    == Printed { exit_code: 0, out: "Box 8 returned by R1.\n" }
  expect list_recalls() == nothing_to_recall
}

test "an order that can't be read stops no other's return" {
  for reference in ["HO 45/12", "HO 45/8"] { place_order("R1", [reference]) }
  io.save("orders/2030-03-04/R1/1/order.json", "\{")
  expect run_return("Box 8", "R1") == Printed { exit_code: 0, out: "Box 8 returned by R1.\n" }
  printed = run_return("Box 12", "R1")
  expect printed.exit_code == 1 and printed.errors is [line] and line.contains("can't read order 1")
}

test "a returned slip isn't recalled, and removing its order undoes the return" {
  place_order("R1", ["HO 45/8/1"])
  close_box_8()
  expect list_recalls().out == "2030-03-04  09:45  Box 8  reader R1  order 1  closed\n"
  expect run_return("Box 8", "R1").exit_code == 0
  expect list_recalls() == nothing_to_recall and list_fetches() == nothing_to_fetch

  place_order("R2", ["HO 45/8/1"])
  io.remove_tree("orders/2030-03-04/R1/1")
  place_order("R1", ["HO 45/8/2-3"])
  expect list_fetches().out == """
    2030-03-04  09:45  1 box
    A-9-2  Box 8
      R1  only HO 45/8/2-3
      R2  only HO 45/8/1

    """
}

test "a timetable tells a returned slip from a recalled one, and both count towards the limit" {
  place_order("R1", ["HO 45/8", "HO 45/12"])
  return_all(["Box 8"], "R1")
  for number in [8, 12] { close_file(number) }
  place_order("R1", ["RAIL 2/1/1-2"])
  expect io.read_text("orders/2030-03-04/R1/2/timetable.txt") == """
    Timetable for reader R1 on 2030-03-04

    09:45  3 boxes
      Box 8, returned
      Box 12, ask staff, as the catalog has changed
      Box 31, whole box
        RAIL 2/1/1

    11:15  1 box
      Box 32, whole box
        RAIL 2/1/2

    """
}

test "a reader's own return is on the timetable that's saved with their next order" {
  var desk = Desk.new()
  _ = desk.press("aHO 45/8\rpy\rdaHO 45/12\r")
  is_confirming = each(false, true)
  if is_confirming { _ = desk.press("p") }
  _ = return_box(office, desk.screen.app.visit else panic("it has a ticket"), "Box 8")
  if is_confirming { expect desk.press("y").contains("Not placed") }

  desk.start_afresh("py")
  expect io.read_text("orders/2027-01-06/R1/2/timetable.txt").contains("Box 8, returned")
}

test "a box that a visit has on two slips is returned on both" {
  for box in ["Box 1", "BOX 01"] {
    _ = place_in_time(order_for(box, orders.load(at_office, reader)))
  }

  expect return_box(office, reader, "box1") == "Box 1"
  expect orders.load(at_office, reader).arrivals.map(each => each.is_returned) == [true, true]
}

test "boxes of one order that are returned at the same moment are all marked" {
  boxes: List<Text> = ["Box 1", "Box 2", "Box 3"]
  _ = place_in_time(Order {
    ..order_for("Box 1"),
    arrivals: boxes.flat_map(box => order_for(box).arrivals),
  })

  expect tasks.map(boxes, box => return_box(office, reader, box)) == boxes
  expect orders.load(at_office, reader).arrivals.map(each => each.is_returned) == [true, true, true]
}

test "whatever fails, a return loses no order, and one that's reported survives a power cut" {
  _ = place_in_time(order_for("Box 1"))
  var is_reported = false
  simulate(() => {
    is_reported = sim.with_crashes(() => {
      _ = return_box(office, reader, "Box 1") catch _ { return false }
      true
    })
  })

  Disk.restart(Sim.below(9))
  out = order_for("Box 1").arrivals[0]
  found = orders.load(at_office, reader).arrivals
  expect found == [Arrival { ..out, is_returned: true }] or (found == [out] and not is_reported)
}
