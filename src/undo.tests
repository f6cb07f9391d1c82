// Undoing a return with --undo-return.
import io
import sim
import tasks
import ./arrival { Arrival }
import ./catalog { Catalog }
import ./fixtures { Edition, Wish, edit_catalog, publish, withdraw_closed_file }
import ./main {
  Printed, at_terminal, list_fetches, list_recalls, nothing_to_fetch, place_order, press,
  return_all, run_return, run_undo, run_with, visit_keys, wait_for_midnight,
}
import ./orders {
  all_saved, at_office, office, order_for, place_in_time, reader, visit_of, words_in,
}
import ./placing { Order }
import ./returns { Undone }
import ./standing { Standing }
import ./view { Desk }

with main

// These need just two boxes, so that readers often want the same one.
type Contested = Wish where it.box is "Box 8" | "Box 11"

// R1 has three boxes, of which Box 31 is returned, and Box 32 was by mistake.
fn undo_mistaken_return() {
  place_order("R1", ["RAIL 2/1/1-3"])
  return_all(["Box 31"], "R1")
  saved = all_saved()
  return_all(["Box 32"], "R1")
  expect run_undo("box 032", "r1")
    == Printed { exit_code: 0, out: "Return of Box 32 by R1 undone.\n" }
  expect all_saved() == saved
}

fn expect_undoing_refused(box: Str, ticket: Str, reason: Str) {
  saved = all_saved()
  printed = run_undo(box, ticket)
  expect printed.exit_code == 1 and printed.out == "" and all_saved() == saved
  expect printed.errors is [line] and line.contains(reason)
}

// Returns whether the box is out with that reader afterwards.
fn try_to_undo(ticket: Str, box: Str) -> Bool {
  _ = returns.undo_return(office, visit_of(ticket), box) catch _ { return false }
  true
}

// What the reader's unreturned slips are good for, by the catalog as it is now.
fn promised_to(ticket: Str) -> Set<Text> {
  archive = Catalog.load("catalog.json")
  slips = orders.load(at_office, visit_of(ticket)).arrivals
  Set.of(
    slips
      .filter(slip => Standing.new(archive, fixtures.today, slip).status is :right(_))
      .flat_map(slip => slip.handed_over(archive))
      .map(pull => "{pull.document.reference()}")
  )
}

fn undo(box: Str) -> Undone { returns.undo_return(office, reader, box) }

// Gives the visit two orders with a slip for one box, and returns that box.
fn return_on_two_slips() {
  for box in ["Box 1", "BOX 01"] {
    _ = place_in_time(order_for(box, orders.load(at_office, reader)))
  }

  _ = returns.return_box(office, reader, "Box 1")
}

fn marks() -> List<Bool> {
  orders.load(at_office, reader).arrivals.map(each => each.is_returned)
}

test "a slip whose return is undone is back on the fetch list" {
  undo_mistaken_return()
  expect list_fetches().out == """
    2030-03-04  09:45  2 boxes
    C-4-2  Box 32
      R1  whole box
    C-4-3  Box 33
      R1  whole box

    """
}

test "once a return is undone, its reader can count on the box, and no other can have it" {
  undo_mistaken_return()
  place_order("R1", ["RAIL 2/1/1-2", "RAIL 2/1/4"])
  expect io.read_text("orders/2030-03-04/R1/2/timetable.txt") == """
    Timetable for reader R1 on 2030-03-04

    09:45  3 boxes
      Box 31, returned
      Box 32, whole box
        RAIL 2/1/2
      Box 33, whole box
        RAIL 2/1/3

    11:15  1 box
      Box 34, whole box
        RAIL 2/1/4

    Refused
      RAIL 2/1/1  box already returned

    """

  expect words_in("orders/2030-03-04/R1/2/slips.txt")
    .starts_with("11:15 round Shelf C-4-4 Box 34 Slip 1 of 1 ")
  at_terminal(() => {
    expect press("{visit_keys("R2")}aRAIL 2/1/2\r").contains("in use by another reader")
  })
}

test "undoing a return twice changes nothing, and the box can be returned again" {
  undo_mistaken_return()
  saved = all_saved()
  expect run_undo("box 032", "r1")
    == Printed { exit_code: 0, out: "Box 32 wasn't returned by R1.\n" }
  expect all_saved() == saved
  expect run_return("Box 32", "R1").out == "Box 32 returned by R1.\n"
  expect list_fetches().out == "2030-03-04  09:45  1 box\nC-4-3  Box 33\n  R1  whole box\n"
}

test "an undoing with no slip, or with the wrong options, changes nothing" {
  place_order("R1", ["HO 45/8"])
  saved = all_saved()
  for (box, ticket) in [("Box 12", "R1"), ("Box 8", "R7"), ("", "R1"), ("Box 8", "../R1")] {
    expect_undoing_refused(box, ticket, "no slip")
  }

  words: List<Text> = ["catalog.json", "--undo-return", "Box 8", "--date", "2030-03-04"]
  expect run_with(words).exit_code == 2
  expect run_with(words + ["--reader", "R1", "--fetch"]).exit_code == 2
  expect all_saved() == saved
}

test "an extract and a copy are as they were once their returns are undone" {
  place_order("R1", ["HO 45/10/1-2", "ADM 9/1/2"])
  return_all(["Box 11", "Film 2"], "R1")
  expect list_fetches() == nothing_to_fetch
  for box in ["Box 11", "Film 2"] { expect run_undo(box, "R1").exit_code == 0 }
  expect list_fetches().out == """
    2030-03-04  09:45  2 boxes
    A-10-1  Box 11
      R1  only HO 45/10/1-2
    F-1-2  Film 2
      R1  only ADM 9/1/2 (copy)

    """
}

test "a return is undone under the box's old name, and the slip is then recalled" {
  place_order("R1", ["HO 45/12"])
  return_all(["Box 12"], "R1")
  edit_catalog("Box 12", "Box 12A")
  expect run_undo("Box 12", "R1")
    == Printed { exit_code: 0, out: "Return of Box 12 by R1 undone.\n" }
  expect list_recalls()
    == Printed { exit_code: 1, out: "2030-03-04  09:45  Box 12  reader R1  order 1  changed\n" }
}

test "an undoing is for today unless it's given a date, and keeps a round that has passed" {
  today = wait_for_midnight()
  place_order("R1", ["HO 45/8"], today)
  expect run_with(["catalog.json", "--return", "Box 8", "--reader", "R1"]).exit_code == 0

  _ = tasks.sleep(20h)
  expect_undoing_refused("Box 8", "R1", "no slip")
  expect run_with(["catalog.json", "--undo-return", "Box 8", "--reader", "R1"]).exit_code == 0
  expect run_with(["catalog.json", "--fetch"]).out
    == "{today}  09:45  1 box\nA-9-2  Box 8\n  R1  whole box\n"
}

test "a return isn't undone until another reader who has the box has returned it" {
  place_order("R1", ["HO 45/8/1"])
  return_all(["Box 8"], "R1")
  place_order("R2", ["HO 45/8/2"])
  expect_undoing_refused("Box 8", "R1", "in use by another reader, until R2 returns Box 8")

  return_all(["Box 8"], "R2")
  place_order("R3", ["HO 45/8"], "2030-03-05")
  expect run_undo("Box 8", "R1").exit_code == 0
  expect_undoing_refused("Box 8", "R2", "until R1 returns Box 8")
}

test "an extract's return is undone beside another reader's, unless they share an item" {
  place_order("R1", ["HO 45/10/1-2"])
  return_all(["Box 11"], "R1")
  place_order("R2", ["HO 45/10/4"])
  place_order("R3", ["HO 45/10/2"])

  // They're still extracts if a new slip would issue the box whole.
  if each(false, true) { withdraw_closed_file() }

  expect_undoing_refused("Box 11", "R1", "until R3 returns Box 11")
  return_all(["Box 11"], "R3")
  expect run_undo("Box 11", "R1").exit_code == 0
  expect list_fetches().out.ends_with("Box 11\n  R1  only HO 45/10/1-2\n  R2  only HO 45/10/4\n")
}

test "a renamed box isn't put back while another reader has it under its new name" {
  place_order("R1", ["HO 45/12/1"])
  return_all(["Box 12"], "R1")
  edit_catalog("Box 12", "Box 12A")
  place_order("R2", [each("HO 45/12/1", "HO 45/12/2")])
  expect_undoing_refused("Box 12", "R1", "until R2 returns Box 12A")
}

test "a box that has left the catalog isn't put back while another reader has it, however spelled" {
  edit_catalog("Box 12", "H.O. Box 12")
  place_order("R1", ["HO 45/12/1"])
  return_all(["H.O. Box 12"], "R1")
  edit_catalog("H.O. Box 12", "HO Box 12")
  place_order("R2", ["HO 45/12/2"])
  edit_catalog("HO Box 12", "Crate 12")
  expect_undoing_refused("H.O. Box 12", "R1", "until R2 returns HO Box 12")
}

test "a reader's own order for a renamed box doesn't stop an undoing" {
  place_order("R1", ["HO 45/12"])
  return_all(["Box 12"], "R1")
  edit_catalog("Box 12", "Box 12A")
  place_order("R1", ["HO 45/12"])
  expect run_undo("Box 12", "R1").exit_code == 0
}

test "another reader's order that can't be read stops an undoing, but the reader's own doesn't" {
  for reference in ["HO 45/12", "HO 45/8", "ADM 10/1"] { place_order("R1", [reference]) }
  place_order("R2", ["RAIL 2/1/1"])
  return_all(["Box 8"], "R1")
  for ticket in ["R1", "R2"] { io.save("orders/2030-03-04/{ticket}/1/order.json", "\{") }
  expect_undoing_refused("Box 8", "R1", "reader R2 order 1")
  expect_undoing_refused("Box 12", "R1", "can't read order 1")
  expect run_undo("Box 25", "R1")
    == Printed { exit_code: 0, out: "Box 25 wasn't returned by R1.\n" }

  io.remove_tree("orders/2030-03-04/R2/1")
  expect run_undo("Box 8", "R1") == Printed { exit_code: 0, out: "Return of Box 8 by R1 undone.\n" }
}

test "a return that's undone while its reader is confirming is on their next timetable" {
  var desk = Desk.new()
  _ = desk.press("aHO 45/8\rpy\r")
  _ = returns.return_box(office, visit_of("R1"), "Box 8")
  _ = desk.press("aHO 45/12\rp")
  expect try_to_undo("R1", "Box 8") and desk.press("y").contains("Not placed")

  desk.start_afresh("py")
  expect io.read_text("orders/2027-01-06/R1/2/timetable.txt").contains("Box 8, whole box")
}

test "of an undoing and another reader's order at the same moment, just one gets the box" {
  var first = Desk.new(), second = Desk.new("r2")
  _ = first.press("aHO 45/8/1\rpy")
  _ = returns.return_box(office, visit_of("R1"), "Box 8")
  _ = second.press("aHO 45/8/2\rp")
  order = second.screen.app.order() else panic("the box is free")
  is_undo_first = each(false, true)
  (is_undone, is_placed) = tasks.all(
    () => {
      _ = tasks.sleep(if is_undo_first { 1s } else { 3s })
      try_to_undo("R1", "Box 8")
    },
    () => {
      _ = tasks.sleep(2s)

      // A slow look at the clock lets the undoing start between the reading and the save.
      _ = placing.place(at_office, order, () => tasks.sleep(5s) is :woke) catch :holds_changed {
        return false
      }

      true
    },
  )

  expect is_undone != is_placed
  expect orders.load(at_office, visit_of("R1")).arrivals[0].is_returned == is_placed
}

test "however returns are undone, no item is promised to two readers" (
  steps: [(Bool, Contested, Bool, Edition); 6],
) {
  for (is_r1, wish, is_undone, edition) in steps {
    if edition is not :invalid { publish(edition) }
    (ticket, other) = if is_r1 { ("R1", "R2") } else { ("R2", "R1") }
    _ = returns.return_box(office, visit_of(other), wish.box) catch :no_such_slip { "" }
    var desk = Desk.new(ticket)
    _ = desk.press("a{wish.line}\rpy")
    if is_undone { _ = try_to_undo(other, wish.box) }
    expect not promised_to("R1").has_any(promised_to("R2"))
  }
}

test "undoing a return restores that slip, and changes no other" (slips: List<(u8, Bool, Bool)>) {
  var arrivals = order_for("Box 1").arrivals
  for (number, is_whole, is_returned) in slips {
    box = "Box {number % 4 + 2}"
    arrivals.push(Arrival { ..order_for(box).arrivals[0], is_whole, is_returned })
  }

  _ = place_in_time(Order { ..order_for("Box 1"), arrivals: arrivals.reversed() })
  before = orders.load(at_office, reader)
  _ = returns.return_box(office, reader, "Box 1")
  expect undo("box01") == Undone { box: "Box 1", was_returned: true }
  expect orders.load(at_office, reader) == before
}

test "a return of two slips is undone on both" {
  return_on_two_slips()
  expect undo("box1") == Undone { box: "Box 1", was_returned: true }
  expect marks() == [false, false]
}

test "returns and undoings in one order at the same moment are all kept" {
  boxes: List<Text> = ["Box 1", "Box 2", "Box 3"]
  _ = place_in_time(Order {
    ..order_for("Box 1"),
    arrivals: boxes.flat_map(box => order_for(box).arrivals),
  })

  for box in ["Box 1", "Box 3"] { _ = returns.return_box(office, reader, box) }
  _ = tasks.map(boxes, box => if box == "Box 2" {
    returns.return_box(office, reader, box)
  } else {
    undo(box).box
  })

  expect marks() == [false, true, false]
}

test "an undoing that meets a disk's error changes nothing" {
  return_on_two_slips()
  Fs.failing_changes = [each(0..20)]
  is_undone = undo("Box 1").was_returned catch _ { false }
  expect marks() == [not is_undone, not is_undone]
}

test "whatever fails, an undoing loses no order, and one that's reported survives a power cut" {
  out = order_for("Box 1").arrivals + order_for("Box 2").arrivals
  _ = place_in_time(Order { ..order_for("Box 1"), arrivals: out })
  _ = returns.return_box(office, reader, "Box 1")
  before = orders.load(at_office, reader).arrivals
  var is_reported = false
  simulate(() => {
    is_reported = sim.with_crashes(() => {
      _ = undo("Box 1") catch _ { return false }
      true
    })
  })

  Disk.restart(Sim.below(9))
  found = orders.load(at_office, reader).arrivals
  expect found == out or (found == before and not is_reported)
  expect io.read_text("orders/2027-01-06/R1/1/slips.txt") == "Fetch Box 1\n"
}
