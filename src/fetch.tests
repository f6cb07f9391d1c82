// The list that --fetch prints. app.tests compares it with a model.
import io
import ./fixtures { close_box_8, close_file, edit_catalog }
import ./main {
  Printed, at_terminal, list_fetches, list_recalls, nothing_to_fetch, nothing_to_recall,
  place_order, press, return_all, run_with, visit_keys, wait_for_midnight,
}
import ./orders { order_count, words_in }

with main

fn place_two_readers_orders() {
  place_order("R10", ["HO 45/10/4", "HO 45/8", "ADM 9/1/2"])
  place_order("R9", ["HO 45/10-11", "ADM 9/2/1", "HO 45/9/9", "HO 45/12"])
}

test "the fetch list merges all readers' slips, round by round and in shelf order" {
  place_two_readers_orders()
  expect words_in("orders/2030-03-04/R9/1/timetable.txt")
    .ends_with("HO 45/10/4 in use by another reader HO 45/11/1-2 closed until 2062-01-01")
  expect list_fetches() == Printed {
    exit_code: 0,
    out: """
      2030-03-04  09:45  5 boxes
      A-2-2  Box 22
        R9  whole box
      A-9-2  Box 8
        R10  whole box
      A-9-10  Box 10
        R9  whole box
      A-10-1  Box 11
        R9  only HO 45/10/1-2
        R10  only HO 45/10/4
      F-1-2  Film 2
        R10  only ADM 9/1/2 (copy)

      2030-03-04  11:15  1 box
      A-10-2  Box 12
        R9  whole box

      """,
  }

  expect list_fetches(["--round", "13:45"]) == nothing_to_fetch
  unknown = each("09:54", "09:00", "soon")
  printed = list_fetches(["--round", unknown])
  expect printed.exit_code == 1 and printed.out == ""
  expect printed.errors is [line] and line.contains(unknown)
}

test "a box's readers go by ticket, and R09 comes before R9" {
  place_order("R10", ["HO 45/10/4"])
  place_order("R9", ["HO 45/10/2"])
  place_order("R09", ["HO 45/10/1"])
  expect list_fetches() == Printed {
    exit_code: 0,
    out: """
      2030-03-04  09:45  1 box
      A-10-1  Box 11
        R09  only HO 45/10/1
        R9  only HO 45/10/2
        R10  only HO 45/10/4

      """,
  }
}

test "the fetch list goes by the catalog as it is now, and a recalled slip still holds" {
  place_two_readers_orders()
  close_box_8()
  edit_catalog("A-2-2", "G-1")
  edit_catalog("Box 10", "Box 10A")
  at_terminal(() => {
    _ = press(visit_keys("R3"))
    expect press("a{each("HO 45/8/2", "HO 45/9/10")}\r").contains("in use by another reader")
  })

  expect list_fetches(["--round", "09:45"]) == Printed {
    exit_code: 0,
    out: """
      2030-03-04  09:45  5 boxes
      A-9-2  Box 8
        R10  DO NOT ISSUE, recalled
      A-10-1  Box 11
        R9  only HO 45/10/1-2
        R10  only HO 45/10/4
      F-1-2  Film 2
        R10  only ADM 9/1/2 (copy)
      G-1  Box 22
        R9  whole box
      ?  Box 10
        R9  DO NOT ISSUE, recalled

      """,
  }
}

test "the fetch list is for today unless it's given a date, and knows a round that has moved" {
  expect list_fetches() == nothing_to_fetch

  today = wait_for_midnight()
  place_order("R1", ["HO 45/8"], today)
  edit_catalog("09:45", "09:50")
  expect run_with(["catalog.json", "--fetch", "--round", "09:45"])
    == Printed { exit_code: 0, out: "{today}  09:45  1 box\nA-9-2  Box 8\n  R1  whole box\n" }
  expect list_fetches() == nothing_to_fetch and list_fetches(["--round", "09:45"]).exit_code == 1
}

test "a round is known by the catalog or by a slip, even a returned one" {
  place_order("R1", ["HO 45/8"])
  return_all(["Box 8"], "R1")
  edit_catalog("09:45", "09:50")
  for round in ["09:45", "09:50"] { expect list_fetches(["--round", round]) == nothing_to_fetch }
  printed = list_fetches(["--round", "09:55"])
  expect printed.exit_code == 1 and printed.out == ""
  expect printed.errors is [line] and line.contains("09:55")
}

test "a past day's wrong slip is recalled on its fetch list alone, and can still be returned" {
  place_order("R1", ["HO 45/12"])
  io.rename("orders/2030-03-04", "orders/2020-03-04")
  close_file(12)
  expect list_recalls() == nothing_to_recall

  on_that_day: List<Text> = ["catalog.json", "--date", "2020-03-04"]
  printed = run_with(on_that_day + ["--fetch"])
  expect printed.exit_code == 0
  expect printed.out.ends_with("A-10-2  Box 12\n  R1  DO NOT ISSUE, recalled\n")
  expect run_with(on_that_day + ["--return", "Box 12", "--reader", "R1"])
    == Printed { exit_code: 0, out: "Box 12 returned by R1.\n" }
}

test "a box is one stop however its slips spell it, and an extract lists originals before copies" {
  edit_catalog(
    `"Box 21", "fragile": true, "copy_box": "Film 1"`,
    `"Box 21", "fragile": true, "copy_box": "Box 9"`,
  )
  edit_catalog("A-10-2", "A-9-9")
  place_order("R1", ["HO 45/9/8,1-2", "ADM 9/1/1", "HO 45/12", "HO 45/10/1"])
  for box in [9, 11] { edit_catalog("Box {box}\"", "BOX-0{box}\"") }
  place_order("R2", ["HO 45/9/3", "HO 45/10/2"])
  edit_catalog("BOX-011", "Crate 11")
  expect list_fetches().out == """
    2030-03-04  09:45  3 boxes
    A-9-9  BOX-09
      R1  only HO 45/9/1-2, HO 45/9/8, ADM 9/1/1 (copy)
      R2  only HO 45/9/3
    A-9-9  Box 12
      R1  whole box
    ?  Box 11
      R1  DO NOT ISSUE, recalled
      R2  DO NOT ISSUE, recalled

    """
}

test "a box that has left the catalog is one stop, in the place of its first slip's label" {
  edit_catalog("Box 11", "H.O. Box 11")
  edit_catalog("Box 12", "HA Box 12")
  (first, second) = each(("R1", "R3"), ("R3", "R1"))
  place_order(first, ["HO 45/10/1"])
  edit_catalog("H.O. Box 11", "HO Box 11")
  place_order(second, ["HO 45/10/2"])
  place_order("R2", ["HO 45/12"])
  edit_catalog(" Box 1", " Crate 1")
  rows = list_fetches().out.replace("  DO NOT ISSUE, recalled", "").lines().map(row => "{row}")
  expect rows[0] == "2030-03-04  09:45  2 boxes"
  expect rows[1..].join("")
    == if first == "R1" {
      "?  H.O. Box 11  R1  R3?  HA Box 12  R2"
    } else {
      "?  HA Box 12  R2?  HO Box 11  R1  R3"
    }
}

test "an order that's cut short stops the day's orders, and hides no other from the porters" {
  place_order("R1", ["HO 45/8/1"])
  place_order("R2", ["HO 45/12"])
  damaged: Path = "orders/2030-03-04/R1/1/order.json"
  io.save(damaged, io.read(damaged)[..20])
  at_terminal(() => {
    expect press("{visit_keys("R3")}aADM 10/1\r").contains("ask staff")
    expect press("py").contains("Not placed") and order_count() == 2
    expect press("\rv{visit_keys("R3", "2030-03-05")}py").contains("Order placed")
  })

  printed = list_fetches()
  expect printed.exit_code == 1
  expect printed.out == "2030-03-04  09:45  1 box\nA-10-2  Box 12\n  R2  whole box\n"
  expect printed.errors is [line] and line.contains("reader R1 order 1")
  expect list_fetches(["--round", "13:45"]) == Printed { ..printed, out: "" }
}
