// The list that --recalls prints. app.tests compares it with a model.
import io
import tasks
import ./fixtures { close_box_8, close_file, edit_catalog }
import ./main { Printed, list_recalls, nothing_to_recall, place_old_order, place_order }
import ./orders { save_old_slip }

with main

test "staff are told which slips to recall, and which orders can't be read" {
  expect list_recalls() == nothing_to_recall
  place_order("R10", ["HO 45/12", "ADM 10/1"])
  place_order("R9", ["HO 45/8/1"])
  expect list_recalls() == nothing_to_recall

  close_box_8()
  edit_catalog(`accounts",`, `accounts", "fragile": true,`)
  closed = "2030-03-04  09:45  Box 8  reader R9  order 1  closed\n"
  fragile = "2030-03-04  09:45  Box 12  reader R10  order 1  fragile\n"
  expect list_recalls() == Printed { exit_code: 1, out: closed + fragile }

  damaged: Path = "orders/2030-03-04/R9/1/order.json"
  io.save(damaged, io.read(damaged)[..20])
  printed = list_recalls()
  expect printed.exit_code == 1 and printed.out == fragile
  expect printed.errors is [line] and line.contains("reader R9 order 1")
}

test "a slip is judged by the day of its visit, and a renamed box has changed" {
  place_order("R1", ["HO 45/10/1", "HO 45/12"])
  edit_catalog(`1926",`, `1926", "closed_until": "2030-03-04",`)
  expect list_recalls() == nothing_to_recall

  edit_catalog("2030-03-04", "2030-03-05")
  edit_catalog("Box 12", "Box 12A")
  expect list_recalls() == Printed {
    exit_code: 1,
    out: """
      2030-03-04  09:45  Box 11  reader R1  order 1  closed
      2030-03-04  09:45  Box 12  reader R1  order 1  changed

      """,
  }
}

test "a slip that names something closed or fragile says so, even if its box has been renamed" {
  place_order("R1", ["HO 45/10/1", "HO 45/12"])
  edit_catalog(`1926",`, `1926", "closed_until": "2030-03-05",`)
  edit_catalog(`accounts",`, `accounts", "fragile": true,`)
  for box in ["Box 11", "Box 12"] { edit_catalog(box, "{box}A") }
  expect list_recalls().out == """
    2030-03-04  09:45  Box 11  reader R1  order 1  closed
    2030-03-04  09:45  Box 12  reader R1  order 1  fragile

    """
}

test "an order is recalled until its day is over, and then says nothing even if it's damaged" {
  today = "{time.date(Clock.now())}"
  place_order("R1", ["HO 45/8/1"], today)
  place_old_order("R3", ["HO 45/8/1"], today)
  close_box_8()
  io.save("orders/{today}/R3/1/order.json", "\{")
  printed = list_recalls()
  expect printed.out.lines().size == 1 and printed.errors.size == 1

  _ = tasks.sleep(24h)
  expect list_recalls() == nothing_to_recall
}

test "recalls go by date, round, ticket and order, and then as the slips were printed" {
  edit_catalog(`round": 3`, `round": 11`)
  place_order("R1", ["HO 45/8"], "2030-03-05")
  for item in 1..=10 { place_order("R10", ["RAIL 2/1/{item}"]) }
  place_old_order("R9", ["HO 45/8", "ADM 10/1", "ADM 9/3/2", "RAIL 2/1/1-8", "HO 45/12"])
  place_old_order("R09", ["RAIL 2/1/1"])
  place_old_order("R09", ["HO 45/8"])
  for box in [8, 12, 24, 25, 31, 32, 39, 40] { edit_catalog("Box {box}\"", "Crate {box}\"") }

  expect list_recalls().out.replace("  changed", "") == """
    2030-03-04  09:45  Box 31  reader R09  order 1
    2030-03-04  09:45  Box 8  reader R09  order 2
    2030-03-04  09:45  Box 24  reader R9  order 1
    2030-03-04  09:45  Box 8  reader R9  order 1
    2030-03-04  09:45  Box 25  reader R9  order 1
    2030-03-04  09:45  Box 31  reader R9  order 1
    2030-03-04  09:45  Box 32  reader R9  order 1
    2030-03-04  09:45  Box 31  reader R10  order 1
    2030-03-04  09:45  Box 32  reader R10  order 2
    2030-03-04  09:45  Box 39  reader R10  order 9
    2030-03-04  09:45  Box 40  reader R10  order 10
    2030-03-04  11:15  Box 12  reader R9  order 1
    2030-03-05  09:45  Box 8  reader R1  order 1

    """
}

test "an order keeps its number when an earlier one is removed, and the next follows it" {
  for reference in ["HO 45/8", "HO 45/12"] { place_order("R1", [reference]) }
  io.remove_tree("orders/2030-03-04/R1/1")
  place_order("R1", ["HO 45/8"])
  expect io.list_names("orders/2030-03-04/R1") == ["2", "3"]

  for number in [8, 12] { close_file(number) }
  expect list_recalls() == Printed {
    exit_code: 1,
    out: """
      2030-03-04  09:45  Box 12  reader R1  order 2  closed
      2030-03-04  09:45  Box 8  reader R1  order 3  closed

      """,
  }
}

test "what can't be read hides no other order, even of the same visit" {
  for reference in ["HO 45/12", "ADM 10/1", "HO 45/8"] { place_order("R1", [reference]) }
  place_old_order("R2", ["HO 45/8"])
  io.save("orders/2030-03-04/R1/1/order.json", "")
  io.remove("orders/2030-03-04/R1/2/order.json")
  Fs.denied = ["orders/2030-03-04/R2"]
  printed = list_recalls()
  expect printed.exit_code == 1 and printed.out == ""
  expect printed.errors is [first, second, folder]
    and first.contains("reader R1 order 1")
    and second.contains("reader R1 order 2")
    and folder.contains("2030-03-04/R2")

  close_box_8()
  expect list_recalls()
    == Printed { ..printed, out: "2030-03-04  09:45  Box 8  reader R1  order 3  closed\n" }
}

test "an order that was saved before there were recalls is covered too" {
  save_old_slip("R9", 1, "Box 8", is_whole: true, "HO 45/8/1")
  expect list_recalls() == nothing_to_recall

  close_box_8()
  expect list_recalls().out == "2030-03-04  09:45  Box 8  reader R9  order 1  closed\n"
}

test "notes that staff leave among the orders aren't taken for orders" {
  place_order("R1", ["HO 45/8"])
  for folder in ["", "/2030-03-04", "/2030-03-04/R1"] { Fs.write_file("orders{folder}/README", "") }
  expect list_recalls() == nothing_to_recall
}
