// Placing an order from the form, despite other terminals, closing rounds and a failing disk.
import io
import ./fixtures { Wish, today_at }
import ./main { place_order }
import ./orders { cancel_order, expect_nothing_promised_twice, slips_for, words_in }

with main

type Move =
  | order(Wish)
  | order_while_busy(Wish)
  | ask(Wish)
  | confirm
  | change_ticket(is_r1: Bool)
  | restart
  | wait
  | cancel(u8)

test "an order is placed once, and can be added to from another terminal" {
  var desk = Desk.new()
  expect desk.press("aHO 45/8/1\rp").contains("09:45  Box 8")
  expect desk.press("y").contains("Order placed")
  expect desk.press("\rp").contains("nothing new to fetch")

  var later = Desk.new()
  expect later.press("2").contains("Box 8, whole box")
  expect later.press("aHO 45/8,12\rpy").contains("Order placed")
  expect slips_for("R1", order: 1) == ["09:45 round  Shelf A-9-2  Box 8"]
  expect slips_for("R1", order: 2) == ["09:45 round  Shelf A-10-2  Box 12"]
}

test "what's refused is counted once, however many requests name it" {
  var desk = Desk.new()
  expect desk.press("aHO 45/10-11\raHO 45/11\raHO 45/11/1\rp").contains("2 refused. The timetable")
}

test "changing the ticket plans around that visit's own orders" {
  var desk = Desk.new()
  expect desk.press("aHO 45/10/1\rpy").contains("Order placed")
  expect desk.press("\rv\x15r2\r\raHO 45/10/2\r").contains("1 box not ordered yet")
  expect desk.press("aHO 45/9/1\rpy").contains("Order placed")

  // The first visit has Box 11 already, but not Box 9.
  expect desk.press("\rv\x15r1\r\raHO 45/10/1\raHO 45/9/2\rpy").contains("Order placed")
  expect slips_for("R1", order: 2) == ["09:45 round  Shelf A-9-9  Box 9"]
}

test "changing the day plans around that visit's own orders" {
  var desk = Desk.new()
  expect desk.press("aHO 45/8\rpy").contains("Order placed")
  expect desk.press("\rv\r\x152027-01-07\raHO 45/8\r").contains("1 box not ordered yet")
  expect desk.press("aHO 45/12\rpy").contains("Order placed")

  // The first visit has Box 8 already, but not Box 12.
  expect desk.press("\rv\x15r1\r\x152027-01-06\raHO 45/8,12\rpy").contains("Order placed")
  expect slips_for("R1", order: 2) == ["09:45 round  Shelf A-10-2  Box 12"]
}

test "two saved slips for one box are both on the timetable, and both count towards the limit" {
  place_order("R1", ["HO 45/8"])
  folder: Path = "orders/2030-03-04/R1"
  io.make_folders("{folder}/2")
  for name in io.list_names("{folder}/1") { io.copy_file("{folder}/1/{name}", "{folder}/2/{name}") }

  place_order("R1", ["RAIL 2/1/1-2"])
  expect io.read_text("{folder}/3/slips.txt").lines().filter(line => line.contains("Shelf"))
    == ["09:45 round  Shelf C-4-1  Box 31", "11:15 round  Shelf C-4-2  Box 32"]
  expect words_in("{folder}/3/timetable.txt")
    .contains("09:45 3 boxes Box 8, whole box HO 45/8/1-3 Box 8, whole box HO 45/8/1-3 Box 31")
}

test "a form that has missed another order is planned again" {
  var first = Desk.new(), second = Desk.new()
  _ = second.press("aHO 45/8,12\rp")
  expect first.press("aHO 45/8\rpy").contains("Order placed")
  expect second.press("y").contains("Another order has been placed")
  expect second.press("py").contains("Order placed")
  expect slips_for("R1", order: 2) == ["09:45 round  Shelf A-10-2  Box 12"]
}

test "a form that has missed an order is planned again, even if staff have canceled the first" {
  var first = Desk.new(), second = Desk.new()
  _ = second.press("aHO 45/12\rp")
  _ = first.press("aHO 45/8\rpy\raHO 45/12\rpy")
  io.remove_tree("orders/2027-01-06/R1/1")

  expect second.press("y").contains("Not placed")
  expect slips_for("R1") == ["09:45 round  Shelf A-10-2  Box 12"]
}

test "an order isn't placed for a round that closed while the reader was deciding" {
  var desk = Desk.new()
  _ = desk.press("aHO 45/8\rp")
  desk.now = today_at(9, 0)
  expect desk.press("y").contains("A round has just closed") and io.list_names("orders").is_empty()

  _ = desk.press("py")
  expect slips_for("R1", order: 1) == ["11:15 round  Shelf A-9-2  Box 8"]
}

test "an order isn't placed for a round that closed while it waited for another terminal" {
  var desk = Desk.new()
  expect desk.press_while_busy("aHO 45/8\rpy", hour: 9).contains("A round has just closed")
  expect slips_for("R1").is_empty()

  _ = desk.press("py")
  expect slips_for("R1", order: 1) == ["11:15 round  Shelf A-9-2  Box 8"]
}

test "an order that can't be saved stays on the form" {
  var desk = Desk.new()
  Fs.free_bytes = 0
  expect desk.press("aHO 45/8\rpy").contains("couldn't be saved")
  Fs.free_bytes = 1 << 20
  _ = desk.press("\x1b")
  expect desk.press("py").contains("Order placed")
}

test "however two terminals alternate, the porters fetch no box twice and keep the limit" (
  moves: [(Bool, Move); 10],
) {
  var desks = [Desk.new(), Desk.new()], hour = 8
  for (is_first, move) in moves {
    edit desk = desks[if is_first { 0 } else { 1 }]
    desk.now = today_at(hour, 0)
    before = slips_for("R1") + slips_for("R2")
    match move {
      :order(wish) => desk.start_afresh("a{wish.line}\rpy")
      :order_while_busy(wish) => {
        hour += 1
        desk.start_afresh("")
        _ = desk.press_while_busy("a{wish.line}\rpy", hour)
      }
      :ask(wish) => desk.start_afresh("a{wish.line}\rp")
      :confirm => _ = desk.press("y")
      :change_ticket(is_r1) => desk.start_afresh("v\x15{if is_r1 { "r1" } else { "r2" }}\r\r")
      :restart => desk = Desk.new()
      :wait => hour += 1
      :cancel(choice) => cancel_order(choice)
    }

    expect_nothing_promised_twice(["R1", "R2"])
    for ticket in ["R1", "R2"] {
      rows = slips_for(ticket)
      expect Set.of(rows.map(row => "{row[5..]}")).size == rows.size
      for row in rows {
        expect rows.count(other => other[..5] == row[..5]) <= 3

        // A new slip is for a round that still takes orders.
        if not before.has(row) {
          expect Catalog.sample().rounds.any(
            round => row.starts_with(schedule.clock(round.arrives))
              and desk.now.time < round.order_by
          )
        }
      }
    }
  }
}
