// Six readers confirm an order for the same box at once. One gets it, and another after its return.
import ./driver { Desk }

fn expect_fetched_for(ticket: Str) {
  list = driver.output_of(["catalog.json", "--fetch", "--date", "2900-01-01"])
  if list != "2900-01-01  09:45  1 box\nA-9-2  Box 8\n  {ticket}  whole box\n" {
    panic("the fetch list is {list}")
  }
}

fn main() {
  driver.set_up()
  var desks = List<Desk>()
  for number in 0..6 {
    var desk = Desk.start(ticket: "r{number}")
    desk.press("aHO 45/8/{number % 3 + 1}\rp")
    desk.wait_for("Place this order?")
    desks.push(desk)
  }

  for edit desk in desks { desk.press("y") }
  for edit desk in desks { desk.wait_for(" continue") }
  if desks.count(desk => desk.shows("Another reader has taken")) != 5 {
    panic("five should be turned away: {desks.map(desk => desk.text()).join("\n")}")
  }

  first = desks.find_where(desk => desk.shows("Order placed")) else panic("one should be placed")
  expect_fetched_for("R{first}")

  _ = driver.output_of([
    "catalog.json",
    "--return",
    "box8",
    "--reader",
    "r{first}",
    "--date",
    "2900-01-01",
  ])
  second = (first + 1) % desks.size
  desks[second].press("py")
  desks[second].wait_for("Order placed")
  expect_fetched_for("R{second}")

  for edit desk in desks {
    desk.dismiss()
    desk.quit()
  }
}
