// Two terminals place an order for the same box and the same visit at once. One slip is written.
import io
import ./driver { Desk }

fn main() {
  driver.set_up()
  var desks = [Desk.start(), Desk.start()]
  for edit desk in desks {
    desk.press("aho45/9/9-10\rp")
    desk.wait_for("Place this order?")
  }

  for edit desk in desks { desk.press("y") }
  for edit desk in desks { desk.wait_for(" continue") }
  if desks.count(desk => desk.shows("Order placed")) != 1 { panic("exactly one should be placed") }

  if not desks.any(desk => desk.shows("Another order has been placed")) {
    panic("the other should be told why: {desks.map(desk => desk.text()).join("\n")}")
  }

  for edit desk in desks {
    desk.dismiss()
    desk.quit()
  }

  if io.list_names("orders/2900-01-01/R1") != ["1"] { panic("there should be one order") }
  slips = io.read_text("orders/2900-01-01/R1/1/slips.txt")
  if not slips.starts_with("09:45 round  Shelf A-9-10  Box 10\n") { panic("the slips are {slips}") }
}
