// Terminals that run in different folders share their orders by --orders, however it's spelled.
import io
import ./driver { Desk }

fn boxes_on_slips(number: Int) -> List<Text> {
  slips = io.read_text("office/placed/2900-01-01/R1/{number}/slips.txt")
  slips.lines().filter(line => line.contains("Shelf")).map(line => "{line}")
}

fn main() {
  for folder in ["east", "west"] {
    io.make_folders("./{folder}")
    io.save("./{folder}/catalog.json", driver.sample)
  }

  io.make_folders("office/placed")
  var east = Desk.start("east", orders: "../office/placed")
  var west = Desk.start("west", orders: "../east/../office/placed/")
  west.press("aHO 45/8,12\rp")
  west.wait_for("Place this order?")
  east.press("aHO 45/8\rpy")
  east.wait_for("Order placed")
  east.press("\r")
  east.quit()

  west.press("y")
  west.wait_for("Another order has been placed")
  west.press("py")
  west.wait_for("Order placed")
  west.press("\r")
  west.quit()

  // A later run knows of both orders, and they leave room for one more box in the first round.
  var later = Desk.start("east", orders: "../office/placed")
  later.press("aHO 45/8,12\raRAIL 2/1/1-2\rpy")
  later.wait_for("Order placed")
  later.press("\r")
  later.quit()

  found = [1, 2, 3].map(number => boxes_on_slips(number))
  expected: List<List<Text>> = [
    ["09:45 round  Shelf A-9-2  Box 8"],
    ["09:45 round  Shelf A-10-2  Box 12"],
    ["09:45 round  Shelf C-4-1  Box 31", "11:15 round  Shelf C-4-2  Box 32"],
  ]
  if found != expected { panic("the slips are {found}") }
  if io.list_names("office/placed/2900-01-01/R1") != ["1", "2", "3"] {
    panic("there should be three orders")
  }

  if io.exists("east/orders") or io.exists("west/orders") { panic("the default folder was used") }
}
