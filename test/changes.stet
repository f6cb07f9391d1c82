// Staff replace the catalog's file and move the orders folder while a terminal is running.
import io
import ./driver { Desk }

// HO 45/11 stays closed until after the driver's visit, and part of it goes into this box. The save
// renames a new file over the old one.
fn close_box(box: Str) {
  closed = driver.sample.replace("2062-01-01", "2900-01-02")
  io.save("catalog.json", closed.replace(`pondence", "box": "Box 11`, `pondence", "box": "` + box))
}

fn main() {
  driver.set_up()
  (_, errors) = driver.complaints(["catalog.json", "--orders", "ordres"])
  if not errors.contains("ordres") or io.exists("ordres") { panic("ordres should be refused") }

  var desk = Desk.start()
  desk.press("aHO 45/8/1\raHO 45/12\rp")
  desk.wait_for("Place this order?")
  io.remove("catalog.json")
  desk.press("y")
  desk.wait_for("The catalog can't be used")

  close_box("Box 8")
  desk.press("py")
  desk.wait_for("The catalog has changed")

  io.rename("orders", "moved")
  desk.press("py")
  desk.wait_for("The order wasn't placed")
  if io.exists("orders") or io.exists("moved/2900-01-01/R1/1") { panic("nothing should be saved") }

  io.rename("moved", "orders")
  desk.press("py")
  desk.wait_for("Order placed")
  desk.press("\r")
  desk.quit()

  // Box 8 was ordered as an extract, and Box 12 whole.
  slips = io.read_text("orders/2900-01-01/R1/1/slips.txt")
  if slips.count("DO NOT ISSUE THE BOX") != 1 { panic("the slips are {slips}") }

  close_box("Box 12")
  (recalls, _) = driver.complaints(["catalog.json", "--recalls"])
  if recalls != "2900-01-01  09:45  Box 12  reader R1  order 1  closed\n" {
    panic("the recalls are {recalls}")
  }
}
