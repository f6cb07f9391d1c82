import sim
import tasks
import ./orders { at_office, order_for, place_in_time, reader }

with orders

fn place_despite_faults(setup: Setup) {
  var is_placed = false
  simulate(() => {
    is_placed = sim.with_crashes(() => {
      _ = place(setup, order_for("Box 1"), () => true) catch _ { return false }
      true
    })
  })

  Disk.restart(Sim.below(9))
  history = orders.load(setup, reader)
  if is_placed or history != History {} {
    expect history == History { last_number: 1, arrivals: order_for("Box 1").arrivals }
    expect io.read_text("orders/2027-01-06/R1/1/slips.txt") == "Fetch Box 1\n"
  }
}

test "an order that didn't know of another is refused" {
  _ = place_in_time(order_for("Box 1"))
  expect place_in_time(order_for("Box 2")) fails :out_of_date
  expect orders.load(at_office, reader).arrivals == order_for("Box 1").arrivals
}

test "of several orders at the same moment, one is placed and the rest are out of date" {
  results = tasks.map_index(3, index => {
    _ = place_in_time(order_for("Box {index}")) catch :out_of_date { return "out_of_date" }
    "placed"
  })

  expect results.sorted() == ["out_of_date", "out_of_date", "placed"]
  expect orders.load(at_office, reader).arrivals.size == 1
}

test "whatever fails, an order is saved whole or not at all" { place_despite_faults(at_office) }

test "so is the order for which a trial makes its folder" {
  io.remove("orders")
  place_despite_faults(:trial)
}
