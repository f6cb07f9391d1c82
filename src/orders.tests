import sim
import tasks
import ./fixtures { at, today }
import ./reference
import ./schedule { Booking }

with orders

const reader = Visit { ticket: "R1", day: today }

fn order_for(box: Str, take follows: History = History {}) -> Order {
  arrival = Arrival {
    booking: Booking { box, arrives: at(9, 45) },
    is_whole: false,
    originals: reference.parse("HO 45/9/1-6,8"),
    copies: [],
  }

  var slips = Paper {}
  slips.add("Fetch {box}")
  Order {
    visit: reader,
    catalog: Frozen.of(Catalog.sample()),
    plan: Frozen.of(Plan {}),
    follows,
    arrivals: [arrival],
    slips,
    timetable: Paper {},
  }
}

fn place_in_time(order: Order) -> Path { place(at_office, order, () => true) }

test "a visit's orders are read back, and no other visit's" {
  expect load(at_office, reader) == History {}
  for number in 1..=10 {
    _ = place_in_time(order_for("Box {number}", load(at_office, reader)))
  }

  history = load(at_office, reader)
  expect history.last_number == 10 and history.arrivals.size == 10
  expect history.arrivals.has(order_for("Box 9").arrivals[0])
  expect io.read_text("orders/2027-01-06/R1/9/slips.txt") == "Fetch Box 9\n"
  expect load(at_office, Visit { ..reader, ticket: "R2" }) == History {}
  expect load(at_office, Visit { ..reader, day: today.with_day(7) }) == History {}
}

test "an order that didn't know of another is refused" {
  _ = place_in_time(order_for("Box 1"))
  expect place_in_time(order_for("Box 2")) fails :out_of_date
  expect load(at_office, reader).arrivals == order_for("Box 1").arrivals
}

test "a damaged order isn't passed over" {
  folder = place_in_time(order_for("Box 1"))
  io.save("{folder}/order.json", "\{")
  expect load(at_office, reader) fails Unreadable { .. }
  io.remove("{folder}/order.json")
  expect load(at_office, reader) fails Unreadable { .. }
}

test "the day's holds leave out the reader's own slips, but not their damaged order" {
  folder = place_in_time(order_for("Box 1"))
  expect load_others(at_office, reader) == Others {}
  io.save("{folder}/order.json", "\{")
  expect load_others(at_office, reader) == Others { is_complete: false }
  expect survey_day(at_office, today, except: reader.ticket) == Survey {}
}

test "whatever fails, an order is saved whole or not at all" { place_despite_faults(at_office) }

test "so is the order for which a trial makes its folder" {
  io.remove("orders")
  place_despite_faults(:trial)
}

fn place_despite_faults(setup: Setup) {
  var is_placed = false
  simulate(() => {
    is_placed = sim.with_crashes(() => {
      _ = place(setup, order_for("Box 1"), () => true) catch _ { return false }
      true
    })
  })

  Disk.restart(Sim.below(9))
  history = load(setup, reader)
  if is_placed or history != History {} {
    expect history == History { last_number: 1, arrivals: order_for("Box 1").arrivals }
    expect io.read_text("orders/2027-01-06/R1/1/slips.txt") == "Fetch Box 1\n"
  }
}

test "of several orders at the same moment, one is placed and the rest are out of date" {
  results = tasks.map_index(3, index => {
    _ = place_in_time(order_for("Box {index}")) catch :out_of_date { return "out_of_date" }
    "placed"
  })

  expect results.sorted() == ["out_of_date", "out_of_date", "placed"]
  expect load(at_office, reader).arrivals.size == 1
}

// The capitals of ΐ and ǰ have accents that are characters of their own.
test "an order is read back, whatever the letters in its series" {
  var order = order_for("Box 1")
  order.arrivals[0].originals = reference.parse("{each("Straße", "Μαΐου", "ǰ", "文書")} 1/9/1")
  _ = place_in_time(order)
  expect load(at_office, reader).arrivals == order.arrivals
}

test "any order is read back as it was placed" (drawn: List<Arrival>) {
  var arrivals = copy drawn
  for edit each in arrivals {
    for edit request in each.originals {
      request.series = reference.series_code(request.series) else "HO 45"
    }

    for edit request in each.copies {
      request.series = reference.series_code(request.series) else "HO 45"
    }
  }

  _ = place_in_time(Order { ..order_for("Box 1"), arrivals })
  expect load(at_office, reader) == History { last_number: 1, arrivals }
}

test "whatever fails, a return loses no order, and one that's reported survives a power cut" {
  _ = place_in_time(order_for("Box 1"))
  var is_reported = false
  simulate(() => {
    is_reported = sim.with_crashes(() => {
      _ = return_box(office, reader, "Box 1") catch _ { return false }
      true
    })
  })

  Disk.restart(Sim.below(9))
  out = order_for("Box 1").arrivals[0]
  found = load(at_office, reader).arrivals
  expect found == [Arrival { ..out, is_returned: true }] or (found == [out] and not is_reported)
}

test "boxes of one order that are returned at the same moment are all marked" {
  boxes: List<Text> = ["Box 1", "Box 2", "Box 3"]
  _ = place_in_time(Order {
    ..order_for("Box 1"),
    arrivals: boxes.flat_map(box => order_for(box).arrivals),
  })

  expect tasks.map(boxes, box => return_box(office, reader, box)) == boxes
  expect load(at_office, reader).arrivals.map(each => each.is_returned) == [true, true, true]
}

test "a box that a visit has on two slips is returned on both" {
  for box in ["Box 1", "BOX 01"] { _ = place_in_time(order_for(box, load(at_office, reader))) }
  expect return_box(office, reader, "box1") == "Box 1"
  expect load(at_office, reader).arrivals.map(each => each.is_returned) == [true, true]
}

fn undo(box: Str) -> Undone { undo_return(office, reader, box) }

test "undoing a return restores that slip, and changes no other" (slips: List<(u8, Bool, Bool)>) {
  var arrivals = order_for("Box 1").arrivals
  for (number, is_whole, is_returned) in slips {
    box = "Box {number % 4 + 2}"
    arrivals.push(Arrival { ..order_for(box).arrivals[0], is_whole, is_returned })
  }

  _ = place_in_time(Order { ..order_for("Box 1"), arrivals: arrivals.reversed() })
  before = load(at_office, reader)
  _ = return_box(office, reader, "Box 1")
  expect undo("box01") == Undone { box: "Box 1", was_returned: true }
  expect load(at_office, reader) == before
}

// Gives the visit two orders with a slip for one box, and returns that box.
fn return_on_two_slips() {
  for box in ["Box 1", "BOX 01"] { _ = place_in_time(order_for(box, load(at_office, reader))) }
  _ = return_box(office, reader, "Box 1")
}

fn marks() -> List<Bool> {
  load(at_office, reader).arrivals.map(each => each.is_returned)
}

test "a return of two slips is undone on both" {
  return_on_two_slips()
  expect undo("box1") == Undone { box: "Box 1", was_returned: true }
  expect marks() == [false, false]
}

test "an undoing that meets a disk's error changes nothing" {
  return_on_two_slips()
  Fs.failing_changes = [each(0..20)]
  is_undone = undo("Box 1").was_returned catch _ { false }
  expect marks() == [not is_undone, not is_undone]
}

test "whatever fails, an undoing loses no order, and one that's reported survives a power cut" {
  out = order_for("Box 1").arrivals + order_for("Box 2").arrivals
  _ = place_in_time(Order { ..order_for("Box 1"), arrivals: out })
  _ = return_box(office, reader, "Box 1")
  before = load(at_office, reader).arrivals
  var is_reported = false
  simulate(() => {
    is_reported = sim.with_crashes(() => {
      _ = undo("Box 1") catch _ { return false }
      true
    })
  })

  Disk.restart(Sim.below(9))
  found = load(at_office, reader).arrivals
  expect found == out or (found == before and not is_reported)
  expect io.read_text("orders/2027-01-06/R1/1/slips.txt") == "Fetch Box 1\n"
}

test "returns and undoings in one order at the same moment are all kept" {
  boxes: List<Text> = ["Box 1", "Box 2", "Box 3"]
  _ = place_in_time(Order {
    ..order_for("Box 1"),
    arrivals: boxes.flat_map(box => order_for(box).arrivals),
  })

  for box in ["Box 1", "Box 3"] { _ = return_box(office, reader, box) }
  _ = tasks.map(boxes, box => if box == "Box 2" {
    return_box(office, reader, box)
  } else {
    undo(box).box
  })

  expect marks() == [false, true, false]
}
