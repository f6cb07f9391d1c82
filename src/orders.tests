import ./fixtures { today }
import ./placing { Order }
import ./reference

with orders

test "a visit's orders are read back, and no other visit's" {
  expect load(at_office, reader) == History {}
  for number in 1..=10 {
    _ = place_in_time(order_for("Box {number}", load(at_office, reader)))
  }

  history = load(at_office, reader)
  expect history.last_number == 10 and history.arrivals.size == 10
  expect history.arrivals.has(order_for("Box 9").arrivals[0])
  expect io.read_text("orders/2027-01-06/R1/9/slips.txt") == "Fetch Box 9\n"
  expect load(at_office, Visit { ..reader, ticket: "R2" }) == History {}
  expect load(at_office, Visit { ..reader, day: today.with_day(7) }) == History {}
}

test "a damaged order isn't passed over" {
  folder = place_in_time(order_for("Box 1"))
  io.save("{folder}/order.json", "\{")
  expect load(at_office, reader) fails Unreadable { .. }
  io.remove("{folder}/order.json")
  expect load(at_office, reader) fails Unreadable { .. }
}

test "the day's holds leave out the reader's own slips, but not their damaged order" {
  folder = place_in_time(order_for("Box 1"))
  expect load_others(at_office, reader) == Others {}
  io.save("{folder}/order.json", "\{")
  expect load_others(at_office, reader) == Others { is_complete: false }
  expect survey_day(at_office, today, except: reader.ticket) == Survey {}
}

// The capitals of ΐ and ǰ have accents that are characters of their own.
test "an order is read back, whatever the letters in its series" {
  var order = order_for("Box 1")
  order.arrivals[0].originals = reference.parse("{each("Straße", "Μαΐου", "ǰ", "文書")} 1/9/1")
  _ = place_in_time(order)
  expect load(at_office, reader).arrivals == order.arrivals
}

test "any order is read back as it was placed" (drawn: List<Arrival>) {
  var arrivals = copy drawn
  for edit each in arrivals {
    for edit request in each.originals {
      request.series = reference.series_code(request.series) else "HO 45"
    }

    for edit request in each.copies {
      request.series = reference.series_code(request.series) else "HO 45"
    }
  }

  _ = place_in_time(Order { ..order_for("Box 1"), arrivals })
  expect load(at_office, reader) == History { last_number: 1, arrivals }
}
