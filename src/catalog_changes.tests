// Staff change the catalog while a terminal is running, or after an order has been placed.
import io
import json
import ./app { App }
import ./catalog { Catalog }
import ./fixtures { Edition, Wish, close_box_8, edit_catalog, publish, sample_json }
import ./main { at_terminal, press, visit_keys }
import ./orders { at_office, order_count }
import ./view { Desk, down, row_with }

with main

// When staff change the catalog, as a reader goes through the form.
type Timing = before_visit | before_asking | before_confirming | while_waiting

test "a box that's closed while the reader is confirming isn't issued whole" {
  at_terminal(() => {
    _ = press("{visit_keys("R1")}aHO 45/8/1\rp")
    close_box_8()
    screen = press("y")
    expect order_count() == 0
    expect screen.contains("The catalog has changed") and screen.contains("Box 8, these items only")
    if each(false, true) { _ = press("\x1b") }
    expect press("py").contains("Order placed")
  })

  expect io.read_text("orders/2030-03-04/R1/1/slips.txt") == """
    09:45 round  Shelf A-9-2  Box 8
    Slip 1 of 1 for reader R1 on 2030-03-04
    DO NOT ISSUE THE BOX. Take out and issue only:
      HO 45/8/1  Memorial of the ratepayers

    """
}

test "nothing is placed until a missing or invalid catalog is mended" {
  at_terminal(() => {
    _ = press("{visit_keys("R1")}aHO 45/8/1\rp")
    if each(true, false) { io.save("catalog.json", "\{") } else { io.remove("catalog.json") }
    screen = press("y")
    expect order_count() == 0
    expect screen.contains("The catalog can't be used") and screen.contains("HO 45/8/1")

    io.save("catalog.json", sample_json)
    if each(false, true) { _ = press("\x1b") }
    expect press("py").contains("Order placed")
  })

  expect io.read_text("orders/2030-03-04/R1/1/slips.txt").contains("Issue the whole box")
}

test "entering a visit takes up the catalog afresh, or says why it can't" {
  at_terminal(() => {
    _ = press("{visit_keys("R1")}aHO 45/8/1\r")
    io.save("catalog.json", "\{")
    expect press("v\r\r").contains("The catalog can't be used")

    io.save("catalog.json", sample_json)
    close_box_8()
    expect press("\r2").contains("Box 8, these items only HO 45/8/1")
    expect press("py").contains("Order placed")
  })
}

test "the catalog page starts again if the catalog has changed under it" {
  var desk = Desk.new()
  expect desk.press("aHO 45/8\r4{down}{down}{down}\rv\r\r").contains("Board minutes")

  var listing = json.decode<catalog.Listing>(sample_json)
  _ = listing.series.pop()
  io.save("catalog.json", json.encode(listing))
  _ = desk.press(each("v\r\r", "py"))
  desk.start_afresh("4")
  expect desk.press("").contains("All series")
}

test "a box that was ordered whole isn't promised once it holds a closed file" {
  var desk = Desk.new()
  expect desk.press("aHO 45/8/1\rpy").contains("Order placed")

  edit_catalog(`pondence", "box": "Box 11"`, `pondence", "box": "Box 8"`)
  var later = Desk.new()
  expect row_with(later.press("aHO 45/8/2\r"), "Gas").ends_with("box already ordered, so ask staff")
  expect row_with(later.press("2"), "Box 8") == "Box 8, ask staff, as the catalog has changed"
}

test "an item that was ordered earlier isn't on the timetable once its file is closed" {
  var desk = Desk.new()
  expect desk.press("aHO 45/10/1\rpy").contains("Order placed")

  edit_catalog(`1926",`, `1926", "closed_until": "2090-01-01",`)
  var later = Desk.new()
  screen = later.press("2")
  expect not screen.contains("HO 45/10/1")
  expect row_with(screen, "Box 11") == "Box 11, ask staff, as the catalog has changed"
}

test "whenever the catalog changes, an order is what a terminal that had just started would save" (
  rounds: [(Wish, Edition?, Timing); 4],
) {
  var desk = Desk.new()
  reader = desk.screen.app.visit else panic("it has a ticket")
  for (wish, edition, timing) in rounds {
    before = orders.load(at_office, reader)
    if timing is :before_visit { publish(edition) }
    desk.start_afresh("v\r\r")
    if timing is :before_asking { publish(edition) }
    desk.start_afresh("a{wish.line}\rp")
    confirmed = copy desk.screen.app.catalog
    if timing is :before_confirming { publish(edition) }
    _ = desk.press_while_busy("y", hour: 8, () => if timing is :while_waiting { publish(edition) })

    expect desk.requests().contains(wish.line)
    is_saved = orders.load(at_office, reader) != before
    current = Catalog.load("catalog.json") catch _ {
      expect not is_saved
      continue
    }

    var fresh = App.new(current, desk.now)
    fresh.set_visit(reader, before)
    fresh.add(desk.screen.app.requests)
    expect is_saved == (fresh.catalog == confirmed and fresh.order() is not none)
    if is_saved {
      folder: Path = "orders/2027-01-06/R1/{before.last_number + 1}"
      expect io.read_text("{folder}/slips.txt") == fresh.slips.text()
      expect io.read_text("{folder}/timetable.txt") == fresh.timetable.text()
    }
  }
}
