// Which keys close a notice, so that a reader always learns that an order wasn't placed.
import io
import ./fixtures { edit_catalog, publish, today_at }
import ./main { at_terminal, press, visit_keys }
import ./orders { at_office, order_count, slips_for, visit_of }

with main

// What can go wrong while a reader is confirming, and what they then have to be told.
table Mishap          | told: Str {
  catalog_changes     | "The catalog has changed"
  catalog_goes        | "The catalog can't be used"
  own_order           | "Another order has been placed"
  own_order_damaged   | "please ask staff. Your orders"
  rival_order         | "Another reader has taken"
  rival_order_damaged | "An order for this day can't be read"
  folder_goes         | "The order wasn't placed"
  disk_fills          | "couldn't be saved"
  closes_unseen       | "A round has just closed"
  closes_on_screen    | "A round has just closed"
  closes_in_wait      | "A round has just closed"
}

// Types these keys at the question, with the mishap just before them or during the save.
fn confirm_despite(edit desk: Desk, mishap: Mishap, keys: Str) -> Text {
  match mishap {
    :catalog_changes => publish(:moved_shelf)
    :catalog_goes => publish(none)
    :own_order | :rival_order => {
      var other = Desk.new(if mishap is :own_order { "r1" } else { "r2" })
      _ = other.press("aHO 45/12\rpy")
    }
    :own_order_damaged => io.make_folders("orders/2027-01-06/R1/9")
    :rival_order_damaged => io.make_folders("orders/2027-01-06/R2/9")
    :folder_goes => io.rename("orders", "moved")
    :disk_fills => Fs.free_bytes = 0
    :closes_unseen => desk.now = today_at(9, 0)
    :closes_on_screen => _ = desk.wait_until(today_at(9, 0))
    :closes_in_wait => return desk.press_while_busy(keys, hour: 9)
  }

  desk.press(keys)
}

// Returns whether the screen has a notice that the order wasn't placed or safely saved.
fn has_warning(screen: Str) -> Bool {
  screen.contains("Not placed") or screen.contains("couldn't be saved safely")
}

test "a reader who types y and Enter is told that another reader got there first" {
  var first = Desk.new(), second = Desk.new("r2")
  _ = first.press("aHO 45/8\raHO 45/12\rp")
  expect second.press("aHO 45/12\rpy").contains("Order placed")
  screen = first.press("y\r\r")
  expect screen.contains("Not placed") and screen.contains("Another reader has taken")
  expect screen.contains("Esc") and screen.contains("p place order")
  expect not screen.contains("Enter") and slips_for("R1").is_empty()

  expect first.press("py").contains("Order placed")
  expect slips_for("R1") == ["09:45 round  Shelf A-9-2  Box 8"]
  expect not first.press("\r").contains("Order placed")
}

test "a change to the catalog is still reported after y and Enter, until Esc" {
  at_terminal(() => {
    _ = press("{visit_keys("R1")}aHO 45/8\rp")
    edit_catalog("Saltmarsh viaduct", "Saltmarsh bridge")
    screen = press("y\r")
    expect screen.contains("Not placed") and screen.contains("The catalog has changed")
    expect not press("\x1b").contains("Not placed")
    expect press("1").contains("HO 45/8 3 items coming") and order_count() == 0
  })
}

test "whatever stops a confirmed order, the reader is told until they press Esc or p" {
  var desk = Desk.new()
  _ = desk.press("aHO 45/8,12\r{each("1", "4")}p")
  mishap = each(Mishap.all)
  screen = confirm_despite(edit desk, mishap, "y\r")
  expect has_warning(screen) and screen.contains(mishap.told)
  expect screen.contains("Esc") and not screen.lower_ascii().contains("enter")
  expect desk.press("\r\n y\r2\r") == screen

  Fs.free_bytes = 1 << 20
  if screen.contains("press p again") and each(false, true) {
    expect desk.press("p").contains("Place this order?")
  } else {
    expect not has_warning(desk.press("\x1b")) and desk.requests() == "HO 45/8; HO 45/12"
  }
}

test "wherever the disk fails as well, y and Enter leaves either an order or a warning" {
  set_time_limit(120s)
  var desk = Desk.new()
  _ = desk.press("aHO 45/8\rp")
  mishap: Mishap? = each(none, :own_order, :disk_fills)
  if mishap is some(first) { _ = confirm_despite(edit desk, first, "") }

  // The last choice is past every call that a save makes.
  calls = each(0..=160)
  Fs.failing_calls = [calls]
  screen = desk.press("y\r")
  if calls == 160 { expect not Fs.failing_calls.is_empty() }

  Fs.failing_calls = []
  saved = orders.load(at_office, visit_of("R1")).arrivals
  expect has_warning(screen) or saved.any(slip => slip.booking.box == "Box 8")
}

test "Enter closes a notice that doesn't follow y" {
  var desk = Desk.new()
  match each(0..3) {
    0 => _ = desk.press("p")
    1 => {
      io.make_folders("orders/2027-01-06/R2/9")
      _ = desk.press("aHO 45/8\rp")
    }
    else => {
      _ = desk.press("aHO 45/8\rp")
      _ = desk.wait_until(today_at(9, 0))
    }
  }

  screen = desk.press("")
  expect has_warning(screen) and screen.contains("Enter continue")
  expect not has_warning(desk.press("\r"))
}

test "a notice that offers only Enter ignores the form's keys, and Esc closes it too" {
  at_terminal(() => {
    refusal = press("{visit_keys("R1")}p")
    expect refusal.contains("Not placed") and refusal.contains("There's nothing new to fetch.")
    expect refusal.contains("Enter continue")
    for key in ["p", "y", "a", "q"] { expect press(key) == refusal }
    expect not press("\x1b").contains("Not placed")

    receipt = press("aHO 45/8\rpy")
    expect receipt.contains("Order placed")
    for key in ["p", "y", "a", "q"] { expect press(key) == receipt }
    expect not press("\x1b").contains("Order placed")
  })

  expect order_count() == 1
}
