import ./catalog { Catalog }
import ./fixtures { at, today, today_at }

test "a round closes at its order_by time" {
  rounds = Catalog.sample().rounds
  expect open_rounds(rounds, today, today_at(12, 59)) == [at(13, 45), at(15, 45)]
  expect open_rounds(rounds, today, today_at(13, 0)) == [at(15, 45)]
  expect open_rounds(rounds, Date { ..today, day: 7 }, today_at(23, 59)).size == 4
  expect open_rounds(rounds, Date { ..today, day: 5 }, today_at(0, 0)).is_empty()
}

test "boxes fill the rounds in turn, and a repeat takes no room" {
  bookings =
    fit(["d", "a", "d", "c", "b", "a", "e"], Capacity { rounds: [at(10, 0), at(14, 0)], limit: 2 })
  expect bookings.map(booking => "{booking.box}{booking.arrives.hour}")
    == ["d10", "a10", "c14", "b14"]
}
