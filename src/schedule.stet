// Fits boxes into delivery rounds. A round is known by the time at which it arrives.
import time { Date, TimeOfDay }
import zone { LocalTime }
import ./catalog { Catalog, Limit, Round }
import ./natural

pub data Booking { box: Text, arrives: TimeOfDay }

pub fn clock(time_of_day: TimeOfDay) -> Text {
  "{time_of_day.hour.zero_pad(2)}:{time_of_day.minute.zero_pad(2)}"
}

// Returns the rounds on this day that still take orders.
pub fn open_rounds(rounds: [Round], day: Date, now: LocalTime) -> List<TimeOfDay> {
  claim every arrives in result {
    any round in rounds { round.arrives == arrives and is_in_time(round, day, now) }
  }

  claim every round in rounds {
    if is_in_time(round, day, now) { result.has(round.arrives) }
  }

  if day < now.date { return [] }
  rounds.filter(round => day > now.date or round.order_by > now.time).map(round => round.arrives)
}

spec fn is_in_time(round: Round, day: Date, now: LocalTime) -> Bool {
  now.date < day or (now.date == day and now.time < round.order_by)
}

// Gives each box the first round that has room, in the order that they're wanted. A box may be
// wanted many times.
pub fn fit(wanted: [Text], rounds: [TimeOfDay], limit: Limit) -> List<Booking> {
  claim has_no_box_twice(result)
  claim is_within_limit(result, rounds, limit)
  claim every booking in result { wanted.has(booking.box) }

  // A box is left out only if there's no room for it.
  claim every box in wanted { is_booked(result, box) or are_full(result, rounds, limit) }

  var bookings = List<Booking>()
  for box in wanted {
    if bookings.any(booking => booking.box == box) { continue }
    arrives = rounds.first_where(round => load(bookings, round) < limit) else break
    bookings.push(Booking { box, arrives })
  }

  bookings
}

// The number of boxes that a round brings.
fn load(bookings: [Booking], round: TimeOfDay) -> Size {
  bookings.count(booking => booking.arrives == round)
}

pub spec fn has_no_box_twice(bookings: [Booking]) -> Bool {
  every i in 0..bookings.size {
    every j in 0..i { bookings[i].box != bookings[j].box }
  }
}

pub spec fn is_within_limit(bookings: [Booking], rounds: [TimeOfDay], limit: Int) -> Bool {
  every booking in bookings {
    rounds.has(booking.arrives)
      and bookings.count(other => other.arrives == booking.arrives) <= limit
  }
}

pub spec fn is_booked(bookings: [Booking], box: Text) -> Bool {
  any booking in bookings { booking.box == box }
}

pub spec fn are_full(bookings: [Booking], rounds: [TimeOfDay], limit: Int) -> Bool {
  every round in rounds { bookings.count(booking => booking.arrives == round) >= limit }
}

// Round by round, and within a round in the order that a porter passes the shelves.
pub fn in_shelf_order(archive: Catalog, bookings: [Booking]) -> List<Booking> {
  claim is_permutation(result, bookings)
  claim every round: TimeOfDay {
    result.count(booking => booking.arrives == round)
      == bookings.count(booking => booking.arrives == round)
  }

  bookings.sorted_by(booking => {
    (booking.arrives, natural.key(archive.shelf_of(booking.box)), natural.key(booking.box))
  })
}
