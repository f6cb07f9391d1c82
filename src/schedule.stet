// Fits boxes into delivery rounds. A round is known by the time at which it arrives.
import time { Date, TimeOfDay }
import zone { LocalTime }
import ./catalog { Catalog, Limit, Round }
import ./natural

pub data Booking { box: Text, arrives: TimeOfDay }

pub fn clock(time_of_day: TimeOfDay) -> Text {
  "{time_of_day.hour.zero_pad(2)}:{time_of_day.minute.zero_pad(2)}"
}

// Returns the rounds on this day that still take orders.
pub fn open_rounds(rounds: [Round], day: Date, now: LocalTime) -> List<TimeOfDay> {
  claim every arrives in result {
    any round in rounds { round.arrives == arrives and is_in_time(round, day, now) }
  }

  claim every round in rounds {
    if is_in_time(round, day, now) { result.has(round.arrives) }
  }

  if day < now.date { return [] }
  rounds.filter(round => day > now.date or round.order_by > now.time).map(round => round.arrives)
}

spec fn is_in_time(round: Round, day: Date, now: LocalTime) -> Bool {
  now.date < day or (now.date == day and now.time < round.order_by)
}

// The rounds that still take orders, and the boxes that the visit's earlier orders have booked.
pub data Capacity { rounds: List<TimeOfDay>, limit: Limit, earlier: List<Booking> = [] }

// Gives each new box the first round that has room, in the order that they're wanted. A box may be
// wanted many times.
pub fn fit(wanted: [Text], capacity: Capacity) -> List<Booking> {
  claim has_no_box_twice(result, capacity.earlier)
  claim is_within_limit(result, capacity)
  claim every booking in result { wanted.has(booking.box) }

  // A box is left out only if there's no room for it.
  claim every box in wanted {
    is_booked(capacity.earlier, box) or is_booked(result, box) or is_full(result, capacity)
  }

  var bookings = List<Booking>()
  for box in wanted {
    if capacity.earlier.any(booking => booking.box == box) { continue }
    if bookings.any(booking => booking.box == box) { continue }

    arrives = capacity.rounds.first_where(round => {
      load(capacity.earlier, round) + load(bookings, round) < capacity.limit
    }) else break

    bookings.push(Booking { box, arrives })
  }

  bookings
}

// The number of boxes that a round brings.
fn load(bookings: [Booking], round: TimeOfDay) -> Size {
  bookings.count(booking => booking.arrives == round)
}

pub spec fn has_no_box_twice(bookings: [Booking], earlier: [Booking]) -> Bool {
  (every booking in bookings { not is_booked(earlier, booking.box) })
    and every i in 0..bookings.size {
      every j in 0..i { bookings[i].box != bookings[j].box }
    }
}

pub spec fn is_within_limit(bookings: [Booking], capacity: Capacity) -> Bool {
  every booking in bookings {
    capacity.rounds.has(booking.arrives)
      and total_in(booking.arrives, bookings, capacity.earlier) <= capacity.limit
  }
}

pub spec fn is_full(bookings: [Booking], capacity: Capacity) -> Bool {
  every round in capacity.rounds {
    total_in(round, bookings, capacity.earlier) >= capacity.limit
  }
}

spec fn total_in(round: TimeOfDay, bookings: [Booking], earlier: [Booking]) -> Int {
  bookings.count(booking => booking.arrives == round)
    + earlier.count(booking => booking.arrives == round)
}

pub spec fn is_booked(bookings: [Booking], box: Text) -> Bool {
  any booking in bookings { booking.box == box }
}

// Round by round, and within a round in the order that a porter passes the shelves.
pub fn in_shelf_order(archive: Catalog, bookings: [Booking]) -> List<Booking> {
  claim is_permutation(result, bookings)
  claim every round: TimeOfDay {
    result.count(booking => booking.arrives == round)
      == bookings.count(booking => booking.arrives == round)
  }

  bookings.sorted_by(booking => {
    (booking.arrives, natural.key(archive.shelf_of(booking.box)), natural.key(booking.box))
  })
}
