// Fits boxes into delivery rounds. A round is known by the time at which it arrives.
import time { Date, TimeOfDay }
import zone { LocalTime }
import ./catalog { Catalog, Limit, Round }
import ./natural

pub data Booking { box: Text, arrives: TimeOfDay }

pub fn clock(time_of_day: TimeOfDay) -> Text {
  "{time_of_day.hour.zero_pad(2)}:{time_of_day.minute.zero_pad(2)}"
}

// Returns the rounds on this day that still take orders.
pub fn open_rounds(rounds: [Round], day: Date, now: LocalTime) -> List<TimeOfDay> {
  claim every arrives in result {
    any round in rounds { round.arrives == arrives and is_in_time(round, day, now) }
  }

  claim every round in rounds {
    if is_in_time(round, day, now) { result.has(round.arrives) }
  }

  claim if rounds.sorted((a, b) => a.arrives < b.arrives) { is_by_time(result) }

  if day < now.date { return [] }
  rounds.filter(round => day > now.date or round.order_by > now.time).map(round => round.arrives)
}

pub spec fn is_by_time(rounds: [TimeOfDay]) -> Bool {
  every j in 0..rounds.size {
    every i in 0..j { rounds[i] <= rounds[j] }
  }
}

pub spec fn is_in_time(round: Round, day: Date, now: LocalTime) -> Bool {
  now.date < day or (now.date == day and now.time < round.order_by)
}

// The rounds that still take orders, and the boxes that the visit's earlier orders have booked.
pub data Capacity { rounds: List<TimeOfDay>, limit: Limit, earlier: List<Booking> = [] }

// Gives each new box the first round that has room, in the order that they're wanted. A box may be
// wanted many times.
pub fn fit(wanted: [Text], capacity: Capacity) -> List<Booking> {
  proved require is_by_time(capacity.rounds)

  claim has_no_box_twice(result, capacity.earlier)
  claim is_within_limit(result, capacity)
  claim every booking in result { wanted.has(booking.box) }

  // A box is left out only if there's no room for it.
  claim every box in wanted {
    is_booked(capacity.earlier, box) or is_booked(result, box) or is_full(result, capacity)
  }

  claim takes_earliest_rounds(result, capacity)

  // No box is overtaken by one that's first wanted after it.
  claim every booking in result {
    every at in 0..wanted.size {
      if not wanted[..at].has(booking.box) {
        comes_by(booking.arrives, wanted[at], result, capacity.earlier)
      }
    }
  }

  var bookings = List<Booking>()
  for index, box in wanted {
    invariant takes_earliest_rounds(bookings, capacity)
    invariant is_within_limit(bookings, capacity)
    invariant every booking in bookings { wanted[..index].has(booking.box) }
    invariant every at in 0..index {
      is_booked(capacity.earlier, wanted[at]) or is_booked(bookings, wanted[at])
    }

    invariant every booking in bookings {
      every at in 0..index {
        if not wanted[..at].has(booking.box) {
          comes_by(booking.arrives, wanted[at], bookings, capacity.earlier)
        }
      }
    }

    if capacity.earlier.any(booking => booking.box == box) { continue }
    if bookings.any(booking => booking.box == box) { continue }

    arrives = capacity.rounds.first_where(round => {
      load(capacity.earlier, round) + load(bookings, round) < capacity.limit
    }) else break

    prove every booking in bookings { booking.arrives <= arrives }
    bookings.push(Booking { box, arrives })
  }

  bookings
}

// The number of boxes that a round brings.
fn load(bookings: [Booking], round: TimeOfDay) -> Size {
  bookings.count(booking => booking.arrives == round)
}

pub spec fn has_no_box_twice(bookings: [Booking], earlier: [Booking]) -> Bool {
  (every booking in bookings { not is_booked(earlier, booking.box) })
    and every i in 0..bookings.size {
      every j in 0..i { bookings[i].box != bookings[j].box }
    }
}

pub spec fn is_within_limit(bookings: [Booking], capacity: Capacity) -> Bool {
  every booking in bookings {
    capacity.rounds.has(booking.arrives)
      and total_in(booking.arrives, bookings, capacity.earlier) <= capacity.limit
  }
}

pub spec fn is_full(bookings: [Booking], capacity: Capacity) -> Bool {
  every round in capacity.rounds {
    total_in(round, bookings, capacity.earlier) >= capacity.limit
  }
}

// No box waits for a later round while an earlier one has room.
pub spec fn takes_earliest_rounds(bookings: [Booking], capacity: Capacity) -> Bool {
  every booking in bookings {
    every round in capacity.rounds {
      if round < booking.arrives {
        total_in(round, bookings, capacity.earlier) >= capacity.limit
      }
    }
  }
}

// The box arrives no later than this, unless an earlier order has settled its time.
pub spec fn comes_by(
  latest: TimeOfDay,
  box: Text,
  bookings: [Booking],
  earlier: [Booking],
) -> Bool {
  is_booked(earlier, box)
    or any booking in bookings { booking.box == box and booking.arrives <= latest }
}

spec fn total_in(round: TimeOfDay, bookings: [Booking], earlier: [Booking]) -> Int {
  bookings.count(booking => booking.arrives == round)
    + earlier.count(booking => booking.arrives == round)
}

pub spec fn is_booked(bookings: [Booking], box: Text) -> Bool {
  any booking in bookings { booking.box == box }
}

// Round by round, and within a round in the order that a porter passes the shelves.
pub fn in_shelf_order(archive: Catalog, bookings: [Booking]) -> List<Booking> {
  claim is_permutation(result, bookings)
  claim every round: TimeOfDay {
    result.count(booking => booking.arrives == round)
      == bookings.count(booking => booking.arrives == round)
  }

  claim result.sorted((a, b) => {
    is_fetched_before(a.arrives, archive.shelf_of(a.box), b.arrives, archive.shelf_of(b.box))
  })

  by_box = bookings.sorted_by(booking => natural.key(booking.box))
  shelved = by_box.map(booking => Shelved { booking, shelf: archive.shelf_of(booking.box) })
  route = in_walking_order(shelved)
  prove every each in route { each.shelf == archive.shelf_of(each.booking.box) }
  route.map(each => copy each.booking)
}

data Shelved { booking: Booking, shelf: Text }

// Boxes on the same shelf keep the order that they had.
fn in_walking_order(shelved: [Shelved]) -> List<Shelved> {
  claim is_permutation(result, shelved)
  claim result.sorted(
    (a, b) => is_fetched_before(a.booking.arrives, a.shelf, b.booking.arrives, b.shelf)
  )

  route = shelved.sorted_by(each => (each.booking.arrives, natural.key(each.shelf)))
  prove route.sorted(
    (a, b) => (a.booking.arrives, natural.key(a.shelf)) < (b.booking.arrives, natural.key(b.shelf))
  )
  route
}

pub spec fn is_fetched_before(
  round: TimeOfDay,
  shelf: Str,
  other_round: TimeOfDay,
  other_shelf: Str,
) -> Bool {
  round < other_round or (round == other_round and natural.key(shelf) < natural.key(other_shelf))
}
