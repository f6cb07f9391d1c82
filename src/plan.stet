// Decides what becomes of everything that a reader has asked for.
import time { Date, TimeOfDay }
import ./access { Source }
import ./arrival { Arrival }
import ./catalog { Catalog }
import ./delivery { Delivery, Pull }
import ./expand { Document, Entry }
import ./holds { Holds }
import ./schedule { Booking, Capacity }
import ./standing { Standing }

pub type Refusal =
  | not_in_catalog
  | closed(until: Date)
  | fragile
  | too_late
  | rounds_full
  // An earlier order has the box but doesn't bring this item, and a second slip would fetch it
  // twice.
  | box_already_ordered
  | box_already_returned
  | in_use

pub Refusal is Shown {
  fn text(self) -> Text {
    match self {
      :not_in_catalog => "not in the catalog"
      :closed(until) => "closed until {until}"
      :fragile => "fragile, and has no copy"
      :too_late => "too late for the last round"
      :rounds_full => "over your limit of boxes"
      :box_already_ordered => "box already ordered, so ask staff"
      :box_already_returned => "box already returned"
      :in_use => "in use by another reader"
    }
  }
}

pub type Outcome =
  | assigned(Source, arrives: TimeOfDay)
  | ordered_earlier(Source, arrives: TimeOfDay)
  | refused(Refusal)

pub data Line { entry: Entry, outcome: Outcome }

// There's a line for each entry, and a delivery for each box, in the order of the porters' slips.
pub data Plan { lines: List<Line> = [], deliveries: List<Delivery> = [] }

// Boxes are given places in the order of the entries. `rounds` are those that still take orders,
// `earlier` is what has been ordered for the same visit, and `holds` are other readers'.
pub fn make(
  archive: Catalog,
  entries: [Entry],
  day: Date,
  rounds: [TimeOfDay],
  earlier: [Standing] = [],
  holds: Holds = Holds.empty(),
) -> Plan {
  proved require every entry in entries { expand.is_true_to(archive, entry) }
  proved require schedule.is_by_time(rounds)

  // Nothing is promised on the strength of a slip that hands over something closed or fragile.
  proved require every each in earlier { each.is_safe(archive, day) }

  spec room = capacity(archive, rounds, earlier)

  // Every entry is answered, and what's promised is on a slip or in an earlier order.
  claim result.lines.size == entries.size
  claim every index, line in result.lines { line.entry == entries[index] }
  claim every line in result.lines { is_kept(line, result.deliveries) }
  claim every line in result.lines { is_kept_by_earlier(line, earlier) }

  // Nothing is fetched that wasn't asked for.
  claim every trip in result.deliveries { is_asked_for(trip, result.lines) }

  // A refusal's reason is true, so nothing is turned down that could have come.
  claim every line in result.lines {
    has_true_reason(line, day, bookings_of(result.deliveries), room, earlier)
  }

  // Nothing that's held is newly promised, and nothing else is said to be in use.
  claim every line in result.lines { agrees_with(line, day, holds) }

  // A box with anything closed or fragile in it is never issued whole, and no slip lists such a
  // thing.
  claim every trip in result.deliveries {
    trip.is_whole == access.holds_nothing_restricted(archive, trip.box, day)
  }

  claim every trip in result.deliveries {
    every pull in trip.pulls {
      access.is_safe(pull.document, Source { box: trip.box, is_copy: pull.is_copy }, day)
    }
  }

  // That holds by the catalog's own dates and marks, and for what an earlier order is said to
  // bring.
  claim every trip in result.deliveries {
    every pull in trip.pulls {
      expand.is_in_catalog(archive, pull.document)
        and access.is_safe_in(
          archive,
          pull.document,
          Source { box: trip.box, is_copy: pull.is_copy },
          day,
        )
    }
  }

  claim every line in result.lines { promises_what_is_safe(line, archive, day) }

  // No box is requested twice, and each is in a round that's open and within the limit.
  claim schedule.has_no_box_twice(bookings_of(result.deliveries), room.earlier)
  claim schedule.is_within_limit(bookings_of(result.deliveries), room)

  // Boxes come as early as they can, and those that are wanted first come first.
  claim schedule.takes_earliest_rounds(bookings_of(result.deliveries), room)
  claim keeps_priority(entries, day, holds, bookings_of(result.deliveries), room.earlier)

  // The slips are in shelf order, by the shelves that the catalog gives.
  claim every trip in result.deliveries { trip.shelf == archive.shelf_of(trip.box) }
  claim result.deliveries.sorted(
    (a, b) => schedule.is_fetched_before(a.arrives, a.shelf, b.arrives, b.shelf)
  )

  claim every trip in result.deliveries { delivery.has_items_in_order(trip.pulls) }

  bookings =
    schedule.in_shelf_order(archive, book(entries, day, holds, capacity(archive, rounds, earlier)))
  lines = entries.map(entry => Line {
    entry,
    outcome: outcome(entry, day, rounds, bookings, earlier, holds),
  })

  prove every line in lines { promises_what_is_safe(line, archive, day) }

  Plan { lines, deliveries: deliveries_for(archive, day, bookings, lines) }
}

// Returns whether the plan would be the same if other readers held these instead.
pub fn Plan.stands_with(self, day: Date, holds: Holds) -> Bool {
  claim result == every line in @lines { agrees_with(line, day, holds) }

  @lines.all(line => {
    :listed(document) = line.entry else return true
    :allowed(source) = access.decide(document, day) else return line.outcome is :refused(_)
    is_held = holds.cover(document, source)
    match line.outcome {
      :assigned(issued, _) => issued == source and not is_held
      :refused(:too_late | :rounds_full) => not is_held
      :refused(:in_use) => is_held
      else => true
    }
  })
}

// Nothing in the catalog that it newly promises is held by one of these slips.
pub spec fn Plan.takes_nothing_from(self, archive: Catalog, day: Date, slips: [Arrival]) -> Bool {
  every line in @lines {
    if line.outcome is :assigned(source, _)
        and line.entry is :listed(document)
        and expand.is_in_catalog(archive, document) {
      holds.is_free(archive, day, slips, document, source)
    }
  }
}

pub proof fn respects_slips(
  planned: Plan,
  archive: Catalog,
  day: Date,
  held: Holds,
  slips: [Arrival],
) {
  require held.are_those_of(archive, day, slips)
  require every line in planned.lines { agrees_with(line, day, held) }

  claim planned.takes_nothing_from(archive, day, slips)

  held.leave_free(archive, day, slips)
}

fn book(entries: [Entry], day: Date, holds: Holds, room: Capacity) -> List<Booking> {
  proved require schedule.is_by_time(room.rounds)

  claim schedule.has_no_box_twice(result, room.earlier) and schedule.is_within_limit(result, room)
  claim schedule.takes_earliest_rounds(result, room)
  claim keeps_priority(entries, day, holds, result, room.earlier)
  claim every booking in result {
    any entry in entries { box_for(entry, day, holds) == some(booking.box) }
  }

  claim every entry in entries {
    if box_for(entry, day, holds) is some(box) {
      schedule.is_booked(room.earlier, box)
        or schedule.is_booked(result, box)
        or schedule.is_full(result, room)
    }
  }

  wanted = entries.filter_map(entry => box_for(entry, day, holds))
  bookings = schedule.fit(wanted, room)

  // Each entry's box stands in `wanted` just after the boxes of the entries before it.
  prove every booking in bookings {
    every at, entry in entries {
      if box_for(entry, day, holds) is some(box)
          and every before in 0..at { box_for(entries[before], day, holds) != some(booking.box) } {
        schedule.comes_by(booking.arrives, box, bookings, room.earlier)
      }
    }
  } by {
    spec sooner = entries[..at].filter_map(each => box_for(each, day, holds))
    prove sooner.size < wanted.size
      and wanted[..sooner.size] == sooner
      and some(wanted[sooner.size]) == box_for(entry, day, holds)
    prove not sooner.has(booking.box)
  }

  bookings
}

// No entry's box is overtaken, or crowded out, by a box that only later entries need.
spec fn keeps_priority(
  entries: [Entry],
  day: Date,
  holds: Holds,
  bookings: [Booking],
  earlier: [Booking],
) -> Bool {
  every booking in bookings {
    every at, entry in entries {
      if box_for(entry, day, holds) is some(box)
          and every before in 0..at { box_for(entries[before], day, holds) != some(booking.box) } {
        schedule.comes_by(booking.arrives, box, bookings, earlier)
      }
    }
  }
}

fn capacity(archive: Catalog, rounds: [TimeOfDay], earlier: [Standing]) -> Capacity {
  claim result.rounds == rounds and result.limit == archive.boxes_per_round
  claim result.earlier == earlier.map(each => copy each.booking)

  Capacity {
    rounds: copy rounds,
    limit: archive.boxes_per_round,
    earlier: earlier.map(each => copy each.booking),
  }
}

fn deliveries_for(
  archive: Catalog,
  day: Date,
  bookings: [Booking],
  lines: [Line],
) -> List<Delivery> {
  proved require schedule.has_no_box_twice(bookings, [])
  proved require every line in lines { is_from_catalog(line, archive) }
  proved require every line in lines {
    if line.outcome is :assigned(source, arrives) {
      line.entry is :listed(_) and bookings.has(Booking { box: source.box, arrives })
    }
  }

  proved require every booking in bookings {
    any line in lines { line.pull_from(booking.box) is not none }
  }

  claim result.size == bookings.size and bookings_of(result) == bookings
  claim every index, trip in result { is_delivery_of(trip, bookings[index], archive, day, lines) }
  claim every line in lines { is_kept(line, result) }
  claim every trip in result { is_asked_for(trip, lines) }

  prove every booking in bookings { delivery.are_consistent(pulls_from(booking.box, lines)) } by {
    pulls_are_consistent(archive, booking.box, lines)
  }

  bookings.map(booking => Delivery.new(archive, day, booking, pulls_from(booking.box, lines)))
}

spec fn bookings_of(deliveries: [Delivery]) -> List<Booking> {
  deliveries.map(trip => Booking { box: trip.box, arrives: trip.arrives })
}

spec fn is_delivery_of(
  trip: Delivery,
  booking: Booking,
  archive: Catalog,
  day: Date,
  lines: [Line],
) -> Bool {
  trip.box == booking.box
    and trip.arrives == booking.arrives
    and trip.shelf == archive.shelf_of(trip.box)
    and trip.is_whole == access.holds_nothing_restricted(archive, trip.box, day)
    and delivery.has_items_in_order(trip.pulls)
    and (every line in lines {
      if line.pull_from(trip.box) is some(pull) { trip.pulls.has(pull) }
    })
    and (every pull in trip.pulls {
      any line in lines { line.pull_from(trip.box) == some(pull) }
    })
}

spec fn is_kept(line: Line, deliveries: [Delivery]) -> Bool {
  :assigned(source, arrives) = line.outcome else return true
  :listed(document) = line.entry else return false
  any trip in deliveries {
    trip.box == source.box
      and trip.arrives == arrives
      and trip.pulls.has(Pull { document, is_copy: source.is_copy })
  }
}

spec fn is_kept_by_earlier(line: Line, earlier: [Standing]) -> Bool {
  :ordered_earlier(source, arrives) = line.outcome else return true
  :listed(document) = line.entry else return false
  any each in earlier {
    each.booking.box == source.box
      and each.booking.arrives == arrives
      and each.brings(document, source.is_copy)
      and not each.is_returned()
  }
}

spec fn promises_what_is_safe(line: Line, archive: Catalog, day: Date) -> Bool {
  match line.outcome {
    :assigned(source, _) | :ordered_earlier(source, _) =>
      line.entry is :listed(document) and access.is_safe_in(archive, document, source, day)
    :refused(_) => true
  }
}

spec fn is_asked_for(trip: Delivery, lines: [Line]) -> Bool {
  trip.pulls.size > 0 and every pull in trip.pulls {
    any line in lines {
      line.entry is :listed(document)
        and document == pull.document
        and line.outcome is :assigned(source, arrives)
        and source.box == trip.box
        and source.is_copy == pull.is_copy
        and arrives == trip.arrives
    }
  }
}

spec fn has_true_reason(
  line: Line,
  day: Date,
  bookings: [Booking],
  room: Capacity,
  earlier: [Standing],
) -> Bool {
  :refused(reason) = line.outcome else return true
  :listed(document) = line.entry else return reason is :not_in_catalog
  match reason {
    :not_in_catalog => false
    :closed(until) => document.closed_until == some(until) and day < until
    :fragile => document.item.fragile and document.item.copy_box is none
    :too_late => room.rounds.size == 0 and needs_another_box(document, day, bookings, room)
    :rounds_full => room.rounds.size > 0
      and schedule.is_full(bookings, room)
      and needs_another_box(document, day, bookings, room)
    :box_already_ordered => access.decide(document, day) is :allowed(source)
      and schedule.is_booked(room.earlier, source.box)
      and every each in earlier {
        if each.booking.box == source.box { not each.brings(document, source.is_copy) }
      }
    :box_already_returned => access.decide(document, day) is :allowed(source)
      and any each in earlier { each.booking.box == source.box and each.is_returned() }
    :in_use => access.decide(document, day) is :allowed(source)
      and not schedule.is_booked(room.earlier, source.box)
  }
}

// Holds are judged after closure, fragility and the visit's own orders, and before all else.
spec fn agrees_with(line: Line, day: Date, holds: Holds) -> Bool {
  :listed(document) = line.entry else return true
  :allowed(source) = access.decide(document, day) else return line.outcome is :refused(_)
  match line.outcome {
    :assigned(issued, _) => issued == source and not holds.cover(document, source)
    :refused(:too_late | :rounds_full) => not holds.cover(document, source)
    :refused(:in_use) => holds.cover(document, source)
    else => true
  }
}

// The reader may see the document, but its box isn't among those that are coming.
spec fn needs_another_box(
  document: Document,
  day: Date,
  bookings: [Booking],
  room: Capacity,
) -> Bool {
  access.decide(document, day) is :allowed(source)
    and not schedule.is_booked(bookings, source.box)
    and not schedule.is_booked(room.earlier, source.box)
}

spec fn is_from_catalog(line: Line, archive: Catalog) -> Bool {
  :listed(document) = line.entry else return true
  :assigned(source, _) = line.outcome else return true
  expand.is_in_catalog(archive, document) and source.is_copy == document.item.fragile
}

proof fn pulls_are_consistent(archive: Catalog, box: Text, lines: [Line]) {
  require every line in lines { is_from_catalog(line, archive) }

  claim delivery.are_consistent(pulls_from(box, lines))
}

fn pulls_from(box: Text, lines: [Line]) -> List<Pull> {
  lines.filter_map(line => line.pull_from(box))
}

fn Line.pull_from(self, box: Text) -> Pull? {
  :listed(document) = @entry else return none
  :assigned(source, _) = @outcome else return none
  if source.box == box { Pull { document, is_copy: source.is_copy } } else { none }
}

fn box_for(entry: Entry, day: Date, holds: Holds) -> Text? {
  :listed(document) = entry else return none
  :allowed(source) = access.decide(document, day) else return none
  if holds.cover(document, source) { none } else { source.box }
}

fn outcome(
  entry: Entry,
  day: Date,
  rounds: [TimeOfDay],
  bookings: [Booking],
  earlier: [Standing],
  holds: Holds,
) -> Outcome {
  claim if result is :assigned(source, _) | :ordered_earlier(source, _) {
    entry is :listed(document) and access.is_safe(document, source, day)
  }

  :listed(document) = entry else return :refused(:not_in_catalog)
  match access.decide(document, day) {
    :closed(until) => :refused(:closed(until))
    :fragile_with_no_copy => :refused(:fragile)
    :allowed(source) => {
      if earlier.any(each => each.booking.box == source.box and each.is_returned()) {
        return :refused(:box_already_returned)
      }

      if earlier.first_where(
        each => each.booking.box == source.box and each.brings(document, source.is_copy)
      ) is some(ordered) {
        return :ordered_earlier(source, ordered.booking.arrives)
      }

      if earlier.any(each => each.booking.box == source.box) {
        return :refused(:box_already_ordered)
      }

      if holds.cover(document, source) { return :refused(:in_use) }

      booking = bookings.first_where(booking => booking.box == source.box)
        else return :refused(if rounds.is_empty() { :too_late } else { :rounds_full })
      :assigned(source, booking.arrives)
    }
  }
}
