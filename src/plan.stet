// Decides what becomes of everything that a reader has asked for.
import time { Date, TimeOfDay }
import ./access { Source }
import ./catalog { Catalog }
import ./expand { Entry }
import ./schedule { Booking }

pub type Refusal = not_in_catalog | closed(until: Date) | fragile | too_late | rounds_full

pub Refusal is Shown {
  fn text(self) -> Text {
    match self {
      :not_in_catalog => "not in the catalog"
      :closed(until) => "closed until {until}"
      :fragile => "fragile, and has no copy"
      :too_late => "too late for the last round"
      :rounds_full => "over your limit of boxes"
    }
  }
}

pub type Outcome = assigned(Source, arrives: TimeOfDay) | refused(Refusal)

pub data Line { entry: Entry, outcome: Outcome }

pub data Plan { lines: List<Line> = [] }

// Boxes are given places in the order of the entries. `rounds` are those that still take orders.
pub fn make(archive: Catalog, entries: [Entry], day: Date, rounds: [TimeOfDay]) -> Plan {
  // Every entry is answered.
  claim result.lines.size == entries.size
  claim every index, line in result.lines { line.entry == entries[index] }

  wanted = entries.filter_map(entry => box_for(entry, day))
  bookings = schedule.fit(wanted, rounds, archive.boxes_per_round)
  Plan {
    lines: entries.map(entry => Line { entry, outcome: outcome(entry, day, rounds, bookings) }),
  }
}

fn box_for(entry: Entry, day: Date) -> Text? {
  :listed(document) = entry else return none
  if access.decide(document, day) is :allowed(source) { source.box } else { none }
}

fn outcome(entry: Entry, day: Date, rounds: [TimeOfDay], bookings: [Booking]) -> Outcome {
  :listed(document) = entry else return :refused(:not_in_catalog)
  match access.decide(document, day) {
    :closed(until) => :refused(:closed(until))
    :fragile_with_no_copy => :refused(:fragile)
    :allowed(source) => match bookings.first_where(booking => booking.box == source.box) {
      some(booking) => :assigned(source, booking.arrives)
      none => :refused(if rounds.is_empty() { :too_late } else { :rounds_full })
    }
  }
}
