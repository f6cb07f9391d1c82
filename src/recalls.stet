// Tells staff which saved slips are recalled, and why.
import time { Date, TimeOfDay }
import ./access
import ./catalog { Catalog }
import ./orders { ReaderKey, Slip }
import ./schedule
import ./standing { Standing }

// The worst that a recalled slip would do.
pub type Reason = closed | fragile | changed

pub data Recall { slip: Slip, reason: Reason }

pub Recall is Shown {
  fn text(self) -> Text {
    (visit, booking) = (@slip.visit, @slip.arrival.booking)
    trip = "{visit.day}  {schedule.clock(booking.arrives)}  {booking.box}"
    "{trip}  reader {visit.ticket}  order {@slip.order_number}  {@reason.name}"
  }
}

// An order's slips stay in the order that they're given in.
pub fn find(archive: Catalog, slips: [Slip]) -> List<Recall> {
  // These are exactly the slips for which a timetable says to ask staff.
  claim every recall in result { slips.has(recall.slip) }
  claim every slip in slips {
    is_listed(slip, result) == Standing.new(archive, slip.visit.day, slip.arrival).is_recalled()
  }

  // No slip that's still out is missed if it hands over something closed or fragile, and none is
  // listed needlessly.
  claim every slip in slips {
    (arrival, day) = (slip.arrival, slip.visit.day)
    (if not standing.is_safe_as_written(arrival, archive, day) {
      is_listed(slip, result) != arrival.is_returned
    })
      and if arrival.is_returned or standing.is_still_right(arrival, archive, day) {
        not is_listed(slip, result)
      }
  }

  claim result.sorted((a, b) => place(a.slip) < place(b.slip))

  recalled = slips.filter(slip => Standing.new(archive, slip.visit.day, slip.arrival).is_recalled())
  in_order(recalled).map(slip => Recall { slip, reason: reason_for(archive, slip) })
}

fn in_order(slips: [Slip]) -> List<Slip> {
  claim is_permutation(result, slips) and result.sorted((a, b) => place(a) < place(b))

  slips.sorted_by(slip => place(slip))
}

fn place(slip: Slip) -> (Date, TimeOfDay, ReaderKey) {
  (slip.visit.day, slip.arrival.booking.arrives, slip.reader_key())
}

fn reason_for(archive: Catalog, slip: Slip) -> Reason {
  pulls = slip.arrival.handed_over(archive)
  if pulls.any(pull => access.decide(pull.document, slip.visit.day) is :closed(_)) {
    return :closed
  }

  if pulls.any(pull => pull.document.item.fragile and not pull.is_copy) {
    :fragile
  } else {
    :changed
  }
}

spec fn is_listed(slip: Slip, recalls: [Recall]) -> Bool {
  any recall in recalls { recall.slip == slip }
}
