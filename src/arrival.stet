// A delivery as the reader knows it: which box, when, and what's been asked for from it.
import ./delivery { Delivery }
import ./expand { Document }
import ./reference { Request }
import ./schedule { Booking }

pub data Arrival {
  booking: Booking,
  is_whole: Bool,
  originals: List<Request>,
  copies: List<Request>,
}

pub fn Arrival.new(trip: Delivery) -> Arrival {
  Arrival {
    booking: Booking { box: trip.box, arrives: trip.arrives },
    is_whole: trip.is_whole,
    originals: references(trip, is_copy: false),
    copies: references(trip, is_copy: true),
  }
}

// Returns whether the reader gets this document, which is in the box, without another slip.
pub fn Arrival.brings(self, document: Document, is_copy: Bool) -> Bool {
  @is_whole or (if is_copy { @copies } else { @originals }).any(request => {
    request.series == document.series
      and request.scope is :items(file, items)
      and file == document.file
      and items.first <= document.item.number <= items.last
  })
}

fn references(trip: Delivery, is_copy: Bool) -> List<Request> {
  reference.merged(
    trip.pulls.filter(pull => pull.is_copy == is_copy).map(pull => pull.document.reference())
  )
}
