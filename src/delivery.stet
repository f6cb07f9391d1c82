// One box's trip to the reading room, which is what a porter's slip describes.
import time { Date, TimeOfDay }
import ./access
import ./catalog { Catalog }
import ./expand { Document }
import ./schedule { Booking }

// An item that's wanted from a box.
pub data Pull { document: Document, is_copy: Bool }

// Unless the box is issued whole, staff keep it and hand over just its pulls.
pub data Delivery { box: Text, shelf: Text, arrives: TimeOfDay, is_whole: Bool, pulls: List<Pull> }

pub fn Delivery.new(archive: Catalog, day: Date, booking: Booking, pulls: [Pull]) -> Delivery {
  claim result.box == booking.box and result.arrives == booking.arrives
  claim result.shelf == archive.shelf_of(booking.box)
  claim result.is_whole == access.holds_nothing_restricted(archive, booking.box, day)
  claim every pull in pulls { result.pulls.has(pull) }
  claim every pull in result.pulls { pulls.has(pull) }
  claim if are_consistent(pulls) { has_items_in_order(result.pulls) }

  Delivery {
    box: booking.box,
    shelf: archive.shelf_of(booking.box),
    arrives: booking.arrives,
    is_whole: access.can_issue_whole(archive, booking.box, day),
    pulls: in_catalog_order(pulls),
  }
}

// Requests may overlap, so this also drops repeats.
fn in_catalog_order(pulls: [Pull]) -> List<Pull> {
  claim every pull in pulls { result.has(pull) }
  claim every pull in result { pulls.has(pull) }
  claim if are_consistent(pulls) { has_items_in_order(result) }

  var sorted = pulls.sorted_by(pull => pull.place())
  sorted.dedup()
  sorted
}

fn Pull.place(self) -> (Size, Int, Int) {
  (@document.series_index, @document.file, @document.item.number)
}

// Pulls of the same item are alike in everything else too.
pub spec fn are_consistent(pulls: [Pull]) -> Bool {
  every a in pulls {
    every b in pulls {
      if a.place() == b.place() { a == b }
    }
  }
}

// No item is listed twice. Series are in the catalog's order, and files and items are by number.
pub spec fn has_items_in_order(pulls: [Pull]) -> Bool {
  every later in 0..pulls.size {
    every earlier in 0..later {
      (a, b) = (pulls[earlier].document, pulls[later].document)
      (a.series_index, a.file, a.item.number) < (b.series_index, b.file, b.item.number)
    }
  }
}
