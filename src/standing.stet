// A saved slip as it stands now, since the catalog may have changed after it was written.
import time { Date }
import ./access { Source }
import ./arrival { Arrival }
import ./catalog { Catalog }
import ./delivery { Delivery }
import ./expand { Document }
import ./reference { Request }
import ./schedule { Booking }

// What staff hand over for a slip.
pub data Issue { is_whole: Bool, originals: List<Request>, copies: List<Request> }

// A slip is recalled if it's still out, and is wrong by the catalog as it is now.
pub type Status = right(Issue) | recalled | returned

// Whatever its status, a slip keeps its place in its round. Its box is spelled as the catalog does.
pub data Standing { booking: Booking, status: Status }

pub fn Standing.new(archive: Catalog, day: Date, slip: Arrival) -> Standing {
  claim result.is_safe(archive, day)
  claim result.booking == slip.booking_in(archive) and result.is_returned() == slip.is_returned
  claim if result.status is :right(issue) { issue == Issue.new(slip) }
  claim if is_still_right(slip, archive, day) { not result.is_recalled() }

  booking = slip.booking_in(archive)
  if slip.is_returned { return Standing { booking, status: :returned } }

  box = booking.box
  issues_something = slip.is_whole or not slip.originals.is_empty() or not slip.copies.is_empty()
  is_right = issues_something
    and (not slip.is_whole or access.can_issue_whole(archive, box, day))
    and slip.originals.all(
      each => access.comes_from(archive, each, Source { box, is_copy: false }, day)
    )
    and slip.copies.all(
      each => access.comes_from(archive, each, Source { box, is_copy: true }, day)
    )
  Standing { booking, status: if is_right { :right(Issue.new(slip)) } else { :recalled } }
}

// A delivery that has just been planned is right, since it comes from the catalog as it is now.
pub fn Standing.planned(trip: Delivery) -> Standing {
  slip = Arrival.new(trip)
  Standing { booking: slip.booking, status: :right(Issue.new(slip)) }
}

pub fn Standing.is_recalled(self) -> Bool { @status is :recalled }

pub fn Standing.is_returned(self) -> Bool { @status is :returned }

// Returns whether the reader gets this document, which is in the box, without another slip.
pub fn Standing.brings(self, document: Document, is_copy: Bool) -> Bool {
  // A reader can count on nothing from a slip that's recalled or returned.
  claim if @status is not :right(_) { not result }
  claim if @status is :right(issue) {
    listed = if is_copy { issue.copies } else { issue.originals }
    if reference.are_items(listed) {
      result
        == (issue.is_whole
          or reference.any_names(listed, document.series, document.file, document.item.number))
    }
  }

  :right(issue) = @status else return false
  issue.is_whole or (if is_copy { issue.copies } else { issue.originals }).any(request => {
    request.series == document.series
      and request.scope is :items(file, items)
      and file == document.file
      and items.first <= document.item.number <= items.last
  })
}

fn Issue.new(take slip: Arrival) -> Issue {
  claim result.is_whole == (old slip).is_whole
  claim result.originals == (old slip).originals and result.copies == (old slip).copies

  Issue { is_whole: slip.is_whole, originals: slip.originals, copies: slip.copies }
}

pub spec fn Standing.is_safe(self, archive: Catalog, day: Date) -> Bool {
  if @status is :right(issue) { issue.is_safe(archive, @booking.box, day) }
}

// Staff could safely do what the slip says, even if it has in fact been recalled or returned.
pub spec fn is_safe_as_written(slip: Arrival, archive: Catalog, day: Date) -> Bool {
  Issue.new(slip).is_safe(archive, slip.booking_in(archive).box, day)
}

// It's safe, and it lists items, all of which the catalog still has.
pub spec fn is_still_right(slip: Arrival, archive: Catalog, day: Date) -> Bool {
  is_safe_as_written(slip, archive, day)
    and slip.originals.size + slip.copies.size > 0
    and (every request in slip.originals { expand.has_all_items(archive, request) })
    and every request in slip.copies { expand.has_all_items(archive, request) }
}

// All that it hands over, asked for or not, is open by this catalog, and no original is fragile.
spec fn Issue.is_safe(self, archive: Catalog, box: Text, day: Date) -> Bool {
  (if @is_whole { access.holds_nothing_restricted(archive, box, day) })
    and (every request in @originals {
      access.names_only_safe(archive, request, Source { box, is_copy: false }, day)
    })
    and every request in @copies {
      access.names_only_safe(archive, request, Source { box, is_copy: true }, day)
    }
}
