// Marks a saved slip as returned, and undoes that.
import io
import ./arrival { Arrival }
import ./box_id { BoxId }
import ./catalog { Catalog }
import ./day_lock
import ./holds
import ./orders { OrderFolder }
import ./setup { Office }
import ./visit { Visit }

// Why a return wasn't made, or wasn't undone.
pub type NotMarked = no_such_slip | failed(reason: Text)

// The box as its slip spells it, and whether there was a return to undo.
pub data Undone { box: Text, was_returned: Bool }

// A saved order that has a slip for some box, and the first such slip.
data Found { folder: OrderFolder, arrivals: List<Arrival>, slip: Arrival }

// Marks the visit's slip for this box as returned, and returns the box as that slip spells it. The
// mark is in the order's own record, so it goes if staff remove the order.
pub fn return_box(office: Office, chosen: Visit, box: Str) -> Text {
  claim before io.save(_, _, _) { io.lock returned _ }

  folder = orders.folder_for(office.orders_folder, chosen)
  {
    if not io.exists(folder) { fail NotMarked.no_such_slip }
    _lock = day_lock.acquire(office.orders_folder, chosen.day)
    found = find_slips(folder, box)
    for order in found { save_mark(order, box, is_returned: true) }
    found[0].slip.booking.box
  } catch io.Error(e) {
    fail NotMarked.failed("{e}")
  }
}

// Takes the mark off the visit's slip for this box. That promises its reader what it issues all
// over again, so it's refused if another reader has come to hold any of that.
pub fn undo_return(office: Office, chosen: Visit, box: Str) -> Undone {
  claim before find_slips(_, _) { io.lock returned _ }
  claim before check_free(_, _, _) { io.lock returned _ }

  // Every slip that's put back has been found to be free.
  claim before save_mark(order, _, _) {
    last find_slips(_, box) returned found_then
      and found_then.has(order)
      and (returned_slips(found_then, box).is_empty()
        or last check_free(office, chosen, returned_slips(found_then, box)) returned _)
  }

  folder = orders.folder_for(office.orders_folder, chosen)
  {
    if not io.exists(folder) { fail NotMarked.no_such_slip }
    _lock = day_lock.acquire(office.orders_folder, chosen.day)
    found = find_slips(folder, box)
    returned = returned_slips(found, box)
    if not returned.is_empty() { check_free(office, chosen, returned) }

    for order in found {
      save_mark(order, box, is_returned: false) catch e {
        restore(found) catch _ {
          fail NotMarked.failed("{e}, and it may be undone all the same")
        }

        fail e
      }
    }

    Undone { box: found[0].slip.booking.box, was_returned: not returned.is_empty() }
  } catch io.Error(e) {
    fail NotMarked.failed("{e}")
  }
}

// Fails unless it's known that no other reader holds anything that these slips issue.
fn check_free(office: Office, chosen: Visit, slips: [Arrival]) {
  claim if succeeds {
    last Catalog.load(office.catalog_file) returned current
      and last orders.survey_day(:real(office), chosen.day, some(chosen.ticket)) returned saved
      and saved.problems.is_empty()
      and every slip in slips {
        every other in saved.slips {
          other.arrival.is_returned or holds.share_nothing(current, slip, other.arrival)
        }
      }
  }

  // The catalog may have changed while this run waited for the lock.
  archive = Catalog.load(office.catalog_file) catch e {
    fail NotMarked.failed("can't use the catalog: {e.reason}")
  }

  // The reader's own orders can't be in the way, so it doesn't matter if one can't be read.
  others = orders.survey_day(:real(office), chosen.day, except: chosen.ticket)
  if others.problems.first() is some(problem) {
    fail NotMarked.failed("another reader may have it, but {problem}")
  }

  arrivals = others.slips.map(each => copy each.arrival)
  for slip in slips {
    at = holds.find_rival(archive, chosen.day, slip, arrivals) else continue
    (ticket, box) = (others.slips[at].visit.ticket, arrivals[at].booking.box)
    fail NotMarked.failed("it's in use by another reader, until {ticket} returns {box}")
  }
}

// Looks through the orders in a visit's folder. One that's damaged hides no other.
fn find_slips(folder: Path, box: Str) -> List<Found> {
  claim if succeeds { result.size > 0 }

  var found = List<Found>(), failure = NotMarked.no_such_slip
  for order in orders.list_orders(folder) {
    arrivals = order.read_slips() catch e {
      failure = :failed("can't read order {order.name}, which may have its slip: {e.reason}")
      continue
    }

    slip = arrivals.first_where(each => is_for(each, box)) else continue
    found.push(Found { folder: order, arrivals, slip })
  }

  if found.is_empty() { fail failure }
  found
}

fn returned_slips(found: [Found], box: Str) -> List<Arrival> {
  claim every order in found {
    every each in order.arrivals { result.has(each) == (is_for(each, box) and each.is_returned) }
  }

  found
    .flat_map(order => copy order.arrivals)
    .filter(each => is_for(each, box) and each.is_returned)
}

fn save_mark(order: Found, box: Str, is_returned: Bool) {
  marked = with_mark(order.arrivals, box, is_returned)
  if marked != order.arrivals {
    order.folder.save_slips(marked)
  } else {
    // The run that marked it may have crashed before the mark was safe from a power cut.
    io.sync(order.folder.path)
  }
}

// Puts these orders back as they were found. Even a save that failed may have gone through.
fn restore(found: [Found]) {
  for order in found {
    if order.folder.read_slips() != order.arrivals { order.folder.save_slips(order.arrivals) }
  }
}

fn with_mark(arrivals: [Arrival], box: Str, is_returned: Bool) -> List<Arrival> {
  // No slip is lost, and nothing changes but the mark on that box's.
  claim result.size == arrivals.size
  claim every index, each in arrivals {
    result[index] == if is_for(each, box) { Arrival { ..each, is_returned } } else { each }
  }

  arrivals.map(each => if is_for(each, box) { Arrival { ..each, is_returned } } else { copy each })
}

// Undoing a return leaves the order's slips exactly as they were before it.
pub proof fn undoing_restores(arrivals: [Arrival], box: Str) {
  require every each in arrivals { not (is_for(each, box) and each.is_returned) }

  claim with_mark(with_mark(arrivals, box, is_returned: true), box, is_returned: false) == arrivals
}

fn is_for(slip: Arrival, box: Str) -> Bool { BoxId.new(slip.booking.box) == BoxId.new(box) }
