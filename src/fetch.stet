// The porters' list of what to fetch, for all of a day's readers.
import time { Date, TimeOfDay }
import ./box_id { BoxId }
import ./catalog { Catalog }
import ./natural
import ./orders { ReaderKey, Slip }
import ./schedule
import ./standing { Standing }

// A slip, with what it issues and where its box is by the catalog as it is now.
pub data Errand { slip: Slip, current: Standing, label: Text, shelf: Text?, place: Place }

fn Errand.new(archive: Catalog, slip: Slip, labels: Labels) -> Errand {
  current = Standing.new(archive, slip.visit.day, slip.arrival)
  label = labels.get((current.booking.arrives, BoxId.new(current.booking.box)))
    else panic("every slip's box has a label")
  shelf = archive.find_shelf(current.booking.box)
  Errand { slip, current, label, shelf, place: place_of(slip, label, shelf) }
}

// The one spelling that a round's list has for each box.
type Labels = Map<(TimeOfDay, BoxId), Text>

// A box that has left the catalog is spelled as on its first slip.
fn labels_of(archive: Catalog, slips: [Slip]) -> Labels {
  claim every key, label in result { BoxId.new(label) == key.1 }

  var labels: Labels = Map()
  for slip in slips.sorted_by(each => each.reader_key()) {
    booking = slip.arrival.booking_in(archive)
    _ = labels.get_or_insert((booking.arrives, BoxId.new(booking.box)), booking.box)
  }

  labels
}

// With no round, this is for all of them.
pub fn errands(archive: Catalog, slips: [Slip], round: TimeOfDay?) -> List<Errand> {
  // Every slip that hasn't been returned is listed once.
  claim is_permutation(
    result.map(errand => errand.slip),
    slips.filter(slip => {
      not slip.arrival.is_returned
        and if round is some(wanted) { slip.arrival.booking.arrives == wanted }
    }),
  )

  // Each is for its own box and round, and is either as it was written or recalled.
  claim every errand in result {
    (written, day) = (errand.slip.arrival, errand.slip.visit.day)
    errand.current == Standing.new(archive, day, written)
      and errand.shelf == archive.find_shelf(written.booking_in(archive).box)
      and BoxId.new(errand.label) == BoxId.new(errand.current.booking.box)
      and errand.place == place_of(errand.slip, errand.label, errand.shelf)
  }

  // No porter is told to hand over anything closed or fragile.
  claim every errand in result { errand.current.is_safe(archive, errand.slip.visit.day) }

  claim result.sorted((a, b) => a.place < b.place)

  // A porter never has to turn back.
  claim result.sorted((a, b) => is_passed_before(a, b))

  due = slips.filter(slip => is_due(slip, round))
  labels = labels_of(archive, due)
  unsorted = due.map(slip => Errand.new(archive, slip, labels))
  prove unsorted.map(errand => errand.slip) == due

  sorted = in_order(unsorted)
  proof permutation_map(sorted, unsorted, errand => errand.slip)
  sorted
}

spec fn is_passed_before(a: Errand, b: Errand) -> Bool {
  (round, other_round) = (a.slip.arrival.booking.arrives, b.slip.arrival.booking.arrives)
  if a.shelf is some(shelf) and b.shelf is some(other_shelf) {
    schedule.is_fetched_before(round, shelf, other_round, other_shelf)
  } else {
    round < other_round or (round == other_round and a.shelf is not none)
  }
}

fn is_due(slip: Slip, round: TimeOfDay?) -> Bool {
  not slip.arrival.is_returned and (round is none or round == some(slip.arrival.booking.arrives))
}

fn in_order(unsorted: [Errand]) -> List<Errand> {
  claim is_permutation(result, unsorted) and result.sorted((a, b) => a.place < b.place)

  unsorted.sorted_by(errand => errand.place)
}

// Where a porter stops: by round, then by shelf, with no shelf last, and then by label.
type Stop = (TimeOfDay, Bool, List<natural.Part>, List<natural.Part>)

type Place = (Stop, ReaderKey)

fn place_of(slip: Slip, label: Str, shelf: Text?) -> Place {
  arrives = slip.arrival.booking.arrives
  ((arrives, shelf is none, natural.key(shelf else ""), natural.key(label)), slip.reader_key())
}

pub fn lines(day: Date, listed: [Errand]) -> List<Text> {
  var printed = List<Text>()
  for round in listed.chunks_by(errand => errand.current.booking.arrives) {
    stops = round.chunks_by(errand => errand.place.0)
    arrives = schedule.clock(round[0].current.booking.arrives)
    if not printed.is_empty() { printed.push("") }
    printed.push("{day}  {arrives}  {stops.size} {if stops.size == 1 { "box" } else { "boxes" }}")
    for stop in stops {
      printed.push("{stop[0].shelf else "?"}  {stop[0].label}")
      for errand in stop {
        printed.push("  {errand.slip.visit.ticket}  {instruction(errand.current)}")
      }
    }
  }

  printed
}

fn instruction(current: Standing) -> Text {
  match current.status {
    :right(issue) if issue.is_whole => "whole box"
    :right(issue) => {
      ranges = issue.originals.map(each => "{each}") + issue.copies.map(each => "{each} (copy)")
      "only {ranges.join(", ")}"
    }
    :recalled => "DO NOT ISSUE, recalled"
    :returned => panic("a returned slip isn't listed")
  }
}
