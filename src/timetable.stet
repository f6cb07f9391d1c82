// The reader's timetable, which says what arrives when, and what won't come and why.
import unicode
import ./arrival { Arrival }
import ./natural
import ./paper { Paper }
import ./plan { Line, Plan, Refusal }
import ./reference { Request }
import ./schedule
import ./visit { Visit }

pub fn write(for_visit: Visit, planned: Plan, earlier: [Arrival] = []) -> Paper {
  var page = Paper {}
  page.add("Timetable for reader {for_visit.ticket} on {for_visit.day}", :heading)
  arrivals = earlier.map(each => with_requests(each, planned.lines))
    + planned.deliveries.map(trip => Arrival.new(trip))
  add_arrivals(edit page, arrivals)
  add_refusals(edit page, planned.lines)
  page
}

// Adds what's now wanted from a box that was ordered whole. Old orders may have a second slip for
// the box, which brings no more than it lists.
fn with_requests(take ordered: Arrival, lines: [Line]) -> Arrival {
  for line in lines {
    if ordered.is_whole
        and line.outcome is :ordered_earlier(source, _)
        and source.box == ordered.booking.box {
      edit requests = if source.is_copy { ordered.copies } else { ordered.originals }
      requests.push(line.entry.reference())
    }
  }

  Arrival {
    ..ordered,
    originals: reference.merged(ordered.originals),
    copies: reference.merged(ordered.copies),
  }
}

fn add_arrivals(edit page: Paper, arrivals: [Arrival]) {
  if arrivals.is_empty() { return page.add("Nothing is coming.") }

  sorted = arrivals.sorted_by(each => (each.booking.arrives, natural.key(each.booking.box)))
  for round in sorted.chunks_by(each => each.booking.arrives) {
    page.add("")
    page.add(
      "{schedule.clock(round[0].booking.arrives)}  {round.size.with_noun("box", "boxes")}",
      :heading,
    )
    for each in round {
      if each.is_returned {
        page.add("  {each.booking.box}, returned")
        continue
      }

      if each.is_in_doubt() {
        page.add("  {each.booking.box}, ask staff, as the catalog has changed", :warning)
        continue
      }

      page.add(
        "  {each.booking.box}, {if each.is_whole { "whole box" } else { "these items only" }}"
      )
      for request in each.originals { page.add("    {request}") }
      for request in each.copies {
        page.add("    {request} (a copy, as the original is fragile)")
      }
    }
  }
}

// Each item counts as one, and so does a range that the catalog lacks.
pub fn refusal_count(lines: [Line]) -> Int {
  refusals(lines).sum(((request, reason)) => {
    if reason is not :not_in_catalog and request.scope is :items(_, items) {
      items.last - items.first + 1
    } else {
      1
    }
  })
}

// Requests may overlap, so this joins what's refused for the same reason into ranges.
fn refusals(lines: [Line]) -> List<(Request, Refusal)> {
  var by_reason = Map<Refusal, List<Request>>()
  for line in lines {
    if line.outcome is :refused(reason) {
      by_reason.get_or_insert(reason, []).push(line.entry.reference())
    }
  }

  var joined = List<(Request, Refusal)>()
  for reason, requests in by_reason {
    for request in reference.merged(requests) { joined.push((request, reason)) }
  }

  joined.sort_by(((request, _)) => request.place())
  joined
}

fn add_refusals(edit page: Paper, lines: [Line]) {
  rows: List<List<Text>> = refusals(lines).map(((request, reason)) => ["{request}", "{reason}"])
  if rows.is_empty() { return }

  page.add("")
  page.add("Refused", :warning)
  for row in unicode.format_table(rows, []).lines() { page.add("  {row}") }
}
