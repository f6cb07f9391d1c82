// The reader's timetable, which says what arrives when, and what won't come and why.
import unicode
import ./natural
import ./paper { Paper }
import ./plan { Line, Plan, Refusal }
import ./reference { Request }
import ./schedule
import ./standing { Issue, Standing }
import ./visit { Visit }

pub fn write(for_visit: Visit, planned: Plan, earlier: [Standing] = []) -> Paper {
  var page = Paper {}
  page.add("Timetable for reader {for_visit.ticket} on {for_visit.day}", :heading)
  arrivals = earlier.map(each => with_requests(each, planned.lines))
    + planned.deliveries.map(trip => Standing.planned(trip))
  add_arrivals(edit page, arrivals)
  add_refusals(edit page, planned.lines)
  page
}

// Adds what's now wanted from a box that was ordered whole. Old orders may have a second slip for
// the box, which brings no more than it lists.
fn with_requests(take ordered: Standing, lines: [Line]) -> Standing {
  if edit ordered.status is :right(issue) {
    for line in lines {
      if issue.is_whole
          and line.outcome is :ordered_earlier(source, _)
          and source.box == ordered.booking.box {
        edit requests = if source.is_copy { issue.copies } else { issue.originals }
        requests.push(line.entry.reference())
      }
    }

    issue.originals = reference.merged(issue.originals)
    issue.copies = reference.merged(issue.copies)
  }

  ordered
}

fn add_arrivals(edit page: Paper, arrivals: [Standing]) {
  if arrivals.is_empty() { return page.add("Nothing is coming.") }

  sorted = arrivals.sorted_by(each => (each.booking.arrives, natural.key(each.booking.box)))
  for round in sorted.chunks_by(each => each.booking.arrives) {
    page.add("")
    page.add(
      "{schedule.clock(round[0].booking.arrives)}  {round.size.with_noun("box", "boxes")}",
      :heading,
    )
    for each in round {
      box = each.booking.box
      match each.status {
        :right(issue) => add_issue(edit page, box, issue)
        :recalled => page.add("  {box}, ask staff, as the catalog has changed", :warning)
        :returned => page.add("  {box}, returned")
      }
    }
  }
}

fn add_issue(edit page: Paper, box: Str, issue: Issue) {
  page.add("  {box}, {if issue.is_whole { "whole box" } else { "these items only" }}")
  for request in issue.originals { page.add("    {request}") }
  for request in issue.copies {
    page.add("    {request} (a copy, as the original is fragile)")
  }
}

// Each item counts as one, and so does a range that the catalog lacks.
pub fn refusal_count(lines: [Line]) -> Int {
  refusals(lines).sum(((request, reason)) => {
    if reason is not :not_in_catalog and request.scope is :items(_, items) {
      items.last - items.first + 1
    } else {
      1
    }
  })
}

// Requests may overlap, so this joins what's refused for the same reason into ranges.
fn refusals(lines: [Line]) -> List<(Request, Refusal)> {
  var by_reason = Map<Refusal, List<Request>>()
  for line in lines {
    if line.outcome is :refused(reason) {
      by_reason.get_or_insert(reason, []).push(line.entry.reference())
    }
  }

  var joined = List<(Request, Refusal)>()
  for reason, requests in by_reason {
    for request in reference.merged(requests) { joined.push((request, reason)) }
  }

  joined.sort_by(((request, _)) => request.place())
  joined
}

fn add_refusals(edit page: Paper, lines: [Line]) {
  rows: List<List<Text>> = refusals(lines).map(((request, reason)) => ["{request}", "{reason}"])
  if rows.is_empty() { return }

  page.add("")
  page.add("Refused", :warning)
  for row in unicode.format_table(rows, []).lines() { page.add("  {row}") }
}
