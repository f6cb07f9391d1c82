// The porters' slips. They're cut apart and travel with the boxes, so each one says everything.
import unicode
import ./delivery { Delivery }
import ./paper { Paper }
import ./schedule
import ./visit { Visit }

const cut_line: Text = "- ".repeat(30).trim_end()

pub fn write(for_visit: Visit, deliveries: [Delivery]) -> Paper {
  var page = Paper {}
  for index, trip in deliveries {
    if index > 0 { page.add(cut_line, :faint) }
    page.add("{schedule.clock(trip.arrives)} round  Shelf {trip.shelf}  {trip.box}", :heading)
    page.add(
      "Slip {index + 1} of {deliveries.size} for reader {for_visit.ticket} on {for_visit.day}"
    )
    if trip.is_whole {
      page.add("Issue the whole box. The reader asked for:")
    } else {
      page.add("DO NOT ISSUE THE BOX. Take out and issue only:", :warning)
    }

    items: List<List<Text>> = trip.pulls.map(pull => {
      title = pull.document.item.title
      ["{pull.document.reference()}", if pull.is_copy { "COPY of {title}" } else { title }]
    })

    for line in unicode.format_table(items, []).lines() { page.add("  {line}") }
  }

  page
}
