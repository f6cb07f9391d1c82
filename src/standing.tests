import ./fixtures { at, today }

fn extract_from(box: Str, references: [Str]) -> Arrival {
  Arrival {
    booking: Booking { box, arrives: at(9, 45) },
    is_whole: false,
    originals: references.flat_map(line => reference.parse(line)),
    copies: [],
  }
}

fn status_of(slip: Arrival) -> Status { Standing.new(Catalog.sample(), today, slip).status }

test "a slip that's out is right or recalled, and one that's returned is neither" {
  (open, closed) = (extract_from("Box 11", ["HO 45/10/1"]), extract_from("Box 11", ["HO 45/11/2"]))
  expect status_of(open) is :right(issue) and issue.originals == open.originals
  expect status_of(closed) == :recalled
  expect status_of(Arrival { ..each(open, closed), is_returned: true }) == :returned
}

test "an extract that has been edited to list nothing is recalled" {
  expect status_of(extract_from("Box 11", [])) == :recalled
}
