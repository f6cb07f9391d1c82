import ./fixtures { at, sample_entries, today }

fn outcomes(lines: [Str], rounds: [TimeOfDay]) -> List<Outcome> {
  make(Catalog.sample(), sample_entries(lines), today, rounds).lines.map(line => line.outcome)
}

fn original(box: Str, arrives: TimeOfDay) -> Outcome {
  :assigned(Source { box, is_copy: false }, arrives)
}

test "each refusal has its own reason" {
  expect outcomes(["HO 45/10/3", "ADM 10/2/1", "ADM 9/1/3", "HO 45/8/1"], []) == [
    :refused(:not_in_catalog),
    :refused(:closed(Date { year: 2033, month: 1, day: 1 })),
    :refused(:fragile),
    :refused(:too_late),
  ]
}

test "a full round still brings more items from its boxes" {
  ten = at(10, 0)
  expect outcomes(["HO 45/9/7-9", "HO 45/8/1", "HO 45/9/1"], [ten]) == [
    :assigned(Source { box: "Film 1", is_copy: true }, ten),
    original("Box 9", ten),
    original("Box 10", ten),
    :refused(:rounds_full),
    original("Box 9", ten),
  ]
}

test "what's refused takes no room" {
  ten = at(10, 0)
  found = outcomes(["ADM 10/2", "ADM 9/1/3", "HO 45/11", "RAIL 2/1/1-3"], [ten])
  expect found.last() == some(original("Box 33", ten))
}

// Describes each delivery by its hour, its shelf, how it's issued and the numbers of its items.
fn deliveries(lines: [Str], rounds: [TimeOfDay]) -> List<Text> {
  make(Catalog.sample(), sample_entries(lines), today, rounds).deliveries.map(trip => {
    issue = if trip.is_whole { "whole" } else { "extract" }
    "{trip.arrives.hour} {trip.shelf} {issue} {trip.pulls.map(pull => pull.document.item.number)}"
  })
}

test "overlapping requests fetch a box once, and list an item once" {
  expect deliveries(["HO 45/9/10-12", "HO 45/9/9-10"], [at(10, 0)])
    == ["10 A-9-10 whole [9, 10, 11, 12]"]
}

test "an open file that shares a box with a closed one comes as an extract" {
  expect deliveries(["HO 45/10"], [at(10, 0)]) == ["10 A-10-1 extract [1, 2, 4]"]
}

test "each round's deliveries are in shelf order" {
  expect deliveries(
    ["HO 45/12/1", "HO 45/9/9,8", "RAIL 2/1/10,9", "ADM 9/3/2"],
    [at(10, 0), at(14, 0)],
  )
    == [
      "10 A-9-9 extract [8]",
      "10 A-9-10 whole [9]",
      "10 A-10-2 whole [1]",
      "14 A-2-4 whole [2]",
      "14 C-4-9 whole [9]",
      "14 C-4-10 whole [10]",
    ]
}

test "a later order fetches no box again, and shares the limit" {
  (archive, ten) = (Catalog.sample(), at(10, 0))
  first = make(archive, sample_entries(["HO 45/8/1", "HO 45/10/1"]), today, [ten])
  earlier = first.deliveries.map(trip => Standing.planned(trip))

  entries = sample_entries(["HO 45/8/2", "HO 45/10/1-2", "RAIL 2/1/1-2"])
  second = make(archive, entries, today, [ten], earlier)
  expect second.deliveries.map(trip => copy trip.box) == ["Box 31"]
  expect second.lines.map(line => line.outcome) == [
    :ordered_earlier(Source { box: "Box 8", is_copy: false }, ten),
    :ordered_earlier(Source { box: "Box 11", is_copy: false }, ten),
    :refused(:box_already_ordered),
    original("Box 31", ten),
    :refused(:rounds_full),
  ]
}

// Staff could get this by merging the folders of two terminals that didn't share one.
test "an item comes if any earlier order brings it, even if its box was ordered twice" {
  archive = Catalog.sample()
  earlier = [("HO 45/10/1", at(10, 0)), ("HO 45/10/2", at(14, 0))].map(((line, arrives)) => {
    Standing.planned(make(archive, sample_entries([line]), today, [arrives]).deliveries[0])
  })

  planned = make(archive, sample_entries(["HO 45/10"]), today, [at(15, 0)], earlier)
  expect planned.lines.map(line => line.outcome) == [
    :ordered_earlier(Source { box: "Box 11", is_copy: false }, at(10, 0)),
    :ordered_earlier(Source { box: "Box 11", is_copy: false }, at(14, 0)),
    :refused(:box_already_ordered),
  ]
}
