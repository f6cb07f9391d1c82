import ./fixtures { at, sample_entries, today }

fn outcomes(lines: [Str], rounds: [TimeOfDay]) -> List<Outcome> {
  make(Catalog.sample(), sample_entries(lines), today, rounds).lines.map(line => line.outcome)
}

fn original(box: Str, arrives: TimeOfDay) -> Outcome {
  :assigned(Source { box, is_copy: false }, arrives)
}

test "each refusal has its own reason" {
  expect outcomes(["HO 45/10/3", "ADM 10/2/1", "ADM 9/1/3", "HO 45/8/1"], []) == [
    :refused(:not_in_catalog),
    :refused(:closed(Date { year: 2033, month: 1, day: 1 })),
    :refused(:fragile),
    :refused(:too_late),
  ]
}

test "a full round still brings more items from its boxes" {
  ten = at(10, 0)
  expect outcomes(["HO 45/9/7-9", "HO 45/8/1", "HO 45/9/1"], [ten]) == [
    :assigned(Source { box: "Film 1", is_copy: true }, ten),
    original("Box 9", ten),
    original("Box 10", ten),
    :refused(:rounds_full),
    original("Box 9", ten),
  ]
}

test "what's refused takes no room" {
  ten = at(10, 0)
  found = outcomes(["ADM 10/2", "ADM 9/1/3", "HO 45/11", "RAIL 2/1/1-3"], [ten])
  expect found.last() == some(original("Box 33", ten))
}
