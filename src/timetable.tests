import ./catalog { Catalog }
import ./fixtures { at, sample_entries, today }

test "the timetable accounts for everything that was asked for" {
  entries =
    sample_entries(["HO 45/9", "HO 45/10/2-6,5", "HO 45/11", "ADM 10", "ADM 9/1", "HO 45/12"])
  planned = plan.make(Catalog.sample(), entries, today, [at(9, 45), at(13, 45)])
  expect write(Visit { ticket: "R1", day: today }, planned).text() == """
    Timetable for reader R1 on 2027-01-06

    09:45  3 boxes
      Box 9, these items only
        HO 45/9/1-6
        HO 45/9/8
      Box 10, whole box
        HO 45/9/9-12
      Film 1, whole box
        ADM 9/1/1 (a copy, as the original is fragile)
        HO 45/9/7 (a copy, as the original is fragile)

    13:45  3 boxes
      Box 11, these items only
        HO 45/10/2
        HO 45/10/4
      Box 25, whole box
        ADM 10/1/1-3
      Film 2, these items only
        ADM 9/1/2 (a copy, as the original is fragile)

    Refused
      ADM 9/1/3     fragile, and has no copy
      ADM 10/2/1-2  closed until 2033-01-01
      HO 45/10/3    not in the catalog
      HO 45/10/5-6  not in the catalog
      HO 45/11/1-2  closed until 2062-01-01
      HO 45/12/1-3  over your limit of boxes

    """
}

test "the timetable includes the visit's earlier orders" {
  first = plan.make(Catalog.sample(), sample_entries(["HO 45/8/1"]), today, [at(9, 45)])
  earlier = first.deliveries.map(trip => Standing.planned(trip))
  entries = sample_entries(["HO 45/8/2", "HO 45/12"])
  second = plan.make(Catalog.sample(), entries, today, [at(13, 45)], earlier)
  expect write(Visit { ticket: "R1", day: today }, second, earlier).text() == """
    Timetable for reader R1 on 2027-01-06

    09:45  1 box
      Box 8, whole box
        HO 45/8/1-2

    13:45  1 box
      Box 12, whole box
        HO 45/12/1-3

    """
}

test "a missing file is refused once, however the requests overlap" {
  entries = sample_entries(["ADM 9/4-6", "ADM 9/5/1", "ADM 9/6"])
  planned = plan.make(Catalog.sample(), entries, today, [at(9, 45)])
  expect write(Visit { ticket: "R1", day: today }, planned).text() == """
    Timetable for reader R1 on 2027-01-06
    Nothing is coming.

    Refused
      ADM 9/4-6  not in the catalog
      ADM 9/5/1  not in the catalog

    """
}
