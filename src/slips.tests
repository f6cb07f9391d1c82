import ./catalog { Catalog }
import ./fixtures { at, sample_entries, today }
import ./plan

test "a slip says where the box is, and whether the reader may have it whole" {
  entries = sample_entries(["HO 45/10-11", "HO 45/9/10,9,7"])
  planned = plan.make(Catalog.sample(), entries, today, [at(9, 45)])
  expect write(Visit { ticket: "R1", day: today }, planned.deliveries).text() == """
    09:45 round  Shelf A-9-10  Box 10
    Slip 1 of 3 for reader R1 on 2027-01-06
    Issue the whole box. The reader asked for:
      HO 45/9/9   Petition of the widows
      HO 45/9/10  Minutes of the inquiry
    {cut_line}
    09:45 round  Shelf A-10-1  Box 11
    Slip 2 of 3 for reader R1 on 2027-01-06
    DO NOT ISSUE THE BOX. Take out and issue only:
      HO 45/10/1  Chief constable's report
      HO 45/10/2  Strike committee's bulletin
      HO 45/10/4  Terms of settlement
    {cut_line}
    09:45 round  Shelf F-1-1  Film 1
    Slip 3 of 3 for reader R1 on 2027-01-06
    Issue the whole box. The reader asked for:
      HO 45/9/7  COPY of Chart of the reef

    """
}
