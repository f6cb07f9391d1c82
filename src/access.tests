import ./expand
import ./fixtures { sample_json, today }
import ./reference

const last_closed_day = Date { year: 2061, month: 12, day: 31 }
const opening_day = Date { year: 2062, month: 1, day: 1 }

fn access_to(item: Str, day: Date) -> Access {
  found = expand.entries(Catalog.sample(), reference.parse(item)[0])
  :listed(document) = found[0] else panic("it's in the sample")
  decide(document, day)
}

test "a copy stands in for a fragile original" {
  expect access_to("HO 45/9/6", today) == :allowed(Source { box: "Box 9", is_copy: false })
  expect access_to("HO 45/9/7", today) == :allowed(Source { box: "Film 1", is_copy: true })
  expect access_to("ADM 9/1/3", today) == :fragile_with_no_copy
}

test "a file opens on its date, and so does its copy" {
  expect access_to(each("HO 45/11/1", "HO 45/11/2"), last_closed_day) == :closed(opening_day)
  expect access_to("HO 45/11/1", opening_day) == :allowed(Source { box: "Film 2", is_copy: true })
}

test "a box isn't issued whole while it holds anything closed or fragile" {
  archive = Catalog.sample()
  expect can_issue_whole(archive, each("Box 8", "Box 10", "Box 41", "Film 1"), today)
  expect not can_issue_whole(archive, each("Box 9", "Box 11", "Box 26", "Film 2"), today)
  expect not can_issue_whole(archive, "Film 2", last_closed_day)
  expect can_issue_whole(archive, "Film 2", opening_day)
}

test "a box with parts of two closed files waits for the later one, whichever is listed first" {
  (original, moved) = each(
    (`Medical evidence", "box": "Box 26"`, `Medical evidence", "box": "Box 8"`),
    (`Warnings issued", "box": "Box 12"`, `Warnings issued", "box": "Box 8"`),
  )

  archive = Catalog.parse(
    sample_json
      .replace(`pondence", "box": "Box 11"`, `pondence", "box": "Box 8"`)
      .replace(`1953",`, `1953", "closed_until": "2033-01-01",`)
      .replace(original, moved)
  )
  expect not can_issue_whole(archive, "Box 8", last_closed_day)
  expect can_issue_whole(archive, "Box 8", opening_day)
}
