// What the tests of several modules share.
import io
import json
import time { Date, TimeOfDay }
import zone { LocalTime }
import ./catalog { Catalog }
import ./expand { Entry }
import ./reference

pub const sample_json: [u8] = embed "../sample/catalog.json"

// Staff change some of the text in catalog.json.
pub fn edit_catalog(original: Str, changed: Str) {
  io.save("catalog.json", io.read("catalog.json").replace(original, changed))
}

pub const today = Date { year: 2027, month: 1, day: 6 }

pub fn at(hour: Int, minute: Int) -> TimeOfDay {
  TimeOfDay.of(hour, minute, 0) else panic("that isn't a time")
}

pub fn today_at(hour: Int, minute: Int) -> LocalTime {
  LocalTime { date: today, time: at(hour, minute) }
}

// What these lines of a form expand to in the sample catalog.
pub fn sample_entries(lines: [Str]) -> List<Entry> {
  archive = Catalog.sample()
  lines
    .flat_map(line => reference.parse(line))
    .flat_map(request => expand.entries(archive, request))
}

// Staff close this file of HO 45 until 2070.
pub fn close_file(number: Int) {
  var listing = json.decode<catalog.Listing>(io.read("catalog.json"))
  edit file = listing.series[0].files.first_where(file => file.number == number)
    else panic("it's in the sample")
  file.closed_until = Date { year: 2070, month: 1, day: 1 }
  io.save("catalog.json", json.encode(listing))
}

// Staff add a closed file, which is in Box 8.
pub fn close_box_8() {
  items = `"items": [{"number": 1, "title": "Names", "box": "Box 8"}]`
  closed_file =
    `{"number": 13, "title": "Informants", "closed_until": "2070-01-01", ` + items + "},"
  file_8 = `{"number": 8, "title": "Street`
  edit_catalog(file_8, closed_file + file_8)
}

// Staff withdraw the closed file HO 45/11, so that Box 11 can go whole.
pub fn withdraw_closed_file() {
  var listing = json.decode<catalog.Listing>(sample_json)
  listing.series[0].files.retain(file => file.number != 11)
  io.save("catalog.json", json.encode(listing))
}

// Each edition of the catalog is the sample with one change.
pub table Edition | original: Str                | changed: Str {
  as_it_was       | "Sample"                     | "Sample"
  closed_in_box   | `pondence", "box": "Box 11"` | `pondence", "box": "Box 8"`
  closed_file     | `1926",`                     | `1926", "closed_until": "2090-01-01",`
  fragile_item    | `reply",`                    | `reply", "fragile": true,`
  moved_shelf     | "A-9-2"                      | "Z-1-1"
  moved_round     | "09:45"                      | "09:50"
  lower_limit     | `round": 3`                  | `round": 1`
  invalid         | "]"                          | ""
}

// With no edition, the file is missing.
pub fn publish(edition: Edition?) {
  chosen = edition else return io.remove("catalog.json")
  io.save("catalog.json", sample_json.replace(chosen.original, chosen.changed))
}

// What a reader may ask for, and the first box that it needs.
pub table Wish | line: Str       | box: Str {
  whole        | "HO 45/8"       | "Box 8"
  one_item     | "HO 45/8/1"     | "Box 8"
  same_box     | "HO 45/8/2"     | "Box 8"
  extract      | "HO 45/10/1"    | "Box 11"
  beside       | "HO 45/10/2"    | "Box 11"
  both         | "HO 45/10/1-2"  | "Box 11"
  closed       | "HO 45/10-11"   | "Box 11"
  fragile      | "ADM 9/1"       | "Film 1"
  many         | "RAIL 2/1/6-10" | "Box 36"
}
