// What the tests of several modules share.
import io
import time { Date, TimeOfDay }
import zone { LocalTime }
import ./catalog { Catalog }
import ./expand { Entry }
import ./reference

pub const sample_json: [u8] = embed "../sample/catalog.json"

// Staff change some of the text in catalog.json.
pub fn edit_catalog(original: Str, changed: Str) {
  io.save("catalog.json", io.read("catalog.json").replace(original, changed))
}

pub const today = Date { year: 2027, month: 1, day: 6 }

pub fn at(hour: Int, minute: Int) -> TimeOfDay {
  TimeOfDay.of(hour, minute, 0) else panic("that isn't a time")
}

pub fn today_at(hour: Int, minute: Int) -> LocalTime {
  LocalTime { date: today, time: at(hour, minute) }
}

// What these lines of a form expand to in the sample catalog.
pub fn sample_entries(lines: [Str]) -> List<Entry> {
  archive = Catalog.sample()
  lines
    .flat_map(line => reference.parse(line))
    .flat_map(request => expand.entries(archive, request))
}
