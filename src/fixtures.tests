// What the tests of several modules share.
import time { Date, TimeOfDay }
import zone { LocalTime }

pub const today = Date { year: 2027, month: 1, day: 6 }

pub fn at(hour: Int, minute: Int) -> TimeOfDay {
  TimeOfDay.of(hour, minute, 0) else panic("that isn't a time")
}

pub fn today_at(hour: Int, minute: Int) -> LocalTime {
  LocalTime { date: today, time: at(hour, minute) }
}
