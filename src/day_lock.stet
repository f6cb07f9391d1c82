// A day's readers compete for boxes, so only one run at a time may change that day's orders.
import io
import time { Date }
import ./orders

// How long to wait for another run that has the lock.
const time_to_wait = 30s

// The day's folder has to exist. The lock lasts until the result is dropped.
pub fn acquire(orders_folder: Path, day: Date) -> io.Lock {
  io.lock("{orders.folder_for_day(orders_folder, day)}/", wait: time_to_wait)
}
