// Who is coming to the reading room, and when.
import time { Date }

// The number on a reader's ticket. It has one spelling, so that a visit can't be taken for another.
pub type Ticket = Text where is_ticket(it)

fn is_ticket(text: Str) -> Bool {
  not text.is_empty() and text.bytes.all(byte => byte is 'A'..='Z' | '0'..='9')
}

pub fn parse_ticket(typed: Str) -> Ticket? { Ticket.of(typed.trim().upper_ascii()) }

pub data Visit { ticket: Ticket, day: Date }

pub table Mistake | message: Str {
  bad_ticket      | "A ticket has only letters and digits, such as R1024."
  bad_date        | "Write the date as year-month-day, such as 2027-03-01."
  past_date       | "That day has passed."
}

pub fn parse(ticket: Str, day: Str, today: Date) -> Visit {
  visit = Visit {
    ticket: parse_ticket(ticket) else fail Mistake.bad_ticket,
    day: Date.parse(day.trim()) else fail Mistake.bad_date,
  }

  if visit.day < today { fail Mistake.past_date }
  visit
}

test "a visit needs a ticket, and a day that hasn't passed" {
  today = Date { year: 2027, month: 1, day: 6 }
  expect parse(" r12 ", "2027-01-06", today) == Visit { ticket: "R12", day: today }
  expect parse(each("", "R 12", "../R12"), "2027-01-06", today) fails :bad_ticket
  expect parse("R12", each("", "6/1/2027", "2027-02-29"), today) fails :bad_date
  expect parse("R12", "2027-01-05", today) fails :past_date
}
