# Notes

## Rules that must always hold
1. A box that contains a closed file, or a copy of part of one, is never issued whole, however the letters
   of its label are spaced, punctuated or capitalized.
2. Nobody is handed a closed document or a fragile original.
3. No box is requested twice for one visit.
4. Every reference is either assigned to a delivery or refused with a reason.
5. No round brings a reader more boxes than the limit, and nothing is ordered for a round too late.
6. Item 10 always sorts after item 9, and each round's slips are in shelf order.
7. No order is saved from an out-of-date catalog, however long the terminal has been running.
8. Every unreturned slip for today or later that would hand over something closed or fragile is on
   the recall list, and no slip that's still right is.
9. Nothing is newly promised to a reader while another holds it that day, however many terminals order
   at once. So a return isn't undone while another reader holds what the slip issues, recalled or not.
   But an item that's moved into a reader's own whole box comes with that box, even if another's
   recalled slip lists it.
10. The fetch list has every unreturned slip once, in shelf order, and never tells a porter to hand
    over anything closed or fragile.
11. Undoing a return leaves that slip exactly as it was before the return, and changes no other slip.
12. A crash while undoing a return never loses or damages an order.
13. Staff's lists and commands go only by a catalog that was named.
14. A reader whose confirmed order wasn't placed is told so, even if they press Enter.

## Other rules

### Starting
- With any option but `--help`, a catalog must be named. Without one, or if an option that takes a value
  is given twice, the program says so and exits 2.
- Only the trial makes its own orders folder, for its first order. Any other run names a missing one and
  exits 1. If it vanishes later, no visit is entered and nothing is placed until it's back.

### The catalog
- It's read on starting, on entering a visit and just before saving. While it's missing or invalid, no
  visit is entered, nothing is placed and the form stays as it was.
- A series, a file or an item can't be repeated, and a series or a file can't be empty. Files and items
  have whole numbers, a label is one line, and every box needs a shelf under the same spelling.
- Labels name the same box, on saved slips too, if they differ only in spaces, punctuation, symbols, case,
  leading zeros, the script of their digits, characters that don't show or how an accent is encoded. A
  catalog that lists one box twice is refused. Accents count, but i, ı, I and İ are one letter. A gap
  between two numerals, even ① and ②, still parts two numbers.
- Labels are sorted by their words and numbers, so another spelling can move a box among those on its
  shelf. Words are in Unicode's order, so É comes after Z, and a Roman numeral such as IX is a word.
- A series is shown in capitals, with the digits 0 to 9. The titles of closed items are public.

### Planning a visit
- A visit is one ticket on any date from today on, weekends and holidays included. A ticket is letters
  and digits, in any case.
- A file opens on its `closed_until` date, which is compared with the day of the visit.
- A copy is issued only in place of a fragile original. A fragile item with no copy is refused.
- Numbers in a range that the catalog lacks are refused as one range, and count as one refusal.
- A round takes orders until, but not at, its `order_by` time, by the computer's local clock.
- A reader can order again for a visit. Every earlier slip counts towards its round's limit, even if it's
  returned, recalled or a second one for its box, and the timetable shows each. A day has no other limit.
- More items from an earlier order's whole box need no slip. More from an extract are refused, and
  the reader is told to ask staff. So is everything from a recalled slip's box, of which the timetable
  promises nothing. A box that they've returned is refused for that day, unless the return is undone.

### Holds
- A slip holds the items that it lists, wherever they are now, and all of its box if it's whole or
  recalled. An original and its copy are held apart. Orders from before there were holds hold too, even
  if they clash.
- Another reader's item is in use if it or its box is held, or if its box would go whole and part is
  held. That's judged after closure, fragility and the visit's own orders, and before lateness and the
  limit. It takes no place in a round, and names no ticket.

### Placing an order
- An order is `slips.txt`, `timetable.txt` and `order.json` in `orders/DATE/TICKET/NUMBER`, and its number
  follows the visit's highest. A reader can't withdraw it, and a form that isn't placed isn't saved.
- The day's orders are read on entering a visit, on `p` and just before saving. The reader has to confirm
  again if a round has closed, if the catalog has changed in anything but its layout, if their own orders
  have changed, even by a return or an undoing, or if other readers' holds change what becomes of something
  on the form, even a refusal's reason. After a change of catalog or holds, the new timetable is shown.
- While any order for a day can't be read, nothing is placed for that day, and its own reader can't enter
  their visit. Others can, and are told to ask staff, but not whose order it is.
- If `y` doesn't place the order or can't save it safely, the notice stays until Esc, or `p`, which every
  `Not placed` that follows `y` offers. Enter closes the other notices. That includes the one for a round
  that closed while the question was showing, unless the reader has pressed `y` at it.

### The next reader
- After `v` the last ticket is shown, Enter keeps it, and typing or pasting replaces it. A key that moves
  the cursor or deletes backwards begins an edit instead, but Delete and Tab don't.
- Once an order has been placed from this form, changing to another ticket empties it, along with a
  half-typed reference and its place in the catalog. Otherwise the requests stay, as they do if only the
  date is changed.

### Returns
- A return or an undoing goes by the box that the slip names, in any spelling, even if it has been renamed.
  With no such slip, it exits 1. Of a visit's two slips for one box, both are returned, and both or
  neither are put back.
- A slip can be returned before its round, and is put back in its own order and round even after it.
  The mark is in `order.json`, and saved papers aren't rewritten.
- Returning a box again, or undoing a return that wasn't made, changes nothing and exits 0.
- An undoing promises the slip's items again, and all of its box if it's whole. An extract stays an
  extract, so it can share its box even if that would now go whole.
- Another reader's order that can't be read stops an undoing that day. No other order that can't be read
  stops an undoing or a return.
- An undoing that fails changes nothing, names the slip or the order in its way and exits 1. If the disk
  fails so that the old record can't be put back, it says that the return may be undone all the same.

### The two lists
- Each names on standard error every order or folder that it can't read, lists the rest and exits 1. It
  says that it's empty only if it read everything.
- The fetch list has the catalog's shelves as they are now, and a box with none comes last. It spells a box
  as the catalog does, or else as its first slip does, and a box's readers go by ticket and order. A
  recalled slip says `DO NOT ISSUE`, even on a past day.
- `--round` accepts the time of a round, or of any of the day's slips, even a returned one. Any other time
  exits 1.
- The recall list goes by date, round, ticket and order, and then as the slips were printed. It spells a
  box as its slip does, and exits 1 if it has any slip.
- A recall's last word is `closed` if the slip would hand over something that's closed on the day of the
  visit, else `fragile` if a fragile original, else `changed`. That counts each item that it names, even in
  another box now, and all else in a whole box.
