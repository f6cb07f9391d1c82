# Notes

## Rules that must always hold
1. A box that contains a closed file, or a copy of part of one, is never issued whole, however the letters
   of its label are spaced, punctuated or capitalized.
2. Nobody is handed a closed document or a fragile original.
3. No box is requested twice for one visit.
4. Every reference is either assigned to a delivery or refused with a reason.
5. No round brings a reader more boxes than the limit, and nothing is ordered for a round too late.
6. Item 10 always sorts after item 9, and each round's slips are in shelf order.
7. No order is saved from an out-of-date catalog, however long the terminal has been running.
8. Every unreturned slip for today or later that would hand over something closed or fragile is on
   the recall list, and no slip that's still right is.
9. Nothing is newly promised to a reader while another holds it that day, however many terminals order
   at once. So a return isn't undone while another reader holds what the slip issues, recalled or not.
   But an item that's moved into a reader's own whole box comes with that box, even if another's
   recalled slip lists it.
10. The fetch list has every unreturned slip once, in shelf order, and never tells a porter to hand
    over anything closed or fragile.
11. Undoing a return leaves that slip exactly as it was before the return, and changes no other slip.
12. A crash while undoing a return never loses or damages an order.
13. Staff's lists and commands go only by a catalog that was named.
14. A reader whose confirmed order wasn't placed is told so, even if they press Enter.

## Other rules
- The per-reader limit counts the boxes in each round. There's no separate limit for a day.
- A box with a closed file or a fragile original is fetched, and staff hand over only the items on its
  slip. This is called an extract.
- Shelf order is for a round, since a porter walks the shelves once in each. It holds within each order's
  slips, and across all readers in the fetch list.
- A visit is one ticket on one date. A reader can order again for it, and its earlier orders count
  towards the rules above.
- Until it's returned, a slip holds what it issues for all of its day: the box if it's whole or the
  slip is recalled, and the items that it lists, wherever they are now. Orders from before there were
  holds do too, even if they clash.
- Another reader's item is in use if it or its box is held, or if its box would go whole and part is
  held. That's judged after closure, fragility and the visit's own orders, and before lateness and
  the limit. It takes no place in a round, and names no ticket.
- An original and its copy are held apart, since they're two things on two shelves.
- Holds are read on entering a visit, on `p` and just before saving. The reader confirms again only if
  that last reading changes what becomes of something on the form, even just a refusal's reason.
- While any order for a day can't be read, nothing is placed for that day. Other readers can still
  enter their visits and see their timetables. They're told to ask staff, but not whose order it is.
- A returned slip still counts towards its round's limit, and its reader can't have that box again
  that day, unless the return is undone. Neither a return nor its undoing rewrites saved papers.
- A return goes by the box that the slip names, even if it has been renamed. If a visit has two slips
  for the box, both are returned. An order that can't be read stops no other's return.
- Undoing a return finds the slip in the same way, and puts back both of two slips or neither. A slip
  keeps its order and its round, even if that has passed.
- Undoing a return is a new promise of what the slip issues: its items, and all of its box if it's
  whole. An extract stays an extract, so it can share its box even if that would now go whole.
- No return is undone while another reader's order for that day can't be read, since it may hold the
  box. One of the reader's own that can't be read doesn't stop it.
- The fetch list spells a box as the catalog does now, or else as its first slip does. On a past day
  too, a slip that's wrong by the catalog is marked as recalled.
- `--round` accepts the time of any of the day's slips, even a returned one.
- The titles of closed items are public, on the form and in the catalog.
- A file opens on its `closed_until` date, which is compared with the day of the visit.
- A copy is issued only in place of a fragile original. A fragile item with no copy is refused.
- A round takes orders until, but not at, its `order_by` time, by the computer's local clock.
- Numbers in a range that the catalog lacks are refused as one range, and count as one refusal.
- If an earlier order brings a box whole, more items from it need no slip. If it's an extract, more
  items from it are refused, and the reader is told to ask staff.
- If an earlier order's slip is wrong by the catalog as it is now, the timetable promises nothing
  from its box and tells the reader to ask staff. Items from that box are refused in the same way.
- A recall's last word counts each item that the slip names, even if the catalog now has it in another
  box, and all else in a box that's issued whole.
- Labels also name the same box if they differ only in symbols, leading zeros, the script of their
  digits, characters that don't show or how an accent is encoded. Accents count, but i, ı, I and İ are
  one letter. A gap parts any two numerals, such as ① and ②, as it does two digits.
- If a visit's saved orders have two slips for one box, its timetable shows both, and both count
  towards the limit.
- Labels are sorted word by word, so another spelling can move a box among those on its shelf.
- Words in labels are in Unicode's order, so É comes after Z, and a Roman numeral such as IX is a word.
- A series is shown in capitals, with the digits 0 to 9.
- A ticket is letters and digits, in any case. It isn't checked against a list of readers.
- After `v`, Home, End and the field's other keys that move the cursor or delete backwards begin an
  edit of the last ticket. After any other key, such as Delete or Tab, typing still replaces it.
- If a round closes while a reader is confirming, or the visit's saved orders have changed since the
  form read them, nothing is placed until they confirm the new plan. The form reads them whenever it
  reads holds, and returning one of the reader's own boxes, or undoing that, is such a change.
- If a round closes while the question is showing, Enter closes that notice, unless the reader has
  pressed `y` at it. Every `Not placed` that follows `y` offers `p`.
- The catalog has changed if anything that it says has, even about other boxes. Its layout doesn't
  count. If the form finds that out on saving, it turns to the new timetable.
- A visit can't be entered while the catalog is missing or invalid. The form stays as it was.
- A visit whose saved orders can't be read can't order more until staff mend them. No visit can be
  entered while the orders folder is away.
- Any day from today on can be visited. The program knows nothing of weekends or holidays.
- A form that's emptied for the next reader also loses a half-typed reference and its place in the
  catalog. An order from another terminal doesn't count as one that was placed from this form.
- A placed order can't be withdrawn, and a form that hasn't been placed isn't saved.
