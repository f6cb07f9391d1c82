# Notes

## Open questions
None.

## Rules that must always hold
1. A box that contains a closed file, or a copy of part of one, is never issued whole.
2. Nobody is handed a closed document or a fragile original.
3. No box is requested twice for one visit.
4. Every reference is either assigned to a delivery or refused with a reason.
5. No round brings a reader more boxes than the limit, and nothing is ordered for a round too late.
6. Item 10 always sorts after item 9, and each round's slips are in shelf order.
7. No order is saved from an out-of-date catalog, however long the terminal has been running.
8. Every saved slip for today or later that would hand over something closed or fragile is on the
   recall list, and no slip that's still right is.

## Other rules
- The per-reader limit counts the boxes in each round. There's no separate limit for a day.
- A box with a closed file or a fragile original is fetched, and staff hand over only the items on its
  slip. This is called an extract.
- Shelf order is for a round, since a porter walks the shelves once in each. Slips aren't merged across
  orders, so it holds within each order, and a porter with several has to merge them.
- A visit is one ticket on one date. A reader can order again for it, and its earlier orders count
  towards the rules above.
- Two readers who want one box both get a slip, even for the same round.
- The titles of closed items are public, on the form and in the catalog.
- A file opens on its `closed_until` date, which is compared with the day of the visit.
- A copy is issued only in place of a fragile original. A fragile item with no copy is refused.
- A round takes orders until, but not at, its `order_by` time, by the computer's local clock.
- Numbers in a range that the catalog lacks are refused as one range, and count as one refusal.
- If an earlier order brings a box whole, more items from it need no slip. If it's an extract, more
  items from it are refused, and the reader is told to ask staff.
- If an earlier order's slip is wrong by the catalog as it is now, the timetable promises nothing
  from its box and tells the reader to ask staff. Items from that box are refused in the same way.
- A recall's last word counts each item that the slip names, even if the catalog now has it in another
  box, and all else in a box that's issued whole.
- With no catalog named, `--recalls` goes by the built-in sample, as the form does.
- Labels name the same box if they differ only in case, spaces, punctuation, leading zeros, the script
  of their digits, characters that don't show or how an accent is encoded.
- Words in labels are in Unicode's order, so É comes after Z, and a Roman numeral such as IX is a word.
- A series is shown in capitals, with the digits 0 to 9.
- A ticket is letters and digits, in any case. It isn't checked against a list of readers.
- If a round closes while a reader is confirming, or the visit's saved orders have changed since the
  form read them, nothing is placed until they confirm the new plan.
- The catalog has changed if anything that it says has, even about other boxes. Its layout doesn't
  count. If the form finds that out on saving, it turns to the new timetable.
- A visit can't be entered while the catalog is missing or invalid. The form stays as it was.
- A visit whose saved orders can't be read can't order more until staff mend them. No visit can be
  entered while the orders folder is away.
- Any day from today on can be visited. The program knows nothing of weekends or holidays.
- A form that's emptied for the next reader also loses a half-typed reference and its place in the
  catalog. An order from another terminal doesn't count as one that was placed from this form.
- A placed order can't be withdrawn, and a form that hasn't been placed isn't saved.
