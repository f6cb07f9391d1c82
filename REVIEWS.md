# Reviews

## 2027-01-07, at d59a2e3
I read the code, and drove the built program in a terminal and from the command line. I tried:
- huge and overlapping ranges, series in other scripts, pasted text, long labels, a 40 by 10 screen,
  a round that closes during confirmation, another time zone, and one reader after another
- catalogs with repeated or misspelled fields, and one that's replaced or relinked during an order
- renaming, closing and reshelving boxes, and moving items, between orders, returns and undoings
- an order that's cut short, stray files, and an orders folder that's moved, restored or linked
- six terminals confirming at once, a lock that's never freed, and 400 returns and undoings, of which
  150 were killed part-way
- a million items, with five days of 3,000 slips

I saw no lost or damaged order, no panic, and no new slip for anything that its catalog had as closed
or fragile. I found one bug, which is slowness.

### Bug: `--recalls` takes minutes when many slips are wrong
- **Input:** a catalog of 20,000 files, each with 50 items in a box of its own, as in test/large.stet.
  On each of five days to come, 250 readers have 12 whole boxes each. Rename every `Box N` as
  `Carton N` in the catalog, and run `tmp/main catalog.json --recalls`.
- **Right answer:** 15,000 lines within seconds. Staff have to run this after each change to the catalog,
  and porters go on with wrong slips until it's done. It takes 0.6 s before the change, and after it
  five runs of `--fetch` mark the same 15,000 slips as recalled in 2 s altogether.
- **What it did:** it printed the 15,000 lines, and took 3 min 27 s. Closing every file instead took
  3 min 52 s, or 42 s with one day's slips. README.md gives the cost for each box, but not the total.

### For the owner to decide
These follow README.md or NOTES.md, but could hurt someone. I saw each but the last, with the sample
catalog unless it says otherwise. "Orders" means for the same day to come.

1. **Without a catalog, staff's commands go by the sample, and don't say so.** R1 orders HO 45/12, and
   that file is then closed in a copy of the sample that's in use as the catalog. Leave the catalog
   out, and `--orders orders --recalls` prints `No slips to recall.`, while `--fetch` says
   `whole box`. Both exit 0. With a catalog unlike the sample, good slips say `DO NOT ISSUE` instead.
2. **A held item can be promised from a reader's own whole box.** R1 orders HO 45/12/1, and R2 orders
   HO 45/8/1. Move HO 45/8/1 to Box 12. R1 now orders it and RAIL 2/1/1, and R1's saved timetable has
   it at 09:45, though R2's recalled slip still holds it. A visit's own orders are judged before
   holds, but rule 9 names no such exception.
3. **What's promised from an earlier whole box isn't recorded.** R1 orders HO 45/12/1, and then
   HO 45/12/2 and RAIL 2/1/1. The second timetable promises HO 45/12/2. Move that item to Box 8.
   There's nothing to recall, so nobody tells R1, and R2 can order it.
4. **A renamed whole box is known only by the items that its slip lists.** R1 orders ADM 9/2/3, in
   Box 23. Rename it Box 23A, and close ADM 9/3, which shares it. The recall says `changed`, and not
   `closed`. Or R1 orders HO 45/12/1, Box 12 becomes Box 12A, and HO 45/12/3 is marked fragile. R2 then
   gets a slip for HO 45/12/2, from the box that R1 hasn't returned.
5. **A form with nothing new to fetch doesn't read the catalog on `p`.** R1 has Box 8 whole, and is at
   the form when HO 45/8 is closed. R1 adds HO 45/8/2, which is "coming" at 09:45. `p` says only that
   there's nothing new to fetch.
6. **A moved round or shelf recalls nothing.** R1 has three boxes at 09:45, which then becomes 09:50.
   R1 gets three more at 09:50, and `--fetch` still lists a round at 09:45. If a box is reshelved,
   `--fetch` has the new shelf, but the saved slip has the old one.
7. **Anyone can type any ticket.** They see that reader's timetable, and can use up their limit with
   orders that can't be withdrawn.
8. **One mark of writing direction stops every terminal.** A title with U+200E or U+200F, as Arabic and
   Hebrew titles may have, makes the catalog invalid, as "must be one line of text".
9. **A very high limit is slow.** With the million items and eight rounds of 250 boxes, adding the whole
   series took 50 s. With eight rounds of 12 it took 3 s.
10. **Terminals on different computers may not take turns.** They lock the day's folder, and
    `stet doc io.lock` warns that on NFS and SMB this may keep out only programs on the same computer.
    Two readers could then be promised one box. I had no network disk to try it on.

## 2027-01-07, a second look, at f1da627
I read the code, and drove the built program where the review above hadn't. I tried:
- labels whose punctuation, spaces or case change inside a word or a number
- catalogs with a byte order mark, odd spaces, or null and mistyped dates and marks, and one from a pipe
- repeated, empty and misspelled options, saves and output that can't be written, and the modes of saved
  files under three umasks
- keys pressed while a save waits, forms left open over midnight, and a trial beside real orders
- a confirmation of 71 boxes, and 96,000 random keys, clicks, resizes and catalog changes in 80 runs,
  which saved 3,330 slips
- a million files of one item each, and a million items of which every third file is closed. Adding
  the whole series took 3 s, and saving it took 4 s

I saw no lost or damaged order and no panic. I found one bug. I didn't try the slow `--recalls` again,
and the code hasn't changed since it was found.

### Bug: punctuation or a space inside a word makes another box, so a closed file's box goes whole
NOTES.md says that labels name the same box if they differ only in case, spaces or punctuation, and
README.md that another spelling isn't a new name. Each input starts from the sample catalog, with a
visit on 2030-03-04.

- **Input:** call Box 11 `H.O. Box 11` throughout. Add `"HO Box 11": "A-10-1"` to `shelves`, and give
  the two items of the closed file HO 45/11 that spelling. R1 orders HO 45/10/1.
  - **Right answer:** the catalog is refused for listing a box twice, as it is with `Box 11` and
    `BOX-011`. By the spec, a box with a closed file is never issued whole.
  - **What it did:** it saved a slip for `H.O. Box 11` that says `Issue the whole box.`, and
    `--recalls` printed `No slips to recall.` So did `Children's Box 11` with `Childrens Box 11`,
    `Strong room 11` with `Strongroom 11`, and `Box 1,011` with `Box 1011`. It also accepts a catalog
    with both `DİZİ 11` and `Dizi 11`, or `GROẞ 11` and `Groß 11`, which differ only in case.
- **Input:** call Box 12 `H.O. Box 12`, and R1 orders HO 45/12/1. Respell it `HO Box 12` throughout,
  and R1 orders HO 45/12/2.
  - **Right answer:** there's nothing new to fetch or to recall. No box is requested twice for a visit.
  - **What it did:** it recalled the first slip as `changed`, and saved a second for the same box.
- **Input:** after that first order, `--return "HO Box 12" --reader R1 --date 2030-03-04`.
  - **Right answer:** `H.O. Box 12 returned by R1.`, since any spelling will do.
  - **What it did:** it said `R1 has no slip for HO Box 12 on 2030-03-04`, and exited 1.

The code means to keep `A-1-2` apart from `A-12`, so for numbers it may be the rule that's too wide.

### For the owner to decide
I saw each of these, and none is on the list above.

1. **A trial's orders are real ones.** With the real orders in the default `./orders`, run `tmp/main`
   with no arguments, and order HO 45/8. The slip is saved among them, and is like any other. It's on the
   fetch list, and R2 is told that Box 8 is in use. If the real catalog has that file closed, the
   slip still says `Issue the whole box.`, and only a later `--recalls` or `--fetch` would show it.
2. **The next reader's ticket is typed onto the end of the last one's.** After R1's order, press `v`,
   type `R2` and press Enter twice. The field and the header show `R1R2`, which is accepted. The order
   is saved under it, has a limit of its own, and isn't found by `--return … --reader R2`.
3. **A save that's waiting looks like a question that's still open.** While another terminal has the
   day's turn, which it waits up to 30 s for, `y` leaves `y place it  Esc go back` on the screen. Press
   Esc or Ctrl-C, and the order is placed all the same once the turn is free. `Order placed` is
   dismissed by that key, and the order can't be withdrawn.
4. **`y` and then Enter hides `Not placed`.** R1 is confirming HO 45/8 and HO 45/12 when R2 orders
   HO 45/12. R1 types `y` and Enter, and is left at a timetable that has Box 8 at 09:45, though nothing
   was saved. The only sign is `1 box not ordered yet` in the corner.
5. **The wrong orders folder gives an all-clear.** With a slip out for a file that has been closed,
   `--orders . --recalls` prints `No slips to recall.` With `--orders orders/2030-03-04`, `--fetch`
   prints `Nothing to fetch.` for that day. Both exit 0.
6. **A box that's never returned is forgotten at midnight.** With yesterday's slip for Box 8 still out,
   R2 is promised it today. Today's `--fetch` sends the porter to its shelf, and doesn't mention R1.
7. **Only the last `--return` counts.** `--return "Box 31" --return "Box 32" --reader R1` returns
   Box 32 and exits 0. Box 31 stays held, with no word about it.
8. **A thousands comma breaks shelf order.** Shelves `C-1,000` and `C-1,001` come before `C-999`.
9. **A note with only digits in its name counts as a damaged order.** A file `0945` in a visit's folder
   is reported as an order that can't be read, which by NOTES.md stops all ordering for that day.
