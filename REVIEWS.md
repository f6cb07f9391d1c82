# Reviews

## 2027-01-07, at d59a2e3
I read the code, and drove the built program in a terminal and from the command line. I tried:
- huge and overlapping ranges, series in other scripts, pasted text, long labels, a 40 by 10 screen,
  a round that closes during confirmation, another time zone, and one reader after another
- catalogs with repeated or misspelled fields, and one that's replaced or relinked during an order
- renaming, closing and reshelving boxes, and moving items, between orders, returns and undoings
- an order that's cut short, stray files, and an orders folder that's moved, restored or linked
- six terminals confirming at once, a lock that's never freed, and 400 returns and undoings, of which
  150 were killed part-way
- a million items, with five days of 3,000 slips

I saw no lost or damaged order, no panic, and no new slip for anything that its catalog had as closed
or fragile. I found one bug, which is slowness.

### Bug: `--recalls` takes minutes when many slips are wrong
- **Input:** a catalog of 20,000 files, each with 50 items in a box of its own, as in test/large.stet.
  On each of five days to come, 250 readers have 12 whole boxes each. Rename every `Box N` as
  `Carton N` in the catalog, and run `tmp/main catalog.json --recalls`.
- **Right answer:** 15,000 lines within seconds. Staff have to run this after each change to the catalog,
  and porters go on with wrong slips until it's done. It takes 0.6 s before the change, and after it
  five runs of `--fetch` mark the same 15,000 slips as recalled in 2 s altogether.
- **What it did:** it printed the 15,000 lines, and took 3 min 27 s. Closing every file instead took
  3 min 52 s, or 42 s with one day's slips. README.md gives the cost for each box, but not the total.

### For the owner to decide
These follow README.md or NOTES.md, but could hurt someone. I saw each but the last, with the sample
catalog unless it says otherwise. "Orders" means for the same day to come.

1. **Without a catalog, staff's commands go by the sample, and don't say so.** R1 orders HO 45/12, and
   that file is then closed in a copy of the sample that's in use as the catalog. Leave the catalog
   out, and `--orders orders --recalls` prints `No slips to recall.`, while `--fetch` says
   `whole box`. Both exit 0. With a catalog unlike the sample, good slips say `DO NOT ISSUE` instead.
2. **A held item can be promised from a reader's own whole box.** R1 orders HO 45/12/1, and R2 orders
   HO 45/8/1. Move HO 45/8/1 to Box 12. R1 now orders it and RAIL 2/1/1, and R1's saved timetable has
   it at 09:45, though R2's recalled slip still holds it. A visit's own orders are judged before
   holds, but rule 9 names no such exception.
3. **What's promised from an earlier whole box isn't recorded.** R1 orders HO 45/12/1, and then
   HO 45/12/2 and RAIL 2/1/1. The second timetable promises HO 45/12/2. Move that item to Box 8.
   There's nothing to recall, so nobody tells R1, and R2 can order it.
4. **A renamed whole box is known only by the items that its slip lists.** R1 orders ADM 9/2/3, in
   Box 23. Rename it Box 23A, and close ADM 9/3, which shares it. The recall says `changed`, and not
   `closed`. Or R1 orders HO 45/12/1, Box 12 becomes Box 12A, and HO 45/12/3 is marked fragile. R2 then
   gets a slip for HO 45/12/2, from the box that R1 hasn't returned.
5. **A form with nothing new to fetch doesn't read the catalog on `p`.** R1 has Box 8 whole, and is at
   the form when HO 45/8 is closed. R1 adds HO 45/8/2, which is "coming" at 09:45. `p` says only that
   there's nothing new to fetch.
6. **A moved round or shelf recalls nothing.** R1 has three boxes at 09:45, which then becomes 09:50.
   R1 gets three more at 09:50, and `--fetch` still lists a round at 09:45. If a box is reshelved,
   `--fetch` has the new shelf, but the saved slip has the old one.
7. **Anyone can type any ticket.** They see that reader's timetable, and can use up their limit with
   orders that can't be withdrawn.
8. **One mark of writing direction stops every terminal.** A title with U+200E or U+200F, as Arabic and
   Hebrew titles may have, makes the catalog invalid, as "must be one line of text".
9. **A very high limit is slow.** With the million items and eight rounds of 250 boxes, adding the whole
   series took 50 s. With eight rounds of 12 it took 3 s.
10. **Terminals on different computers may not take turns.** They lock the day's folder, and
    `stet doc io.lock` warns that on NFS and SMB this may keep out only programs on the same computer.
    Two readers could then be promised one box. I had no network disk to try it on.
