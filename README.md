# Reading Room Request Slips

An archive's order form, for the terminal. A reader asks for series, files or ranges of items. The
form works out which boxes to fetch, substitutes copies for fragile originals, checks closure dates
and fits the boxes into delivery rounds. It writes slips for the porters and a timetable for the
reader.

    stet build
    tmp/main                                      # tries a small built-in archive
    mkdir -p orders
    tmp/main sample/catalog.json --orders orders  # names the catalog, and where orders go

Only the trial with no arguments uses the built-in sample. With any option but `--help` a catalog must
be named, or the program says so and exits 2. So it does if an option that takes a value is given twice.

Only the trial makes its own orders folder, for its first order. Otherwise the folder has to exist, even
if it's the default `./orders`, or the program names it and exits 1. If it vanishes later, nothing is
placed until it's back.

Run the trial away from real orders. It saves in `./orders`, which is also the default for real ones.

Give any ticket, such as `R1024`, and a date. Then press `a` and type a reference:

| Reference | Asks for |
|-|-|
| `HO 45/9/3-10,12` | some items of a file, one of which is fragile |
| `HO 45/10-11` | two files, one of which is closed and shares the other's box |
| `ADM 9` | a whole series |

| Key | Does |
|-|-|
| `1` to `4`, Left, Right | turns to the order, the timetable, the slips or the catalog |
| Up, Down, Page Up, Page Down | selects and scrolls |
| `a`, `d` | adds or deletes a request |
| `+`, `-` | moves a request up or down. Higher ones get the earlier rounds |
| Enter, Esc, Space | in the catalog: opens, goes back, or ticks something to order |
| `v` | changes the ticket or the date |
| `p` | places the order |
| `q` | quits |

After `v` the last ticket is shown, and typing or pasting replaces it. Press Backspace, Left or Right
first to edit it, or just Enter to keep it.

Once an order has been placed from the form, changing to another ticket empties it. Until then the
requests stay, so that a mistyped ticket can be corrected. Changing only the date keeps them.

If `y` doesn't place the order, or can't save it safely, the notice stays until Esc, or `p` where that's
offered. Enter closes only the other notices.

Placing an order writes `slips.txt`, `timetable.txt` and `order.json` in `orders/DATE/TICKET/1`, and
the visit's next order goes in `2`. Leave those folders in place until the visit is over, and have
all terminals share them, since they're how the form knows what has been ordered. To recall an
order, take back all of its slips and then remove its folder. That undoes its holds and returns too,
and the reader can then order again.

## Holds and returns
A saved slip holds what it issues for all of its day: the box if it's whole, and else its listed items.
A slip on the recall list holds all of the box that it names, as well as its items. Another reader's
item is refused as `in use by another reader` if it or its box is held, or if its box would go whole
and part is held. So readers can share an extract's box, but never an item. An item that's moved into a
reader's own whole box does come with that box, even if another's recalled slip lists it.

The form reads holds on entering a visit, on `p` and just before saving. If that last reading changes
the plan, the reader confirms again. While any order for a day can't be read, nothing is placed for
that day, and `--fetch` tells staff which order it is.

    tmp/main sample/catalog.json --orders orders --return "Box 8" --reader R1

This ends that slip's hold, even before its round, and prints `Box 8 returned by R1.` Any spelling of
the box will do, and repeating it changes nothing. If there's no such slip, it says so and exits 1. A
returned slip leaves the recall list and the fetch list, but still counts towards its round's limit,
and its reader can't order that box again that day. The mark is kept in `order.json`. A build from
before there were holds takes no notice of holds or returns, so replace it on all terminals together.

    tmp/main sample/catalog.json --orders orders --undo-return "Box 8" --reader R1

This undoes a return that was made by mistake, and prints `Return of Box 8 by R1 undone.` The slip is
found as for `--return`, and is back as it was, in its own order and round. Saved papers aren't
rewritten. If it isn't returned, nothing changes, and it prints `Box 8 wasn't returned by R1.` Both
exit 0. It says why, changes nothing and exits 1 if there's no such slip, **if another reader now holds
anything that the slip issues,** or if another reader's order for that day can't be read. The message
names the slip or the order that's in the way. If the disk fails so that the old record can't be put
back either, the message says that the return may be undone all the same.

## The fetch list
    tmp/main sample/catalog.json --orders orders --fetch

This changes nothing, and prints all readers' unreturned slips, round by round and in shelf order:

    2030-03-04  09:45  3 boxes
    A-9-2  Box 8
      R10  whole box
    A-10-1  Box 11
      R9  only HO 45/10/1-2
      R10  only HO 45/10/4
    ?  Box 10
      R9  DO NOT ISSUE, recalled

Shelves are the catalog's as it is now, and a box that has none comes last. `--round 09:45` keeps one
round, and a time that no round or slip has exits 1. Each order that can't be read is named on standard
error, and makes it exit 1. If all were read and there's no slip, it prints `Nothing to fetch.`

`--fetch`, `--return` and `--undo-return` open no screen, and are for today unless they're given
`--date 2030-03-04`.

## Recalling slips
A slip that's been written doesn't change with the catalog, so run this after each change:

    tmp/main sample/catalog.json --orders orders --recalls

It opens no screen and changes nothing. It prints a line for each unreturned slip, for today or later,
that's wrong by the catalog as it is now. These are the slips for which a timetable says to ask staff.

    2030-03-04  09:45  Box 8  reader R9  order 1  closed

The box is spelled as on the slip. The last word is `closed` if the slip would hand over something
that's closed on the day of the visit, else `fragile` if it would hand over a fragile original, else
`changed`. Lines go by date, round, ticket and order, and then as the slips were printed. Each order
or folder that can't be read is named on standard error. If everything was read and nothing is wrong,
it prints `No slips to recall.` and exits 0. Otherwise it exits 1.

## The catalog
It's a JSON file like [sample/catalog.json](sample/catalog.json). It's read when the program starts,
when a visit is entered and just before an order is saved. If it has changed since the reader's plan
was made, they're shown the new plan and confirm again. While it's missing or invalid, nothing is
placed and the requests stay. Mending the file is enough, without a restart.

- `boxes_per_round` is each reader's limit, and each of the `rounds` has an `order_by` and an
  `arrives` time.
- `shelves` says where each box is. Shelves are walked in the order of their words and numbers.
- A series has a `code` and files, and a file has items. Both are numbered with whole numbers.
- A file may be `closed_until` a date. An item is in a `box`, may be `fragile`, and may have a copy in
  a `copy_box`.

Spaces, punctuation and case among a label's letters never make another box, so `H.O. Box 11` is
`HO Box 11`, on saved slips too. A catalog that lists both is refused, and so is one that spells an item's
box otherwise than `shelves` does. **Between two digits, a space or punctuation still parts two numbers,**
so `Box 1-2` isn't `Box 12`, and `Box 1,011` isn't `Box 1011`.

**A renamed box and a moved round count as new ones.** So a reader who ordered Box 12 can order it again
once it's Box 12A, though the old slip is then on the recall list. A round whose `arrives` time has
changed has a limit of its own, and slips for the old time aren't recalled for that. Another spelling,
such as `BOX 012`, isn't a new name. Other readers can't have what the old slip lists until it's
returned, under its old name.

A catalog of a million items opens in half a second and takes 260 MB. Asking for all of them at once
takes a second or two and over 1 GB, if a dozen boxes are coming. Each box adds to every change of
such a form, so a limit of thousands of boxes can take minutes. Reading the catalog again takes the
memory to 400 MB, or to 1 GB if each item has a box of its own. With 3,000 slips in the day, a change
to a form of a dozen boxes takes about 10 ms, and entering a visit, saving and `--fetch` each take from
half a second to a second and a half. `--undo-return` takes one to two and a half. `--recalls` adds 10
to 30 ms for each whole box that it lists. With the sample catalog, it lists 30,000 orders in a second.

## What's proved
The proofs start from the catalog, the requests, the time and the day's orders as they were read.
They end at the plan, and at the ranges of items that are printed and saved for each box. They cover
the calls that return, so they don't rule out a crash.

A box is *whole* if the reader is handed all of it, and an *extract* if staff hand over only the items
on its slip. A slip is *in doubt*, or *recalled*, if it's wrong by the catalog as it is now. A terminal
or a command *gets its turn* by locking the day's orders.

Two limits apply throughout:
- Boxes are known by their labels. Once a box is renamed, only the items that its old slip lists are
  followed, and not the rest of what's in it.
- It's proved that the turn is taken before a save. That it's kept until the save is done, and keeps
  other terminals out, is only tested, and only on one computer. On a network disk it may not.

**The catalog**
- One that's accepted has the same files, items, closure dates and shelves as were read. It has no
  repeated series, file or item and no empty series or file, and it's in order.
- Its shelves list no box twice, and a saved slip's box is given the catalog's spelling if it has one.
  Which labels count as one box is only tested.
- An order is saved only after the terminal has got its turn, read the catalog's file again, and found
  the catalog that the order was planned from.
- No list is printed, and no return is made or undone, by a run that has opened the built-in sample.
  That the form uses the sample only in the trial is only tested.

**Requests**
- A request expands to exactly the items that it names in the catalog, each once and in order. The
  catalog has nothing of what's called missing, and no number in a range is passed over.
- The form's plan always answers the requests that are on it, for the day of its visit, the time
  that it was last given and the orders that it last read. Its papers are written from that plan,
  and so is the order that it offers to place.
- Each item is in a new delivery at the time shown, is brought by an earlier order, or is refused.
  Every delivery has an item, and has only items that were asked for.
- A refusal's reason is true. "Over your limit" means that every open round is full and the item's
  box isn't coming. "Box already ordered" means that it was, and that the earlier order either
  doesn't bring the item or is in doubt. "Box already returned" means that the visit has a returned
  slip for it.

**What's issued**
- A new slip marks its box to be issued whole exactly when it holds no part of a closed file, no
  copy of one and no fragile original.
- Every item that the plan says is coming, by a new order or an earlier one, is open by the date of
  its own file in the catalog. It comes from the box that the catalog gives, and as a copy exactly
  if the catalog marks it fragile.

**Rounds and order**
- No box is in two deliveries, or in a delivery and one of the visit's earlier orders.
- A box is only put in a round that still takes orders, and never takes that round over the limit.
- No box waits for a later round while an earlier open one has room, and no new box is overtaken or
  crowded out by one that's first wanted after it. An item that's in use doesn't count as wanted.
- Deliveries are by round, and then by shelf. How two shelves' labels compare is only tested.
- A delivery lists each item once, by series, file and number. Its ranges, such as `9-12`, have
  exactly those items, with copies apart from originals, and each series' ranges are in order.

**Earlier orders**
- If one of the visit's orders is found but can't be read, no new one is saved. Finding them all is
  only tested.
- If an unreturned slip would hand over something that the catalog now has as closed or fragile, it's
  in doubt: nothing is promised from it, and its box still counts as ordered. The printed slip stays
  as it is until staff take it back.
- An order is saved only after the visit's orders have been read again, and found to be the ones that
  it was planned around.

**Holds and returns**
- A new slip lists no original or copy that another reader's unreturned slip lists. The two share a
  box only if both are extracts and the other isn't recalled.
- That covers new slips only. If the catalog moves a held item into a box that the reader already has
  whole, the form promises it to them all the same.
- An item is "in use" only if another reader holds it or its box, or holds part of a box that would go
  whole. It's never said of what's closed, fragile with no copy, or in one of the visit's own boxes,
  and what's in use is never called too late or over the limit.
- An order is saved only after the terminal has got its turn and read the other readers' slips again.
  All that it finds must be readable, and the new slips must list nothing that they hold.
- Nothing is promised from a slip that has been returned, and it still counts towards the limit.
- A return or an undoing changes nothing in an order but whether that box is returned. Returning a box
  that was out, and then undoing that, leaves the order as it was. Finding the slip and saving it are
  only tested.
- A return is undone only after the command has got its turn and read the catalog and the other
  readers' slips. None of their unreturned slips may hand over an original or a copy that this one
  does, counting everything in a whole box. Noticing an order that can't be read is only tested.

**The fetch list**
- Of the slips that were read, it has each unreturned one for the chosen rounds exactly once.
- It goes by round and then by the catalog's shelves, with boxes that have no shelf last.
- Each slip is either as it was written or recalled, and none hands over anything closed or fragile.
- Finding and printing the list changes no file.

**Recalls**
- Of the slips that were read, the list has exactly those that a timetable would have in doubt.
- It has every unreturned one that would hand over something closed on the day of the visit, or a
  fragile original.
- It has none that's returned or still right. A right slip hands over nothing closed or fragile, and
  the catalog has each item that it lists in its box, as a copy exactly if the item is fragile. Its
  shelf and its round aren't checked, nor is an item that was asked for later from its whole box.
- Finding and printing the list changes no file.

## What's only tested
- Reading a typed reference, a ticket and the catalog's JSON, and finding a box's shelf.
- That a good catalog is accepted.
- Which labels name the same box. Random ones are compared with what they were made to mean, every
  letter is tried in each case, and boxes are respelled during random visits.
- Finding all of a day's slips, and that all of its terminals wait for the same turn. So holds between
  terminals are only tested: in random turns, at the same moment, and with six of the built program.
- That a reader confirms again exactly when other readers' holds have changed the plan.
- For `--return`: finding the slip, saving the mark despite crashes and power cuts, and what's printed.
- For `--undo-return`: the same, that an order that can't be read is noticed, that a failure changes
  nothing, and that it goes through when nothing is in the way. Which slips are in the way is compared
  with a plain model as a random catalog is changed. Six of the built program undo returns at once.
- For `--fetch`: its text, the order of a shelf's boxes and of a box's readers, `--round`'s errors and
  the exit code. The text is compared with a plain model's as a random catalog is changed.
- For `--recalls`: finding every slip from today on, naming what can't be read, each line's text and
  last word, the order of the lines, and the exit code. The lines for one order are compared with a
  plain model's as a random catalog is changed.
- That a missing orders folder is refused, and that only the trial makes one.
- That every choice of options is refused without a catalog, and that no option takes two values.
- That labels compare by their words and numbers, so that A-9 is before A-10 and ADM 9 before ADM 10.
  Random labels are compared with what they were made to mean.
- The printed slips and timetable. After each step of random visits to two series, their text is
  compared with a plain model: whole or not, every item and copy, every refusal, and their order.
- The screen and its keys, including giving the form the right time, the right visit's orders and a
  changed catalog, and emptying it for the next reader and replacing the last one's ticket.
- That a reader whose confirmed order wasn't placed is told so even after Enter, for each reason, and
  with each of a save's calls to the disk failing in turn.
- Saving orders, finding them and reading them back, including crashes and power cuts. So "no box
  twice" is only tested between terminals: in random turns, at the same moment, and with the built
  program in different folders that share one by `--orders`.

## What's checked as it runs
- That every box in the catalog has a shelf, and that a label is one line, when the catalog is read.
- That no round has closed since the reader confirmed, and that no other order has taken the same
  number, just before an order is saved.

Nothing checks that all terminals, and the staff's commands, were given the same folder and the same catalog.
The catalog isn't locked, so a change in the instant between its last reading and the save is found
only by `--recalls` and `--fetch`.
