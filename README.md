# Reading Room Request Slips

This is an archive's order form, for the terminal. Readers ask for documents by series, file and item,
but porters fetch boxes. The form works out which boxes to fetch, substitutes copies for fragile
originals, refuses closed files and fits the boxes into delivery rounds. It writes slips for the porters
and a timetable for the reader.

A reader gets a box *whole*, unless it has something closed or fragile in it. It's then an *extract*,
and staff hand over only the items on its slip. A slip *holds* what it issues, so that no other reader
is promised it that day until it's returned. A slip is *recalled* if the catalog has changed and made
it wrong.

## An example
Build the program, make a folder for orders and open the form on the sample catalog:

    stet build
    mkdir orders
    tmp/main sample/catalog.json --orders orders

1. Type the ticket `R1` and press Enter. Clear the date with Ctrl-U, type `2030-03-04` and press Enter.
2. Press `a`, type `HO 45/8` and press Enter. Add `HO 45/10-11` in the same way. File 11 is closed, so
   it's refused, and file 10 shares its box.
3. Press `p` and then `y` to place the order. Press Enter to close the notice, and `q` to quit.

The slips and the timetable are now in `orders/2030-03-04/R1/1`. Staff print the porters' list, and
later take a box back:

    $ tmp/main sample/catalog.json --orders orders --fetch --date 2030-03-04
    2030-03-04  09:45  2 boxes
    A-9-2  Box 8
      R1  whole box
    A-10-1  Box 11
      R1  only HO 45/10/1-2, HO 45/10/4
    $ tmp/main sample/catalog.json --orders orders --return "Box 8" --reader R1 --date 2030-03-04
    Box 8 returned by R1.

With no arguments, `tmp/main` is a trial on the built-in sample. **Run the trial away from real orders.**
It saves in `./orders`, which is also the default for real ones, and its slips would be fetched.

## Using it
A reference names a series (`ADM 9`), some files (`HO 45/10-11`) or some items (`HO 45/9/3-10,12`).

| Key | What it does |
|-|-|
| `1` to `4`, Left, Right | turns to the order, the timetable, the slips or the catalog |
| Up, Down, Page Up, Page Down | selects and scrolls |
| `a`, `d` | adds or deletes a request |
| `+`, `-` | moves a request up or down. Higher ones get the earlier rounds |
| Enter, Esc, Space | in the catalog: opens, goes back, or ticks something to order |
| `v` | changes the ticket or the date |
| `p` | places the order |
| `q` | quits |

Staff's commands open no screen. The first three are for today unless they're given `--date`.

| Option | What it does |
|-|-|
| `--fetch` | lists the unreturned slips, by round and shelf. `--round 09:45` keeps one round |
| `--return BOX --reader TICKET` | ends that slip's hold, and takes it off both lists |
| `--undo-return BOX --reader TICKET` | puts the slip back, unless another reader now holds what it issues |
| `--recalls` | lists the recalled slips for today or later. Run it after each change to the catalog |

Give all terminals and commands the same catalog and orders folder, and leave a visit's orders there
until it's over. To cancel an order, take back its slips and remove its folder, which also removes its
holds and returns.

The catalog is a JSON file like [sample/catalog.json](sample/catalog.json), and can be changed while
terminals are running. `boxes_per_round` is each reader's limit, each of the `rounds` has an `order_by`
and an `arrives` time, and `shelves` says where each box is. A file may be `closed_until` a date. An item
is in a `box`, may be `fragile`, and may have a copy in a `copy_box`. [NOTES.md](NOTES.md) has the
finer rules.

## What's proved
The proofs start from the catalog, the requests, the time and the orders as they were read. They end at
the plan and the lists, before those are printed. They know a box by its label, and they don't rule out
a crash.

- Every item that's asked for is coming, or is refused for a reason that's true. Nothing else is on a
  slip, and a slip's items are in order, with 10 after 9.
- Nothing that's promised is closed or a fragile original. A new slip issues its box whole exactly
  when nothing in it is closed or a fragile original.
- No box is ordered twice for a visit. Each goes in the earliest open round that has room under the
  limit, in the order that it was wanted, and each round's slips are sorted by shelf.
- A new slip lists nothing that another reader's unreturned slip lists. A return is undone only if no
  such slip hands over anything that this one does.
- The form's plan is never out of date with what it was last given. An order is saved only after a
  lock has been taken, and the catalog and the day's orders have been read again and still fit it.
- The fetch list has each unreturned slip once, by round and shelf. Any that would hand over something
  closed or fragile is marked as recalled.
- The recall list has every unreturned slip that would hand over something closed or fragile, and none
  that's still right. Neither list changes a file.
- Marking a box as returned, or taking the mark off, changes nothing else in an order's slips.
- No list, return or undoing goes by the built-in sample.

## What's only tested
- Reading references, tickets, options and the catalog's JSON is only tested. So are which labels name
  the same box, and that shelf A-9 comes before A-10.
- The screen, its keys and its notices are only tested, as is giving the form the right time, catalog
  and orders.
- The text of the slips, the timetable and both lists is compared with a plain model's, in random
  archives that keep changing. The exit codes are tested too.
- Finding, saving and reading back orders and returns is tested, with crashes, power cuts and failing
  disks.
- That the day's lock lasts until a save is done, and keeps other terminals out, is tested with up to
  six at once. So between terminals, the rules about ordering a box twice and holding it are only tested.

Just before each save, the program also checks that no round has closed and that no other order has
taken the same number.

## Limits
- Anyone can type any ticket, see that reader's timetable and use up their limit.
- Nothing checks that a run was given the right catalog or folder. The wrong orders folder gives an
  all-clear, such as `No slips to recall.` or `Nothing to fetch.`
- Esc and Ctrl-C don't stop a save that's waiting for another terminal. The question stays on the
  screen for up to 30 seconds, and the order may still be placed.
- On a network disk the lock may not keep out other computers, so two readers could be promised one box.
- The catalog isn't locked, so only the two lists find a change in the instant before a save. A form
  with nothing new to fetch doesn't read it on `p`, and may show a newly closed item as coming.
- A box that's never returned is forgotten at midnight, and can be promised the next day.
- An item that's moved into a reader's own whole box is promised to them, even if another reader's
  recalled slip lists it. What's asked for later from such a box isn't recorded, so nothing is recalled
  if it moves out.
- A renamed box counts as a new one, and only the items on its old slip are followed. Its reader can
  order it again, another may get other items from it, and its recall may say `changed` for `closed`.
- A moved round or shelf recalls nothing. The new time has a limit of its own, and saved slips keep the
  old time and shelf.
- A comma parts two numbers, so `Box 1,011` isn't `Box 1011`, and shelf `C-1,000` comes before `C-999`.
- A mark of writing direction (U+200E or U+200F) in a title makes the whole catalog invalid.
- A note in a visit's folder whose name is all digits counts as a damaged order, and stops that day's
  ordering.
- A build from before there were holds ignores holds and returns, so replace it on all terminals together.
- With a million items, a command or a save takes a second or two, and asking for every item takes over
  1 GB. If a very high limit lets 2,000 boxes come, each change to such a form takes about a minute.
- `--recalls` is slow when many slips are recalled. With a million items it takes 10 to 30 ms for each
  whole box, so 15,000 take minutes.
