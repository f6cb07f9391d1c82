# Reading Room Request Slips

An archive's order form, for the terminal. A reader asks for series, files or ranges of items. The
form works out which boxes to fetch, substitutes copies for fragile originals, checks closure dates
and fits the boxes into delivery rounds. It writes slips for the porters and a timetable for the
reader.

    stet build
    tmp/main                                      # tries a small built-in archive
    tmp/main sample/catalog.json --orders orders  # names the catalog, and where orders go

Give any ticket, such as `R1024`, and a date. Then press `a` and type a reference:

| Reference | Asks for |
|-|-|
| `HO 45/9/3-10,12` | some items of a file, one of which is fragile |
| `HO 45/10-11` | two files, one of which is closed and shares the other's box |
| `ADM 9` | a whole series |

| Key | Does |
|-|-|
| `1` to `4`, Left, Right | turns to the order, the timetable, the slips or the catalog |
| Up, Down, Page Up, Page Down | selects and scrolls |
| `a`, `d` | adds or deletes a request |
| `+`, `-` | moves a request up or down. Higher ones get the earlier rounds |
| Enter, Esc, Space | in the catalog: opens, goes back, or ticks something to order |
| `v` | changes the ticket or the date |
| `p` | places the order |
| `q` | quits |

Placing an order writes `slips.txt`, `timetable.txt` and `order.json` in `orders/DATE/TICKET/1`, and
the visit's next order goes in `2`. Leave those folders in place until the visit is over, and have
all terminals share them, since they're how the form knows what has been ordered.

## The catalog
It's a JSON file like [sample/catalog.json](sample/catalog.json), and is read when the program starts.

- `boxes_per_round` is each reader's limit, and each of the `rounds` has an `order_by` and an
  `arrives` time.
- `shelves` says where each box is. Shelves are walked in the order of their words and numbers.
- A series has a `code` and files, and a file has items. Both are numbered with whole numbers.
- A file may be `closed_until` a date. An item is in a `box`, may be `fragile`, and may have a copy in
  a `copy_box`.

A catalog of a million items opens in half a second and takes 260 MB. Asking for all of them at once
takes two seconds and over 1 GB.

## What's proved
These hold for the plan that the form makes, whatever the catalog, the items and the earlier orders:

- A box is marked to be issued whole exactly when it holds no part of a closed file, no copy of one
  and no fragile original.
- No delivery lists a closed document or a fragile original.
- No box is in two deliveries, or in a delivery and one of the visit's earlier orders.
- Each item is in a new delivery at the time shown, is in a box that was ordered earlier, or is
  refused. It's refused as closed, as fragile or for lack of room only if that's so.
- A box is only put in a round that still takes orders, and never takes that round over the limit.
- In a delivery, each file's items are in numerical order.

## What's only tested
- Reading references and the catalog, and expanding one against the other. Just one step of that is
  proved: that dividing a range into items and gaps passes over no number.
- That boxes take the earliest round with room, that slips are in shelf order, and whether an earlier
  order already brings an item. Random visits are compared with a plain model.
- The wording and order of the slips and the timetable, the screen, and giving the plan the right
  day, time and earlier orders.
- Saving orders and reading them back, including crashes, power cuts and two terminals at once.
