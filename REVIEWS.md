# Reviews

## 2027-01-09, at 5da92ae

One small bug, in the cupboard's table. None was found in a diagnosis, a fix or a closing.

### What was tried

All of it was on the built page, in Chromium.

- 4,482 generated tickets, with loose and backward pieces, marks and varied cupboards. Each fix's
  steps were carried out on a separate model of the desk, and always left one that works, respects
  the marks and has no splitter or DisplayPort hub with one screen.
- For 4,200 of those, a separate exhaustive search of the whole catalog found nothing cheaper in
  money, stock or plugs, and no fix where the page has none. Of the rest, 268 worked already, and it
  gave up on 14. Closing 935 of them left the right counts. None panicked, or took a second to load.
- One example of each kind of diagnosis, read by hand.
- Double clicks on **It isn't there**, Undo and the reset. Closing a ticket twice, closing and undoing
  in two tabs, odd typed counts, damaged and full storage, and a phone's screen.

### Bugs

**1. With the cupboard sorted by stock, pressing + or − again changes another part's count.**

- Input: in a fresh browser, open **Cupboard**, and click the **In stock** heading once. Click the
  Harbor dock's **+** three times, 0.7 seconds apart, without moving the mouse.
- Right answer: 3 Harbor docks, and no other count changed, as when the table isn't sorted. That's how
  someone books in three docks.
- What it did: the row moved away at each click. It saved 1 Harbor dock, 1 Anchor Pro and 1 Spark,
  with no message and no Undo. Then `/?answers=blank.heron.clerk.1.hdmi.laptop.clerk.1.c_to_hdmi.laptop.1.clerk.none`
  sends the technician to the cupboard for a Spark that isn't there, where it should buy one for $49.
- Three such clicks on the HDMI cable's **−** take away one HDMI cable, one DisplayPort cable and one
  charging cable. A quick triple click changes only the right part, but by 1 and not by 3.

### For the owner to decide

README.md allows each of these.

- **The Pebble stays with one screen, even when it could go for nothing.** The ticket on splitters and
  hubs exempts only the three docks. `blank.heron.clerk.1.hdmi.pebble.2.laptop.2.none` moves the Pebble
  to the left USB-C socket. Putting its HDMI cable into the laptop's free HDMI socket is also free,
  and also one plug. Mei's sample keeps its Pebble too, with the empty socket that caused her ticket.
- **A desk that works keeps a splitter with one screen,** and nothing is said of it, as in
  `copying.heron.clerk.1.hdmi.splitter.2.laptop.none`.
- **The warning about closing twice depends on the complaint.** Close Walt's sample, and open the same
  wiring as `blank` in place of `copying`. There's no warning, and closing it books his one splitter
  in again, which makes 3 in the cupboard where there are 2.
- **A dock that isn't marked to stay can be sent to the cupboard,** with no word about what else is
  plugged into it. `blurry.heron.vista.3.dp.harbor.laptop.1.none` takes away the Harbor dock, though
  the right USB-C socket is free for it.
