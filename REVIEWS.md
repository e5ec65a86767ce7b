# Reviews

## 2027-01-09, at 5da92ae

One small bug, in the cupboard's table. None was found in a diagnosis, a fix or a closing.

### What was tried

All of it was on the built page, in Chromium.

- 4,482 generated tickets, with loose and backward pieces, marks and varied cupboards. Each fix's
  steps were carried out on a separate model of the desk, and always left one that works, respects
  the marks and has no splitter or DisplayPort hub with one screen.
- For 4,200 of those, a separate exhaustive search of the whole catalog found nothing cheaper in
  money, stock or plugs, and no fix where the page has none. Of the rest, 268 worked already, and it
  gave up on 14. Closing 935 of them left the right counts. None panicked, or took a second to load.
- One example of each kind of diagnosis, read by hand.
- Double clicks on **It isn't there**, Undo and the reset. Closing a ticket twice, closing and undoing
  in two tabs, odd typed counts, damaged and full storage, and a phone's screen.

### Bugs

**1. With the cupboard sorted by stock, pressing + or − again changes another part's count.**

- Input: in a fresh browser, open **Cupboard**, and click the **In stock** heading once. Click the
  Harbor dock's **+** three times, 0.7 seconds apart, without moving the mouse.
- Right answer: 3 Harbor docks, and no other count changed, as when the table isn't sorted. That's how
  someone books in three docks.
- What it did: the row moved away at each click. It saved 1 Harbor dock, 1 Anchor Pro and 1 Spark,
  with no message and no Undo. Then `/?answers=blank.heron.clerk.1.hdmi.laptop.clerk.1.c_to_hdmi.laptop.1.clerk.none`
  sends the technician to the cupboard for a Spark that isn't there, where it should buy one for $49.
- Three such clicks on the HDMI cable's **−** take away one HDMI cable, one DisplayPort cable and one
  charging cable. A quick triple click changes only the right part, but by 1 and not by 3.

### For the owner to decide

README.md allows each of these.

- **The Pebble stays with one screen, even when it could go for nothing.** The ticket on splitters and
  hubs exempts only the three docks. `blank.heron.clerk.1.hdmi.pebble.2.laptop.2.none` moves the Pebble
  to the left USB-C socket. Putting its HDMI cable into the laptop's free HDMI socket is also free,
  and also one plug. Mei's sample keeps its Pebble too, with the empty socket that caused her ticket.
- **A desk that works keeps a splitter with one screen,** and nothing is said of it, as in
  `copying.heron.clerk.1.hdmi.splitter.2.laptop.none`.
- **The warning about closing twice depends on the complaint.** Close Walt's sample, and open the same
  wiring as `blank` in place of `copying`. There's no warning, and closing it books his one splitter
  in again, which makes 3 in the cupboard where there are 2.
- **A dock that isn't marked to stay can be sent to the cupboard,** with no word about what else is
  plugged into it. `blurry.heron.vista.3.dp.harbor.laptop.1.none` takes away the Harbor dock, though
  the right USB-C socket is free for it.

## 2027-01-09, second review, at 1eb2f37

One cosmetic bug, on a phone. None was found in the questions, a diagnosis or the note. The code is
as it was for the review above, so its bug is still open.

### What was tried

This looked where the review above didn't, on the built page in Chromium.

- 2,783 generated desks, with backward pieces and some with a broken one, but no loose ones. Each was
  built from the laptop outward, and then traced by pressing the cards. Every answer that was needed
  was offered. What each screen shows, and each red link's label, agreed with a separate model of
  README.md's rules. The note had the page's causes and steps. Which piece is blamed wasn't modeled.
- Those desks' diagrams, measured for overlaps at widths of 1280, 1024, 768 and 390.
- The cupboard's search, and a half-typed count meeting +, −, the reset, Back and another tab's closing.
- Tracing by keyboard. Double clicks on a sample, and on closing a ticket that's been closed before.
  That closing, and quick marks, again with the processor slowed 20 times.
- Coming back to a cached page after another tab has closed its ticket, blocked storage, plain HTTP,
  and links with extra parameters, stray characters or bad escapes.
- Gaps that README.md names. Those that could hurt are listed below.

### Bugs

**1. On a phone, link labels cover each other when three cables go straight into the laptop.** It's
cosmetic. Earlier closing notes mention it, but it wasn't recorded here.

- Input: at a width of 390, open
  `/?answers=blurry.osprey.vista.3.mini_dp.laptop.vista.4.usb_c.laptop.clerk.1.thin_hdmi.laptop`.
- Right answer: three whole labels above the laptop, as at 768. README.md says that the diagram "stays
  readable" on a narrow screen.
- What it did: "Mini DisplayPort, 12.5 of 17.2" is cut to "Mini DisplayP, 12.5 of 17.". In 86 of the
  2,783 desks, over a quarter of some label was covered, in the diagnosis or the fix. At the wider
  sizes, none was.

### For the owner to decide

Each of these looks deliberate, or README.md allows it. The first matters most.

- **Closing books today's fix, which may not be the one that was carried out.** Open
  `blank.heron.clerk.1.hdmi.laptop.clerk.2.dp.none.none`, and fit the USB-C-to-DisplayPort *cable* that
  it asks for. Before closing it, close `blank.heron.clerk.2.dp.c_dp_adapter.laptop.1.none&marks=broken-dp`
  in another tab, which puts a USB-C-to-DisplayPort *adapter* in the cupboard. The first fix changes to
  that adapter, with no message, and closing books it. The saved counts are then 1 such cable, 0 such
  adapters and 2 DisplayPort cables, where the shelf has 0, 1 and 3. Coming back to the first ticket by
  its link, in one tab, changes the fix too.
- **One monitor that can't be made sharp leaves the blank one with no fix.** In
  `blank.dodo.vista.3.dp.laptop.clerk.2.dp_to_hdmi.laptop.none`, screen 2 is blank from a backward cable,
  and an HDMI cable from the cupboard would mend it. The page names that fault, but advises only
  swapping screen 1 or the laptop. There are no steps, and no way to book the cable out.
- **It isn't there, on the first of two like spares, writes off both.** With just two HDMI cables in
  stock, open `blurry.osprey.clerk.1.thin_hdmi.laptop.clerk.1.thin_hdmi-2.c_hdmi_adapter.laptop.none`.
  Someone who finds one has to press the second row's button, and nothing says so. The first sets the
  count to 0, and the fix buys two. The message does give the new count, with Undo.
- **Reset the stock doesn't ask first, and its Undo lasts ten seconds.** After that, every count that
  was entered is gone for good. It resets all the parts, even when a search shows only one.
- **The note doesn't say to bring left-over parts back,** though closing counts them in. Walt's says
  only "Take out the HDMI splitter", and he brought that one from home.
- **A dock whose only screen's cable has fallen out is bought again.** It's on no chain, so it can't be
  traced. `blank.finch.clerk.1.c_to_hdmi.laptop.1.clerk.2.dp.none.none` buys a Beacon for $139, without
  asking whether there's one on the desk.
- **A dead laptop socket can't be marked while its cable is in it,** either as broken or as taken.
  `blank.heron.clerk.1.hdmi.laptop.none` points only to the monitor's power and menu.
- **A dear spare goes before a cheap purchase, with no word of the cheaper way.** With just an Anchor Pro
  and a USB-C video cable in stock, `blank.heron.ledger.1.hdmi_dvi.laptop.clerk.2.dp.none.none` takes
  both, worth $203, where a $17 adapter would do.
