# Reviews

## 2027-01-08, at 1433d9c (a second look, at the same code)

**One small bug found.**

### The bug

**An open tooltip keeps its old times while the clock plays.**

- *Input:* on Wednesday at 08:10, hold College and press Play. Before 08:30, rest the pointer on the
  middle of College's faint trial line, and leave it there until 10:18.
- *Right answer:* "Trial: out from 11:01 to 17:33", or no tooltip. That's what it says after jumping to
  that time, and SPEC.md says that playing and jumping give identical figures.
- *What it did:* it still says "Trial: out from 09:01 to 15:33", two hours wrong, for a van that's still
  in the yard. It also covers the row's right time. Moving the pointer off the line and back corrects it.

The tip on *Hold* goes stale too. On Monday, press Play and rest the pointer on Guildhall's *Hold*. At
09:11 it still says "Keep this van until all of its mail is ready", but the van has left, and a press
rewinds to 08:10. The tip that warns of that never appears. No total or saved hold is affected.

### What was tried

All of it was in Chromium, on the built page. The review below covered holds and cut-offs, and took its
trays from the program, so this one looked at the rest.

- The histories of all 2,570 trays at 19:00, with each van's times and collections, real and held, agreed
  with a separate model of the sorter, trucks, benches and streets. It took each tray's load and time of
  entry from the page, and the town and rates from the source. Every tray that was left behind had a
  stall, and every stall named a setback.
- At 78 minutes over the six mornings, with holds and cut-offs, the page that had played there was the
  same as a fresh one that jumped or rewound, down to its lines and chart. No tooltip was open for those.
- Verdicts: sorting by each column both ways, and the highest and lowest prices. At 60¢, $120 and $0, each
  of the 164 figures opened the right route and morning, and earned what it said by 19:00.
- Dragging off a lane, shortcuts in a menu, a select and a slider, Back after another tab changed the
  holds and prices, a slow load, blocked storage (the page warns), tablets, a phone on its side, and dark
  mode.

### For the owner to decide

The earlier review's four questions are still open. This one is new:

1. **A tray that stalled twice is told of just the longer stall.** On Saturday at 19:00, Quayside's tray
   07-13 says "stalled 55 min", and blames the clerks. It also lost 40 minutes on the plant's dock, to the
   sick driver, whom its history never names. That shows only as a longer stay than usual. On Tuesday and
   Saturday, 89 trays lost 15 minutes or more in a second place. Should a history mark every stall?

Two small things: a double click on a figure in Verdicts also clicks the lane that appears beneath it, so
College's Wednesday opened at 13:10 and not 08:10. With forced colors, as in Windows' high contrast, the
lanes' bars and the clock's line vanish, though the figures stay.

## 2027-01-08, at f08ab1f (after "Ten more minutes")

**No bug found.**

### What was tried

All of it was in Chromium.

- About 1,800 random steps in two tabs, at three sets of prices: holds, *Go*, cut-offs, over 400 changes
  to them, rewinds, the menu, clearing and reloads. After each step, every row, the census and the worth
  agreed with a separate model that sends each van minute by minute. So did a dialog's choices, and the
  verdicts and standing cut-offs. The model took its trays, town and work rates from the program.
- A change at the minute that a van is due out, at its cut-off and at noon, and a minute either side.
- Oddly typed times, double clicks on buttons that open a dialog, quick presses and taps of *Ten more
  minutes*, changing a cut-off while the clock plays, and the focus when news replaces the choices.
- Replaying with hindsight over one's own holds, full storage (the page warns), damaged storage, and
  phones from 320 pixels wide.

### For the owner to decide

README.md allows each of these, but they could mislead or cost a user.

1. **After a rewind, an old change overrides the time that she has just given.** On Wednesday, give
   College 09:01 at 08:10, 09:36 at 08:30 and 10:16 at 09:05. Rewind to 08:10 and type 08:50. The
   projection says "out from 08:50", but the van leaves at 10:16, for −$16.50. The dialog warns of the
   09:36 alone, and not at all once it's been closed and reopened. To be rid of the old changes, she has
   to take the hold back or redo each at its own minute. Should a new time replace them?
2. **An old *Go* does the same, with no warning.** On Tuesday, hold Guildhall at 08:10, and press *Go*
   at 08:45. Rewind to 08:10 and pick 09:09. It's projected at +$72.75, but the van leaves at 08:45, for
   $0.00, with no news in between. Should the dialog name an order to go that lies ahead?
3. **The page advises a time that it then refuses.** On Tuesday at 08:30, give Guildhall 09:50, and
   rewind to 08:10. Its row says "Best: go 09:09" and its dialog says "Pick a time", but picking 09:09 is
   refused, because of the cut-off that lies ahead.
4. **One damaged hold loses all six mornings' holds, and the page doesn't say so.** With a good hold
   saved for Monday and `"decided":-1` for Tuesday, Monday opens with none. The old text is kept in the
   browser as `holds.unread`, which the page never offers. It took editing the storage by hand.

Two small things: *Set cut-off* after *Ten more minutes* puts back the time that's still in the field,
and on a touch phone a route's dialog scrolls sideways by 3 pixels, for its Close button.
