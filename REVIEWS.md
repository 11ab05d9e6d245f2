# Reviews

## 2027-01-08, at f08ab1f (after "Ten more minutes")

**No bug found.**

### What was tried

All of it was in Chromium.

- About 1,800 random steps in two tabs, at three sets of prices: holds, *Go*, cut-offs, over 400 changes
  to them, rewinds, the menu, clearing and reloads. After each step, every row, the census and the worth
  agreed with a separate model that sends each van minute by minute. So did a dialog's choices, and the
  verdicts and standing cut-offs. The model took its trays, town and work rates from the program.
- A change at the minute that a van is due out, at its cut-off and at noon, and a minute either side.
- Oddly typed times, double clicks on buttons that open a dialog, quick presses and taps of *Ten more
  minutes*, changing a cut-off while the clock plays, and the focus when news replaces the choices.
- Replaying with hindsight over one's own holds, full storage (the page warns), damaged storage, and
  phones from 320 pixels wide.

### For the owner to decide

README.md allows each of these, but they could mislead or cost a user.

1. **After a rewind, an old change overrides the time that she has just given.** On Wednesday, give
   College 09:01 at 08:10, 09:36 at 08:30 and 10:16 at 09:05. Rewind to 08:10 and type 08:50. The
   projection says "out from 08:50", but the van leaves at 10:16, for −$16.50. The dialog warns of the
   09:36 alone, and not at all once it's been closed and reopened. To be rid of the old changes, she has
   to take the hold back or redo each at its own minute. Should a new time replace them?
2. **An old *Go* does the same, with no warning.** On Tuesday, hold Guildhall at 08:10, and press *Go*
   at 08:45. Rewind to 08:10 and pick 09:09. It's projected at +$72.75, but the van leaves at 08:45, for
   $0.00, with no news in between. Should the dialog name an order to go that lies ahead?
3. **The page advises a time that it then refuses.** On Tuesday at 08:30, give Guildhall 09:50, and
   rewind to 08:10. Its row says "Best: go 09:09" and its dialog says "Pick a time", but picking 09:09 is
   refused, because of the cut-off that lies ahead.
4. **One damaged hold loses all six mornings' holds, and the page doesn't say so.** With a good hold
   saved for Monday and `"decided":-1` for Tuesday, Monday opens with none. The old text is kept in the
   browser as `holds.unread`, which the page never offers. It took editing the storage by hand.

Two small things: *Set cut-off* after *Ten more minutes* puts back the time that's still in the field,
and on a touch phone a route's dialog scrolls sideways by 3 pixels, for its Close button.
