# Hold the Vans

A replay of a delivery office's day, which shows what waiting for a late mail truck would have saved
and cost on each of 36 routes. The town, its work rates and its six bad mornings are made up.

It's a web page with no server, written in Stet. Stet's pages are experimental, and this one has only
been tried in Chromium.

    stet run     # serves the page, and prints its address
    stet test    # needs Node 22.15 or later, and Chromium
    stet prove

## Using it

- **Pick a morning.** It opens at 08:10, with bad news in and every van still in the yard.
- **Hold** a route from its row, or many from *Hold several*. The trial runs as a faint line under the
  real one. *Go* sends a waiting van with what it has, and pressing *Held* takes the hold back.
- **Play, or drag along the clock.** The side panel sets pieces delivered against overtime and missed
  collections, and accounts for every piece.
- **Pick a route's name** to open its trays and see where each one stalled.
- **Verdicts** tries every hold on every morning, at prices that you set, and sorts the routes into
  those worth holding, those that depend and those that should always go.

*How it works*, or the `?` key, gives the town's deadlines and the keyboard shortcuts.

## What was decided where the brief is silent

- On the real day, every van leaves on time. A held van waits for all of its mail, but not past noon.
- Projections use only the news and the decisions so far, so they can turn out wrong.
- Holding a van that has already left rewinds to 08:10 first, so that no decision is backdated.
- Rewinding past a decision keeps it, and it takes effect again when the clock reaches it.
- Routes share no carriers, so holding one never helps or hurts another.
- A hold that only breaks even isn't worth making. Rows round to the dollar, so a few cents show as +$0.
- Each morning keeps its own clock and holds until the page is reloaded. Nothing is saved.

## The rules that it keeps

The rules are in `site/src/rules`, the state in `site/src/desk.stet`, and the views in
`site/src/views`. The proofs are about the rules, for calls that return. That the page hands them
the right values, and draws their answers, is only tested.

**Every piece is in exactly one place, and the totals match what entered.**
Proved, for any trays, trips and minute: a piece that has entered is in just one of the nine places,
a place's figure is the number of pieces there (`places.stet`), and a day's figures add up to what
has entered (`days.stet`). Only tested: that every tray made for a morning gets into its day, once.

**Playing, jumping and rewinding give identical figures.**
No figure is ever stepped forward. Each is worked out afresh from the morning, the holds, the prices
and a whole minute. Proved: moving the clock to a minute of the day lands on it, and leaves the holds
alone (`replay.stet`). Only tested: that the page reads the same by all three ways.

**A hold never alters the recorded day, or anything before the decision.**
The recorded day is worked out from the morning alone, and the code for a trial can only read it.
Proved: a route that isn't held is untouched, and up to the minute of the decision a held one has
the same pieces in each place, overtime and missed collections (`holds.stet`). A new hold bears the
time on the clock (`replay.stet`). Only tested: that sending a waiting van leaves the past alone
too, and that no projection gives away later news.

Also proved: a hold never makes a van leave early, and a van that's held in time and left to wait
takes every tray that's ready by noon. Given what its holds were worth, a route is "Worth holding"
just when it has some and they all paid, and "Always go" just when none did (`verdicts.stet`).

Everything else is only tested, mostly against answers worked out by hand: the times of trucks,
sorting and streets, the amounts of overtime and missed collections, what a hold is worth, and where
a tray stalled.

## Stet's parts

It uses the starter's look, icons, `extra/data_table` for both tables, and the dialog, tabs, menus,
tooltips and shortcuts widgets. These might have fitted, and were left:

- `extra/data_table` for the board, which is a chart. Its rows share one time axis with the trucks,
  the slider and the lines that run down through them.
- `extra/zoomable`, since dragging the board moves the clock, and zooming would push a row's figures
  out of sight.
- `extra/panes`, since the side panel needs one width, and joins a single column on a small screen.
- The combobox's `MultiSelect`, since routes are chosen on their rows, beside their figures.
- Toasts, since the news belongs to the replay's clock and has to come and go as that's scrubbed.
