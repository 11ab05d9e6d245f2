# Hold the Vans

A replay of a delivery office's day, which shows what waiting for a late mail truck would have saved
and cost on each of 36 routes. The town, its work rates and its six bad mornings are made up.

It's a web page with no server, written in Stet. Stet's pages are experimental, and this one has only
been tried in Chromium.

    stet run     # serves the page, and prints its address
    stet test    # needs Node 22.15 or later, and Chromium
    stet prove

## Using it

- **Pick a morning.** It opens at 08:10, with bad news in and every van still in the yard.
- **Hold** a route from its row, or many from *Hold several*. The trial runs as a faint line under the
  real one. *Go* sends a waiting van with what it has, and pressing *Held* takes the hold back.
- **Give a cut-off** by picking a route's name, and then one of its times to leave or a time of your
  own. A short row advises its best time. *Hold several* can give each route its best time, or one
  cut-off to all held vans, and skips any that can't take one.
- **Change a cut-off** in the same dialog. Pick or type another time, or press *Ten more minutes*.
  After a rewind, the page asks before a new time replaces what you told that van later.
- **Play, or drag along the clock.** The side panel sets pieces delivered against overtime and missed
  collections, and accounts for every piece.
- **Pick a route's name** to open its trays and see where each one stalled. It also gives the times
  that are in the lane's tooltips, and the clock's keys work there as they do on the board, except
  while you're typing a cut-off.
- **Verdicts** tries the full wait on every route and morning, at prices that you set, and sorts the
  routes into those worth holding, those that depend and those that should always go. It also gives
  each route a standing cut-off.

*How it works*, or the `?` key, gives the town's deadlines and the keyboard shortcuts.

## The owner's rules

- **Every place where a tray has lost five minutes or more is marked as a stall,** and its button gives
  their sum.
- **Every stall names a setback that led to it,** and never one that's later than the clock. A tray
  whose truck waits for other trays says so, and gives the news of what held those up. So does one that
  queues in the office behind other late trays.
- **A held route's row counts its trial van's mail.** From the minute of the hold, "Ready or aboard"
  has the trial's figure beside the real one, with a dash for none. Taking the trial's wherever there
  is one, the rows add up to the trial's "Ready to go" and "In a van" in the side panel.
- **There's no undo, so the page asks first.** Without a yes, no press forgets an order to go, a
  cut-off, or more than one hold. *Clear holds* always asks, and says how many of each it would forget.
  *Held* asks only if that hold has an order to go or a cut-off, and gives their times. Both count
  decisions that lie ahead of the clock. Declining, or Escape, leaves every decision as it was.
- **The office knows when a setback will end,** to the minute, as soon as it hears of it. That's a
  limit of the replay, since a real office is less sure.
- **A short wait doesn't change a route's verdict.** The three groups, hindsight and *Those that
  should pay* judge the full wait.
- **An open tooltip says what a freshly opened one would, or else closes.** It closes when its words
  change, and opens again once the pointer or the focus comes back.
- **A double click on a figure in Verdicts does just what one click does.** So does one on any other
  button that goes away when it's pressed.
- **Every collection gives its closing time,** to show the slack.
- **Once every real van has left, the news says how many pieces they left without.**

### Cut-offs

A cut-off says "wait until 09:05, then go". It's a whole minute later than the clock, up to 12:00, and
giving one also holds the route.

- **The van leaves at the first of these:** its mail is all ready, its cut-off, *Go*, noon. It never
  leaves before it's due out, and takes any tray that's ready that very minute.
- **The trial's van must still be in the yard.** Otherwise, or for a bad time, the page says why and
  changes nothing, not even the clock. Once the van has left, its dialog says when.
- **A hold has one cut-off,** however often it's changed. *Hold several* skips a van that has one, or
  that has orders ahead.
- **It can be changed while its row shows it** and the trial's van is in the yard, to any time that a
  new one could have. With no orders ahead, nothing is asked, and the time that it already has changes
  nothing.
- **A new time wins over orders ahead.** An order to go, a cut-off or a change is *ahead* if it was given
  later than the clock. If a van has any, picking or typing a time, or *Ten more minutes*, asks first,
  even for the time that it already has. The question pauses the clock, and gives each order with its
  minute. A time that's refused for another reason asks nothing.
- **A yes forgets just those orders,** and gives the time from this minute. Declining, or Escape, changes
  no decision, and nor does a yes if another tab has changed that hold meanwhile. Either way, you're back
  in the route's dialog. *Hold*, *Go* and rewinding keep orders ahead.
- **Ten more minutes is offered only when it can be changed.** It adds ten minutes to the cut-off,
  stopping at 12:00, and once there says that it can't be later.
- **From the minute it's given or changed,** the row shows it and projections use it. Rewinding keeps
  it, as does bringing its hold forward. It's saved and shared between tabs with its hold.
- **A van that has left shows the cut-off that it left under,** or none if it had none. One that's given
  in the same minute as *Go* still shows. Later ones stay saved, and the questions still count them.
- **A van in the yard has choices:** leaving as soon as it can, and each later minute, up to noon, when
  one of its trays should be ready. The *best time* is the one worth most by night, at your prices and
  on the news so far, or the earliest of equals.
- **An unheld row that's short, and not yet due out, gives its best time.** That's only advice, and
  counts in no total.
- **A route's standing cut-off** is the one that would have earned most if used on all six mornings,
  or the earliest of equals. If none earns anything, it's "On time".

These must always hold:

- Whatever news comes, no van that's due out waits past the cut-off that its row shows.
- A cut-off changes no figure, even a projected one, before the minute it was given. Nor does a change
  to one, so a rewind shows the time that it had then.
- Giving or changing a cut-off never moves the clock or touches another route.
- Once a cut-off is given or changed, no order that lay ahead overrules it, and none was forgotten
  without a yes.
- On the same news and prices, no minute at which a van could still leave is worth more than its best
  time.

## What was decided where the brief is silent

- On the real day, every van leaves on time. With no cut-off or order to go, a held van waits for all
  of its mail, but not past noon.
- Projections use only the news and the decisions so far, so they can turn out wrong.
- Pressing *Hold* for a van that has left rewinds to 08:10 first, so that no decision is backdated.
- Rewinding past a decision keeps it, and it takes effect again when the clock reaches it. Holding
  that route again from the menu brings the hold forward, and keeps its order to go. Pressing *Go*
  again brings that order forward. Neither forgets anything, so neither asks.
- A tray is said to queue behind late trays when those reached the office late, as on Tuesday. Where the
  bench itself is slow, as on Saturday, its stall gives just that news.
- Routes share no carriers, so holding one never helps or hurts another.
- A hold that only breaks even isn't worth making. Rows round to the dollar, so a few cents show as +$0.
- Each morning keeps its own clock and holds. Holds and prices are saved in the browser, and shared by
  its tabs. Clocks aren't, so a reload opens on Monday at 08:10.
- A route whose hold lies ahead of the clock counts as unheld. Its row gives advice, a cut-off of its
  own brings the hold forward, and *Cut-off for all held vans* neither sets nor counts it.
- A van that has a cut-off still lists all of its choices, so that you can see whether to change it.
- Of two changes in one minute, the second replaces the first. In a hold that was saved by an older
  version, a change can come after the cut-off has sent the van, and then it doesn't count.
- After a yes, even the time that the van already had is shown as given at this minute. The clock stays
  paused, whatever the answer. If another tab's change makes a yes do nothing, the dialog says so.
- A cut-off can pass before its van is due out, and can still be changed. *Ten more minutes* is refused
  if that wouldn't bring it past the clock.
- While a cut-off can be changed, the time when the van is due out can be picked too, if it's still to
  come.
- A question about a changed cut-off gives the time that it ends up with, even if that change lies ahead.
- The menu's counts say what a press would do. So after a rewind, *Each until its best time* doesn't
  count a route that has orders ahead.
- On a phone, the comparison shows just the trial's worth until you press *Details*.
- A time is typed on the page's 24-hour clock, as 09:05, 9:05 or, for a phone's keypad, 905.
- A suggested trial asks before it replaces a hold, a cut-off or an order to go.
- A yes forgets only what the question was about. A hold that another tab made or changed meanwhile
  stays. Only the question about orders ahead pauses the clock.
- After a question, the focus is back on its button. If *Clear holds* has nothing left to clear, it's
  disabled, and the focus is beside it on *Hold several*.

## The rules that it keeps

The rules are in `site/src/rules`, the state in `site/src/desk.stet`, and the views in
`site/src/views`. Three limits apply to all that's called proved below:

- The proofs are about the rules, apart from those about asking first. That the page hands the rules the
  right day, holds and prices, and draws and saves their answers, is only tested. `desk.tests` does that
  beside a plain model of the clocks and holds.
- What a hold or a time to leave is worth is only tested. The proofs about best times and verdicts take
  those amounts as given.
- A proof covers a calculation that finishes. One that fails a check as the page runs gives no answer.

**Every piece is in exactly one place, and the totals match what entered.**

- Proved: every tray that's posted for a morning is in its day once, on its own route, and a trial has
  the same trays (`inbound.stet`, `days.stet`, `holds.stet`).
- Proved: a piece that has entered is in just one of the nine places, and a place's figure is the
  number of pieces there (`places.stet`, `days.stet`).
- Proved: at any minute of any morning, with any holds, the real day's figures and the trial's each
  add up to the pieces posted so far (`holds.stet`).
- Proved: a piece only moves onward, and once delivered it stays so. None is delivered before its van
  has brought it to its street, and all that the van brought are once that's done (`places.stet`).
- Proved: each route's mail that's ready or aboard, taking the trial's once it's held, adds up to what
  the trial has ready to go and in its vans (`holds.stet`).
- Only tested: which trays a morning posts, the pace of the scans along a street, and that a row shows
  the trial's figure from the minute of its hold.

**Playing, jumping and rewinding give identical figures.** No figure is ever stepped forward. Each is
worked out afresh from the morning, the holds, the prices and a whole minute.

- Proved: moving the clock to a minute of the day lands on it, and leaves the holds alone. After a
  rewind, decisions that lie ahead make no difference to the trial at that minute (`replay.stet`).
- Only tested: that the page reads the same by all three ways.

**A hold never alters the recorded day, or anything before the decision.** The recorded day is worked
out from the morning alone, and the code for a trial can only read it.

- Proved: a route that isn't held is untouched, and up to the minute of the decision a held one has
  the same pieces in each place, overtime and missed collections (`holds.stet`).
- Proved: a new hold, order to go, cut-off or change of cut-off alters none of those figures at any
  earlier minute. Taking a hold back alters none from before the hold was made (`replay.stet`).
- Only tested: adding the routes' scores up for the comparison.

**Vans do as they're told.**

- Proved: an unheld van that isn't yet due out can be held, and a held one can be sent, each from the
  time on the clock. Taking back a hold with no order to go or cut-off removes it. None of these moves
  the clock, or touches another route's hold (`replay.stet`).
- Proved: a real van leaves on time (`days.stet`). A held one never leaves early, and otherwise goes
  at the first minute when its mail is all ready, it has been sent, its cut-off has come, or it's
  noon. Left to wait, it takes every tray that's ready by its cut-off, or else by noon (`holds.stet`).
- Proved: no van that's due out waits past the cut-off that's in force. That's the last time it was
  given, up to the minute on the clock. A change doesn't count if the cut-off has already sent the van
  (`holds.stet`).
- Proved: a cut-off is accepted unasked just when it's later than the clock and no later than 12:00, the
  trial's van is in the yard, and it has no cut-off already and no orders ahead. It then holds the route.
  A refusal changes nothing (`replay.stet`).
- Proved: a change is accepted on the same terms, except that the van must have been given a cut-off by
  now. The new time is in force from that minute. A refusal, or the time that it already has, changes
  nothing. *Ten more minutes* is such a change, stopping at 12:00. Neither moves the clock, or touches
  another route's hold (`replay.stet`).
- Proved: however a van's cut-off is given or changed, it's left with no order ahead to overrule it
  (`replay.stet`).
- Proved: a van in the yard has the cut-off that's in force now, and one that has left keeps the one that
  was in force at that minute (`replay.stet`).
- Proved: a hold that doesn't delay its van changes nothing, if the van meets the same setbacks as on
  the real day (`holds.stet`). That it does meet them is only tested.
- Only tested: that holding a van that has left rewinds first, reading a typed time, the reason for a
  refusal, the menu's items, and that each morning keeps its own clock and holds. So is what the page
  shows of a cut-off: that the row and the dialog give that one, when *Ten more minutes* is offered, and
  when the van left.

**Your decisions aren't lost.**

- Proved: moving the clock, holding, sending and giving a cut-off unasked keep every hold and order to go,
  at the same minute or a sooner one, and every cut-off just as it was (`replay.stet`).
- Proved: changing a cut-off unasked keeps every hold and order to go too. It replaces only a time that
  you gave that van in the same minute (`replay.stet`).
- Proved: the rules have just two ways to forget a hold. The page uses one only for *Held*, and it never
  forgets an order to go or a cut-off. It uses the other only after you've said yes (`app.stet`,
  `replay.stet`). This relies on Stet's experimental model of a page.
- Proved: a yes forgets just the holds that you agreed to lose, and keeps any that has changed since you
  were asked (`replay.stet`).
- Proved: the rules have just one way to forget a van's orders ahead and keep its hold, and the page uses
  it only after a yes. It works just when the hold is as it was when you were asked, the time is a good
  one, and the van is in the yard. That time is then in force from this minute, and nothing changes at an
  earlier minute or on another route. Otherwise nothing changes at all (`app.stet`, `replay.stet`).
- Only tested: that the page never loses a hold by saving over it, and that holds and prices are saved,
  read back and shared between tabs. So is that *Held* takes back just its own route's hold, when a
  question is asked, what it says, which holds it's about, and that one pauses the clock.

**Projections use only the news and the decisions so far.**

- Proved: the news so far is just the setbacks that have begun (`setbacks.stet`), and the decisions so
  far are just those made by now (`replay.stet`). Adding later setbacks doesn't change the morning
  that the office expects (`mornings.stet`).
- Proved: giving or changing a cut-off leaves the decisions as they stood at every earlier minute
  (`replay.stet`).
- Proved: a tray's history never runs past the clock, and never blames later news. It blames another
  truck's trouble only in office sorting, and only if that truck's mail was ahead of it at its bench
  (`history.stet`).
- Proved: a place counts as a stall just when a tray's time there is five minutes or more over the usual
  (`history.stet`). Working out the usual time, marking the stalls and adding them up are only tested.
- Only tested: that the rows, the chart, a route's dialog and the suggested holds use those and not
  the recorded day, and that a forecast has every tray where it really is until the next news.

**No minute is worth more than the best time.**

- Proved: for any route, trays, news and prices, leaving at any minute from the soonest until noon is
  worth no more than the best time. If several choices are worth that much, the best time is the
  earliest of them (`choices.stet`).
- Only tested: which other choices are listed, and that a choice's figures are what that cut-off then
  gives. `choices.tests` compares the best time with trying every cut-off, after each piece of news.

**Verdicts follow from what the holds were worth, at your prices.**

- Proved: a route is "Worth holding" just when the full wait was tried at least once and always paid,
  and "Always go" just when it never paid (`verdicts.stet`).
- Proved: overtime and missed collections are priced with no rounding (`worth.stet`).
- Only tested: that the full wait is tried on just the mornings when a route was short, that replaying
  it earns what Verdicts says, which routes should pay, where a shorter wait paid, and that every screen
  uses your prices. So are the standing cut-offs, which `verdicts.tests` compares with trying every
  minute on all six mornings.

Everything else is only tested, mostly against answers worked out by hand: the times of trucks,
sorting and streets, the amounts of overtime and missed collections, and what a stall is blamed on.
`history.tests` checks each stall of the week, at every minute, against its morning without each
setback. `board.tests` checks that the board fits a laptop and a phone.
`keyboard.tests` follows the focus, and checks that a lane's times can be read without a mouse.
`tips.tests` checks open tooltips, and `double_click.tests` compares a double click with one click. That
the clock's lines pass behind the labels has only been checked by eye.

Some things are checked as the page runs, wherever the compiler couldn't prove them: that a tray's
scans and a cut-off's changes come in order, that a street takes some time, that an index is in range,
and that no sum overflows. A failed check stops that view or click, and doesn't show a wrong figure.
Saved holds and prices are checked as they're read. If any hold is damaged, the page starts with no holds
on any morning, and doesn't say so. Damaged prices give way to the usual ones.

## Stet's parts

It uses the starter's look, icons, `extra/data_table` for the three tables, and the dialog, tabs, menus,
toasts, tooltips and shortcuts widgets. These might have fitted, and were left:

- `extra/data_table` for the board, which is a chart. Its rows share one time axis with the trucks,
  the slider and the lines that run down through them.
- `extra/zoomable`, since dragging the board moves the clock, and zooming would push a row's figures
  out of sight.
- `extra/panes`, since the side panel needs one width, and joins a single column on a small screen.
- The combobox's `MultiSelect`, since routes are chosen on their rows, beside their figures.
- Toasts for the news, which belongs to the replay's clock and has to come and go as that's scrubbed.
