# Hold the Vans

When a mail truck is late, a delivery office's supervisor has to decide whether her vans should wait for
it. This page replays six bad mornings in a made-up town, and shows what waiting would have saved and
cost on each of its 36 routes.

- On the **real day**, every van leaves on time, with whichever trays of mail are ready.
- A **hold** tells one route's van to wait for the rest of its mail. *Go* is an order to stop waiting.
- A **cut-off** puts a limit on a hold, as in "wait until 09:05, then go".
- The **trial** is the day as it would have gone with your holds. It's drawn as a faint line beneath the
  real one.
- A trial's **worth** is the value of the extra pieces that it delivers, less the cost of its extra
  overtime and missed collections. You can set those prices under *Verdicts*.

## Running it

The page is written in Stet, and has no server of its own.

    stet run     # serves the page, and prints its address
    stet test    # needs Node 22.15 or later, and Chromium
    stet prove

### An example

1. Press *Tuesday*. The clock is at 08:10, and the plant's sorter has jammed. Guildhall's row has 959
   pieces still upstream, and its van is due back at 14:36.
2. Press *Hold* on that row. The van would now be back at 16:33. By night, the side panel has +959
   delivered, +33m of overtime and +2 missed collections, for a worth of +$39.10.
3. Press the name *Guildhall*, and pick 09:09, which is marked "Best". The dialog says "Its cut-off is
   09:09, given at 08:10."
4. Close the dialog, and press *Skip to the end*, just right of *Play*. The van was back at 15:28. The
   side panel has +485 delivered, with no more overtime or missed collections, for +$72.75.

You can also play the clock or drag along it, act on many routes from *Hold several*, and see in a
route's dialog where each of its trays stalled. *Verdicts* judges each route over the whole week. *How
it works*, or the `?` key, gives the town's deadlines and the keyboard shortcuts.

## Rules that must always hold

1. Every piece is in exactly one place at every moment, and the totals match what has entered.
2. Reaching a time by playing, jumping or rewinding gives identical figures.
3. No hold, order to go, cut-off or change of cut-off alters the real day, or any figure from before its
   own minute, even a projected one. So a rewind shows the cut-off that a van had then.
4. Whatever news comes, no van that's due out waits past the cut-off that its row shows.
5. Giving or changing a cut-off never moves the clock or touches another route.
6. If you rewind and give a van a new time, nothing that you had told it later in the day overrules
   that.
7. Without a yes, no press forgets an order to go, a cut-off, or more than one hold.
8. On the same news and prices, no minute at which a van could still leave is worth more than the one
   that's marked as its best time.

## The other rules

### Holds

- A held van leaves as soon as its mail is all ready, its cut-off comes, you press *Go*, or it's noon.
  It never leaves before it's due out, and it takes any tray that's ready that very minute.
- Pressing *Held* takes a hold back. Pressing *Hold* for a van that has left first rewinds to 08:10, so
  that no decision is backdated.
- Routes share no carriers, so holding one never helps or hurts another.
- From the minute of its hold, a row's "Ready or aboard" has the trial's figure beside the real one,
  with a dash for none. Taking the trial's wherever there is one, the rows add up to the trial's "Ready
  to go" and "In a van" in the side panel.

### Cut-offs

- A cut-off is a whole minute that's later than the clock and no later than 12:00, and giving one also
  holds the route. In a route's dialog, you can pick one or type it as 09:05, 9:05 or 905.
- The trial's van must still be in the yard. If it isn't, or the time is a bad one, the page says why.
  It changes nothing, and asks no question.
- A hold has one cut-off, which can be changed on the same terms while its row shows it, even if it has
  passed before the van is due out. The row and the projections use each time from the minute it's
  given. Of two times in one minute the second wins, and the time that a van already has changes
  nothing.
- *Ten more minutes* is offered only while the cut-off can be changed. It stops at 12:00, and once there
  says that it can't be later. It's refused if the new time wouldn't be later than the clock.
- *Hold several* can give each route its best time, or one cut-off to all held vans. It skips a van that
  has left, has a cut-off or has orders ahead (see below), and its counts say what a press would do.
- Once a van has left, its dialog says when, and it shows the cut-off that it left under, if it had one.
  That includes one that was given in the same minute as *Go*. Later ones stay saved.

### Rewinding

- Rewinding past a decision keeps it, and it takes effect again when the clock reaches it. An order to
  go, a cut-off or a change that was given later than the clock is an **order ahead**.
- A route whose hold lies ahead counts as unheld. Its row gives advice, and *Cut-off for all held vans*
  neither sets nor counts it.
- Holding that route from the menu, or giving it a cut-off of its own, brings the hold forward. Pressing
  *Go* again brings that order forward. Holding and *Go* keep the van's other orders, so they ask
  nothing.
- A new time for a van replaces its orders ahead, after a yes. It then counts as given at this minute,
  even if it's the time that the van already had.

### Asking first

There's no undo, so the page asks in these four cases.

- *Clear holds* always asks, and says how many holds, cut-offs and orders to go it would forget.
- *Held* asks only if that hold has an order to go or a cut-off, and gives their times.
- A suggested trial, from *Verdicts* or from the hindsight at the end of a day, asks before it replaces
  a hold, a cut-off or an order to go.
- Picking or typing a time, or *Ten more minutes*, asks if the van has orders ahead, and gives each with
  its minute. Only this question pauses the clock, which stays paused whatever you answer. Afterward,
  you're back in the route's dialog.

The first three count decisions that lie ahead of the clock or came after the van left, and give a
changed cut-off as the time that it ends up with. Declining, or Escape, changes no decision. A yes
forgets only what the question was about, so a hold that another tab made or changed meanwhile stays. If
that keeps a new time from being given, the dialog says so. The focus then goes back to the question's
button, or to *Hold several* if *Clear holds* is now disabled.

### Best times and verdicts

- A van in the yard has these choices: leaving as soon as it can, or at any later minute, up to noon,
  when one of its trays should be ready. Its dialog lists all of those, even once it has a cut-off. The
  time when it's due out can be picked only to change a cut-off, and only if it's still to come.
- The **best time** is the one that's worth most by night, at your prices and on the news so far, or the
  earliest of equals. An unheld row that's short of mail and not yet due out advises it, and that counts
  in no total.
- *Verdicts* tries the full wait on every route and morning, and sorts the routes into those worth
  holding, those that depend and those that should always go. Those groups, hindsight and *Those that
  should pay* all judge only the full wait.
- A hold that only breaks even isn't worth making. Rows round to the dollar, so a few cents show as +$0.
- A route's **standing cut-off** is the one that would have earned most if used on all six mornings, or
  the earliest of equals. If none earns anything, it's "On time".

### News and stalls

- Each morning opens at 08:10, with bad news in and every van still in the yard. Once every real van has
  left, the news says how many pieces they left without.
- Projections use only the news and the decisions so far, so they can turn out wrong.
- Every place where a tray has lost five minutes or more is marked as a **stall**, and the tray's button
  gives their sum. Each stall names a setback that led to it, and never one that's later than the clock.
- A tray says so if its truck waited for other trays, or if it queued behind trays that reached the
  office late, and it gives the news of what held those up. Where the bench itself is slow, as on
  Saturday, the stall gives just that news.
- Every collection gives its closing time, to show the slack.

### Saving

- Each morning keeps its own clock and holds. Holds, with their orders, and prices are saved in the
  browser and shared by its tabs. Clocks aren't, so a reload opens on Monday at 08:10.
- Holds that an older version saved still load. One of those can have a change from after its cut-off
  sent the van, and that change doesn't move the van.
- If any saved hold is damaged, the page starts with no holds on any morning, and doesn't say so.
  Damaged prices give way to the usual ones.

### Pointer, keyboard and phone

- An open tooltip says what a freshly opened one would. It closes when its words change, and opens again
  once the pointer or the focus comes back.
- A double click on a button that goes away when it's pressed, such as a figure in *Verdicts*, does just
  what one click does.
- A route's dialog gives the times that are in its lane's tooltips. The clock's keys work there as they
  do on the board, except while you're typing a cut-off.
- On a phone, the comparison shows just the trial's worth until you press *Details*.

## Limits

- The office knows when a setback will end, to the minute, as soon as it hears of it. A real office is
  less sure.
- Stet's pages are experimental, and this one has only been tried in Chromium.
- There are no styles for forced colors, as in Windows' high contrast, so the lanes' bars and the
  clock's line vanish there.
- A route's dialog scrolls sideways a little on a touch phone.

## What is proved

The proofs are about the rules in `site/src/rules`, and each covers any calculation that finishes.

- **Every piece is accounted for.** Each tray that's posted is in its day once, on its own route, and a
  trial has the same trays. A piece is in just one place and only moves onward. It's never delivered
  before its van reaches its street, and always is once the van has done that street with it aboard.
  Both days' figures add up to what has been posted, and the routes' mail that's ready or aboard, taking
  the trial's once a route is held, adds up to the trial's total (`inbound`, `places`, `days`, `holds`).
- **The past doesn't change.** Moving the clock lands on that minute and leaves the holds alone, and
  decisions that lie ahead make no difference to the trial. An unheld route is untouched. No new
  decision alters a piece's place, the overtime or the missed collections at an earlier minute, and
  taking a hold back alters none from before it was made (`holds`, `replay`).
- **Vans do as they're told.** A real van leaves on time, and a held one just when the first rule under
  Holds says, never waiting past the cut-off that's in force. Left to wait, it takes every tray that's
  ready by then. A van shows that cut-off, and keeps the one that it left under. A hold that doesn't
  delay its van changes nothing, if the van meets the same setbacks (`days`, `holds`, `replay`).
- **Decisions are taken as the rules say.** An unheld van that isn't yet due out can be held, a held one
  can be sent, and a hold with no order to go or cut-off can be taken back. A cut-off, a change or *Ten
  more minutes* is given just when the rules above allow it, needs a yes just when the van also has
  orders ahead, and otherwise changes nothing. A new time is in force from that minute, with no order
  ahead. None of these moves the clock or touches another route (`replay`).
- **Decisions aren't lost.** Without a yes, every order to go is kept or brought forward, and a time
  replaces only one from the same minute. Only *Held* can drop a hold unasked, and only if it has no
  order to go or cut-off. A yes forgets just what you were asked about, and only if that hold hasn't
  changed since (`replay`). That the page waits for the yes is proved in `app.stet`, which relies on
  Stet's experimental model of a page. Putting a hold in its saved layout and back loses nothing
  (`saved_holds`).
- **Nothing is known early.** The news and the decisions so far are just those from up to now, so later
  setbacks or cut-offs change no earlier forecast. A tray's history never runs past the clock or blames
  later news. It blames another truck's trouble only if that truck's mail was ahead of it at its bench.
  A place is a stall just when the tray's time there is five minutes or more over the usual (`setbacks`,
  `mornings`, `replay`, `history`).
- **The advice follows from the amounts.** No minute until noon is worth more than the best time, which
  is the earliest of equal choices. A route is "Worth holding" just when the full wait was tried and
  always paid, and "Always go" just when it never paid. Overtime and missed collections are priced with
  no rounding (`choices`, `verdicts`, `worth`).

## What is only tested

Everything else is only tested, mostly against answers that were worked out by hand.

- **The page's own work is tested.** That covers handing the rules the right day, holds and prices,
  drawing their answers, adding up the comparison, and reading the same after playing, jumping or
  rewinding. It also covers reading a typed time, the reason for a refusal, the menu's items, the rewind
  that *Hold* can make, that *Held* acts on its own route, when a question is asked, what it says and
  which holds it's about. `desk.tests` drives the page beside a plain model of its clocks and holds.
- **Saving is tested,** including the saved text, sharing it between tabs, and never saving over a hold.
- **The town's figures are tested.** Those are the trays that a morning posts, the times of trucks,
  sorting and streets, the overtime and missed collections, and so what any wait is worth. The proofs
  take those as given. Tests also check that a forecast is right until the next news, and that a held
  van meets the real one's setbacks.
- **The lists of advice are tested.** `choices.tests` and `verdicts.tests` compare the best times and
  standing cut-offs with trying every minute. Which choices are listed, which routes should pay and
  which mornings a verdict covers are only tested too.
- **A stall's usual time, sum and causes are tested.** `history.tests` checks each stall of the week, at
  every minute, against its morning without each setback.
- **The layout, focus, tooltips and double clicks are tested.** That the clock's lines pass behind the
  labels has only been checked by eye.

Where the compiler couldn't prove it, the page checks as it runs that scans and cut-offs come in order,
that a street takes some time, that an index is in range and that no sum overflows. A failed check stops
that view or click, and doesn't show a wrong figure.

## The code

The code is in `site/src`, with each file's tests beside it and the page tests' helpers in
`driving.tests`. `rules/` has the rules, and `views/` draws the page. `desk.stet` has the page's state,
and works out every figure afresh from the morning, the holds, the prices and the minute. `player.stet`
plays its clock. `questions.stet` asks first, `deciding.stet` makes a decision, and `saved.stet` keeps
it.

The page uses the starter's look, icons, `extra/data_table` for the three tables, and Stet's dialog,
tabs, menus, toasts, tooltips and shortcuts. These parts might have fitted, but aren't used:

- `extra/data_table` doesn't suit the board, which is a chart whose rows share one time axis.
- `extra/zoomable` would clash with dragging the clock, and push a row's figures out of sight.
- `extra/panes` isn't needed, since the side panel has one width, and joins one column on a small
  screen.
- The combobox's `MultiSelect` isn't needed, since routes are chosen on their rows, beside their
  figures.
- Toasts don't suit the news, which has to come and go as the replay's clock moves.
