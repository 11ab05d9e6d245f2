import widgets/dialog
import widgets/shortcuts

import ../commands
import ../desk
import ../rules/clock { dusk, evening_truck, last_call, shift_ends, time_text }

pub view Help() {
  <dialog.Dialog class="help" aria-label="How Port Merrow works" on.close={commands.close_help()}>
    <h2 tabindex="-1" autofocus>"How Port Merrow works"</h2>
    <div class="columns">
      <div class="stack wide">
        <p>
          "Four trucks bring trays from the plant. Clerks sort them to 36 routes, and on the real day "
          "each van leaves on time with whatever is ready. Pick a route's name to see its trays. "
          "Each place where one has lost five minutes or more is marked as a stall, with its cause."
        </p>
        <p>
          <b>"A held van"</b>
          " waits until all of its mail is ready, or you tell it to go, or it's {time_text(last_call)}. "
          "It has more to deliver, too, so it's out for longer."
        </p>
        <p>
          <b>"A cut-off"</b>
          " says “wait until 09:05, then go”. Pick a route's name to give one, while its van is in the "
          "yard. The van goes sooner if its mail is all ready, but never before it's due out. Until it "
          "leaves, you can pick or type another time there, or press Ten more minutes. A change counts "
          "from the minute that you make it. A van that has left shows the cut-off that it left under."
        </p>
        <p>
          <b>"After a rewind,"</b>
          " what you told a van later in the day still stands. If you give it a time, you're asked first, "
          "and a yes forgets those later orders. Hold several gives no cut-off to a van that has any."
        </p>
        <p>
          <b>"The best time"</b>
          " to leave is the one that should be worth most by night. On a row that isn't held, it's only "
          "advice. Verdicts gives each route one standing cut-off for the whole week."
        </p>
        <p>
          <b>"The costs."</b>
          " Overtime starts at {time_text(shift_ends)}. A collection is missed if the customer closes "
          "first, or the van is back after the {time_text(evening_truck)} truck. At {time_text(dusk)}, "
          "carriers bring back what's left."
        </p>
        <p>
          <b>"Worth"</b>
          " is {desk.prices.piece_cents}¢ a piece, less ${desk.prices.overtime_dollars} an hour of "
          "overtime and ${desk.prices.missed_dollars} a missed collection. Set your own prices under Verdicts."
        </p>
        <p>
          <b>"Projections"</b>
          " only use the news so far, so a hold that looks good can still go wrong. But this office "
          "knows when a setback will end as soon as it hears of it. A real office is less sure."
        </p>
      </div>
      <shortcuts.Sheet commands={commands.all}/>
    </div>
    <footer><button on.click={commands.close_help()}>"Close"</button></footer>
  </dialog.Dialog>
}
