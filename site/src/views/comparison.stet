// The running comparison of the trial with the real day.
import icons { Icon }
import ../deciding
import ../desk
import ../player
import ../questions
import ../rules/clock { day_ends, time_text }
import ../rules/town
import ../rules/worth
import ../words { duration, exact_dollars, signed, signed_duration, tone }
import ./trend_chart { TrendChart }

pub view Comparison() {
  <section class="comparison" tabindex="-1">
    if desk.decisions.is_empty() { <Invitation/> } else { <Scores/> }
    if desk.now == day_ends { <Hindsight/> }
  </section>
}

view Invitation() {
  <h2>"Should the vans have waited?"</h2>
  <p>
    "On the real day, every van left on time. Hold a few routes and press play, to see the mail "
    "that they'd have saved, and what it would have cost."
  </p>
  if not desk.holdable.is_empty() {
    <button class="primary" on.click={deciding.hold(desk.holdable)}>
      "Hold {desk.holdable.size.with_noun("short route", "short routes")}"
    </button>
  } else {
    <button on.click={desk.jump_to(desk.morning.opens)}>
      "Go to the decision at {time_text(desk.morning.opens)}"
    </button>
  }
}

view Scores() {
  live real = desk.recorded.score(desk.now)
  live trial = desk.trial.score(desk.now)
  live so_far = @trial.minus(@real)
  live by_night = desk.trial_forecast.score(day_ends).minus(desk.forecast.score(day_ends))
  live net_so_far = desk.prices.net(@so_far)
  live net_by_night = desk.prices.net(@by_night)

  // On a phone, all but the worth is folded away until it's asked for, to keep a route in sight.
  var is_folded = true

  <header class="score">
    <h2>"{desk.decisions_so_far.size.with_noun("route", "routes")} held"</h2>
    <small>"So far"</small>
    <small>"By night"</small>
  </header>
  <dl class.folded={@is_folded}>
    <div class="score">
      <dt>"Delivered today"</dt>
      <dd class={tone(@so_far.delivered)}>{signed(@so_far.delivered)}</dd>
      <dd>{signed(@by_night.delivered)}</dd>
      <Both real={@real.delivered.with_commas()} trial={@trial.delivered.with_commas()}/>
    </div>
    <div class="score">
      <dt>"Overtime"</dt>
      <dd class={tone(-@so_far.overtime)}>{signed_duration(@so_far.overtime)}</dd>
      <dd>{signed_duration(@by_night.overtime)}</dd>
      <Both real={duration(@real.overtime)} trial={duration(@trial.overtime)}/>
    </div>
    <div class="score">
      <dt>"Missed collections"</dt>
      <dd class={tone(-@so_far.missed)}>{signed(@so_far.missed)}</dd>
      <dd>{signed(@by_night.missed)}</dd>
      <Both real="{@real.missed}" trial="{@trial.missed}"/>
    </div>
    <div class="score net">
      <dt>
        "Worth"
        <button
          class="link unfold"
          aria-expanded={not @is_folded}
          on.click={@is_folded = not @is_folded}
        >
          "Details" <Icon name={if @is_folded { icons.chevron_down } else { icons.chevron_up }}/>
        </button>
      </dt>
      <dd class={tone(@net_so_far)}>{exact_dollars(@net_so_far)}</dd>
      <dd class={tone(@net_by_night)}>{exact_dollars(@net_by_night)}</dd>
    </div>
  </dl>
  <div class="workings" class.folded={@is_folded}>
    <p class="prices">
      "At {desk.prices.piece_cents}¢ a piece, ${desk.prices.overtime_dollars} an hour and "
      "${desk.prices.missed_dollars} a collection"
    </p>
    <TrendChart/>
  </div>
}

view Both(real: Str, trial: Str) { <dd class="both">"Real {real}, trial {trial}"</dd> }

// Once the day is over, there's no harm in giving away the answer.
view Hindsight() {
  live best = worth.paying_routes(desk.recorded, desk.prices)

  action replay_the_best() {
    skip if running

    if not await questions.make_way_for_hindsight(@best) { return }
    desk.jump_to(desk.morning.opens)
    deciding.hold(town.routes.filter(route => @best.has(route.number)))
    player.play_or_pause()
  }

  <div class="hindsight">
    if @best.is_empty() {
      <p>"With hindsight, no route was worth holding for all of its mail."</p>
    } else {
      <p>
        "With hindsight, {@best.size.with_noun("route was", "routes were")} worth the full wait, for "
        <b>{exact_dollars(worth.best_net(desk.recorded, desk.prices))}</b> "."
      </p>
      <button class="small primary" on.click={replay_the_best()}>"Replay with those held"</button>
    }
  </div>
}
