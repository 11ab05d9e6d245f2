import ../desk
import ../rules/worth { Prices }
import ../saved

pub view PriceSliders() {
  <fieldset>
    <legend>"Your prices, for here and the replay"</legend>
    <Slider
      label="A piece delivered today"
      shown="{desk.prices.piece_cents}¢"
      amount={desk.prices.piece_cents}
      most={worth.most_piece_cents}
      on.change={saved.set_prices(Prices { ..desk.prices, piece_cents: value })}
    />
    <Slider
      label="An hour of overtime"
      shown="${desk.prices.overtime_dollars}"
      amount={desk.prices.overtime_dollars}
      most={worth.most_overtime_dollars}
      step={worth.overtime_step}
      on.change={saved.set_prices(Prices { ..desk.prices, overtime_dollars: value })}
    />
    <Slider
      label="A missed collection"
      shown="${desk.prices.missed_dollars}"
      amount={desk.prices.missed_dollars}
      most={worth.most_missed_dollars}
      step={5}
      on.change={saved.set_prices(Prices { ..desk.prices, missed_dollars: value })}
    />
  </fieldset>
}

view Slider(label: Str, shown: Str, amount: Int, most: Int, step: Int = 1, on.change: Int) {
  <label>
    <span>{label}</span>
    <input
      type="range"
      aria-label={label}
      aria-valuetext={shown}
      min="0"
      max={most}
      step={step}
      value={amount}
      on.input={on.change(value)}
    />
    <b>{shown}</b>
  </label>
}
