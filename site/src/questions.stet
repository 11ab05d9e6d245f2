// There's no undo, so the page asks before it forgets a decision. These are all of its questions.
import widgets/dialog

import ./deciding
import ./desk
import ./rules/clock { Minute, time_text }
import ./rules/holds { Holds, Order }
import ./rules/town { Route }
import ./words { listed }
import ./saved

// `overtaken` is a yes that came after another tab had changed the hold.
pub type Reply = agreed | declined | overtaken

// Asks whether a time is to replace a van's orders ahead, and gives it after a yes.
pub fn overrule(route: Route, time: Minute) -> Reply {
  at_stake = copy desk.decisions.get(route.number) else panic("a van that has orders ahead is held")
  orders = at_stake.orders_ahead(desk.now).map(order => order_text(order, :dated))
  warning = "A cut-off of {time_text(time)} forgets {listed(orders)}."

  // What's ahead mustn't change while she reads.
  desk.pause()
  if not await ask("Replace your later orders for {route.name}?", warning, "Replace") {
    return :declined
  }

  if deciding.overrule(route, time, at_stake) { :agreed } else { :overtaken }
}

// A hold with an order to go or a cut-off takes a yes. Those are looked for last, since the first
// step reads the newest saved holds, and another tab may have just given one.
pub fn take_back(route: Route) {
  deciding.take_back(route)
  kept = desk.decisions.get(route.number) else return
  at_stake = desk.decisions.filter((number, _) => number == route.number)
  orders = kept.last_orders(route.leaves).map(order => order_text(order, :brief))
  title = "Take back the hold on {route.name}?"
  warning = "This also forgets {listed(orders)}."
  _ = await ask_to_forget(desk.weekday, at_stake, title, warning, "Take back")
}

// Forgets all of the morning's holds. Returns false if the user would rather keep them.
pub fn clear_holds() -> Bool {
  held = desk.decisions.size.with_noun("hold", "holds")
  sent = desk.decisions.count((_, made) => made.sent is not none).with_noun("order", "orders")
  cutoffs = desk.decisions.count((_, made) => not made.cutoffs.is_empty())
  cut = if cutoffs == 0 { "" } else { ", {cutoffs.with_noun("cut-off", "cut-offs")}" }
  title = "Clear {desk.morning.weekday}'s holds?"
  warning = "This forgets {held}{cut} and {sent} to go."
  await ask_to_forget(desk.weekday, copy desk.decisions, title, warning, "Clear")
}

// These two forget whatever is in the way of a suggested trial. They return false if the user would
// rather keep it.
pub fn make_way_for_full_wait(weekday: Int, route: Route) -> Bool {
  in_the_way = saved.holds_on(weekday).filter((number, _) => number == route.number)
  made = in_the_way.get(route.number) else return true
  if made.is_full_wait() { return true }
  orders = made.last_orders(route.leaves).map(order => order_text(order, :sentence(route.name)))
  await make_way(weekday, in_the_way, "{orders.join(" ")} This holds it for all of its mail.")
}

pub fn make_way_for_hindsight(best: [Int]) -> Bool {
  in_the_way =
    desk.decisions.filter((route, made) => not best.has(route) or not made.is_full_wait())
  if in_the_way.is_empty() { return true }
  warning = "You chose differently for {in_the_way.size.with_noun("route", "routes")}."
  await make_way(desk.weekday, in_the_way, warning)
}

fn make_way(weekday: Int, take in_the_way: Holds, warning: Str) -> Bool {
  await ask_to_forget(weekday, in_the_way, "Replace what you decided?", warning, "Replace")
}

fn ask_to_forget(
  weekday: Int,
  take at_stake: Holds,
  title: Str,
  warning: Str,
  accept: Str,
) -> Bool {
  agrees = await ask(title, warning, accept)
  if agrees { deciding.forget(weekday, at_stake) }
  agrees
}

fn ask(title: Str, warning: Str, accept: Str) -> Bool {
  await dialog.confirm(
    title,
    detail: warning,
    accept: accept,
    decline: "Keep mine",
    is_destructive: true,
  )
}

// An order is named in a list, with or without the minute when it was given, or in a sentence about
// its route.
type Wording = brief | dated | sentence(route: Text)

fn order_text(order: Order, wording: Wording) -> Text {
  match order {
    :go(given) => match wording {
      :brief | :dated => "your order to go at {time_text(given)}"
      :sentence(route) => "You sent {route} at {time_text(given)}."
    }
    :cutoff(cutoff) | :change(cutoff) => {
      kind = if order is :cutoff(_) { "cut-off of" } else { "change to" }
      named = "{kind} {time_text(cutoff.time)}"
      match wording {
        :brief => "your {named}"
        :dated => "your {named} (given at {time_text(cutoff.given)})"
        :sentence(route) => "You gave {route} a {named}."
      }
    }
  }
}
