// The times at which a van could leave, and what each would come to.
import fields
import extra/data_table
import ../desk
import ../rules/choices { Choice }
import ../rules/clock { Minute, time_text }
import ../rules/days { Score }
import ../words { exact_dollars, signed, tone }

data Line { leaves: Minute, back: Minute, delivered: Int, overtime: Int, missed: Int, net: Int }
Line is fields.Fields

fn line_for(choice: Choice) -> Line {
  Score { delivered, overtime, missed } = choice.change
  net = desk.prices.net(choice.change)
  Line { leaves: choice.leaves, back: choice.back, delivered, overtime, missed, net }
}

// The soonest choice takes no cut-off, so it's only worth picking to change one.
pub view ChoiceTable(open: [Choice], can_pick_soonest: Bool, on.pick: Minute) {
  live best = choices.best(open, desk.prices)?.leaves
  live lines = open.map(choice => line_for(choice))
  live columns = [
    data_table.column("leaves", "Leaves", sortable: false),
    data_table.column("back", "Back", sortable: false),
    data_table.column("delivered", "Pieces", sortable: false),
    data_table.column("overtime", "Overtime", sortable: false),
    data_table.column("missed", "Missed", sortable: false),
    data_table.column("net", "Worth", sortable: false),
  ]
  live table = data_table.table(@lines, line => "{line.leaves}", @columns)

  <data_table.Table table={@table} label="Times to leave" class="choices" cards={false}>
    view cell(line, field) {
      match field {
        "leaves" => <span class="when">
          if line.leaves == open.first()?.leaves and not can_pick_soonest {
            <span class="soonest">{time_text(line.leaves)}</span>
          } else {
            <button
              class="plain pick"
              aria-label="Cut-off at {time_text(line.leaves)}"
              on.click={on.pick(line.leaves)}
            >
              {time_text(line.leaves)}
            </button>
          }
          if line.leaves == @best { <b class="best">"Best"</b> }
        </span>
        "back" => "{time_text(line.back)}"
        "delivered" => "{signed(line.delivered)}"
        "overtime" => if line.overtime == 0 { "0" } else { "{signed(line.overtime)} min" }
        "missed" => "{signed(line.missed)}"
        else => <b class={tone(line.net)}>{exact_dollars(line.net)}</b>
      }
    }
  </data_table.Table>
}
