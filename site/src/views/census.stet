// Accounts for every piece, on the real day and in the trial.
import fields
import extra/data_table
import ../desk
import ../rules/places { Place }
import ../words { count_or_dash }

data Count { place: Place, real: Int, trial: Int }
Count is fields.Fields

pub view Census() {
  live real = desk.recorded.census(desk.now)
  live trial = desk.trial.census(desk.now)
  live counts =
    Place.all.map(place => Count { place, real: @real[Int(place)], trial: @trial[Int(place)] })
  live columns = [
    data_table.column("place", "Place", sortable: false),
    data_table.column("real", "Real", sortable: false),
    data_table.column("trial", "Trial", sortable: false),
  ]
  live table = data_table.table(@counts, count => count.place.name, @columns)

  <section class="census">
    <h2>"Where the mail is"</h2>
    <Shares counts={@real}/>
    <data_table.Table table={@table} label="Pieces in each place" cards={false}>
      view cell(count, field) {
        match field {
          "place" => <span>
            <i class="swatch at-{count.place.name}"></i>{count.place.label}
          </span>
          "real" => "{count_or_dash(count.real)}"
          else => "{count_or_dash(count.trial)}"
        }
      }
    </data_table.Table>
    <p class="total">
      <span>"Of {desk.recorded.entered(desk.now).with_commas()} that entered"</span>
      <b>{@real.sum().with_commas()}</b>
      <b>{@trial.sum().with_commas()}</b>
    </p>
  </section>
}

view Shares(counts: [Int]) {
  <div class="shares" aria-hidden="true">
    for place in Place.all {
      <i class="at-{place.name}" style.flex-grow={counts[Int(place)]}></i>
    }
  </div>
}
