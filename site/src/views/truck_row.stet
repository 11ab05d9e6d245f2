import icons { Icon }
import ../rules/arrivals { Arrival }
import ../rules/clock { time_text }
import ../words { duration }
import ./lane { Lane, Stretch, across }

pub view TruckRow(arrival: Arrival) {
  due = arrival.due()

  <li class="board-row truck">
    <span class="name"><Icon name={icons.truck}/>{arrival.truck.label}</span>
    <Lane>
      <Stretch kind="haul" from={arrival.leaves} until={min(due, arrival.arrives)}/>
      <Stretch kind="late-haul" from={max(due, arrival.leaves)} until={arrival.rest_arrives}/>
      <span
        class="arrival"
        class.late={arrival.rest_arrives > due}
        style.left="{across(arrival.rest_arrives)}%"
      >
        {arrival_text(arrival)}
      </span>
    </Lane>
  </li>
}

fn arrival_text(arrival: Arrival) -> Text {
  time = time_text(arrival.rest_arrives)
  late = arrival.rest_arrives - arrival.due()
  if late == 0 { return "{time}, on time" }
  "{time}, {if arrival.rest_arrives > arrival.arrives { "one cage " } else { "" }}{duration(late)} late"
}
