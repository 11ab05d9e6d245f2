// Every route, on one clock.
import ../desk
import ../rules/arrivals
import ../rules/clock
import ../rules/town { District, Route }
import ./lane { across }
import ./route_dialog { RouteDialog }
import ./route_row { RouteRow }
import ./scrubber { Scrubber }
import ./truck_row { TruckRow }

pub view Board() {
  var opened: Route? = none
  live trucks = arrivals.of_trucks(desk.forecast)

  <section class="board" aria-label="Routes">
    <div class="pinned">
      <Rules/>
      <Headings/>
      <ul aria-label="Trucks">
        for arrival in @trucks { <TruckRow arrival={arrival}/> }
      </ul>
    </div>
    <div class="districts">
      <Rules/>
      for district in District.all {
        <section class="district">
          <h2>{district.label}</h2>
          <ul>
            for route in town.routes if route.district == district {
              <RouteRow route={route} on.open={@opened = route}/>
            }
          </ul>
        </section>
      }
    </div>
  </section>
  if @opened is some(route) {
    <RouteDialog key={route.number} route={route} on.close={@opened = none}/>
  }
}

view Headings() {
  <div class="board-row headings">
    <span class="name">"Route"</span>
    <div class="figure both-ready">
      <span class="title">"Ready or aboard"</span>
      <span>"Real"</span>
      <span class="trial">"Trial"</span>
    </div>
    <span class="figure upstream">"Still upstream"</span>
    <div class="lane"><Scrubber label="Time of day"/></div>
    <span class="figure back">"Due back"</span>
    <span class="figure cutoff">"Cut-off"</span>
    <span class="figure held-back">"Back if held"</span>
    <span class="figure worth">"Worth" <br/> "by night"</span>
  </div>
}

// The lines that run down through the lanes.
view Rules() {
  <div class="rules">
    <div class="after-hours" style.left="{across(clock.shift_ends)}%"><span>"Overtime"</span></div>
    <div class="deadline" style.left="{across(clock.evening_truck)}%">
      <span>"Evening truck takes collections"</span>
    </div>
    <div class="after-dark" style.left="{across(clock.dusk)}%">
      <span>"Dusk: vans turn back"</span>
    </div>
    <div class="playhead" style.left="{across(desk.now)}%"></div>
  </div>
}
