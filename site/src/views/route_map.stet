// The whole round on one line, which is flat on the straights and wiggles at the bends.
import math { tau }
import ../game
import ../rules/lane { Stretch }
import ../rules/route { start_line }
import ../rules/units { meter }

const map_width = 360.0

pub view RouteMap() {
  live stretches = game.round.route.stretches
  live depot = game.round.finish_line() / meter
  live truck = game.round.traffic.truck.nose / meter
  live whole_route = points(@stretches, @depot, @depot)

  <svg
    viewBox="-7 -8 {map_width + 14.0} 16"
    role="img"
    aria-label="{@depot - @truck} m to the depot"
  >
    <polyline class="ahead" points={@whole_route}/>
    <polyline class="done" points={points(@stretches, @truck, @depot)}/>
    <rect x={map_width - 4.0} y="-4" width="8" height="8" rx="2"/>
    <circle cx={across(@truck, @depot)} cy={wiggle(@stretches, @truck)} r="4"/>
  </svg>
}

fn points(stretches: [Stretch], last: Int, depot: Int) -> Text {
  var text = ""
  for meters in start_line / meter..=last {
    text.add("{across(meters, depot).to_fixed(1)},{wiggle(stretches, meters).to_fixed(1)} ")
  }

  text
}

fn across(meters: Int, depot: Int) -> F64 {
  start = start_line / meter
  map_width * F64(meters - start) / F64(depot - start)
}

fn wiggle(stretches: [Stretch], meters: Int) -> F64 {
  var rest = meters, heading = 0
  for stretch in stretches {
    match stretch {
      :straight(length) => rest -= length
      :bend(length, new_heading) => {
        if 0 <= rest < length {
          return 3.0 * F64(heading - new_heading).sign() * (tau * F64(rest) / F64(2 * length)).sin()
        }

        rest -= length
        heading = new_heading
      }
    }
  }

  0.0
}
