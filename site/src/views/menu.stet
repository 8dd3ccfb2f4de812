// The first screen: how to play, and which day or lane to drive.
import ../game
import ../rules/week { Day }
import ../rules/weekend { LaneNumber, last_lane, parse_lane }
import ./stars { StarRow }

pub view Menu() {
  var typed = "{game.round.shift.lane_number() else 1}"
  live chosen = game.round.shift
  live is_weekend = @chosen is :weekend(_)
  live is_mistyped = @is_weekend and parse_lane(@typed) is none

  fn choose_lane(number: LaneNumber) { type_lane("{number}") }

  fn type_lane(text: Str) {
    @typed = text
    if parse_lane(text) is some(number) { game.choose(:weekend(number)) }
  }

  <section class="panel" class.picking={@is_weekend}>
    <h1><small>"The "</small>"Garbage Truck Parade"</h1>
    <ul class="how">
      <li>
        <span class="key" aria-hidden="true"></span>
        <p><b>"Hold"</b>" Space or the screen to pull over. The clock keeps running."</p>
      </li>
      <li>
        <span class="shoulder" aria-hidden="true">"›››"</span>
        <p><b>"Stop where the green begins,"</b>" so drivers can see down the straight."</p>
      </li>
      <li>
        <span class="honk" aria-hidden="true">"HONK"</span>
        <p><b>"Reach the depot in time,"</b>" with as few honks as you can."</p>
      </li>
    </ul>
    <div class="week" role="group" aria-label="Day">
      for day in Day.all {
        <button
          class="plain"
          aria-label={day.label}
          aria-pressed={@chosen == :weekday(day)}
          on.click={game.choose(:weekday(day))}
        >
          <b>{day.label.first_bytes(3)}</b>
          <StarRow stars={game.logbook.stars(:weekday(day))}/>
        </button>
      }
      <button
        class="plain weekend"
        aria-pressed={@is_weekend}
        on.click={choose_lane(game.logbook.next_lane())}
      >
        <b>"Weekend"</b>
      </button>
    </div>
    if @chosen is :weekend(number) {
      <div class="picker">
        <label for="number">"Lane"</label>
        <input
          id="number"
          inputmode="numeric"
          autocomplete="off"
          aria-invalid={@is_mistyped}
          aria-describedby="blurb"
          value={@typed}
          on.input={type_lane(value)}
          on.keydown.enter.prevent={if not @is_mistyped { game.start() }}
        />
        if not @is_mistyped { <StarRow stars={game.logbook.stars(@chosen)}/> }
        <button on.click={choose_lane(any_lane_but(number))}>"Surprise me"</button>
      </div>
    }
    <div class="about" aria-live="polite">
      if @is_mistyped {
        <p id="blurb" class="danger">"Type a whole number from 1 to {last_lane}."</p>
      } else {
        <p id="blurb"><b>"{@chosen.place()}. "</b>{@chosen.blurb()}</p>
        <p id="target" class="muted">
          "Three stars for {@chosen.limits().three_star_honks} honks or fewer."
          if game.logbook.best(@chosen) is some(best) { " Your best is {best.honks}." }
        </p>
      }
    </div>
    <button class="big" autofocus disabled={@is_mistyped} on.click={game.start()}>
      match @chosen {
        :weekday(day) => "Start {day.label}'s round"
        :weekend(_) if @is_mistyped => "Start"
        :weekend(number) => "Start lane {number}"
      }
    </button>
  </section>
}

fn any_lane_but(number: LaneNumber) -> LaneNumber {
  (number + Random.below(last_lane - 1)) % last_lane + 1
}
