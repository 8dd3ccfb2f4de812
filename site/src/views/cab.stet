// The button, and a line about the driver in the mirror.
import ../game
import ../input
import ../rules/advice { outlook }
import ../rules/traffic { Traffic }
import ../rules/units { meter }

pub view Cab() {
  live is_clear = outlook(game.round.traffic)?.is_clear() else false

  <footer>
    <p id="mirror" class="panel" class.clear={@is_clear}>
      {mirror_text(game.round.traffic, game.is_holding)}
    </p>
    <button
      id="hold"
      class="big"
      autofocus
      aria-label="Hold to pull over"
      aria-pressed={game.is_holding}
      on.keydown.enter={input.hold_key(event)}
      on.pointerdown={input.pointer_down(event)}
      on.pointermove={}
    >
      if game.is_holding { "Let go to drive on" } else { "Hold to pull over" }
      <kbd>"Space"</kbd>
    </button>
  </footer>
}

fn mirror_text(traffic: Traffic, is_holding: Bool) -> Text {
  if traffic.is_truck_held() and not is_holding {
    return "You'll pull out as soon as they're past."
  }

  if outlook(traffic) is some(view) {
    driver = view.driver.kind.label
    if view.is_blocked { return "{driver} sees a car coming." }

    // A gap that's too short is never rounded to look long enough, nor the other way around.
    wants = view.wants.ceil_div(meter)
    sees = if view.is_clear() { view.sees.ceil_div(meter) } else { view.sees / meter }
    return "{driver} sees {sees} m and wants {wants} m."
  }

  if is_holding { "Nobody is waiting, so let go." } else { "Nobody is waiting." }
}
