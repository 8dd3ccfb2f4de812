// The buttons, and a line about the driver in the mirror.
import ../game
import ../input
import ../rules/advice { Outlook, outlook }
import ../rules/traffic { Traffic }
import ../rules/units { meter }
import ./shortcut_button { ShortcutButton }

pub view Cab() {
  live is_clear = outlook(game.round.traffic)?.is_clear() else false

  <footer>
    <div class="window">
      <ShortcutButton shortcut={:wave} id="wave" class="panel" aria-disabled={not game.can_wave}>
        "Wave on"
      </ShortcutButton>
      <p id="mirror" class="panel" class.clear={@is_clear}>
        {mirror_text(game.round.traffic, game.is_holding, is_foremans: game.is_foreman_driving)}
      </p>
    </div>
    <button
      id="hold"
      class="big"
      autofocus
      class.foreman={game.is_foreman_driving}
      aria-label={
        if game.is_foreman_driving { "The foreman is driving" } else { "Hold to pull over" }
      }
      aria-disabled={game.is_foreman_driving}
      aria-pressed={game.is_holding}
      on.keydown.enter={input.hold_key(event)}
      on.pointerdown={input.pointer_down(event)}
      on.pointermove={}
    >
      if game.is_foreman_driving {
        <span>"The foreman is driving"</span>
        <small>
          if game.is_holding { "He's holding the button" } else { "The button is up" }
        </small>
      } else {
        if game.is_holding { "Let go to drive on" } else { "Hold to pull over" }
        <kbd>"Space"</kbd>
      }
    </button>
  </footer>
}

fn mirror_text(traffic: Traffic, is_holding: Bool, is_foremans: Bool = false) -> Text {
  claim if not traffic.queue.is_empty() { not result.starts_with("Nobody") }

  if traffic.is_truck_held() and not is_holding {
    return "You'll pull out as soon as they're past."
  }

  if outlook(traffic) is some(view) { return "{view.driver.kind.label} {describe(view)}." }
  if is_holding and not is_foremans {
    "Nobody is waiting, so let go."
  } else {
    "Nobody is waiting."
  }
}

fn describe(view: Outlook) -> Text {
  // A gap that's too short is never rounded to look long enough, nor the other way around.
  wants = view.wants.ceil_div(meter)
  match view.prospect {
    :clear => "sees {view.sees.ceil_div(meter)} m and wants {wants} m"
    :short_view => "sees {view.sees / meter} m and wants {wants} m"
    :car_coming => "sees a car coming"
    :gap_closing => "is about to lose the gap"
    :waiting_turn => "is waiting their turn"
    :catching_up => "is catching up"
  }
}
