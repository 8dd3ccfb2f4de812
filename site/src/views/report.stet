// How the round went.
import browser
import widgets/dialog
import ../art/parade { draw_parade }
import ../game
import ../rules/round { Round }
import ../rules/shift { Shift }
import ./stars { StarRow }

pub view Report() {
  live shift = game.round.shift

  <dialog.AlertDialog
    class="report"
    aria-label={
      if game.is_foreman_driving { "The foreman's report" } else { "{@shift.label()}'s report" }
    }
    on.close={game.back_to_menu()}
  >
    <div class="rating"><StarRow stars={game.round.stars()}/></div>
    // The focus starts here, where a space bar that's still held down can't press anything.
    <h2 tabindex="-1" autofocus>
      if game.is_foreman_driving { "The foreman's round" } else { "{headline(game.round.stars())}" }
    </h2>
    if game.is_new_best { <p><span class="badge success">"Your best yet"</span></p> }
    <p id="verdict">{verdict(game.round, is_foremans: game.is_foreman_driving)}</p>
    <canvas
      role="img"
      aria-label="The whole parade, with each driver's honks"
      on.mount={keep_painted(element)}
    ></canvas>
    <p id="tally">{tally(game.round)}</p>
    if game.round.honks() > 0 {
      <small class="muted">"The badges show who honked, and how often."</small>
    }
    <footer>
      <button class="ghost" on.click={game.back_to_menu()}>"Menu"</button>
      if game.round.stars() < 3 { <button on.click={game.show_me()}>"Show me"</button> }
      if game.round.stars() > 0 and game.logbook.shift_after(@shift) is some(next) {
        <button class.primary={game.is_foreman_driving} on.click={game.start()}>"Try again"</button>
        <button class.primary={not game.is_foreman_driving} on.click={game.choose(next)}>
          "On to {name_after(@shift, next)}"
        </button>
      } else {
        <button class="primary" on.click={game.start()}>"Try again"</button>
      }
    </footer>
  </dialog.AlertDialog>
}

fn name_after(shift: Shift, next: Shift) -> Text {
  match next {
    :weekday(day) => day.label
    :weekend(_) if shift is :weekday(_) => "the weekend"
    :weekend(number) => "lane {number}"
  }
}

fn keep_painted(canvas: HTMLCanvasElement) {
  ResizeObserver(_ => draw_parade(canvas, game.round)).observe(canvas)
  canvas.on_contextrestored(_ => draw_parade(canvas, game.round))
}

table headline(stars: Int) -> Str {
  3    => "Toast of the village"
  2    => "Only a few grumbles"
  1    => "Quite a parade"
  else => "The depot has closed"
}

fn verdict(round: Round, is_foremans: Bool = false) -> Text {
  route = round.route
  if round.outcome() == :too_late {
    return "Time ran out with {round.bins_collected} of {route.bins.size} bins emptied. Try fewer stops, or shorter ones."
  }

  honks = round.honks().with_noun("honk", "honks")
  spare = round.seconds_left().with_noun("second", "seconds")
  if is_foremans {
    return "He finished with {honks} and {spare} to spare. His stars aren't saved."
  }

  "You finished with {honks} and {spare} to spare." + match round.stars() {
    1 => " Keep it to {route.limits.two_star_honks} honks for a second star."
    2 => " Keep it to {route.limits.three_star_honks} honks for a third star."
    else => ""
  }
}

fn tally(round: Round) -> Text {
  traffic = round.traffic
  "{traffic.joined} joined: {traffic.past.size} past, {traffic.following()} still following"
}
