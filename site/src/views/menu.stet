// The first screen: how to play, and which day to drive.
import ../game
import ../rules/week { Day }
import ./stars { StarRow }

pub view Menu() {
  live chosen = game.round.shift

  <section class="panel">
    <h1><small>"The "</small>"Garbage Truck Parade"</h1>
    <ul class="how">
      <li>
        <span class="key" aria-hidden="true"></span>
        <p><b>"Hold"</b>" Space or the screen to pull over. The clock keeps running."</p>
      </li>
      <li>
        <span class="shoulder" aria-hidden="true">"›››"</span>
        <p><b>"Stop where the green begins,"</b>" so drivers can see down the straight."</p>
      </li>
      <li>
        <span class="honk" aria-hidden="true">"HONK"</span>
        <p><b>"Reach the depot in time,"</b>" with as few honks as you can."</p>
      </li>
    </ul>
    <div class="week" role="group" aria-label="Day">
      for day in Day.all {
        <button
          class="plain"
          aria-label={day.label}
          aria-pressed={@chosen == :weekday(day)}
          on.click={game.choose(day)}
        >
          <b>{day.label.first_bytes(3)}</b>
          <StarRow stars={game.logbook.stars(:weekday(day))}/>
        </button>
      }
    </div>
    <div>
      <p id="blurb"><b>"{@chosen.place()}. "</b>{@chosen.blurb()}</p>
      <p id="target" class="muted">
        "Three stars for {@chosen.limits().three_star_honks} honks or fewer."
        if game.logbook.best(@chosen) is some(best) { " Your best is {best.honks}." }
      </p>
    </div>
    <button class="big" autofocus on.click={game.start()}>"Start {@chosen.label()}'s round"</button>
  </section>
}
