// The figures along the top of the screen.
import icons { Icon }
import ../game
import ../sound
import ./faces { Faces }
import ./route_map { RouteMap }
import ./shortcut_button { ShortcutButton }

const hurry_seconds = 15

pub view Scoreboard() {
  live seconds = game.round.seconds_left()
  live spare = game.round.spare()

  <header>
    <hgroup class="panel">
      <h1>{game.round.shift.label()}</h1>
      <p>{game.round.shift.place()}</p>
    </hgroup>
    <div class="panel board">
      <dl>
        <div class.hurry={@seconds <= hurry_seconds}>
          <dt>"Time"</dt>
          <dd id="time">"{@seconds / 60}:{(@seconds % 60).zero_pad(2)}"</dd>
        </div>
        <div class.hurry={@spare is none}>
          <dt>"Spare"</dt>
          <dd id="spare">
            if @spare is some(spare) { "{spare}" } else { "Late" }
          </dd>
        </div>
        <div>
          <dt>"Bins"</dt>
          <dd id="bins">"{game.round.bins_collected}/{game.round.route.bins.size}"</dd>
        </div>
        <div><dt>"Honks"</dt><dd id="honks">"{game.round.honks()}"</dd></div>
        <div><dt>"Following"</dt><dd id="following">"{game.round.traffic.following()}"</dd></div>
        <div><dt>"Past"</dt><dd id="past">"{game.round.traffic.past.size}"</dd></div>
      </dl>
      <RouteMap/>
      <Faces/>
    </div>
    <div class="tools">
      <ShortcutButton shortcut={:pause} class="icon panel" aria-label="Pause">
        <Icon name={icons.pause}/>
      </ShortcutButton>
      <ShortcutButton
        shortcut={:mute}
        class="icon panel"
        aria-label="Mute"
        aria-pressed={sound.is_muted}
      >
        <Icon name={if sound.is_muted { icons.volume_x } else { icons.volume_2 }}/>
      </ShortcutButton>
    </div>
  </header>
}
