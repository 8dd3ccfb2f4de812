// The round that's being played, and what the player is doing with it.
import storage
import ./presses
import ./rules/foreman { Plan, plan_for }
import ./rules/inspection { round_for }
import ./rules/logbook { Logbook, Score, read_logbook }
import ./rules/round { Round }
import ./rules/shift { Shift }
import ./rules/spots { should_yield }
import ./rules/units { meter, second }
import ./sound

// A stalled tab gets no frames, and mustn't make up for all of them at once.
const longest_frame_seconds = 0.25

pub type Phase = menu | playing | paused | finished

// Something that's holding the button down. The truck stays tucked in until the last one lets go.
pub type Grip = key(code: Text) | pointer(id: Int)

pub var phase = Phase.menu

pub var round = demonstration(Round(:monday))
var grips = Set<Grip>()

// The foreman works the button by this, and it's none while the player is in charge.
var plan: Plan? = none
pub live is_foreman_driving = @plan is not none

// How much of the next tick has gone by, from 0 to 1.
pub var tick_share = 0.0

// Whether the round that has just finished beat an earlier one.
pub var is_new_best = false

live saved = storage.slot("logbook", Logbook(), from_text: read_logbook)
pub live logbook = @saved.value

pub live is_holding = @plan?.is_holding(@round.traffic.now) else (not @grips.is_empty())
pub live can_wave = not @is_foreman_driving and @round.can_wave(@is_holding)

// The round behind the menu opens with a procession that has had time to build up.
fn demonstration(take shown: Round) -> Round {
  while shown.outcome() is none and shown.traffic.truck.nose < 420 * meter { shown.step(false) }
  shown
}

pub fn choose(shift: Shift) { show_menu(round_for(shift)) }

pub fn back_to_menu() { show_menu(@round.afresh()) }

fn show_menu(take chosen: Round) {
  @round = demonstration(chosen)
  @plan = none
  enter(:menu)
}

pub fn start() {
  sound.wake()
  @round = @round.afresh()
  @plan = none
  @tick_share = 0.0
  enter(:playing)
}

pub fn show_me() {
  start()
  @plan = plan_for(@round) else panic("the foreman can win every round")
}

pub fn pause() {
  if @phase == :playing { enter(:paused) }
}

pub fn resume() {
  if @phase == :paused { enter(:playing) }
}

fn enter(next: Phase) {
  if next != @phase { presses.note_new_screen() }
  @phase = next

  // The page doesn't hear a key that's let go in another window, so no grip outlasts its screen.
  @grips.clear()
}

pub fn hold(take grip: Grip) {
  if @phase == :playing and not @is_foreman_driving { @grips.add(grip) }
}

pub fn release(grip: Grip) { @grips.swap_remove(grip) }

pub fn wave() {
  if not @is_foreman_driving { @round.wave(@is_holding) }
}

pub fn pass_time(seconds: F64) {
  if @phase is :paused | :finished { return }
  if @phase == :menu and Window.matches_media("(prefers-reduced-motion: reduce)") { return }
  @tick_share += min(seconds, longest_frame_seconds) * F64(second)
  while @tick_share >= 1.0 {
    @tick_share -= 1.0
    if @phase == :menu { demonstrate() }
    if @phase == :playing { play_tick() }
  }
}

fn demonstrate() {
  @round.step(should_yield(@round.traffic))
  if @round.outcome() is not none { @round = @round.afresh() }
}

fn play_tick() {
  heard = @round.events.size
  @round.step(@is_holding)
  for event in @round.events[heard..] { sound.play(event.what) }
  if @round.outcome() is not none { finish() }
}

fn finish() {
  enter(:finished)
  sound.play_ending(@round.outcome() == :on_time)
  @is_new_best = false
  if @is_foreman_driving { return }

  finished = @round
  shift = finished.shift
  score = finished.score() else return
  @is_new_best = @logbook.best(shift) is some(best) and score.beats(best)
  @saved.change(it => it.enter(shift, score))
}

task pause_when_away {
  loop {
    await Window.wait_for(["blur", "visibilitychange"])
    pause()
  }
}
