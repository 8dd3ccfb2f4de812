// The round that's being played, and its clock.
import ./rules/advice { should_yield }
import ./rules/round { Round }
import ./rules/units { second }

// A hidden or stalled tab gets no frames, and mustn't make up for all of them at once.
const longest_frame_seconds = 0.25

pub var round = Round(:monday)

// How much of the next tick has gone by, from 0 to 1.
pub var tick_share = 0.0

pub fn pass_time(seconds: F64) {
  @tick_share += min(seconds, longest_frame_seconds) * F64(second)
  while @tick_share >= 1.0 {
    @tick_share -= 1.0
    @round.step(should_yield(@round.traffic))
  }
}
