// How many steps the world takes for each frame, so that it keeps time at any frame rate.
import ./gliding
import ./rig { Rig }
import ./world { steps_per_second }

// A hidden tab gets no frames, and a slow machine too few, so the catching up is limited.
const usual_most_steps = 3

// Starting partway through a step keeps frames that come on time from getting none, and then two.
const head_start = 0.25

pub type Pace { steps_due: F64 = head_start }

pub fn Pace.new() -> Pace { Pace {} }

// The steps to take for a frame that comes this long after the last.
pub fn Pace.steps_after(edit self, seconds: F64, rig: Rig) -> Int {
  most_steps = max(usual_most_steps, gliding.steps_wanted(rig))
  @steps_due = min(@steps_due + seconds * steps_per_second, F64(most_steps) + head_start)
  steps = @steps_due.floor().to_int_clamped(0, most_steps)
  @steps_due -= F64(steps)
  steps
}
