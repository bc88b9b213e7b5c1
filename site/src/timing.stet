// A speaker's timing: how far into the cycle its wave is delayed. Like a real driver board, it can
// only count in whole steps.
import math { tau }

pub const steps_per_cycle = 32

pub type Step = u32 where it < steps_per_cycle

// The timing that's some steps later, or earlier if `steps` is negative.
pub fn shifted(step: Step, steps: i32) -> Step {
  claim (result - step - steps) % 32 == 0 and 0 <= result <= 31

  u32((Int(step) + steps).floor_mod(steps_per_cycle))
}

pub fn angle(step: Step) -> F32 { F32(step) * (tau / steps_per_cycle) }

expect shifted(31, 2) == 1
expect shifted(0, -1) == 31
expect angle(8).is_near(1.5708, 0.0001)
