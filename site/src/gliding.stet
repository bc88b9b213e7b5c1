// A plate glides after the pointer, since beads can't follow a jump. Each move of the pointer calls
// `send`, which gives the plate a goal. Each frame then asks `steps_wanted` how many steps the
// plates need, and each `step` takes them a stride nearer. A plate that has arrived has no goal.
import ./rig { Ends, Reflector, Rig }

// A stride is a plate's move in one step. The longest makes 40 mm a second, and a little faster
// would pass through a lying bead.
const shortest_stride: F32 = 0.05
const easy_stride: F32 = 1.0 / 3
const longest_stride: F32 = 2.0 / 3

// A hurried plate is towed, so that it's never farther behind than this.
const tether: F32 = 6

// Rounding may leave a towed plate a hair nearer than the tether's end.
const tether_slack: F32 = 0.01

// A move of the pointer that's longer than this is no stutter, and takes the plate there at once.
const flick: F32 = 9

// This bounds the work of one frame. It's 150 ms of steps.
const most_steps_wanted = 9

// `steps_left` counts this step and the others that come before the pointer can move again.
pub data StepInFrame { steps_left: Int = 1, is_hand_holding: Bool = false }

// The same plate, once it has got to its goal. A drag goes on from there, and not from where the
// plate has got to so far.
pub fn arrived(plate: Reflector) -> Reflector {
  if plate.goal is some(ends) { Reflector { from: ends.from, to: ends.to } } else { plate }
}

pub fn send(edit plate: Reflector, goal: Ends) {
  last_wanted = arrived(plate)
  plate.goal = goal
  is_flicked = distance(last_wanted, arrived(plate)) > flick
  close_in(edit plate, if is_flicked { 0 } else { min(lag(plate), tether) })
}

// The steps that would take the plates to their goals with ease. The pointer keeps real time, so in
// a chamber that ran slow a gentle drag would be a hasty one. A towed plate is past helping.
pub fn steps_wanted(rig: Rig) -> Int {
  farthest = rig.reflectors.map(lag).filter(behind => behind < tether - tether_slack).max() else 0
  min((farthest / easy_stride).ceil().to_int_clamped(), most_steps_wanted)
}

// Stops and starts would shake a row apart, so the way is shared among the steps that are left of
// this frame, with a little kept over in case the next frame brings no move. Once the hand lets go
// the frames don't count, since a bench that's left alone has to go on the same way whatever they
// are.
pub fn step(edit plate: Reflector, in_frame: StepInFrame) {
  steps = if in_frame.is_hand_holding { in_frame.steps_left } else { 1 }
  stride = (lag(plate) / (F32(steps) + 0.5)).clamp(shortest_stride, longest_stride)
  close_in(edit plate, lag(plate) - stride)
}

// Whether two rigs differ by more than how far their plates have glided.
pub fn differ_on_arrival(one: Rig, other: Rig) -> Bool {
  one.speakers != other.speakers or one.reflectors.map(arrived) != other.reflectors.map(arrived)
}

// Moves a plate toward its goal, until it's only `left` short of it.
fn close_in(edit plate: Reflector, left: F32) {
  goal = arrived(plate)
  if left <= 0 {
    plate = goal
  } else {
    share = 1 - left / lag(plate)
    plate.from = plate.from.mix(goal.from, share)
    plate.to = plate.to.mix(goal.to, share)
  }
}

fn lag(plate: Reflector) -> F32 { distance(plate, arrived(plate)) }

// How far the end that has farther to go is from its place in the other plate.
fn distance(one: Reflector, other: Reflector) -> F32 {
  max((one.from - other.from).length(), (one.to - other.to).length())
}
