// Adds, moves and removes speakers and reflectors, and keeps them inside the chamber.
import shading { Vec2, vec2 }
import ./chamber { nearest_in_air }
import ./rig { Ends, Reflector, Rig, Speaker, speaker_spacing }

// The work of a frame grows with the number of speakers, and faster still with that of reflectors.
pub const most_speakers = 72
pub const most_reflectors = 3

const shortest_reflector: F32 = 10

// A plate glides after the pointer, since beads can't follow a jump. A stride is its move in one
// step. The longest makes 40 mm a second, and a little faster would pass through a lying bead.
const shortest_stride: F32 = 0.05
const easy_stride: F32 = 1.0 / 3
const longest_stride: F32 = 2.0 / 3

// A hurried plate is towed, so that it's never farther behind than this.
const tether: F32 = 6

// A move of the pointer that's longer than this is no stutter, and takes the plate there at once.
const flick: F32 = 9

// The new speaker faces the middle. Returns false if there's no room for it.
pub fn add_speaker(edit rig: Rig, place: Vec2) -> Bool {
  at = nearest_in_air(place)
  is_taken = rig.speakers.any(other => (other.at - at).length() < speaker_spacing * 0.8)
  if is_taken or rig.speakers.size >= most_speakers { return false }
  rig.speakers.push(Speaker { at, facing: (-at).normalize() else vec2(0, -1) })
  true
}

// Continues a line of speakers from the newest one toward a place. They stand square to the line,
// on the middle's side of it, so a straight stroke makes a bank and a curved one makes a bowl.
pub fn extend_line(edit rig: Rig, toward: Vec2) {
  while rig.speakers.last() is some(newest) {
    (from, was_facing) = (newest.at, newest.facing)
    stroke = nearest_in_air(toward) - from
    if stroke.length() < speaker_spacing { return }
    along = stroke.normalize_or_zero()
    if not add_speaker(edit rig, from + along * speaker_spacing) { return }

    side: F32 = if along.perpendicular().dot(was_facing) < 0 { -1 } else { 1 }
    count = rig.speakers.size
    for edit speaker in rig.speakers[count - 2..] { speaker.facing = along.perpendicular() * side }
  }
}

pub fn aim(edit speaker: Speaker, toward: Vec2) {
  speaker.facing = (toward - speaker.at).normalize() else return
}

// The new reflector is level. Returns false if there are too many.
pub fn add_reflector(edit rig: Rig, place: Vec2) -> Bool {
  if rig.reflectors.size >= most_reflectors { return false }
  from = nearest_in_air(place)
  rig.reflectors.push(Reflector { from, to: from + vec2(if from.x > 0 { -24 } else { 24 }, 0) })
  true
}

pub fn stretch(edit reflector: Reflector, place: Vec2) {
  (pivot, to) = (reflector.arrived().from, nearest_in_air(place))
  if (to - pivot).length() >= shortest_reflector { send(edit reflector, Ends { from: pivot, to }) }
}

// The reflector stops when either end meets a wall.
pub fn slide(edit reflector: Reflector, center: Vec2) {
  plate = reflector.arrived()
  var shift = center - plate.center()
  for end in [plate.from, plate.to] { shift = nearest_in_air(end + shift) - end }
  send(edit reflector, Ends { from: plate.from + shift, to: plate.to + shift })
}

fn send(edit reflector: Reflector, goal: Ends) {
  last_wanted = reflector.arrived()
  reflector.goal = goal
  is_flicked = distance(last_wanted, reflector.arrived()) > flick
  close_in(edit reflector, if is_flicked { 0 } else { min(lag(reflector), tether) })
}

// Stops and starts would shake a row apart, so the way is shared among the steps that are left of
// this frame, with a little kept over in case the next frame brings no move.
pub fn glide(edit reflector: Reflector, steps_left: Int) {
  share = lag(reflector) / (F32(steps_left) + 0.5)
  close_in(edit reflector, lag(reflector) - share.clamp(shortest_stride, longest_stride))
}

// The steps that would take the plates to their goals with ease. One that's being towed has no
// hope of that, and is left out.
pub fn steps_to_arrive(rig: Rig) -> Int {
  farthest = rig.reflectors.map(lag).filter(behind => behind < tether - 0.01).max() else 0
  (farthest / easy_stride).ceil().to_int_clamped()
}

// Moves a plate toward its goal, until it's only `left` short of it.
fn close_in(edit reflector: Reflector, left: F32) {
  goal = reflector.arrived()
  if left <= 0 {
    reflector = goal
  } else {
    share = 1 - left / lag(reflector)
    reflector.from = reflector.from.mix(goal.from, share)
    reflector.to = reflector.to.mix(goal.to, share)
  }
}

fn lag(reflector: Reflector) -> F32 { distance(reflector, reflector.arrived()) }

// How far the end that has farther to go is from its place in the other plate.
fn distance(one: Reflector, other: Reflector) -> F32 {
  max((one.from - other.from).length(), (one.to - other.to).length())
}
