// Adds and aims speakers, adds reflectors and says where a dragged one should go, all inside the
// chamber. gliding.stet then takes it there.
import shading { Vec2, vec2 }
import ./chamber { nearest_in_air }
import ./gliding
import ./rig { Ends, Reflector, Rig, Speaker, speaker_spacing }

// The work of a frame grows with the number of speakers, and faster still with that of reflectors.
pub const most_speakers = 72
pub const most_reflectors = 3

const shortest_reflector: F32 = 10

// The new speaker faces the middle. Returns false if there's no room for it.
pub fn add_speaker(edit rig: Rig, place: Vec2) -> Bool {
  at = nearest_in_air(place)
  is_taken = rig.speakers.any(other => (other.at - at).length() < speaker_spacing * 0.8)
  if is_taken or rig.speakers.size >= most_speakers { return false }
  rig.speakers.push(Speaker { at, facing: (-at).normalize() else vec2(0, -1) })
  true
}

// Continues a line of speakers from the newest one toward a place. They stand square to the line,
// on the middle's side of it, so a straight stroke makes a bank and a curved one makes a bowl.
pub fn extend_line(edit rig: Rig, toward: Vec2) {
  while rig.speakers.last() is some(newest) {
    (from, was_facing) = (newest.at, newest.facing)
    stroke = nearest_in_air(toward) - from
    if stroke.length() < speaker_spacing { return }
    along = stroke.normalize_or_zero()
    if not add_speaker(edit rig, from + along * speaker_spacing) { return }

    side: F32 = if along.perpendicular().dot(was_facing) < 0 { -1 } else { 1 }
    count = rig.speakers.size
    for edit speaker in rig.speakers[count - 2..] { speaker.facing = along.perpendicular() * side }
  }
}

pub fn aim(edit speaker: Speaker, toward: Vec2) {
  speaker.facing = (toward - speaker.at).normalize() else return
}

// The new reflector is level. Returns false if there are too many.
pub fn add_reflector(edit rig: Rig, place: Vec2) -> Bool {
  if rig.reflectors.size >= most_reflectors { return false }
  from = nearest_in_air(place)
  rig.reflectors.push(Reflector { from, to: from + vec2(if from.x > 0 { -24 } else { 24 }, 0) })
  true
}

pub fn stretch(edit reflector: Reflector, place: Vec2) {
  (pivot, to) = (gliding.arrived(reflector).from, nearest_in_air(place))
  if (to - pivot).length() >= shortest_reflector {
    gliding.send(edit reflector, Ends { from: pivot, to })
  }
}

// The reflector stops when either end meets a wall.
pub fn slide(edit reflector: Reflector, center: Vec2) {
  plate = gliding.arrived(reflector)
  var shift = center - plate.center()
  for end in [plate.from, plate.to] { shift = nearest_in_air(end + shift) - end }
  gliding.send(edit reflector, Ends { from: plate.from + shift, to: plate.to + shift })
}
