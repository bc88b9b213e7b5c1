// When a trap may be called safe. The sound's force is measured at twenty places on a small ring
// around it, and is judged in whole numbers.
import shading { Vec2, vec2 }
import ./material { Material }

// In millimeters. This is an eighth of a wavelength, where a standing wave pushes back hardest.
pub const ring_radius: F32 = 1.5

// Forces are counted in thousandths of a foam bead's weight.
const foam_weight = 1000

// A direction or a force. As everywhere in the chamber, y runs down.
pub data Arrow { x: i32, y: i32 }

// These are all the whole-numbered points that are exactly `side_length` from the origin.
const side_length = 25
const side_count = 20

const sides: [(i32, i32); side_count] = [
  (25, 0), (24, 7), (20, 15), (15, 20), (7, 24),
  (0, 25), (-7, 24), (-15, 20), (-20, 15), (-24, 7),
  (-25, 0), (-24, -7), (-20, -15), (-15, -20), (-7, -24),
  (0, -25), (7, -24), (15, -20), (20, -15), (24, -7),
]

type Side = Int where 0 <= it < side_count

// The sound's force on each side, in the order of `sides`.
pub type Forces = [Arrow; side_count]

// How hard the force on one side points back into the ring, with a weight hung on it. The answer is
// scaled by `side_length`.
fn inward(forces: Forces, side: Side, weight: i32) -> Int {
  (x, y) = sides[side]
  -(Int(forces[side].x) * x + (Int(forces[side].y) + weight) * y)
}

// Every side has to push back, both with the bead's weight and without it. A bead can swing out
// past a side that barely does, so each must have a third of that weight to spare.
fn can_hold(forces: Forces, material: Material) -> Bool {
  claim result == (every side in 0..side_count { is_firm(forces, side, material) })

  for side in 0..side_count {
    if not is_firm(forces, side, material) { return false }
  }

  true
}

fn is_firm(forces: Forces, side: Side, material: Material) -> Bool {
  spec direction = sides[side]
  spec push = -(forces[side].x * direction.0 + forces[side].y * direction.1)
  spec load = material.mass * 1000
  claim result == (3 * push >= 25 * load and 3 * (push - load * direction.1) >= 25 * load)

  weight = i32(material.mass * foam_weight)
  3 * min(inward(forces, side, 0), inward(forces, side, weight)) >= weight * side_length
}

// Only this module can make one, and the page draws its mark of safety for nothing else.
pub type SafeTrap { pub readonly at: Vec2, pub readonly material: Material, forces: Forces }
  claim can_hold(@forces, @material)

pub fn SafeTrap.judge(reading: Reading, material: Material) -> SafeTrap? {
  claim (result is not none) == can_hold(reading.forces, material)
  claim if result is some(trap) {
    identical(trap.at, reading.at) and trap.forces == reading.forces and trap.material == material
  }

  if not can_hold(reading.forces, material) { return none }
  SafeTrap { at: reading.at, material, forces: reading.forces }
}

pub data Reading { at: Vec2, forces: Forces }

// Whether these are a field's own forces, 1.5 mm from the center on every side.
pub spec fn Reading.is_of(self, force_at: fn(Vec2) -> Vec2) -> Bool {
  every side, (x, y) in sides {
    force = force_at(@at + vec2(F32(x) * 0.06, F32(y) * 0.06))
    (force.x * 1000).to_int() == Int(@forces[side].x)
      and (force.y * 1000).to_int() == Int(@forces[side].y)
  }
}

pub fn SafeTrap.reading(self) -> Reading { Reading { at: @at, forces: @forces } }

// `force_at` gives the sound's force at a place, in foam beads' weights.
pub fn measure(at: Vec2, force_at: fn(Vec2) -> Vec2) -> Reading? {
  claim if result is some(reading) { identical(reading.at, at) and reading.is_of(force_at) }

  var forces: Forces = [Arrow { x: 0, y: 0 }; side_count]
  for side, (x, y) in sides {
    offset = vec2(F32(x), F32(y)) * (ring_radius / side_length)
    forces[side] = try in_whole_numbers(force_at(at + offset))
  }

  Reading { at, forces }
}

// A force that isn't a number, or is too large to count, makes its trap unsafe.
fn in_whole_numbers(force: Vec2) -> Arrow? {
  scaled = force * foam_weight
  Arrow { x: try i32.of(try scaled.x.to_int()), y: try i32.of(try scaled.y.to_int()) }
}

// Each gap between two sides is looked at in this many parts, which are under 2 degrees wide.
const parts_of_gap = 12

// In foam beads' weights. The push can sag by less than this across one part.
const least_push: F32 = 0.05

// A narrow valley can lead out of a ring between two sides that both push back. Where the field
// `is_smooth`, a blend of those two tells where one might be, and only there is it measured.
pub fn Reading.has_leak(self, kind: Material, is_smooth: Bool, force_at: fn(Vec2) -> Vec2) -> Bool {
  weight = F32(kind.mass)
  for side in 0..side_count {
    next = (side + 1) % side_count
    for part in 1..parts_of_gap {
      share = F32(part) / parts_of_gap
      outward = way_to(side).mix(way_to(next), share).normalize_or_zero()
      blend = @forces[side].in_weights().mix(@forces[next].in_weights(), share)
      if is_smooth and push_back(blend, outward, weight) >= weight / 3 { continue }
      force = force_at(@at + outward * ring_radius)
      if push_back(force, outward, weight) < least_push { return true }
    }
  }

  false
}

fn way_to(side: Side) -> Vec2 { vec2(F32(sides[side].0), F32(sides[side].1)) }

fn Arrow.in_weights(self) -> Vec2 { vec2(F32(@x), F32(@y)) / foam_weight }

// With a weight hung on it or without, whichever is less.
fn push_back(force: Vec2, outward: Vec2, weight: F32) -> F32 {
  -force.dot(outward) - max(weight * outward.y, 0)
}

// The harm that the rule is there to prevent: a bead sliding out of a marked trap, or sinking
// through it.
pub proof fn has_no_way_out(trap: SafeTrap) {
  spec right = trap.forces[0]
  spec below = trap.forces[5]
  spec left = trap.forces[10]
  spec above = trap.forces[15]
  claim every side, (x, y) in sides { trap.forces[side].x * x + trap.forces[side].y * y < 0 }
  claim right.x < 0 and left.x > 0 and above.y > 0
  claim -Int(below.y) > trap.material.mass * 1000
}

pub proof fn bears_lighter_beads(trap: SafeTrap, other: Material) {
  claim if other.mass <= trap.material.mass { can_hold(trap.forces, other) }
}
