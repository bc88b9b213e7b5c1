// How beads move: pushed by the sound, pulled by gravity, slowed by the air, and stopped by each
// other and by what's solid. The speakers are mounted behind the beads, which pass in front of
// them.
import shading { Vec2, saturate, vec2 }
import ./beads { Bead, Beads, have_same_materials }
import ./chamber
import ./rig { Reflector, Rig, plate_radius }
import ./sound
import ./support

pub const bead_radius: F32 = 0.9

// In millimeters a second, each second. The chamber runs in slow motion, so that a fall can be
// watched.
pub const gravity: F32 = 320

// A bead quivers in its trap too quickly for one step a frame to follow.
const substeps = 2

// Beads in the air carry a little static, which spreads a clump into a row. Its force is this many
// foam beads' weights where they touch, and fades to nothing across a gap of `static_reach`.
const static_force: F32 = 14
const static_reach: F32 = 0.9

// Each round passes a push one bead farther along a row.
const contact_rounds = 4

// Beads that overlap ease apart by this many times their overlap each second.
const easing_rate: F32 = 30

const felt_drag: F32 = 9

// Things that are no farther apart than this are touching.
pub const touching: F32 = 0.1

pub fn step(edit beads: Beads, rig: Rig, seconds: F32) {
  claim beads.are_same_as(old beads)

  for index, bead in after_step(beads.all, rig, seconds) { beads.update(index, bead) }
}

export fn after_step(beads: [Bead], rig: Rig, seconds: F32) -> List<Bead> {
  claim have_same_materials(result, beads)

  var moved: List<Bead> = copy beads
  pairs = near_pairs(moved)
  moment = seconds / substeps
  for _ in 0..substeps {
    statics = static_forces(moved, pairs)
    for index, edit bead in moved { accelerate(edit bead, rig, statics[index], moment) }
    for _ in 0..contact_rounds {
      for (first, second) in pairs { collide(edit moved, first, second, moment) }
      for edit bead in moved { stop_at_solids(edit bead, rig.reflectors, moment) }
    }

    for edit bead in moved { bead.at += bead.velocity * moment }
  }

  for index, is_grounded in which_are_grounded(moved, pairs, rig.reflectors) {
    moved[index].has_static = not is_grounded
  }

  for index, is_fallen in support.which_are_fallen(moved, pairs, rig) {
    moved[index].is_fallen = is_fallen
  }

  moved
}

pub fn is_in_tray(bead: Bead) -> Bool { chamber.is_in_tray(bead.at) }

fn accelerate(edit bead: Bead, rig: Rig, static: Vec2, seconds: F32) {
  heard = sound.heard_at(rig, bead.at)
  mass = F32(bead.material.mass)
  force = heard.force() + static + vec2(0, mass)

  // In a trap too tight for even the substeps, a bead is given more inertia. It then quivers more
  // slowly than it should, but comes to rest at the same place.
  inertia = max(mass, heard.stiffness() * gravity * seconds * seconds / 2)
  drag = if is_in_tray(bead) { felt_drag } else { bead.material.drag }
  bead.velocity = (bead.velocity + force * (gravity * seconds / inertia)) / (1 + drag * seconds)
}

fn static_forces(beads: [Bead], pairs: [(Int, Int)]) -> List<Vec2> {
  var forces = List.filled(beads.size, vec2(0, 0))
  for (first, second) in pairs {
    if not (beads[first].has_static and beads[second].has_static) { continue }
    apart = beads[second].at - beads[first].at
    nearness = saturate(1 - (apart.length() - 2 * bead_radius) / static_reach)
    push = apart.normalize_or_zero() * (static_force * nearness)
    forces[first] -= push
    forces[second] += push
  }

  forces
}

pub fn limited(vector: Vec2, most: F32) -> Vec2 { vector * (most / max(vector.length(), most)) }

// The pairs of beads that are close enough to meet during this step.
fn near_pairs(beads: [Bead]) -> List<(Int, Int)> {
  reach = bead_radius * 4
  from_left = List.filled_by(beads.size, index => index).sorted_by(index => beads[index].at.x)
  var pairs = List<(Int, Int)>()
  for rank, first in from_left {
    for second in from_left[rank + 1..] {
      apart = beads[second].at - beads[first].at
      if apart.x > reach { break }
      if apart.y.abs() <= reach { pairs.push((first, second)) }
    }
  }

  pairs
}

// How much too fast two things are closing a gap. Contacts change only speeds, since moving a
// bead outright could lift it up a trap's steep side, and a row would then boil.
fn excess_speed(closing: F32, gap: F32, seconds: F32) -> F32 {
  allowed = if gap > 0 { gap / seconds } else { gap * easing_rate }
  max(closing - allowed, 0)
}

fn collide(edit beads: [Bead], first: Int, second: Int, seconds: F32) {
  // The slight lean topples beads that would otherwise balance in a column.
  apart = beads[second].at - beads[first].at + vec2(0.001, 0)
  distance = apart.length()
  normal = apart / max(distance, 0.0001)
  closing = (beads[first].velocity - beads[second].velocity).dot(normal)
  excess = excess_speed(closing, distance - 2 * bead_radius, seconds)
  if excess == 0 { return }

  // The lighter bead gives way more.
  (first_mass, second_mass) = (F32(beads[first].material.mass), F32(beads[second].material.mass))
  share = normal * (excess / (first_mass + second_mass))
  beads[first].velocity -= share * second_mass
  beads[second].velocity += share * first_mass
}

fn stop_at_solids(edit bead: Bead, reflectors: [Reflector], seconds: F32) {
  for plate in reflectors { stop_at_plate(edit bead, plate, seconds) }
  for index, first in reflectors {
    for second in reflectors[index + 1..] { stop_in_wedge(edit bead, first, second, seconds) }
  }

  at = bead.at
  stop_at(edit bead, vec2(-at.x.sign(), 0), chamber.half_width - at.x.abs(), seconds)
  stop_at(edit bead, vec2(0, 1), at.y - chamber.ceiling, seconds)
  stop_at(edit bead, vec2(0, -1), chamber.tray_bottom - at.y, seconds)
}

fn stop_at_plate(edit bead: Bead, plate: Reflector, seconds: F32) {
  away = bead.at - plate.nearest_point(bead.at)
  stop_at(edit bead, away.normalize_or_zero(), away.length() - plate_radius, seconds)
}

// In a narrow wedge each plate only turns a bead toward the other, and one would have to give way.
// So the bead is also kept from using up more than the sum of its two gaps.
fn stop_in_wedge(edit bead: Bead, first: Reflector, second: Reflector, seconds: F32) {
  (one, other) = (bead.at - first.nearest_point(bead.at), bead.at - second.nearest_point(bead.at))
  out = one.normalize_or_zero() + other.normalize_or_zero()
  gaps = one.length() + other.length() - 2 * (bead_radius + plate_radius)
  excess = -bead.velocity.dot(out) - max(gaps, 0) / seconds
  if excess <= 0 or out.length() <= support.narrowest_wedge { return }

  bead.velocity += out * (excess / out.length_squared())
  for plate in [first, second] { stop_at_plate(edit bead, plate, seconds) }
}

// Keeps a bead out of a surface that's `distance` from its center.
fn stop_at(edit bead: Bead, normal: Vec2, distance: F32, seconds: F32) {
  excess = excess_speed(-bead.velocity.dot(normal), distance - bead_radius, seconds)
  if excess > 0 { bead.velocity += normal * excess }
}

// A bead's static leaks away while it's in the tray, or touches the upper side of a reflector or of
// a bead that has none. The lightest touch will do, so a grounded bead may well be floating.
fn which_are_grounded(beads: [Bead], pairs: [(Int, Int)], reflectors: [Reflector]) -> List<Bool> {
  var grounded =
    beads.map(bead => is_in_tray(bead) or reflectors.any(plate => lies_on(bead, plate)))
  for (first, second) in pairs {
    if is_piled_on(beads[first], beads[second]) { grounded[first] = true }
    if is_piled_on(beads[second], beads[first]) { grounded[second] = true }
  }

  grounded
}

fn lies_on(bead: Bead, reflector: Reflector) -> Bool {
  away = bead.at - reflector.nearest_point(bead.at)
  away.y < 0 and away.length() < bead_radius + plate_radius + touching
}

fn is_piled_on(upper: Bead, lower: Bead) -> Bool {
  away = upper.at - lower.at
  not lower.has_static and away.y < 0 and away.length() < 2 * bead_radius + touching
}
