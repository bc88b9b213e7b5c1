// Finds the traps that are worth marking: the rungs of each ladder, and wherever else beads have
// gathered. It proposes places and may rule one out, but only safety.stet can call one safe.
import shading { Vec2, vec2 }
import ./beads { Bead }
import ./chamber
import ./ladders { Ladder }
import ./material { Material }
import ./motion { bead_radius, limited }
import ./rig { Rig, plate_radius }
import ./safety { Reading, SafeTrap }
import ./sound { force_at }
import ./world { step_seconds, steps_per_second }

// This bounds the work when beads are strewn all over the chamber.
const most_searches = 48

// A row reaches about this far from its trap, and the next rung is a little farther.
const row_reach: F32 = 5.5

// How long a doubtful trap has to keep a bead. Each trial is about as much work as a whole frame.
const trial_seconds = 10

// What a ring stands for, beyond the test that its measurements have passed.
pub spec fn is_rightly_marked(trap: SafeTrap, rig: Rig, beads: [Bead], jar: Material) -> Bool {
  is_measured(trap.reading(), rig)
    and is_in_the_open(trap.at, rig)
    and is_heaviest(trap.material, trap.at, beads.filter(bead => not bead.is_fallen), jar)
}

pub spec fn is_measured(reading: Reading, rig: Rig) -> Bool {
  reading.is_of(at => force_at(rig, at))
}

pub spec fn is_in_the_open(at: Vec2, rig: Rig) -> Bool {
  chamber.is_in_air(at)
    and every plate in rig.reflectors { (at - plate.nearest_point(at)).length() >= 1.6 }
}

// Whether this is the heaviest of the jar's kind and the beads within 5.5 mm.
pub spec fn is_heaviest(kind: Material, center: Vec2, floating: [Bead], jar: Material) -> Bool {
  row = floating.filter(bead => (bead.at - center).length() < 5.5)
  (kind == jar or any bead in row { bead.material == kind })
    and jar.mass <= kind.mass
    and every bead in row { bead.material.mass <= kind.mass }
}

// Each trap is judged for the heaviest bead in it, or for the jar's kind if that's heavier.
// Nothing is remembered from the frame before, so a mark can't outlast its trap.
pub fn find_safe(rig: Rig, ladders: [Ladder], beads: [Bead], jar: Material) -> List<SafeTrap> {
  claim every trap in result { is_rightly_marked(trap, rig, beads, jar) }

  floating = beads.filter(bead => not bead.is_fallen)
  judged = survey(rig, ladders, floating, jar).filter_map(reading => {
    SafeTrap.judge(reading, heaviest_near(reading.at, floating, jar))
  })

  judged.filter(trap => {
    is_closed(rig, trap.reading(), trap.material) and keeps_bead(rig, trap.at, trap.material)
  })
}

export fn survey(rig: Rig, ladders: [Ladder], floating: [Bead], jar: Material) -> List<Reading> {
  claim every reading in result {
    is_measured(reading, rig) and is_in_the_open(reading.at, rig)
  }

  var found = List<Vec2>()
  for start in starts(ladders, floating) {
    invariant every place in found { chamber.is_in_air(place) }

    center = center_near(rig, start, floating, jar) else continue
    if chamber.is_in_air(center) and not has_near(found, center, 2) { found.push(center) }
  }

  found.retain(center => has_room_for_bead(rig, center))
  found.filter_map(center => safety.measure(center, at => force_at(rig, at)))
}

// Sound that runs along a plate is hardly disturbed by it, so there are traps even inside one.
fn has_room_for_bead(rig: Rig, at: Vec2) -> Bool {
  claim if result and chamber.is_in_air(at) { is_in_the_open(at, rig) }

  rig.reflectors.all(plate => (at - plate.nearest_point(at)).length() > bead_radius + plate_radius)
}

fn starts(ladders: [Ladder], floating: [Bead]) -> List<Vec2> {
  var places = ladders.flat_map(ladder => ladder.rungs())
  for bead in floating {
    if places.size < most_searches and not has_near(places, bead.at, row_reach) {
      places.push(bead.at)
    }
  }

  places
}

fn has_near(places: [Vec2], at: Vec2, reach: F32) -> Bool {
  places.any(place => (place - at).length() < reach)
}

fn heaviest_near(center: Vec2, floating: [Bead], at_least: Material) -> Material {
  claim is_heaviest(result, center, floating, at_least)

  var heaviest = at_least
  for bead in floating {
    is_in_row = (bead.at - center).length() < row_reach
    if is_in_row and bead.material.mass > heaviest.mass { heaviest = bead.material }
  }

  heaviest
}

// A heavier bead hangs lower. The search may end among other beads than it began with, and is then
// finished for the heaviest of those.
fn center_near(rig: Rig, start: Vec2, floating: [Bead], jar: Material) -> Vec2? {
  expected = heaviest_near(start, floating, jar)
  center = try balance_point(rig, start, expected)
  found = heaviest_near(center, floating, jar)
  if found == expected { center } else { balance_point(rig, center, found) }
}

// Follows Newton's method to a nearby place where the sound just bears a bead.
fn balance_point(rig: Rig, start: Vec2, material: Material) -> Vec2? {
  var at = start
  for _ in 0..5 {
    correction = try Spring(rig, at).way_to_balance(material)
    at += limited(correction, 1)
    if correction.length() < 0.1 { return at }
  }

  none
}

// Within a millimeter of a speaker or a plate, the force can change abruptly.
export fn is_closed(rig: Rig, reading: Reading, material: Material) -> Bool {
  reach = safety.ring_radius + 1
  is_smooth = rig.speakers.all(speaker => (speaker.at - reading.at).length() > reach)
    and rig.reflectors.all(plate => (plate.nearest_point(reading.at) - reading.at).length() > reach)
  not reading.has_leak(material, is_smooth, at => force_at(rig, at))
}

// The edge of a beam, an echo or a shadow can put a swirl or a ridge inside a ring, which may give
// a bead the speed to get out, and so may a shove from a wall. Few traps have one, and most of
// those are harmless, so a bead is set down to see.
export fn keeps_bead(rig: Rig, center: Vec2, material: Material) -> Bool {
  spring = Spring(rig, center)
  if spring.whirls_outward(material) { return false }
  if is_clear_of_walls(center) and spring.holds_still(material) { return true }

  // From the very center, a bead could take longer than the trial to get going.
  aside = vec2(if center.x > 0 { -0.5 } else { 0.5 }, 0)
  [center, center + aside].all(start => stays_in_ring(rig, center, material, start))
}

fn stays_in_ring(rig: Rig, center: Vec2, material: Material, start: Vec2) -> Bool {
  var lone: List<Bead> = [Bead { material, at: start, velocity: Vec2.zero() }]
  for _ in 0..trial_seconds * steps_per_second {
    lone = motion.after_step(lone, rig, step_seconds)
    if lone[0].is_fallen or (lone[0].at - center).length() >= safety.ring_radius { return false }
  }

  true
}

fn is_clear_of_walls(at: Vec2) -> Bool {
  at.x.abs() + bead_radius < chamber.half_width and at.y - bead_radius > chamber.ceiling
}

// The sound's force at a place, and how it changes in a millimeter along each axis.
data Spring { force: Vec2, by_x: Vec2, by_y: Vec2 }

fn Spring.new(rig: Rig, at: Vec2) -> Spring {
  nudge: F32 = 0.05
  force = force_at(rig, at)
  by_x = (force_at(rig, at + vec2(nudge, 0)) - force) / nudge
  by_y = (force_at(rig, at + vec2(0, nudge)) - force) / nudge
  Spring { force, by_x, by_y }
}

fn Spring.way_to_balance(self, material: Material) -> Vec2? {
  determinant = @determinant()
  if determinant.abs() < 0.001 { return none }

  excess = @force + vec2(0, F32(material.mass))
  vec2(@by_y.cross(excess), excess.cross(@by_x)) / determinant
}

// This is negative on a ridge.
fn Spring.determinant(self) -> F32 { @by_x.cross(@by_y) }

fn Spring.stiffness(self) -> F32 { -(@by_x.x + @by_y.y) / 2 }

// In a swirl, this is the square of how much the push around the center grows in a millimeter.
// Elsewhere it's 0.
fn Spring.swirl(self) -> F32 { max(@determinant() - @stiffness() * @stiffness(), 0) }

// Whether a bead is in balance here, and would settle back if it strayed.
fn Spring.holds_still(self, material: Material) -> Bool {
  correction = @way_to_balance(material) else return false
  correction.length() < 0.02 and @stiffness() > 0 and @determinant() > 0 and @swirl() == 0
}

// Whether a swirl speeds a circling bead up more than the air slows it. That can be too gradual for
// any trial to see.
fn Spring.whirls_outward(self, material: Material) -> Bool {
  damping = material.drag * material.drag * F32(material.mass) / motion.gravity
  @swirl() > damping * max(@stiffness(), 0)
}

// The harm that a ring is there to prevent, in terms of the sound itself: a bead that sinks through
// it, or slides out of its side or its top.
pub proof fn holds_its_row(trap: SafeTrap, rig: Rig, beads: [Bead], jar: Material) {
  require is_rightly_marked(trap, rig, beads, jar)

  spec bottom = trap.at + vec2(0, 1.5)
  spec lift = -force_at(rig, bottom).y
  claim lift > F32(jar.mass) and bottom.y <= chamber.tray_top
  claim every bead in beads {
    if not bead.is_fallen and (bead.at - trap.at).length() < 5.5 { lift > F32(bead.material.mass) }
  }

  claim force_at(rig, trap.at + vec2(1.5, 0)).x < 0
  claim force_at(rig, trap.at + vec2(-1.5, 0)).x > 0
  claim force_at(rig, trap.at + vec2(0, -1.5)).y > 0

  safety.has_no_way_out(trap)
  spec forces = trap.reading().forces
  counts_truly(force_at(rig, bottom).y, forces[5].y, trap.material)
  counts_truly(force_at(rig, trap.at + vec2(1.5, 0)).x, forces[0].x, trap.material)
  counts_truly(force_at(rig, trap.at + vec2(-1.5, 0)).x, forces[10].x, trap.material)
  counts_truly(force_at(rig, trap.at + vec2(0, -1.5)).y, forces[15].y, trap.material)
}

// Counting a force in thousandths can't turn it around, or make it seem to bear a bead.
proof fn counts_truly(force: F32, counted: i32, kind: Material) {
  require (force * 1000).to_int() == Int(counted)
  claim if counted < 0 { force < 0 }
  claim if counted > 0 { force > 0 }
  claim every other: Material {
    if other.mass <= kind.mass and -Int(counted) > kind.mass * 1000 { -force > F32(other.mass) }
  }
}
