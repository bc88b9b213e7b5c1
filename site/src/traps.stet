// Finds the traps that are worth marking: the rungs of each ladder, and wherever else beads have
// gathered. It only proposes places, and safety.stet decides which of them are safe.
import shading { Vec2, vec2 }
import ./beads { Bead }
import ./chamber
import ./material { Material }
import ./motion { bead_radius, limited }
import ./rig { Rig, plate_radius }
import ./safety { Reading, SafeTrap }
import ./sound { force_at }
import ./steering { Focus }

// This bounds the work when beads are strewn all over the chamber.
const most_searches = 48

// A row reaches about this far from its trap, and the next rung is a little farther.
const row_reach: F32 = 5.5

// Each trap is judged for the heaviest bead in it, or for the kind being poured if that's heavier.
// Nothing is remembered from the frame before, so a mark can't outlast its trap.
pub fn find_safe(rig: Rig, foci: [Focus], beads: [Bead], poured: Material) -> List<SafeTrap> {
  floating = beads.filter(bead => not bead.is_fallen)
  survey(rig, foci, floating, poured).filter_map(reading => {
    SafeTrap.judge(reading, heaviest_near(reading.at, floating, poured))
  })
}

export fn survey(rig: Rig, foci: [Focus], floating: [Bead], poured: Material) -> List<Reading> {
  var found = List<Vec2>()
  for start in starts(foci, floating) {
    center = balance_point(rig, start, heaviest_near(start, floating, poured)) else continue
    if chamber.is_in_air(center) and not has_near(found, center, 2) { found.push(center) }
  }

  found.retain(center => has_room_for_bead(rig, center))
  found.filter_map(center => safety.measure(center, at => force_at(rig, at)))
}

// Sound that runs along a plate is hardly disturbed by it, so there are traps even inside one.
fn has_room_for_bead(rig: Rig, at: Vec2) -> Bool {
  rig.reflectors.all(plate => (at - plate.nearest_point(at)).length() > bead_radius + plate_radius)
}

fn starts(foci: [Focus], floating: [Bead]) -> List<Vec2> {
  var places = foci.flat_map(focus => focus.rungs())
  for bead in floating {
    if places.size < most_searches and not has_near(places, bead.at, row_reach) {
      places.push(bead.at)
    }
  }

  places
}

fn has_near(places: [Vec2], at: Vec2, reach: F32) -> Bool {
  places.any(place => (place - at).length() < reach)
}

fn heaviest_near(center: Vec2, floating: [Bead], at_least: Material) -> Material {
  var heaviest = at_least
  for bead in floating {
    is_in_row = (bead.at - center).length() < row_reach
    if is_in_row and bead.material.mass > heaviest.mass { heaviest = bead.material }
  }

  heaviest
}

// Follows Newton's method to a nearby place where the sound just bears a bead.
fn balance_point(rig: Rig, start: Vec2, material: Material) -> Vec2? {
  nudge: F32 = 0.05
  var at = start
  for _ in 0..5 {
    force = force_at(rig, at)
    by_x = (force_at(rig, at + vec2(nudge, 0)) - force) / nudge
    by_y = (force_at(rig, at + vec2(0, nudge)) - force) / nudge
    determinant = by_x.cross(by_y)
    if determinant.abs() < 0.001 { return none }

    excess = force + vec2(0, F32(material.mass))
    correction = vec2(by_y.cross(excess), excess.cross(by_x)) / determinant
    at += limited(correction, 1)
    if correction.length() < 0.1 { return at }
  }

  none
}
