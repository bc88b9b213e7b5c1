// What's under the pointer.
import shading { Vec2 }
import ./rig { Rig, speaker_radius }
import ./world { World }

// How far from a thing a press can be and still take hold of it.
const reach: F32 = 3.5
pub const half_row: F32 = 6.5

// A row belongs to one ladder, and `offset` leads to it from that ladder's middle. A stray is a
// bead that floats outside every ladder. A speaker is moved by its dial, and aimed by its horn.
pub type Target =
  | row(ladder: Int, offset: Vec2)
  | stray(at: Vec2)
  | dial(speaker: Int)
  | horn(speaker: Int)
  | plate(reflector: Int)
  | plate_end(reflector: Int)

pub fn find(world: World, at: Vec2) -> Target? {
  speaker_near(world.rig, at)
    else reflector_near(world.rig, at)
    else row_near(world, at)
    else stray_near(world, at)
}

pub fn speaker_near(rig: Rig, at: Vec2) -> Target? {
  if rig.speakers.find_where(it => (it.at - at).length() < speaker_radius) is some(index) {
    return Target.dial(index)
  }

  Target.horn(try rig.speakers.find_where(it => (it.mouth() - at).length() < speaker_radius))
}

fn reflector_near(rig: Rig, at: Vec2) -> Target? {
  index = try rig.reflectors.find_where(it => (it.nearest_point(at) - at).length() < 2)
  is_at_end = (rig.reflectors[index].ending_near(at).to - at).length() < reach
  if is_at_end { Target.plate_end(index) } else { Target.plate(index) }
}

fn row_near(world: World, at: Vec2) -> Target? {
  var nearest: Target? = none, least = F32.infinity()
  for index, ladder in world.ladders {
    for rung in ladder.rungs() {
      away = at - rung
      is_on_row =
        away.dot(ladder.axis).abs() < reach and away.cross(ladder.axis).abs() < half_row + reach
      if is_on_row and away.length() < least {
        nearest = Target.row(index, rung - ladder.at)
        least = away.length()
      }
    }
  }

  nearest
}

fn stray_near(world: World, at: Vec2) -> Target? {
  bead = try world.beads.all.first_where(it => not it.is_fallen and (it.at - at).length() < reach)

  // The whole pattern around a lone ladder moves with it, and a second would only upset that.
  if world.ladders is [lone] and (bead.at - lone.at).length() < 30 {
    return Target.row(0, bead.at - lone.at)
  }

  Target.stray(bead.at)
}
