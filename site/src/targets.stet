// What's under the pointer.
import shading { Vec2 }
import ./world { World }

// How far from a thing a press can be and still take hold of it.
const reach: F32 = 3.5
pub const half_row: F32 = 6.5

// A row belongs to the ladder of one focus, and `offset` leads to it from there. A stray is a bead
// that floats outside every ladder.
pub type Target = row(focus: Int, offset: Vec2) | stray(at: Vec2)

pub fn find(world: World, at: Vec2) -> Target? { row_near(world, at) else stray_near(world, at) }

fn row_near(world: World, at: Vec2) -> Target? {
  var nearest: Target? = none, least = F32.infinity()
  for index, focus in world.foci {
    for rung in focus.rungs() {
      away = at - rung
      is_on_row =
        away.dot(focus.axis).abs() < reach and away.cross(focus.axis).abs() < half_row + reach
      if is_on_row and away.length() < least {
        nearest = Target.row(index, rung - focus.at)
        least = away.length()
      }
    }
  }

  nearest
}

fn stray_near(world: World, at: Vec2) -> Target? {
  bead = try world.beads.all.first_where(it => not it.is_fallen and (it.at - at).length() < reach)
  Target.stray(bead.at)
}
