// Helpers for the tests that pour beads into a world and watch them, with no hand and no page.
import shading { Vec2 }
import ./material { Material }
import ./world { World, steps_per_second }

// Generated numbers lean toward 0 and the ends of their range, where the exact cases are.
pub type Hundredths = Int where -100 <= it <= 100

pub fn scaled(share: Hundredths, most: F32) -> F32 { F32(share) / 100 * most }

pub fn let_run(edit world: World, seconds: Int) {
  for _ in 0..seconds * steps_per_second { world.step() }
}

// Pours on one spot, as quickly as the jar does unless it's told otherwise.
pub fn pour_stream(edit world: World, kinds: [Material], at: Vec2, steps_between: Int = 3) {
  for kind in kinds {
    world.pour(kind, at)
    for _ in 0..steps_between { world.step() }
  }
}

// Expects these counts of floating and fallen beads on every frame of the next two seconds.
pub fn expect_steady(edit world: World, floating: Int, fallen: Int) {
  for _ in 0..2 * steps_per_second {
    world.step()
    expect (world.beads.floating, world.beads.fallen, world.beads.poured)
      == (floating, fallen, floating + fallen)
  }
}
