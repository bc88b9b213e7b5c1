// Rows and their rings in a whole chamber.
import ./errands { Errand }
import ./rig { Reflector }
import ./watcher { expect_steady, let_run }

fn World.has_ring_around(self, at: Vec2) -> Bool {
  @safe_traps(:foam).any(trap => (trap.at - at).length() < 1.5)
}

// Two banks, five seconds after a reflector was stood through its middle ladder.
fn divided_banks(lean: F32) -> World {
  var world = World.stocked(:banks)
  world.rig.reflectors.push(Reflector { from: vec2(-lean, -20), to: vec2(lean, 20) })
  let_run(edit world, 5)
  world
}

test "rows that hang beside an upright or a leaning reflector are all floating" {
  var world = divided_banks(each(0.0, 2.0))
  expect_steady(edit world, 126, 0)
}

test "an upright reflector takes the rings that would be inside it, and no others" {
  world = divided_banks(0)
  rings = world.safe_traps(:foam).map(trap => trap.at)
  expect not rings.any(at => at.x.abs() <= 1.6 and at.y.abs() <= 20)
  expect world.has_ring_around(vec2(0, -25)) and world.has_ring_around(vec2(0, 25))
  expect (rings.count(at => at.x < -40), rings.count(at => at.x > 40)) == (9, 9)
}

test "a ladder that's carried up to the wall never has a ring where a bead wouldn't fit" {
  var world = Errand.wall.set_up()
  expect world.has_ring_around(vec2(-50, 14))
  for frame in 1..=9 * steps_per_second {
    carried = min(F32(frame) * step_seconds / 4, 1)
    world.steer(0, vec2(-50, 14).mix(vec2(-1, 14), carried))
    world.step()
    rings = world.safe_traps(:foam).map(trap => trap.at)
    expect rings.all(at => (at - vec2(0, at.y.clamp(2, 38))).length() > 1.6)
  }
}

test "the rows above the echo plate float, and the lowest have their rings" {
  var world = World.stocked(:echo)
  let_run(edit world, 2)
  expect_steady(edit world, 56, 0)
  expect world.has_ring_around(vec2(-24, 17)) and world.has_ring_around(vec2(24, 17))
}
