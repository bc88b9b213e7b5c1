import shading { vec2 }
import ./material { Material }

type Bench { world: World, hand: Hand = Hand() }

fn Bench.wait(edit self, steps: Int) {
  for _ in 0..steps {
    @hand.step(edit @world)
    @world.step()
  }
}

fn Bench.drag(edit self, tool: Tool, from: Vec2, to: Vec2, steps: Int) {
  @hand.choose(tool)
  @hand.press(edit @world, from)
  for step in 1..=steps {
    @hand.move(edit @world, from.mix(to, F32(step) / F32(steps)))
    @wait(1)
  }

  @hand.release(edit @world)
}

fn Bench.tap(edit self, tool: Tool, at: Vec2) { @drag(tool, at, at, 0) }

fn Bench.count_near(self, kind: Material, at: Vec2) -> Int {
  @world.beads.all.count(bead => bead.material == kind and (bead.at - at).length() < 5)
}

// One foam bead and one glass bead, side by side in the left trap.
fn mixed_row() -> Bench {
  var bench = Bench { world: World(:banks) }
  _ = bench.world.foci.remove(1)
  bench.world.pour(:glass, vec2(-47.5, 0))
  bench.world.pour(:foam, vec2(-44.5, 0))
  bench.wait(60)
  bench
}

test "a row that's dragged gently arrives whole" {
  var bench = mixed_row()
  bench.drag(:carry, vec2(-46, 0), vec2(10, -12), 150)
  bench.wait(120)
  expect bench.count_near(:foam, vec2(10, -12)) == 1
  expect bench.count_near(:glass, vec2(10, -12)) == 1
}

test "a row that's hurried keeps its foam and drops its glass" {
  var bench = mixed_row()
  bench.drag(:carry, vec2(-46, 0), vec2(10, -12), 30)
  bench.wait(240)
  expect bench.count_near(:foam, vec2(10, -12)) == 1
  expect bench.world.beads.all[0].is_fallen
}

test "the other ladders stay put, and keep their beads, while one is carried" {
  var bench = Bench { world: World.stocked(:banks) }
  bench.drag(:carry, vec2(3, 13), vec2(8, 3), 90)
  bench.wait(120)
  for at in [vec2(-46, 0), vec2(5, -10), vec2(46, 0)] { expect bench.count_near(:glass, at) == 4 }
  expect bench.world.beads.fallen == 0
}

test "a ladder that's set down on another joins it" {
  var bench = Bench { world: World(:banks) }
  bench.drag(:carry, vec2(46, 0), vec2(3, 0), 5)
  expect bench.world.foci.size == 2
}

test "a stray bead gets a ladder of its own, and a press on thin air does nothing" {
  var bench = Bench { world: World(:banks) }
  bench.tap(:carry, vec2(23, 10))
  expect bench.world.foci.size == 3
  bench.tap(:pour, vec2(23, 10))
  bench.drag(:carry, vec2(23, 10), vec2(23, -10), 90)
  bench.wait(60)
  expect bench.count_near(:foam, vec2(23, -10)) == 1
}

test "the jar pours twenty beads a second, until it's let go" {
  var bench = Bench { world: World(:banks) }
  bench.world.jar = :wood
  bench.drag(:pour, vec2(0, -20), vec2(0, -20), 59)
  bench.wait(30)
  expect bench.world.beads.all.count(bead => bead.material == :wood) == 20
}
