import ./rig { Reflector }

fn World.run(edit self, seconds: Int) {
  for _ in 0..seconds * steps_per_second { @step() }
}

// Expects these counts of floating and fallen beads on every frame of the next two seconds.
fn World.expect_steady(edit self, floating: Int, fallen: Int) {
  for _ in 0..2 * steps_per_second {
    @step()
    expect (@beads.floating, @beads.fallen, @beads.poured) == (floating, fallen, floating + fallen)
  }
}

// Two banks, five seconds after a reflector was stood through its middle ladder.
fn divided_banks(lean: F32) -> World {
  var stage = World.stocked(:banks)
  stage.rig.reflectors.push(Reflector { from: vec2(-lean, -20), to: vec2(lean, 20) })
  stage.run(5)
  stage
}

test "rows that hang beside an upright or a leaning reflector are all floating" {
  var stage = divided_banks(each(0.0, 2.0))
  stage.expect_steady(126, 0)
}

test "the rows above the echo plate float, and the lowest have their rings" {
  var stage = World.stocked(:echo)
  stage.run(2)
  stage.expect_steady(56, 0)
  for row in [vec2(-24, 17), vec2(24, 17)] {
    expect stage.safe_traps().any(trap => (trap.at - row).length() < 1.5)
  }
}

test "a glass bead that comes to rest on a level reflector has fallen" {
  var stage = World(:empty)
  stage.rig.reflectors.push(Reflector { from: vec2(-20, 0), to: vec2(20, 0) })
  stage.pour(:glass, vec2(0, -10))
  stage.run(2)
  stage.expect_steady(0, 1)
  expect stage.beads.all[0].at.y.is_near(-1.6, 0.05)
}

test "beads that are wedged and piled in a narrow V have fallen" {
  var stage = World(:empty)
  for top in [vec2(-4, -20), vec2(4, -20)] {
    stage.rig.reflectors.push(Reflector { from: top, to: vec2(0, 20) })
  }

  for _ in 0..10 {
    stage.pour(:foam, vec2(0, -10))
    stage.run(1)
  }

  stage.run(2)
  stage.expect_steady(0, 10)
  expect stage.beads.all.all(bead => bead.at.y < 20)
}
