import shading { vec2 }
import ./player { Player }

// One foam bead and one glass bead, side by side in the left trap.
fn mixed_row() -> Player {
  var player = Player(World(:banks))
  player.world.remove_ladder(1)
  player.world.pour(:glass, vec2(-47.5, 0))
  player.world.pour(:foam, vec2(-44.5, 0))
  player.wait(60)
  player
}

test "a row that's dragged gently arrives whole" {
  var player = mixed_row()
  player.drag(:carry, vec2(-46, 0), vec2(10, -12), 150)
  player.wait(120)
  expect player.count_near(:foam, vec2(10, -12)) == 1
  expect player.count_near(:glass, vec2(10, -12)) == 1
}

test "a row that's hurried keeps its foam and drops its glass" {
  var player = mixed_row()
  player.drag(:carry, vec2(-46, 0), vec2(10, -12), 30)
  player.wait(240)
  expect player.count_near(:foam, vec2(10, -12)) == 1
  expect player.world.beads.all[0].is_fallen
}

test "the other ladders stay put, and keep their beads, while one is carried" {
  var player = Player(World.stocked(:banks))
  player.drag(:carry, vec2(3, 13), vec2(8, 3), 90)
  player.wait(120)
  for at in [vec2(-46, 0), vec2(5, -10), vec2(46, 0)] { expect player.count_near(:glass, at) == 4 }
  expect player.world.beads.fallen == 0
}

test "a stray bead gets a ladder of its own, and a press on thin air does nothing" {
  var player = Player(World(:banks))
  player.tap(:carry, vec2(23, 10))
  expect player.world.ladders.size == 3
  player.tap(:pour, vec2(23, 10))
  player.drag(:carry, vec2(23, 10), vec2(23, -10), 90)
  player.wait(60)
  expect player.count_near(:foam, vec2(23, -10)) == 1
}

test "a bead on an arc around a lone ladder is carried by that ladder" {
  var player = Player(World(:ring))
  player.tap(:pour, vec2(13, 13))
  player.drag(:carry, vec2(13, 13), vec2(18, 13), 30)
  player.wait(90)
  expect player.world.ladders.size == 1 and player.world.ladders[0].at.x.is_near(5, 0.1)
}

test "the jar pours twenty beads a second, until it's let go" {
  var player = Player(World(:banks))
  player.hand.choose_jar(:wood)
  player.drag(:pour, vec2(0, -20), vec2(0, -20), 59)
  player.wait(30)
  expect player.world.beads.all.count(bead => bead.material == :wood) == 20
}

test "sweeping away one bank drops every bead, and leaves no trap marked" {
  var player = Player(World.stocked(:banks))
  player.drag(:remove, vec2(-85, 44), vec2(85, 44), 60)
  player.wait(240)
  expect player.world.rig.speakers.size == 28
  expect player.world.beads.floating == 0 and player.world.safe_traps(:foam).is_empty()
}

type Gesture = pick(Tool) | press(i8, i8) | move(i8, i8) | release | leave

test "whatever the hand does, every bead stays in the chamber" (gestures: List<Gesture>) {
  set_time_limit(8m)
  var player = Player(World(:echo))
  for gesture in gestures {
    match gesture {
      :pick(tool) => player.hand.choose(tool)
      :press(x, y) => player.hand.press(edit player.world, vec2(F32(x), F32(y)))
      :move(x, y) => player.move(vec2(F32(x), F32(y)))
      :release => player.release()
      :leave => player.hand.leave()
    }

    player.world.pour(:foam, player.hand.at else vec2(0, 20))
    player.wait(1)
  }

  expect player.world.beads.all.all(bead => bead.at.x.abs() < 90 and -51 < bead.at.y < 59)
}

test "there are never too many ladders, speakers or reflectors" {
  var player = Player(World(:banks))
  for k in 0..6 {
    y = F32(k) * 13 - 35
    player.tap(:trap, vec2(75, y))
    player.tap(:reflector, vec2(-70, y))
    player.drag(:speakers, vec2(-30, y), vec2(30, y), 1)
  }

  expect (
    player.world.ladders.size,
    player.world.rig.speakers.size,
    player.world.rig.reflectors.size,
  ) == (5, 72, 3)
}

test "a row over a reflector keeps its height when it's dragged aslant, and rides with the plate" {
  var player = Player(World.stocked(:echo))
  player.drag(:carry, vec2(-24, 11), vec2(-36, 8), 90)
  player.wait(120)
  expect player.count_near(:glass, vec2(-36, 11)) == 4
  player.drag(:carry, vec2(0, 20), vec2(0, 5), 120)
  player.wait(60)
  expect player.count_near(:glass, vec2(-36, -4)) == 4
}

test "a press has acted if it takes hold, adds, removes or pours, and not if it finds nothing" {
  (tool, at, acts) = each(
    (Tool.carry, vec2(-46, 0), true),
    (Tool.carry, vec2(2.9, -44), true),
    (Tool.carry, vec2(-75, 25), false),
    (Tool.pour, vec2(-75, 25), true),
    (Tool.trap, vec2(-75, 25), true),
    (Tool.speakers, vec2(-75, 25), true),
    (Tool.speakers, vec2(2.9, -44), false),
    (Tool.reflector, vec2(-75, 25), true),
    (Tool.remove, vec2(-46, 0), true),
    (Tool.remove, vec2(-75, 25), false),
  )
  var player = Player(World(:banks))
  player.tap(:pour, vec2(23, 10))
  player.tap(tool, at)
  expect player.hand.has_acted == acts
}

test "a sweep of Remove that starts on a stray bead has acted once it reaches a speaker" {
  var player = Player(World(:banks))
  player.tap(:pour, vec2(23, 10))
  player.tap(:remove, vec2(23, 10))
  expect not player.hand.has_acted
  player.drag(:remove, vec2(23, 10), vec2(26, 44), 1)
  expect player.hand.has_acted
}

test "a fourth reflector is nothing to do" {
  var player = Player(World(:empty))
  for k in 1..=4 {
    player.tap(:reflector, vec2(0, F32(k) * 10))
    expect player.hand.has_acted == (k <= 3)
  }
}

test "a jar that's held over a full chamber has acted only once there's room for a bead" {
  var player = Player(World(:empty))
  for k in 0..400 {
    player.world.pour(:foam, vec2(F32(k % 80) * 2 - 80, 48 - F32(k / 80) * 2))
  }

  player.tap(:pour, vec2(0, 0))
  expect not player.hand.has_acted
  player.drag(:pour, vec2(0, 0), vec2(0, 0), 20)
  expect player.hand.has_acted and player.world.beads.poured > 400
}
