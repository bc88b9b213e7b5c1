import ./hand { Hand, Tool }
import ./motion

type Game { world: World, attempt: Attempt, hand: Hand = Hand() }

fn Game.new(errand: Errand) -> Game { Game { world: errand.set_up(), attempt: Attempt(errand) } }

fn Game.wait(edit self, steps: Int) {
  for _ in 0..steps {
    @world.step()
    @attempt.step(@world)
  }
}

// Drags along a path at some millimeters a second, and then rests for two seconds.
fn Game.drag(edit self, path: [Vec2], tool: Tool = :carry, speed: F32 = 20) {
  @hand.choose(tool)
  var at = path[0]
  @hand.press(edit @world, at)
  for corner in path {
    while (corner - at).length() > 0.01 {
      at += motion.limited(corner - at, speed / 60)
      @hand.move(edit @world, at)
      @wait(1)
    }
  }

  @hand.release(edit @world)
  @wait(120)
}

fn after_straight_drag(errand: Errand, speed: F32) -> Game {
  var game = Game(errand)
  game.drag([route(errand).0, errand.hoop()], speed: speed)
  game
}

test "no errand is done or lost by waiting" {
  var game = Game(Errand.all[each(0..5)])
  game.wait(180)
  expect not game.attempt.is_done() and not game.attempt.is_lost(game.world)
}

test "the first delivery takes one drag" {
  var game = Game(:first)
  game.drag([vec2(-30, -2), vec2(30, -12)], speed: 40)
  expect game.attempt.is_done()
}

test "a steady hand delivers the glass, and a hasty one loses it" {
  expect after_straight_drag(:steady, 30).attempt.is_done()
  hasty = after_straight_drag(:steady, 150)
  expect hasty.attempt.is_lost(hasty.world)
}

test "the later errands need more than a straight drag" {
  expect not after_straight_drag(each(Errand.lift, :wall, :reach), 20).attempt.is_done()
}

test "the lift is done by raising the plate" {
  var game = Game(:lift)
  game.drag([vec2(-24, 11), vec2(16, 11)])
  game.drag([vec2(-30, 20), vec2(-30, -5)])
  expect game.attempt.is_done()
}

test "there's a way over the wall" {
  var game = Game(:wall)
  game.drag([vec2(-50, 14), vec2(-35, -20), vec2(35, -20), vec2(50, 14)])
  expect game.attempt.is_done()
}

test "more speakers bring the far hoop within reach" {
  var game = Game(:reach)
  game.drag([vec2(55, -36), vec2(87, -36)], tool: :speakers)
  game.drag([vec2(55, 36), vec2(87, 36)], tool: :speakers)
  game.drag([vec2(0, 0), vec2(76, 0)])
  expect game.attempt.is_done()
}

test "beads have to stay in the hoop for a whole second" {
  var world = World(:empty), attempt = Attempt(:first)
  for _ in 0..4 { world.pour(:wood, Errand.first.hoop()) }
  for _ in 0..59 { attempt.step(world) }
  attempt.step(World(:empty))
  for _ in 0..59 { attempt.step(world) }
  expect not attempt.is_done()
  attempt.step(world)
  expect attempt.is_done()
}
