import ./hand { Tool }
import ./player { Player }

// Drags at some millimeters a second, and then rests for two seconds.
fn try_path(edit player: Player, path: [Vec2], tool: Tool = :carry, speed: F32 = 20) {
  player.drag_along(tool, path, speed)
  player.wait(120)
}

fn attempt_of(player: Player) -> Attempt { player.attempt else panic("no errand is under way") }

fn after_straight_drag(errand: Errand, speed: F32) -> Player {
  var player = Player.on_errand(errand)
  try_path(edit player, [route(errand).0, errand.hoop()], speed: speed)
  player
}

test "no errand is done or lost by waiting" {
  var player = Player.on_errand(Errand.all[each(0..5)])
  player.wait(180)
  expect not attempt_of(player).is_done() and not attempt_of(player).is_lost(player.world)
}

test "the first delivery takes one drag" {
  var player = Player.on_errand(:first)
  try_path(edit player, [vec2(-30, -2), vec2(30, -12)], speed: 40)
  expect attempt_of(player).is_done()
}

test "a steady hand delivers the glass, and a hasty one loses it" {
  expect attempt_of(after_straight_drag(:steady, 30)).is_done()
  hasty = after_straight_drag(:steady, 150)
  expect attempt_of(hasty).is_lost(hasty.world)
}

test "the later errands need more than a straight drag" {
  expect not attempt_of(after_straight_drag(each(Errand.lift, :wall, :reach), 20)).is_done()
}

test "the lift is done by raising the plate" {
  var player = Player.on_errand(:lift)
  try_path(edit player, [vec2(-24, 11), vec2(16, 11)])
  try_path(edit player, [vec2(-30, 20), vec2(-30, -5)])
  expect attempt_of(player).is_done()
}

test "there's a way over the wall" {
  var player = Player.on_errand(:wall)
  try_path(edit player, [vec2(-50, 14), vec2(-35, -20), vec2(35, -20), vec2(50, 14)])
  expect attempt_of(player).is_done()
}

test "more speakers bring the far hoop within reach" {
  var player = Player.on_errand(:reach)
  try_path(edit player, [vec2(55, -36), vec2(87, -36)], tool: :speakers)
  try_path(edit player, [vec2(55, 36), vec2(87, 36)], tool: :speakers)
  try_path(edit player, [vec2(0, 0), vec2(76, 0)])
  expect attempt_of(player).is_done()
}

test "beads have to stay in the hoop for a whole second" {
  var world = World(:empty), attempt = Attempt(:first)
  for _ in 0..4 { world.pour(:wood, Errand.first.hoop()) }
  for _ in 0..59 { attempt.step(world) }
  attempt.step(World(:empty))
  for _ in 0..59 { attempt.step(world) }
  expect not attempt.is_done()
  attempt.step(world)
  expect attempt.is_done()
}
