// Plates that are dragged as a page sees it, with one move of the pointer before each frame.
import shading { Vec2, vec2 }
import test_tabs { wait }
import ./bench { Bench }
import ./material { Material }
import ./player { Player }
import ./viewer { choose_layout, drag, kept_bench, present_bench }
import ./world { World }

// Drags straight up, through frames that are given in milliseconds.
fn raise(edit player: Player, from: Vec2, height: F32, speed: Int, frames: [Int]) {
  player.drag_along(
    :carry,
    [from, from - vec2(0, height)],
    F32(speed),
    frames.map(ms => F64(ms) / 1000),
  )
}

// In millimeters a second, and in milliseconds.
type Gentle = Int where 10 <= it <= 35
type Frame = Int where 8 <= it <= 150

// A row of six beads that lies on a level plate, in silence.
pub fn loaded_plate(kind: Material) -> Player {
  var player = Player(World(:empty))
  player.world.rig.reflectors.push(Reflector { from: vec2(-60, 20), to: vec2(60, 20) })
  for k in 0..6 { player.world.pour(kind, vec2(F32(k) * 2 + 30, 17)) }
  player.wait(60)
  player
}

// For the rows of "The lift", once its plate has been raised by 25 mm.
fn expect_rows_lifted(edit player: Player) {
  player.wait(60)
  expect player.world.beads.floating == 28
  expect player.world.beads.all.count(bead => bead.material == :glass and bead.at.y < -12) == 4
  expect player.world.rig.reflectors[0].center().y.is_near(-5, 0.001)
}

test "a gentle drag lifts the beads that float over a plate, whatever the frames" (
  speed: Gentle,
  first: Frame,
  later: List<Frame>,
) {
  set_time_limit(4m)
  var player = Player.on_errand(:lift)
  player.wait(60)
  raise(edit player, vec2(30, 20), 25, speed, [first] + later)
  expect_rows_lifted(edit player)
}

test "a gentle drag of a plate or of its end lifts the beads that lie on it, whatever the frames" (
  speed: Gentle,
  first: Frame,
  later: List<Frame>,
  kind: Material,
  is_by_end: Bool,
) {
  set_time_limit(4m)
  var player = loaded_plate(kind)
  (x, height): (F32, F32) = if is_by_end { (60, 10) } else { (0, 60) }
  raise(edit player, vec2(x, 20), height, speed, [first] + later)
  player.wait(60)
  plate = player.world.rig.reflectors[0]
  expect plate.to.y.is_near(20 - height, 0.001)
  expect player.world.beads.all.all(bead => (bead.at - plate.nearest_point(bead.at)).y < -1.5)
}

// A plate that went by fits and starts through these frames would shake a bead out of the glass
// row.
test "a lift through long and short frames by turns doesn't shake the rows" {
  var player = Player.on_errand(:lift)
  player.wait(60)
  if each(false, true) {
    raise(edit player, vec2(30, 20), 25, 34, [60, 21, 15, 10, 9, 13, 14, 116, 120])
  } else {
    raise(edit player, vec2(30, 20), 25, 10, [8, 9, 10, 10, 26, 8, 144, 10, 12, 10, 22, 26, 147])
  }

  expect_rows_lifted(edit player)
}

test "the limits that README.md gives hold for floating and for lying beads" {
  (speed, frames): (Int, List<Int>) =
    each((40, [17, 17, 16]), (35, [150, 17, 17]), (20, [280, 17, 17]))
  var floating = Player.on_errand(:lift), lying = loaded_plate(:glass)
  floating.wait(60)
  raise(edit floating, vec2(30, 20), 25, speed, frames)
  expect_rows_lifted(edit floating)
  raise(edit lying, vec2(0, 20), 60, speed, frames)
  lying.wait(60)
  expect lying.world.beads.all.all(bead => bead.at.y < -41.5)
}

test "a plate keeps close to the pointer at any speed, and ends where it's let go" {
  (speed, frame_rate) = (each(10, 35, 60, 200, 900), each(10, 16, 60, 144))
  var player = loaded_plate(:foam)
  player.press(:carry, vec2(0, 20))
  var y: F32 = 20
  while y > -30 {
    y = max(y - F32(speed) / F32(frame_rate), -30)
    player.move(vec2(0, y))
    player.frame(1 / F64(frame_rate))
    expect player.world.rig.reflectors[0].from.y - y < (if speed <= 35 { 1 } else { 6.01 })
  }

  player.release()
  for _ in 0..12 { player.frame(1.0 / 60) }
  plate = player.world.rig.reflectors[0]
  expect plate.goal is none and (plate.center() - vec2(0, -30)).length() < 0.001
}

test "a plate's stride depends on the frame only while the hand holds something" {
  is_hand_holding = each(false, true)
  var sent = Reflector { from: vec2(0, 0), to: vec2(20, 0) }
  send(edit sent, Ends { from: vec2(0, 1), to: vec2(20, 1) })
  var slow = copy sent
  step(edit sent, StepInFrame { steps_left: 1, is_hand_holding })
  step(edit slow, StepInFrame { steps_left: 3, is_hand_holding })
  expect (slow == sent) == not is_hand_holding
}

test "a plate that's picked up again as it glides goes on from where it was let go" {
  var player = Player(World(:empty))
  player.drag(:reflector, vec2(-20, 10), vec2(20, 10), 1)
  player.drag(:carry, vec2(0, 10), vec2(0, 5), 1)
  y = player.world.rig.reflectors[0].from.y
  expect y > 9
  (x, ends) = each((0.0, (3.0, 3.0)), (-20.0, (3.0, 5.0)), (20.0, (5.0, 3.0)))
  player.drag(:carry, vec2(F32(x), y), vec2(F32(x), y - 2), 1)
  player.wait(15)
  plate = player.world.rig.reflectors[0].ending_near(vec2(20, 0))
  expect (plate.from - vec2(-20, F32(ends.0))).length() < 0.001
  expect (plate.to - vec2(20, F32(ends.1))).length() < 0.001
}

test "a ladder that's sent somewhere while a plate is still gliding gets there" {
  var player = Player(World(:banks))
  player.drag(:reflector, vec2(-60, -20), vec2(-30, -20), 1)
  expect player.world.rig.reflectors[0].goal is not none
  player.drag(:carry, vec2(46, 0), vec2(70, 20), 1)
  player.wait(120)
  expect (player.world.ladders[2].at - vec2(70, 20)).length() < 0.1
}

fn has_plate_at(bench: Bench, y: F32) -> Bool {
  bench.world.rig.reflectors[0].center().y.is_near(y, 0.01)
}

test "a plate that's kept as it's towed arrives after a reload, and a jump takes it at once"
    with test_tabs {
  set_time_limit(8m)
  tab = viewer.open_chamber()
  choose_layout(tab, "Echo plate")
  drag(tab, (0, 20), (0, 12), 1)
  viewer.reload(tab)
  expect has_plate_at(kept_bench(tab), 18)
  wait(1s)
  expect has_plate_at(present_bench(tab), 12)
  drag(tab, (0, 12), (0, 2), 1)
  expect has_plate_at(kept_bench(tab), 2)
}
