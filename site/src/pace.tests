// Plates that are dragged as a page sees it, with one move of the pointer before each frame.
import shading { Vec2, vec2 }
import ./errands { Errand }
import ./hand { Hand }
import ./material { Material }
import ./rig { Reflector }
import ./world { World }

type Stage { world: World, hand: Hand = Hand(), pace: Pace = Pace() }

fn Stage.frame(edit self, seconds: F64) {
  for steps_left in reverse 1..=@pace.steps_after(seconds, @world.rig) {
    @world.step(gliding.StepInFrame { steps_left, is_hand_holding: @hand.is_holding() })
  }
}

fn Stage.rest(edit self, seconds: Int) {
  for _ in 0..seconds * 60 { @frame(1.0 / 60) }
}

// In millimeters a second, and in milliseconds.
type Gentle = Int where 10 <= it <= 35
type Frame = Int where 8 <= it <= 150

// Drags straight up. The frames go round and round their list.
fn Stage.raise(edit self, from: Vec2, height: F32, speed: Int, frames: [Int]) {
  @hand.press(edit @world, from)
  var risen: F32 = 0, count = 0
  while risen < height {
    seconds = F64(frames[count % frames.size]) / 1000
    risen = min(risen + F32(F64(speed) * seconds), height)
    @hand.move(edit @world, from - vec2(0, risen))
    @frame(seconds)
    count += 1
  }

  @hand.release(edit @world)
}

// A row of six beads that lies on a level plate, in silence.
fn loaded_plate(kind: Material) -> Stage {
  var stage = Stage { world: World(:empty) }
  stage.world.rig.reflectors.push(Reflector { from: vec2(-60, 20), to: vec2(60, 20) })
  for k in 0..6 { stage.world.pour(kind, vec2(F32(k) * 2 + 30, 17)) }
  stage.rest(1)
  stage
}

// For the rows of "The lift", once its plate has been raised by 25 mm.
fn Stage.expect_rows_lifted(edit self) {
  @rest(1)
  expect @world.beads.floating == 28
  expect @world.beads.all.count(bead => bead.material == :glass and bead.at.y < -12) == 4
  expect @world.rig.reflectors[0].center().y.is_near(-5, 0.001)
}

test "a gentle drag lifts the beads that float over a plate, whatever the frames" (
  speed: Gentle,
  first: Frame,
  later: List<Frame>,
) {
  set_time_limit(4m)
  var stage = Stage { world: Errand.lift.set_up() }
  stage.rest(1)
  stage.raise(vec2(30, 20), 25, speed, [first] + later)
  stage.expect_rows_lifted()
}

test "a gentle drag of a plate or of its end lifts the beads that lie on it, whatever the frames" (
  speed: Gentle,
  first: Frame,
  later: List<Frame>,
  kind: Material,
  is_by_end: Bool,
) {
  set_time_limit(4m)
  var stage = loaded_plate(kind)
  (x, height): (F32, F32) = if is_by_end { (60, 10) } else { (0, 60) }
  stage.raise(vec2(x, 20), height, speed, [first] + later)
  stage.rest(1)
  plate = stage.world.rig.reflectors[0]
  expect plate.to.y.is_near(20 - height, 0.001)
  expect stage.world.beads.all.all(bead => (bead.at - plate.nearest_point(bead.at)).y < -1.5)
}

// A plate that went by fits and starts through these frames would shake a bead out of the glass
// row.
test "a lift through long and short frames by turns doesn't shake the rows" {
  var stage = Stage { world: Errand.lift.set_up() }
  stage.rest(1)
  if each(false, true) {
    stage.raise(vec2(30, 20), 25, 34, [60, 21, 15, 10, 9, 13, 14, 116, 120])
  } else {
    stage.raise(vec2(30, 20), 25, 10, [8, 9, 10, 10, 26, 8, 144, 10, 12, 10, 22, 26, 147])
  }

  stage.expect_rows_lifted()
}

test "the limits that README.md gives hold for floating and for lying beads" {
  (speed, frames): (Int, List<Int>) =
    each((40, [17, 17, 16]), (35, [150, 17, 17]), (20, [280, 17, 17]))
  var floating = Stage { world: Errand.lift.set_up() }, lying = loaded_plate(:glass)
  floating.rest(1)
  floating.raise(vec2(30, 20), 25, speed, frames)
  floating.expect_rows_lifted()
  lying.raise(vec2(0, 20), 60, speed, frames)
  lying.rest(1)
  expect lying.world.beads.all.all(bead => bead.at.y < -41.5)
}

test "a plate keeps close to the pointer at any speed, and ends where it's let go" {
  (speed, frame_rate) = (each(10, 35, 60, 200, 900), each(10, 16, 60, 144))
  var stage = loaded_plate(:foam)
  stage.hand.press(edit stage.world, vec2(0, 20))
  var y: F32 = 20
  while y > -30 {
    y = max(y - F32(speed) / F32(frame_rate), -30)
    stage.hand.move(edit stage.world, vec2(0, y))
    stage.frame(1 / F64(frame_rate))
    expect stage.world.rig.reflectors[0].from.y - y < (if speed <= 35 { 1 } else { 6.01 })
  }

  stage.hand.release(edit stage.world)
  for _ in 0..12 { stage.frame(1.0 / 60) }
  plate = stage.world.rig.reflectors[0]
  expect plate.goal is none and (plate.center() - vec2(0, -30)).length() < 0.001
}

test "a slow frame gets three steps, unless a plate that isn't hurried needs more" {
  (jump, steps) = each((0.0, 3), (0.9, 3), (1.5, 5), (5.5, 9), (8.0, 3), (30.0, 3))
  var stage = loaded_plate(:foam)
  stage.hand.press(edit stage.world, vec2(0, 20))
  stage.hand.move(edit stage.world, vec2(0, 20 - F32(jump)))
  expect stage.pace.steps_after(each(0.15, 60.0), stage.world.rig) == steps
  expect stage.pace.steps_after(1.0 / 60, stage.world.rig) == 1
}
