// Plates that are dragged as a page sees it, with one move of the pointer before each frame.
import shading { Vec2, vec2 }
import ./errands { Errand }
import ./hand { Hand }
import ./material { Material }
import ./rig { Reflector }
import ./world { World }

type Stage { world: World, hand: Hand = Hand(), pace: Pace = Pace() }

fn Stage.frame(edit self, seconds: F64) {
  for _ in 0..@pace.steps_after(seconds) { @world.step() }
}

fn Stage.rest(edit self, seconds: Int) {
  for _ in 0..seconds * 60 { @frame(1.0 / 60) }
}

// In millimeters a second, and in milliseconds.
type Gentle = Int where 10 <= it <= 35
type Frame = Int where 8 <= it <= 150

// Drags straight up. The frames go round and round their list.
fn Stage.raise(edit self, from: Vec2, height: F32, speed: Int, frames: [Int]) {
  @hand.press(edit @world, from)
  var risen: F32 = 0, count = 0
  while risen < height {
    seconds = F64(frames[count % frames.size]) / 1000
    risen = min(risen + F32(F64(speed) * seconds), height)
    @hand.move(edit @world, from - vec2(0, risen))
    @frame(seconds)
    count += 1
  }

  @hand.release(edit @world)
}

// A row of six beads that lies on a level plate, in silence.
fn loaded_plate(kind: Material) -> Stage {
  var stage = Stage { world: World(:empty) }
  stage.world.rig.reflectors.push(Reflector { from: vec2(-60, 20), to: vec2(60, 20) })
  for k in 0..6 { stage.world.pour(kind, vec2(F32(k) * 2 + 30, 17)) }
  stage.rest(1)
  stage
}

test "a gentle drag lifts the beads that float over a plate, whatever the frames" (
  speed: Gentle,
  first: Frame,
  later: List<Frame>,
) {
  set_time_limit(4m)
  var stage = Stage { world: Errand.lift.set_up() }
  stage.rest(1)
  stage.raise(vec2(30, 20), 25, speed, [first] + later)
  stage.rest(1)
  expect stage.world.beads.floating == 28
  expect stage.world.beads.all.count(bead => bead.material == :glass and bead.at.y < -12) == 4
  expect stage.world.rig.reflectors[0].center().y.is_near(-5, 0.001)
}

test "a gentle drag of a plate or of its end lifts the beads that lie on it, whatever the frames" (
  speed: Gentle,
  first: Frame,
  later: List<Frame>,
  kind: Material,
  is_by_end: Bool,
) {
  set_time_limit(4m)
  var stage = loaded_plate(kind)
  (x, height): (F32, F32) = if is_by_end { (60, 10) } else { (0, 60) }
  stage.raise(vec2(x, 20), height, speed, [first] + later)
  stage.rest(1)
  plate = stage.world.rig.reflectors[0]
  expect plate.to.y.is_near(20 - height, 0.001)
  expect stage.world.beads.all.all(bead => (bead.at - plate.nearest_point(bead.at)).y < -1.5)
}
