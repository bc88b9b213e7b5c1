// A helper for the tests that need no page. It plays in a world by a hand, as the page would.
import shading { Vec2 }
import ./errands { Attempt, Errand }
import ./gliding { StepInFrame }
import ./hand { Hand, Tool }
import ./material { Material }
import ./motion
import ./pace { Pace }
import ./world { World }

pub data Player { world: World, hand: Hand = Hand(), pace: Pace = Pace(), attempt: Attempt? = none }

// In millimeters.
pub type Shift = Int where -20 <= it <= 20

pub fn Player.new(take world: World) -> Player { Player { world } }

pub fn Player.on_errand(errand: Errand) -> Player {
  Player { world: errand.set_up(), attempt: Attempt(errand) }
}

fn Player.step(edit self, steps_left: Int) {
  @hand.step(edit @world)
  @world.step(StepInFrame { steps_left, is_hand_holding: @hand.is_holding() })
  if edit @attempt is some(trying) { trying.step(@world) }
}

pub fn Player.wait(edit self, steps: Int) {
  for _ in 0..steps { @step(1) }
}

pub fn Player.frame(edit self, seconds: F64) {
  for steps_left in reverse 1..=@pace.steps_after(seconds, @world.rig) { @step(steps_left) }
}

pub fn Player.press(edit self, tool: Tool, at: Vec2) {
  @hand.choose(tool)
  @hand.press(edit @world, at)
}

pub fn Player.move(edit self, at: Vec2) { @hand.move(edit @world, at) }
pub fn Player.release(edit self) { @hand.release(edit @world) }
pub fn Player.tap(edit self, tool: Tool, at: Vec2) { @drag(tool, at, at, 0) }

// Drags in a straight line, with one even move before each step.
pub fn Player.drag(edit self, tool: Tool, from: Vec2, to: Vec2, steps: Int) {
  @press(tool, from)
  for count in 1..=steps {
    @move(from.mix(to, F32(count) / F32(steps)))
    @wait(1)
  }

  @release()
}

// Drags along a path at some millimeters a second, with one move before each frame. The frames are
// in seconds, and go round and round their list.
pub fn Player.drag_along(
  edit self,
  tool: Tool,
  path: [Vec2],
  speed: F32,
  frames: [F64] = [1.0 / 60],
) {
  var at = path[0], count = 0
  @press(tool, at)
  for corner in path {
    while at != corner {
      seconds = frames[count % frames.size]
      stride = speed * F32(seconds)
      at = if (corner - at).length() <= stride {
        corner
      } else {
        at + motion.limited(corner - at, stride)
      }

      @move(at)
      @frame(seconds)
      count += 1
    }
  }

  @release()
}

pub fn Player.count_near(self, kind: Material, at: Vec2) -> Int {
  @world.beads.all.count(bead => bead.material == kind and (bead.at - at).length() < 5)
}

// The ladders' middles, from left to right.
pub fn Player.middles(self) -> List<(F32, F32)> {
  @world.ladders.map(ladder => (ladder.at.x, ladder.at.y)).sorted()
}
