// Everything in the chamber, and how it changes. Nothing here needs a GPU or a page.
import json { Json }
import math { tau }
import random
import shading { Vec2, vec2 }
import ./beads { Beads, capacity }
import ./chamber
import ./fitting
import ./gliding { StepInFrame }
import ./ladders { Ladder, most_ladders, rungs_each_way }
import ./layouts { Layout }
import ./material { Material }
import ./motion
import ./rig { Rig }
import ./safety { SafeTrap }
import ./sound
import ./steering
import ./traps

pub const steps_per_second = 60
pub const step_seconds: F32 = 1.0 / 60.0

// A generator is kept as its numbers, since those can be proved to read back as they were written.
type RngState = (u64, u64, u64, u64) where it != (0, 0, 0, 0)

// `phase` is how far the sound has got through its cycle, slowed down enough to watch. `timed` has
// the rig and the ladders as they were when the timings were last worked out. It's a pair and not a
// record, since a bench's text has it as one.
pub type World {
  pub rig: Rig,
  pub readonly ladders: List<Ladder>,
  pub readonly beads: Beads = Beads(),
  pub readonly phase: F32 = 0,
  pub readonly timed: (Rig, List<Ladder>) = (Rig {}, []),
  rng_state: RngState = random.new(1).stand_in(),
}
  // Only pouring changes which beads there are. A step just moves them.
  claim every method except [pour, stock, stock_ladder] { @beads.are_same_as(old @beads) }
  // There are never more than five ladders, and only these three methods can cost one.
  claim @ladders.size <= 5
  claim every method except [add_ladder, set_down_ladder, remove_ladder] {
    @ladders.size == old @ladders.size
  }

pub World is Json {
  ladders as "foci"
  rng_state as "rng"
}

// A world with no beads in it.
pub fn World.of(take rig: Rig, take ladders: List<Ladder>) -> World {
  require ladders.size <= most_ladders

  var world = World { rig, ladders }
  world.retime()
  world
}

pub fn World.new(layout: Layout) -> World { World.of(layout.rig(), layout.ladders()) }

pub fn World.stocked(layout: Layout) -> World {
  var world = World(layout)
  world.stock()
  world
}

pub fn World.stock(edit self) {
  for ladder in copy @ladders { @stock_ladder(ladder) }
}

// Scatters beads along a ladder, with the heaviest where it's strongest.
fn World.stock_ladder(edit self, ladder: Ladder) {
  for rung in -rungs_each_way..=rungs_each_way {
    material: Material = match rung.abs() {
      0 => :glass
      1 => :wood
      else => :foam
    }

    at = ladder.rung(rung)
    count = [4, 5, 6, 5, 3][rung.abs()]

    // A rung may be too faint to use, or behind a reflector.
    grip = sound.listen(@rig.speakers, @rig.reflectors, at).sway(ladder.axis).length()
    if grip < 0.6 { continue }
    for k in 0..count {
      @pour(material, at + ladder.axis.perpendicular() * ((F32(k) - F32(count - 1) / 2) * 2.4))
    }
  }
}

pub fn World.pour(edit self, material: Material, at: Vec2) {
  claim @beads.poured == old @beads.poured + (if old @beads.floating < capacity { 1 } else { 0 })
  claim if @beads.poured > old @beads.poured { @beads.all.last()?.material == material }

  var rng = random.Rng.from_stand_in(@rng_state) else panic("a generator's state was all zeros")
  (x, y) = rng.normal32_pair()
  @rng_state = rng.stand_in()
  @beads.pour(material, chamber.nearest_in_air(at) + vec2(x, y) * 0.2, vec2(x, y) * 5)
}

// ladders.stet has the rules behind these.
pub fn World.steer(edit self, index: Int, goal: Vec2) { @ladders[index].send(goal) }
pub fn World.nudge_keyed_ladder(edit self, by: Vec2) { ladders.nudge_keyed(edit @ladders, by) }
pub fn World.key_next_ladder(edit self) { ladders.key_next(edit @ladders) }
pub fn World.set_down_ladder(edit self, index: Int) { ladders.set_down(edit @ladders, index, @rig) }

pub fn World.add_ladder(edit self, place: Vec2) -> Int? {
  claim if result is none { identical(self, old self) }

  ladders.add(edit @ladders, place, @beads.all)
}

pub fn World.remove_ladder(edit self, index: Int) {
  claim identical(@ladders, (old @ladders)[..index] + (old @ladders)[index + 1..])

  _ = @ladders.remove(index)
}

// Whether the parts, the timings, the ladders and the beads are all just as they are in another.
pub spec fn World.looks_same_as(self, other: World) -> Bool {
  identical(@rig, other.rig)
    and identical(@ladders, other.ladders)
    and identical(@beads, other.beads)
}

pub fn World.step(edit self, in_frame: StepInFrame = StepInFrame {}) {
  @phase = (@phase + tau * 0.6 * step_seconds).floor_mod(tau)
  for edit plate in @rig.reflectors { gliding.step(edit plate, in_frame) }

  (timed_rig, timed_ladders) = @timed
  ladders.step(edit @ladders, is_rearranged: gliding.differ_on_arrival(timed_rig, @rig))
  if timed_rig != @rig or timed_ladders != @ladders { @retime() }
  motion.step(edit @beads, @rig, step_seconds)
}

pub fn World.safe_traps(self, jar: Material) -> List<SafeTrap> {
  claim every trap in result { traps.is_rightly_marked(trap, @rig, @beads.all, jar) }

  traps.find_safe(@rig, @ladders, @beads.all, jar)
}

fn World.retime(edit self) {
  for edit ladder in @ladders { ladder = fitting.fitted(ladder, @rig) }
  steering.retime(edit @rig, @ladders)
  @timed = (@rig, @ladders)
}
