// A show that the chamber puts on by itself. It has no more power than the tinkerer has: it only
// sets goals for the ladders, and pours.
import math { pi, tau }
import shading { Vec2, cos, direction, sin, smoothstep, vec2 }
import ./material { Material }
import ./world { World, steps_per_second }

// The show stops pouring when this many beads float, so that the bands stay in view.
const crowded = 230

pub table Act | seconds: Int | caption: Str {
  swell       | 10           | "Only the timings change. Watch the dials turn as the rows rise and sink."
  garland     | 9            | "Foam is so light that it strings out along the quiet lines."
  carousel    | 14           | "Every speaker serves every trap at once."
  hurry       | 6            | "Too fast! The heavy beads can't keep up."
  refill      | 10           | "Fresh beads slide into the still places between the bands."
  weave       | 14           | "A green ring marks a trap that pushes back from all sides."
}

// `homes` has the places where the ladders began, to which each act returns them. `steps` counts
// from the start of this act.
pub type Show { homes: List<Vec2>, acts_done: Int = 0, steps: Int = 0 }

pub data Spout { at: Vec2, kind: Material, steps_between: Int }

pub fn Show.new(world: World) -> Show { Show { homes: world.ladders.map(ladder => ladder.at) } }

pub fn Show.act(self) -> Act { Act.all[@acts_done % Act.all.size] }

fn Show.progress(self) -> F32 { F32(@steps) / F32(@act().seconds * steps_per_second) }

pub fn Show.step(edit self, edit world: World) {
  for index, home in @homes { world.steer(index, home + @offset(F32(index))) }
  if @spout(world) is some(spout) and @steps % spout.steps_between == 0 {
    world.pour(spout.kind, spout.at)
  }

  @steps += 1
  if @progress() >= 1 { (@acts_done, @steps) = (@acts_done + 1, 0) }
}

// How far from its home a dancer should be.
fn Show.offset(self, dancer: F32) -> Vec2 {
  turn = @progress() * tau
  figure = match @act() {
    :swell => vec2(0, 14 * sin(2 * turn + dancer * 2.1))
    :carousel => direction(3 * turn + dancer * 0.9) * vec2(11, 13)
    :hurry => vec2(15 * sin(6 * turn), 0)
    :weave => vec2(10 * sin(2 * turn), 11 * sin(4 * turn) * cos(dancer * pi))
    :garland | :refill => vec2(0, 0)
  }

  figure * (smoothstep(0, 0.15, @progress()) * smoothstep(1, 0.85, @progress()))
}

// Where the show is pouring, if it is.
pub fn Show.spout(self, world: World) -> Spout? {
  if @act() is not :garland | :refill or world.beads.floating >= crowded { return none }

  // The jar visits each ladder in turn.
  visits = @progress() * F32(@homes.size)
  home = try @homes.get(visits.floor().to_int_clamped())
  through = shading.fract(visits) * 2 - 1
  if @act() == :garland {
    height = shading.random(@acts_done) * 24 - 32 + visits.floor() * 19
    return Spout { at: home + vec2(through * 20, height), kind: :foam, steps_between: 5 }
  }

  kind: Material = if through.abs() < 0.3 { :glass } else { :wood }
  Spout { at: home + vec2(0, through * 15), kind, steps_between: 10 }
}
