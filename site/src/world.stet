// Everything in the chamber, and how it changes. Nothing here needs a GPU or a page.
import json { Json }
import math { tau }
import random
import shading { Vec2, vec2 }
import ./arranging
import ./beads { Beads, capacity }
import ./chamber
import ./fitting
import ./layouts { Layout }
import ./material { Material }
import ./motion
import ./rig { Rig }
import ./safety { SafeTrap }
import ./sound
import ./steering { Ladder, rungs_each_way }
import ./traps

pub const steps_per_second = 60
pub const step_seconds: F32 = 1.0 / 60.0

// More ladders than this would each be too weak to use.
pub const most_ladders = 5

// A ladder closes this share of the way to its goal at each step, which smooths a pointer's jerks.
const glide: F32 = 0.11

// In steps. That's enough to cross the chamber, so a ladder that's still short is being held back.
const longest_glide = 120

// A generator is kept as its numbers, since those can be proved to read back as they were written.
type RngState = (u64, u64, u64, u64) where it != (0, 0, 0, 0)

// `phase` is how far the sound has got through its cycle, slowed down enough to watch. `timed` has
// the rig and the ladders as they were when the timings were last worked out.
pub type World {
  pub rig: Rig,
  pub readonly ladders: List<Ladder>,
  pub readonly beads: Beads = Beads(),
  pub readonly phase: F32 = 0,
  pub readonly timed: (Rig, List<Ladder>) = (Rig {}, []),
  rng_state: RngState = random.new(1).stand_in(),
}
  // Only pouring changes which beads there are. A step just moves them.
  claim every method except [pour, stock, stock_ladder] { @beads.are_same_as(old @beads) }
  // There are never more than five ladders, and only these three methods can cost one.
  claim @ladders.size <= 5
  claim every method except [add_ladder, merge_into, remove_ladder] {
    @ladders.size == old @ladders.size
  }

pub World is Json {
  ladders as "foci"
  rng_state as "rng"
}

// A world with no beads in it.
pub fn World.of(take rig: Rig, take ladders: List<Ladder>) -> World {
  require ladders.size <= most_ladders

  var world = World { rig, ladders }
  world.retime()
  world
}

pub fn World.new(layout: Layout) -> World { World.of(layout.rig(), layout.ladders()) }

pub fn World.stocked(layout: Layout) -> World {
  var world = World(layout)
  world.stock()
  world
}

pub fn World.stock(edit self) {
  for ladder in copy @ladders { @stock_ladder(ladder) }
}

// Scatters beads along a ladder, with the heaviest where it's strongest.
fn World.stock_ladder(edit self, ladder: Ladder) {
  for rung in -rungs_each_way..=rungs_each_way {
    material: Material = match rung.abs() {
      0 => :glass
      1 => :wood
      else => :foam
    }

    at = ladder.rung(rung)
    count = [4, 5, 6, 5, 3][rung.abs()]

    // A rung may be too faint to use, or behind a reflector.
    grip = sound.listen(@rig.speakers, @rig.reflectors, at).sway(ladder.axis).length()
    if grip < 0.6 { continue }
    for k in 0..count {
      @pour(material, at + ladder.axis.perpendicular() * ((F32(k) - F32(count - 1) / 2) * 2.4))
    }
  }
}

pub fn World.pour(edit self, material: Material, at: Vec2) {
  claim @beads.poured == old @beads.poured + (if old @beads.floating < capacity { 1 } else { 0 })
  claim if @beads.poured > old @beads.poured { @beads.all.last()?.material == material }

  var rng = random.Rng.from_stand_in(@rng_state) else panic("a generator's state was all zeros")
  (x, y) = rng.normal32_pair()
  @rng_state = rng.stand_in()
  @beads.pour(material, chamber.nearest_in_air(at) + vec2(x, y) * 0.2, vec2(x, y) * 5)
}

pub fn World.steer(edit self, ladder: Int, goal: Vec2) {
  @ladders[ladder].goal = chamber.nearest_in_air(goal)
}

// Returns the new ladder's index. If there's no room for it, it replaces the emptiest of those that
// it would join anyway, and if there are none, it's refused.
pub fn World.add_ladder(edit self, place: Vec2) -> Int? {
  spec wanted = chamber.nearest_in_air(place)
  claim (result is none) == (old self).has_no_room_at(place)
  claim if result is some(index) {
    identical(@ladders[index].at, wanted) and @ladders.size == min(old @ladders.size + 1, 5)
  } else {
    identical(self, old self)
  }

  claim @keeps_ladders_clear_of(wanted, old @ladders)

  at = chamber.nearest_in_air(place)
  if @ladders.size >= most_ladders {
    if not @ladders.any(ladder => would_fight(ladder.at, at)) { return none }
    floating = @beads.all.filter(bead => not bead.is_fallen)
    @ladders.sort_by(ladder => {
      (would_fight(ladder.at, at), -floating.count(bead => (bead.at - ladder.at).length() < 20))
    })

    @ladders.truncate(most_ladders - 1)
  }

  @ladders.push(Ladder { at })
  @ladders.size - 1
}

// Whether there are five ladders, and one that's asked for here would be on none of them.
pub spec fn World.has_no_room_at(self, place: Vec2) -> Bool {
  wanted = chamber.nearest_in_air(place)
  @ladders.size == 5 and not (any other in @ladders { (other.at - wanted).length() <= 12 })
}

// Whether each of the ladders from `before` is still here, unless it was within 12 mm of a place.
pub spec fn World.keeps_ladders_clear_of(self, place: Vec2, before: [Ladder]) -> Bool {
  every ladder in before {
    (ladder.at - place).length() <= 12 or any kept in @ladders { identical(kept, ladder) }
  }
}

// Whether each ladder but the one that was `set_down`, which is now the last, is still here, unless
// that one is really within 12 mm of it.
pub spec fn World.has_only_joined(self, set_down: Int, before: [Ladder]) -> Bool {
  @ladders.last() is some(joiner) and every k, ladder in before {
    k == set_down
      or (ladder.at - joiner.at).length() <= 12
      or any kept in @ladders { identical(kept, ladder) }
  }
}

// Whether the parts, the timings, the ladders and the beads are all just as they are in another.
pub spec fn World.looks_same_as(self, other: World) -> Bool {
  identical(@rig, other.rig)
    and identical(@ladders, other.ladders)
    and identical(@beads, other.beads)
}

fn would_fight(one: Vec2, other: Vec2) -> Bool { (one - other).length() <= sound.wavelength }

// The ladder that was set down takes the place of any that it would only fight where it ends up. If
// it's not yet near them it skips ahead until it is, as anything might stop it on the way.
pub fn World.merge_into(edit self, index: Int) {
  spec set_down = (old @ladders)[index]
  claim @has_only_joined(index, old @ladders)
  claim if @ladders.size == old @ladders.size { identical(@ladders.last(), some(set_down)) }

  way = course(@ladders.remove(index), @rig)
  end = way[way.size - 1]
  rivals = @ladders.filter(other => would_fight(other.at, end.at))
  kept = way.first_where(stage => rivals.all(other => would_fight(other.at, stage.at))) else end
  @ladders.retain(other => not (would_fight(other.at, end.at) and would_fight(other.at, kept.at)))
  @ladders.push(kept)
}

// A ladder as it is now, and after each step until it has gone as far as it can.
fn course(ladder: Ladder, rig: Rig) -> List<Ladder> {
  var way: List<Ladder> = [ladder], ahead = copy ladder
  while ahead.goal is not none and way.size <= longest_glide {
    glide_on(edit ahead)
    fitting.fit(edit ahead, rig)
    way.push(ahead)
  }

  way
}

fn glide_on(edit ladder: Ladder) {
  goal = ladder.goal else return
  ladder.at = ladder.at.mix(goal, glide)
  if (goal - ladder.at).length() < 0.02 { ladder.goal = none }
}

pub fn World.remove_ladder(edit self, index: Int) {
  claim identical(@ladders, (old @ladders)[..index] + (old @ladders)[index + 1..])

  _ = @ladders.remove(index)
}

// The last ladder becomes the first.
pub fn World.rotate_ladders(edit self) {
  if @ladders.pop() is some(ladder) { @ladders.insert(0, ladder) }
}

// `steps_left` counts this step and the others that come before the pointer can move again.
pub fn World.step(edit self, steps_left: Int = 1) {
  @phase = (@phase + tau * 0.6 * step_seconds).floor_mod(tau)
  for edit reflector in @rig.reflectors { arranging.glide(edit reflector, steps_left) }

  // An echo can hold a ladder short of its goal for good. The goal goes when the parts are moved,
  // or it would pull the ladder off its row. A plate that's only finishing its glide doesn't count.
  is_rearranged = @timed.0.arrived() != @rig.arrived()
  for edit ladder in @ladders {
    if is_rearranged { ladder.goal = none }
    glide_on(edit ladder)
  }

  if @timed.0 != @rig or @timed.1 != @ladders { @retime() }
  motion.step(edit @beads, @rig, step_seconds)
}

pub fn World.safe_traps(self, jar: Material) -> List<SafeTrap> {
  claim every trap in result { traps.is_rightly_marked(trap, @rig, @beads.all, jar) }

  traps.find_safe(@rig, @ladders, @beads.all, jar)
}

fn World.retime(edit self) {
  for edit ladder in @ladders { fitting.fit(edit ladder, @rig) }
  steering.retime(edit @rig, @ladders)
  @timed = (@rig, @ladders)
}
