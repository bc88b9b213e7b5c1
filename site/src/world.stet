// Everything in the chamber, and how it changes. Nothing here needs a GPU or a page.
import json { Json }
import math { tau }
import random
import shading { Vec2, vec2 }
import ./arranging
import ./beads { Beads, capacity }
import ./chamber
import ./fitting
import ./layouts { Layout }
import ./material { Material }
import ./motion
import ./rig { Rig }
import ./safety { SafeTrap }
import ./sound
import ./steering { Focus, rungs_each_way }
import ./traps

pub const steps_per_second = 60
pub const step_seconds: F32 = 1.0 / 60.0

// More ladders than this would each be too weak to use.
pub const most_foci = 5

// A focus closes this share of the way to its goal at each step, which smooths a pointer's jerks.
const glide: F32 = 0.11

// In steps. That's enough to cross the chamber, so a focus that's still short is being held back.
const longest_glide = 120

// A generator is kept as its numbers, since those can be proved to read back as they were written.
type RngState = (u64, u64, u64, u64) where it != (0, 0, 0, 0)

// `phase` is how far the sound has got through its cycle, slowed down enough to watch. `timed` has
// the rig and the foci as they were when the timings were last worked out.
pub type World {
  pub rig: Rig,
  pub readonly foci: List<Focus>,
  pub readonly beads: Beads = Beads(),
  pub readonly phase: F32 = 0,
  pub readonly timed: (Rig, List<Focus>) = (Rig {}, []),
  rng_state: RngState = random.new(1).stand_in(),
}
  // Only pouring changes which beads there are. A step just moves them.
  claim every method except [pour, stock, stock_ladder] { @beads.are_same_as(old @beads) }
  // There are never more than five ladders, and only these three methods can cost one.
  claim @foci.size <= 5
  claim every method except [add_focus, merge_into, remove_focus] { @foci.size == old @foci.size }

pub World is Json { rng_state as "rng" }

// A world with no beads in it.
pub fn World.of(take rig: Rig, take foci: List<Focus>) -> World {
  require foci.size <= most_foci

  var world = World { rig, foci }
  world.retime()
  world
}

pub fn World.new(layout: Layout) -> World { World.of(layout.rig(), layout.foci()) }

pub fn World.stocked(layout: Layout) -> World {
  var world = World(layout)
  world.stock()
  world
}

pub fn World.stock(edit self) {
  for focus in copy @foci { @stock_ladder(focus) }
}

// Scatters beads along a ladder, with the heaviest where it's strongest.
fn World.stock_ladder(edit self, focus: Focus) {
  for rung in -rungs_each_way..=rungs_each_way {
    material: Material = match rung.abs() {
      0 => :glass
      1 => :wood
      else => :foam
    }

    at = focus.rung(rung)
    count = [4, 5, 6, 5, 3][rung.abs()]

    // A rung may be too faint to use, or behind a reflector.
    grip = sound.listen(@rig.speakers, @rig.reflectors, at).sway(focus.axis).length()
    if grip < 0.6 { continue }
    for k in 0..count {
      @pour(material, at + focus.axis.perpendicular() * ((F32(k) - F32(count - 1) / 2) * 2.4))
    }
  }
}

pub fn World.pour(edit self, material: Material, at: Vec2) {
  claim @beads.poured == old @beads.poured + (if old @beads.floating < capacity { 1 } else { 0 })
  claim if @beads.poured > old @beads.poured { @beads.all.last()?.material == material }

  var rng = random.Rng.from_stand_in(@rng_state) else panic("a generator's state was all zeros")
  (x, y) = rng.normal32_pair()
  @rng_state = rng.stand_in()
  @beads.pour(material, chamber.nearest_in_air(at) + vec2(x, y) * 0.2, vec2(x, y) * 5)
}

pub fn World.steer(edit self, focus: Int, goal: Vec2) {
  @foci[focus].goal = chamber.nearest_in_air(goal)
}

// Returns the new focus's index. If there's no room for it, it replaces the emptiest of those that
// it would join anyway, and if there are none, it's refused.
pub fn World.add_focus(edit self, place: Vec2) -> Int? {
  spec wanted = chamber.nearest_in_air(place)
  claim (result is none) == (old self).has_no_room_at(place)
  claim if result is some(index) {
    identical(@foci[index].at, wanted) and @foci.size == min(old @foci.size + 1, 5)
  } else {
    identical(self, old self)
  }

  claim @keeps_ladders_clear_of(wanted, old @foci)

  at = chamber.nearest_in_air(place)
  if @foci.size >= most_foci {
    if not @foci.any(focus => would_fight(focus.at, at)) { return none }
    floating = @beads.all.filter(bead => not bead.is_fallen)
    @foci.sort_by(focus => {
      (would_fight(focus.at, at), -floating.count(bead => (bead.at - focus.at).length() < 20))
    })

    @foci.truncate(most_foci - 1)
  }

  @foci.push(Focus { at })
  @foci.size - 1
}

// Whether there are five ladders, and one that's asked for here would be on none of them.
pub spec fn World.has_no_room_at(self, place: Vec2) -> Bool {
  wanted = chamber.nearest_in_air(place)
  @foci.size == 5 and not (any other in @foci { (other.at - wanted).length() <= 12 })
}

// Whether each of the ladders from `before` is still here, unless it was within 12 mm of a place.
pub spec fn World.keeps_ladders_clear_of(self, place: Vec2, before: [Focus]) -> Bool {
  every ladder in before {
    (ladder.at - place).length() <= 12 or any kept in @foci { identical(kept, ladder) }
  }
}

// Whether each ladder but the one that was `set_down`, which is now the last, is still here, unless
// that one is really within 12 mm of it.
pub spec fn World.has_only_joined(self, set_down: Int, before: [Focus]) -> Bool {
  @foci.last() is some(joiner) and every k, ladder in before {
    k == set_down
      or (ladder.at - joiner.at).length() <= 12
      or any kept in @foci { identical(kept, ladder) }
  }
}

// Whether the parts, the timings, the ladders and the beads are all just as they are in another.
pub spec fn World.looks_same_as(self, other: World) -> Bool {
  identical(@rig, other.rig) and identical(@foci, other.foci) and identical(@beads, other.beads)
}

fn would_fight(one: Vec2, other: Vec2) -> Bool { (one - other).length() <= sound.wavelength }

// The focus that was set down takes the place of any that it would only fight where it ends up. If
// it's not yet near them it skips ahead until it is, as anything might stop it on the way.
pub fn World.merge_into(edit self, index: Int) {
  spec set_down = (old @foci)[index]
  claim @has_only_joined(index, old @foci)
  claim if @foci.size == old @foci.size { identical(@foci.last(), some(set_down)) }

  way = course(@foci.remove(index), @rig)
  end = way[way.size - 1]
  rivals = @foci.filter(other => would_fight(other.at, end.at))
  kept = way.first_where(stage => rivals.all(other => would_fight(other.at, stage.at))) else end
  @foci.retain(other => not (would_fight(other.at, end.at) and would_fight(other.at, kept.at)))
  @foci.push(kept)
}

// A focus as it is now, and after each step until it has gone as far as it can.
fn course(focus: Focus, rig: Rig) -> List<Focus> {
  var way: List<Focus> = [focus], ahead = copy focus
  while ahead.goal is not none and way.size <= longest_glide {
    glide_on(edit ahead)
    fitting.fit(edit ahead, rig)
    way.push(ahead)
  }

  way
}

fn glide_on(edit focus: Focus) {
  goal = focus.goal else return
  focus.at = focus.at.mix(goal, glide)
  if (goal - focus.at).length() < 0.02 { focus.goal = none }
}

pub fn World.remove_focus(edit self, index: Int) {
  claim identical(@foci, (old @foci)[..index] + (old @foci)[index + 1..])

  _ = @foci.remove(index)
}

// The last focus becomes the first.
pub fn World.rotate_foci(edit self) {
  if @foci.pop() is some(focus) { @foci.insert(0, focus) }
}

// `steps_left` counts this step and the others that come before the pointer can move again.
pub fn World.step(edit self, steps_left: Int = 1) {
  @phase = (@phase + tau * 0.6 * step_seconds).floor_mod(tau)
  for edit reflector in @rig.reflectors { arranging.glide(edit reflector, steps_left) }

  // An echo can hold a focus short of its goal for good. The goal goes when the parts are moved, or
  // it would pull the focus off its row. A plate that's only finishing its glide doesn't count.
  is_rearranged = @timed.0.arrived() != @rig.arrived()
  for edit focus in @foci {
    if is_rearranged { focus.goal = none }
    glide_on(edit focus)
  }

  if @timed.0 != @rig or @timed.1 != @foci { @retime() }
  motion.step(edit @beads, @rig, step_seconds)
}

pub fn World.safe_traps(self, jar: Material) -> List<SafeTrap> {
  claim every trap in result { traps.is_rightly_marked(trap, @rig, @beads.all, jar) }

  traps.find_safe(@rig, @foci, @beads.all, jar)
}

fn World.retime(edit self) {
  for edit focus in @foci { fitting.fit(edit focus, @rig) }
  steering.retime(edit @rig, @foci)
  @timed = (@rig, @foci)
}
