// The ladders' rules: how one is asked for, sent somewhere, set down on others and removed. The
// world keeps the list, and steering.stet works out the timings that make it so.
import shading { Vec2, vec2 }
import ./beads { Bead }
import ./chamber
import ./fitting
import ./rig { Rig }
import ./sound

// More ladders than this would each be too weak to use.
pub const most_ladders = 5

// Past this many rungs from its middle, a ladder is too faint to count on.
pub const rungs_each_way = 4

// A ladder's load is the floating beads this near its middle, which takes in three rungs each way.
const load_reach: F32 = 20

// A ladder closes this share of the way to its goal at each step, which smooths a pointer's jerks.
const closing_share: F32 = 0.11

// In steps. That's enough to cross the chamber, so a ladder that's still short is being held back.
const longest_course = 120

// The speakers are asked for a trap `at` a ladder's middle. Their waves should cancel there while
// the air sways as hard as it can along `axis`. More quiet spots then line up along that axis,
// every half wavelength, and those are its rungs. `goal` is where it's been sent.
pub data Ladder { at: Vec2, axis: Vec2 = vec2(0, 1), goal: Vec2? = none }

// Where a rung should be, counting from the middle. Waves stretch a little as they pass through
// one.
pub fn Ladder.rung(self, number: Int) -> Vec2 {
  @at + @axis * (F32(number) * sound.wavelength * 0.53)
}

pub fn Ladder.rungs(self) -> List<Vec2> {
  List.filled_by(2 * rungs_each_way + 1, k => @rung(k - rungs_each_way))
}

// Two ladders that were this near would only spoil each other's traps.
fn Ladder.would_fight(self, other: Ladder) -> Bool { (@at - other.at).length() <= sound.wavelength }

fn Ladder.load(self, beads: [Bead]) -> Int {
  beads.count(bead => not bead.is_fallen and (bead.at - @at).length() < load_reach)
}

pub fn Ladder.send(edit self, goal: Vec2) { @goal = chamber.nearest_in_air(goal) }

fn Ladder.approach_goal(edit self) {
  goal = @goal else return
  @at = @at.mix(goal, closing_share)
  if (goal - @at).length() < 0.02 { @goal = none }
}

// An echo can hold a ladder short of its goal for good. The goal goes when the parts are moved, or
// it would pull the ladder off its row.
pub fn step(edit ladders: [Ladder], is_rearranged: Bool) {
  for edit ladder in ladders {
    if is_rearranged { ladder.goal = none }
    ladder.approach_goal()
  }
}

// The ladder that the arrow keys move is the last in the list. So a ladder becomes that one when
// it's added or set down.
pub fn keyed(ladders: [Ladder]) -> edit Ladder? { ladders.last() }

pub fn key_next(edit ladders: List<Ladder>) {
  if ladders.pop() is some(ladder) { ladders.insert(0, ladder) }
}

pub fn nudge_keyed(edit ladders: [Ladder], by: Vec2) {
  if edit keyed(edit ladders) is some(ladder) { ladder.send((ladder.goal else ladder.at) + by) }
}

// Returns the new ladder's index. If there's no room for it, it replaces one that it would join
// anyway, and if there are none, it's refused.
pub fn add(edit ladders: List<Ladder>, place: Vec2, beads: [Bead]) -> Int? {
  proved require ladders.size <= 5

  spec wanted = chamber.nearest_in_air(place)
  claim (result is none) == has_no_room_at(old ladders, place)
  claim if result is some(index) {
    identical(ladders[index].at, wanted) and ladders.size == min(old ladders.size + 1, 5)
  } else {
    identical(ladders, old ladders)
  }

  claim keeps_those_clear_of(wanted, old ladders, ladders)

  added = Ladder { at: chamber.nearest_in_air(place) }
  if ladders.size >= most_ladders {
    if not ladders.any(other => other.would_fight(added)) { return none }
    drop_emptiest_rival(edit ladders, added, beads)
  }

  ladders.push(added)
  ladders.size - 1
}

// This leaves the others in order of load too, with any rivals last. That can be seen, since the
// keys go through the ladders in the list's order, and the timings and the show depend on it.
fn drop_emptiest_rival(edit ladders: List<Ladder>, added: Ladder, beads: [Bead]) {
  ladders.sort_by(other => (other.would_fight(added), -other.load(beads)))
  ladders.truncate(most_ladders - 1)
}

// The ladder takes the place of any that it would fight where it ends up. If it's not yet near them
// it skips ahead until it is, as anything might stop it on the way.
pub fn set_down(edit ladders: List<Ladder>, index: Int, rig: Rig) {
  spec held = (old ladders)[index]
  claim has_only_joined(index, old ladders, ladders)
  claim if ladders.size == old ladders.size { identical(ladders.last(), some(held)) }
  claim ladders.last() is some(joiner) and is_on_course(joiner, held, rig)

  way = course(ladders.remove(index), rig)
  end = way[way.size - 1]
  rivals = ladders.filter(other => other.would_fight(end))
  ladders.retain(other => not other.would_fight(end))
  ladders.push(way.first_where(ahead => rivals.all(other => other.would_fight(ahead))) else end)
}

// A ladder as it is now, and after each step until it has gone as far as it can.
fn course(ladder: Ladder, rig: Rig) -> List<Ladder> {
  claim 1 <= result.size <= 121
  claim every steps, ahead in result { identical(ahead, after_steps(ladder, steps, rig)) }

  var way: List<Ladder> = [ladder], ahead = copy ladder
  while ahead.goal is not none and way.size <= longest_course {
    invariant 1 <= way.size <= 121 and identical(ahead, way[way.size - 1])

    ahead.approach_goal()
    ahead = fitting.fitted(ahead, rig)
    way.push(ahead)
  }

  way
}

// Whether there are five ladders, and one that's asked for here would be on none of them.
pub spec fn has_no_room_at(ladders: [Ladder], place: Vec2) -> Bool {
  wanted = chamber.nearest_in_air(place)
  ladders.size == 5 and not (any other in ladders { (other.at - wanted).length() <= 12 })
}

// Whether each of the ladders from `before` is still there, unless it was within 12 mm of a place.
pub spec fn keeps_those_clear_of(place: Vec2, before: [Ladder], after: [Ladder]) -> Bool {
  every ladder in before {
    (ladder.at - place).length() <= 12 or any kept in after { identical(kept, ladder) }
  }
}

// Whether each ladder but the one that was `held`, which is now the last, is still there, unless
// that one is really within 12 mm of it.
pub spec fn has_only_joined(held: Int, before: [Ladder], after: [Ladder]) -> Bool {
  after.last() is some(joiner) and every k, ladder in before {
    k == held
      or (ladder.at - joiner.at).length() <= 12
      or any kept in after { identical(kept, ladder) }
  }
}

// Whether a ladder is the one that was `held`, or what up to two seconds' steps would make of that.
pub spec fn is_on_course(ladder: Ladder, held: Ladder, rig: Rig) -> Bool {
  any steps in 0..=120 { identical(ladder, after_steps(held, steps, rig)) }
}

// At each step a ladder that has a goal goes 11% of the way there, as far as the rig lets it.
spec fn after_steps(ladder: Ladder, steps: Int, rig: Rig) -> Ladder {
  if steps <= 0 { return ladder }
  before = after_steps(ladder, steps - 1, rig)
  goal = before.goal else return before
  at = before.at.mix(goal, 0.11)
  has_arrived = (goal - at).length() < 0.02
  fitting.fitted(Ladder { ..before, at, goal: if has_arrived { none } else { goal } }, rig)
}
