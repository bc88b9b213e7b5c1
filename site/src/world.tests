import ./beads { Bead }
import ./errands { Errand }
import ./rig { Reflector, Speaker }

fn World.run(edit self, seconds: Int) {
  for _ in 0..seconds * steps_per_second { @step() }
}

// Expects these counts of floating and fallen beads on every frame of the next two seconds.
fn World.expect_steady(edit self, floating: Int, fallen: Int) {
  for _ in 0..2 * steps_per_second {
    @step()
    expect (@beads.floating, @beads.fallen, @beads.poured) == (floating, fallen, floating + fallen)
  }
}

fn World.has_ring_around(self, at: Vec2) -> Bool {
  @safe_traps(:foam).any(trap => (trap.at - at).length() < 1.5)
}

// Two banks, five seconds after a reflector was stood through its middle ladder.
fn divided_banks(lean: F32) -> World {
  var world = World.stocked(:banks)
  world.rig.reflectors.push(Reflector { from: vec2(-lean, -20), to: vec2(lean, 20) })
  world.run(5)
  world
}

test "rows that hang beside an upright or a leaning reflector are all floating" {
  var world = divided_banks(each(0.0, 2.0))
  world.expect_steady(126, 0)
}

test "an upright reflector takes the rings that would be inside it, and no others" {
  world = divided_banks(0)
  rings = world.safe_traps(:foam).map(trap => trap.at)
  expect not rings.any(at => at.x.abs() <= 1.6 and at.y.abs() <= 20)
  expect world.has_ring_around(vec2(0, -25)) and world.has_ring_around(vec2(0, 25))
  expect (rings.count(at => at.x < -40), rings.count(at => at.x > 40)) == (9, 9)
}

test "a ladder that's carried up to the wall never has a ring where a bead wouldn't fit" {
  var world = Errand.wall.set_up()
  expect world.has_ring_around(vec2(-50, 14))
  for frame in 1..=9 * steps_per_second {
    carried = min(F32(frame) * step_seconds / 4, 1)
    world.steer(0, vec2(-50, 14).mix(vec2(-1, 14), carried))
    world.step()
    rings = world.safe_traps(:foam).map(trap => trap.at)
    expect rings.all(at => (at - vec2(0, at.y.clamp(2, 38))).length() > 1.6)
  }
}

test "the rows above the echo plate float, and the lowest have their rings" {
  var world = World.stocked(:echo)
  world.run(2)
  world.expect_steady(56, 0)
  expect world.has_ring_around(vec2(-24, 17)) and world.has_ring_around(vec2(24, 17))
}

test "a glass bead that comes to rest on a level reflector has fallen" {
  var world = World(:empty)
  world.rig.reflectors.push(Reflector { from: vec2(-20, 0), to: vec2(20, 0) })
  world.pour(:glass, vec2(0, -10))
  world.run(2)
  world.expect_steady(0, 1)
  expect world.beads.all[0].at.y.is_near(-1.6, 0.05)
}

test "beads that are wedged and piled in a narrow V have fallen" {
  var world = World(:empty)
  for top in [vec2(-4, -20), vec2(4, -20)] {
    world.rig.reflectors.push(Reflector { from: top, to: vec2(0, 20) })
  }

  for _ in 0..10 {
    world.pour(:foam, vec2(0, -10))
    world.run(1)
  }

  world.run(2)
  world.expect_steady(0, 10)
  expect world.beads.all.all(bead => bead.at.y < 20)
}

test "foam that's pinched in a narrow V under glass isn't pushed through a plate" {
  var world = World(:empty)
  for top in [vec2(-4, -40), vec2(4, -40)] {
    world.rig.reflectors.push(Reflector { from: top, to: vec2(0, 30) })
  }

  for k in 0..40 {
    world.pour(if k < 10 { :foam } else { :glass }, vec2(0, -35))
    for _ in 0..3 { world.step() }
  }

  world.run(3)
  expect world.beads.all.count(bead => bead.at.y > 30) == 0
}

// Generated numbers lean toward 0 and the ends of their range, where the exact cases are.
type Hundredths = Int where -100 <= it <= 100
type Handful = List<Material> where it.size <= 16

fn scaled(share: Hundredths, most: F32) -> F32 { F32(share) / 100 * most }

// The plate ends beyond the last rows, so there's nowhere on it that a bead could stay in silence.
test "no bead is fallen above the tray if the only reflector is a steep one" (
  shift: Hundredths,
  lean: Hundredths,
  extra: Handful,
) {
  set_time_limit(4m)
  var world = World.of(Layout.banks.rig(), [Ladder { at: Vec2.zero() }])
  world.stock()
  (center, half) = (vec2(scaled(shift, 5), 0), vec2(scaled(lean, 20), 48))
  world.rig.reflectors.push(Reflector { from: center - half, to: center + half })
  for frame in 0..2 * steps_per_second {
    if frame % 4 == 0 and extra.get(frame / 4) is some(kind) { world.pour(kind, vec2(3, -1)) }
    world.step()
    expect world.beads.all.all(bead => bead.is_fallen == (bead.at.y > chamber.tray_top))
  }
}

// The plates meet at a corner, which may be a cup, a narrow wedge, an overhang or a peak.
test "in silence, beads that are at rest have fallen, and those in free fall haven't" (
  left: (Hundredths, Hundredths),
  right: (Hundredths, Hundredths),
  handful: Handful,
) {
  var world = World(:empty)
  for (x, y) in [left, right] {
    end = vec2(scaled(x, 30), scaled(y, 30) - 15)
    if end.length() >= 10 {
      world.rig.reflectors.push(Reflector { from: Vec2.zero(), to: end })
    }
  }

  for kind in handful {
    world.pour(kind, vec2(0, -12))
    for _ in 0..6 { world.step() }
  }

  world.run(4)
  before = world.beads.all.map(bead => bead.at)
  world.run(1)
  for index, bead in world.beads.all {
    if (bead.at - before[index]).length() < 0.01 { expect bead.is_fallen }
  }

  world.rig.reflectors.clear()
  world.step()
  expect world.beads.all.all(bead => not bead.is_fallen or bead.at.y > chamber.tray_top)
}

// Draws plates in one of the six orders that three have.
fn World.draw_in_order(edit self, take plates: List<Reflector>, order: Int) {
  @rig.reflectors.push(plates.remove(order / 2))
  @rig.reflectors.push(plates.remove(order % 2))
  @rig.reflectors.append(plates)
}

test "in silence, beads that are jammed between two close plates above a third have fallen" {
  set_time_limit(2m)
  var world = World(:empty)
  plates: List<Reflector> = [
    Reflector { from: vec2(4, 18), to: vec2(2, -20) },
    Reflector { from: vec2(0, -24), to: vec2(0, 20) },
    Reflector { from: vec2(20, 16), to: vec2(-8, -18) },
  ]
  world.draw_in_order(plates, each(0..6))
  (kind, count) = (each(Material.foam, :glass), each(1, 31))
  for _ in 0..count {
    world.pour(kind, vec2(1, -12))
    for _ in 0..3 { world.step() }
  }

  world.run(10)
  world.expect_steady(0, count)
}

type Order = Int where 0 <= it < 6

// Two plates make a slot, which may be narrower than a bead and lean any way, and a third crosses
// it. A bead that stays put may still be rattling from side to side, so this goes by places alone.
test "in silence, a bead that stays put among three crossed plates has fallen on every frame" (
  width: Hundredths,
  leans: (Hundredths, Hundredths),
  slope: Hundredths,
  order: Order,
  first: Material,
  handful: Handful,
) {
  set_time_limit(4m)
  var world = World(:empty)
  side = vec2(1.3 + scaled(width, 1), 0)
  plates: List<Reflector> = [
    (-side, vec2(scaled(leans.0, 4), 20)),
    (side, vec2(scaled(leans.0, 4) + scaled(leans.1, 3), 20)),
    (vec2(0, 3), vec2(10, scaled(slope, 30))),
  ].map(((center, half)) => Reflector { from: center - half, to: center + half })
  world.draw_in_order(plates, order)
  for kind in [first] + handful {
    world.pour(kind, vec2(0, -2))
    for _ in 0..3 { world.step() }
  }

  world.run(4)
  var seen = List<List<Bead>>()
  for _ in 0..steps_per_second {
    world.step()
    seen.push(world.beads.all)
  }

  for index, bead in world.beads.all {
    if seen.all(beads => (beads[index].at - bead.at).length() < 0.3) {
      expect seen.all(beads => beads[index].is_fallen)
    }
  }
}

// Watches every frame of some seconds, with no sound that could hold a bead. One that's tossed up
// is slow for one frame at most, so one that's slow for two is at rest.
fn World.expect_resting_beads_fallen(edit self, seconds: Int) {
  for _ in 0..seconds * steps_per_second {
    was_slow = @beads.all.map(bead => bead.velocity.length() < 1)
    @step()
    for index, bead in @beads.all {
      if was_slow[index] and bead.velocity.length() < 1 { expect bead.is_fallen }
    }
  }
}

// The gap between this plate and the wall lets one bead through at a time.
test "in silence, a heap that stalls as it drains down a steep plate has fallen" {
  set_time_limit(2m)
  var world = World(:empty)
  world.rig.reflectors.push(Reflector { from: vec2(87, 0), to: vec2(54, -35) })

  // A speaker that faces away leaves the heap in silence too.
  if each(false, true) {
    world.rig.speakers.push(Speaker { at: Vec2.zero(), facing: vec2(-1, 0) })
  }

  for _ in 0..194 {
    world.pour(:foam, vec2(85, -30))
    for _ in 0..3 { world.step() }
  }

  world.expect_resting_beads_fallen(4)
}

// Only the fringe of the banks' sound reaches this corner.
test "a heap that stalls in sound too faint to hold it has fallen" {
  set_time_limit(2m)
  var world = World(:banks)
  world.rig.reflectors.push(Reflector { from: vec2(87, 0), to: vec2(54, -35) })
  for _ in 0..194 {
    world.pour(:glass, vec2(85, -30))
    for _ in 0..3 { world.step() }
  }

  world.expect_resting_beads_fallen(4)
}

// A heap is squeezed, so it springs apart, and that leaves some of its beads still for a moment.
test "a heap is on its way down as soon as its cup is taken away" {
  var world = World(:empty)
  for top in [vec2(-15, -40), vec2(15, -40)] {
    world.rig.reflectors.push(Reflector { from: top, to: Vec2.zero() })
  }

  for _ in 0..100 {
    world.pour(:glass, vec2(0, -25))
    for _ in 0..3 { world.step() }
  }

  world.run(1)
  world.expect_steady(0, 100)
  world.rig.reflectors.clear()
  for _ in 0..10 {
    world.step()
    expect world.beads.floating == 100
  }
}

type Crowd = Int where 0 <= it <= capacity

// Two plates make a cup or a funnel, which may be against a wall, or reach down to the tray's heap.
data Hopper { mouth: (Hundredths, Hundredths), gap: Hundredths, spreads: (Hundredths, Hundredths) }

fn Hopper.bottom(self) -> Vec2 { vec2(scaled(@mouth.0, 87), 20 + scaled(@mouth.1, 28)) }

fn Hopper.set_up(self) -> World {
  var world = World(:empty)
  for (side, spread) in [(F32(-1), @spreads.0), (F32(1), @spreads.1)] {
    from = @bottom() + vec2(side * (1.8 + scaled(@gap, 1.8)), 0)
    to = from + vec2(side * (25 + scaled(spread, 25)), -35)
    world.rig.reflectors.push(Reflector {
      from: chamber.nearest_in_air(from),
      to: chamber.nearest_in_air(to),
    })
  }

  world
}

// Ten spouts fill it far sooner than one would.
fn Hopper.fill(self, edit world: World, count: Int, kinds: (Material, Material)) {
  for k in 0..count {
    world.pour(
      if k % 3 == 0 { kinds.0 } else { kinds.1 },
      @bottom() + vec2(F32(k % 10) * 3 - 13.5, -35),
    )
    if k % 3 == 0 { world.step() }
  }

  world.run(1)
}

test "in silence, no bead at rest is floating in a heap of any size, even as it drains" (
  hopper: Hopper,
  left_out: Crowd,
  kinds: (Material, Material),
) {
  set_time_limit(4m)
  var world = hopper.set_up()
  hopper.fill(edit world, capacity - left_out, kinds)
  world.expect_resting_beads_fallen(3)
}

// The chain's only fallen neighbor is a little above it, and so doesn't lift it.
test "a bead that stalls in a chain at the side of a heap has fallen" {
  set_time_limit(2m)
  hopper = Hopper { mouth: (-98, 12), gap: -98, spreads: (0, 7) }
  var world = hopper.set_up()
  hopper.fill(edit world, 388, (:foam, :glass))
  world.expect_resting_beads_fallen(3)
}

// The strongest force anywhere in the chamber, looking at every half a millimeter.
fn World.strongest_force(self) -> F32 {
  var strongest: F32 = 0
  for x in -180..=180 {
    for y in -102..=102 {
      strongest = max(strongest, sound.force_at(@rig, vec2(F32(x), F32(y)) / 2).length())
    }
  }

  strongest
}

test "nor is one floating in sound that can nowhere bear half of a bead" (
  hopper: Hopper,
  left_out: Crowd,
  kind: Material,
  place: (Hundredths, Hundredths),
) {
  set_time_limit(4m)
  var world = hopper.set_up()
  at = chamber.nearest_in_air(vec2(scaled(place.0, 87), scaled(place.1, 40) - 48))
  world.rig.speakers.push(Speaker {
    at,
    facing: (hopper.bottom() - at).normalize() else vec2(0, 1),
  })

  if world.strongest_force() > F32(kind.mass) * 0.45 { return }
  hopper.fill(edit world, capacity - left_out, (kind, kind))
  world.expect_resting_beads_fallen(3)
}

fn passes_through(plate: Reflector, from: Vec2, to: Vec2) -> Bool {
  (span, path) = (plate.to - plate.from, to - from)
  span.cross(from - plate.from) * span.cross(to - plate.from) < 0
    and path.cross(plate.from - from) * path.cross(plate.to - from) < 0
}

// The plates make a V of any width and lean, which a third may divide. The light beads go in first.
test "no bead passes through a plate that's standing still, whatever lies on it" (
  lean: Hundredths,
  width: Hundredths,
  divider: Hundredths?,
  left_out: Hundredths,
  kinds: (Material, Material),
) {
  set_time_limit(4m)
  var world = World(:empty)
  (mouth, half) = (vec2(scaled(lean, 20), -40), 4 + scaled(width, 20).abs())
  var tops: List<F32> = [-half, half]
  if divider is some(share) { tops.push(scaled(share, half)) }
  for top in tops {
    world.rig.reflectors.push(Reflector { from: mouth + vec2(top, 0), to: vec2(0, 30) })
  }

  for frame in 0..6 * steps_per_second {
    if frame % 3 == 0 and frame / 3 < 100 - left_out.abs() {
      world.pour(if frame < 30 { kinds.0 } else { kinds.1 }, mouth - vec2(0, 4))
    }

    before = world.beads.all.map(bead => bead.at)
    world.step()
    for index, bead in world.beads.all {
      expect not world.rig.reflectors.any(plate => passes_through(plate, before[index], bead.at))
    }
  }
}
