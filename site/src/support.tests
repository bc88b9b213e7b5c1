import math { tau }
import shading { direction }
import ./beads { capacity }
import ./ladders { Ladder }
import ./layouts { Layout }
import ./material { Material }
import ./rig { Speaker }
import ./watcher { Hundredths, expect_steady, let_run, pour_stream, scaled }
import ./world { World, step_seconds, steps_per_second }

fn still(material: Material, at: Vec2) -> Bead { Bead { material, at, velocity: Vec2.zero() } }

fn after(steps: Int, take held: List<Bead>, rig: Rig) -> List<Bead> {
  for _ in 0..steps { held = motion.after_step(held, rig, step_seconds) }
  held
}

fn plate(from: Vec2, to: Vec2) -> Reflector { Reflector { from, to } }

test "a bead lies on a slope of up to 45 degrees, and is on its way down a steeper one" {
  degrees: F32 = each(0.0, 20.0, 44.0, 46.0, 84.0, 90.0) * each(1.0, -1.0)
  along = direction(degrees * tau / 360)
  rig = Rig { reflectors: [plate(along * -20, along * 20)] }
  sliding = after(each(1, 10), [still(:wood, vec2(along.y, -along.x) * 1.6)], rig)
  expect sliding[0].is_fallen == (degrees.abs() < 45)
}

test "two beads that jam side by side between steep plates have fallen" {
  rig = Rig {
    reflectors: [plate(vec2(-4.5, -20), vec2(-0.5, 20)), plate(vec2(4.5, -20), vec2(0.5, 20))],
  }

  arch = after(120, [still(:foam, vec2(-0.9, 0)), still(:foam, vec2(0.9, 0))], rig)
  expect arch.all(bead => bead.is_fallen and bead.at.y < 3 and bead.velocity.length() < 0.1)
}

test "a bead that's squeezed in a slot is on its way down until a plate below stops it" {
  slot = [F32(-1.3), 1.3].map(x => plate(vec2(x, -20), vec2(x, 20)))
  rig = Rig { reflectors: slot + [plate(vec2(-10, 10), vec2(10, 10))] }
  sliding = after(10, [still(:foam, vec2(0, -10))], rig)
  expect not sliding[0].is_fallen and after(120, sliding, rig)[0].is_fallen
}

test "a bead that hangs in a trap floats, though it brushes the tip of a plate below it" {
  var rig = World(:banks).rig
  rig.reflectors.push(plate(vec2(0, 1.62), vec2(0, 30)))
  bead = after(120, [still(:foam, Vec2.zero())], rig)[0]
  expect 1.6 < (bead.at - vec2(0, 1.62)).length() < 1.7
  expect not bead.is_fallen
}

test "a bead on a level plate has fallen, even if the sound takes most of its weight" {
  rig = World(:echo).rig
  places = List.filled_by(200, k => vec2(F32(k) / 4, 18.4))
  at = places.first_where(place => 4 < -sound.force_at(rig, place).y < 5.5)
    else panic("no place nearly lifts glass")
  expect after(1, [still(:glass, at)], rig)[0].is_fallen
}

test "a bead that the sound could lift has fallen while a heavier one pins it to the plate" {
  rig = World(:echo).rig
  places = List.filled_by(200, k => vec2(F32(k) / 4, 18.4))
  at = places.first_where(place => 1.5 < -sound.force_at(rig, place).y < 3)
    else panic("no place lifts just foam")
  expect not after(1, [still(:foam, at)], rig)[0].is_fallen
  pile = after(1, [still(:foam, at), still(:glass, at - vec2(0, 1.8))], rig)
  expect pile.all(bead => bead.is_fallen)
}

test "a lone bead that a faint sound checks on a steep plate is still on its way down" {
  var rig = World(:banks).rig
  rig.reflectors.push(plate(vec2(87, 0), vec2(54, -35)))
  slope = rig.reflectors[0]
  bead = still(:glass, slope.from.mix(slope.to, 0.2) + slope.along().perpendicular() * 1.6)
  expect bead.at.y < slope.nearest_point(bead.at).y
  expect not is_silent(rig, bead.at) and not could_be_held(bead, rig)
  expect which_are_fallen([bead], [], rig) == [false]
}

test "a glass bead that comes to rest on a level reflector has fallen" {
  var world = World(:empty)
  world.rig.reflectors.push(Reflector { from: vec2(-20, 0), to: vec2(20, 0) })
  world.pour(:glass, vec2(0, -10))
  let_run(edit world, 2)
  expect_steady(edit world, 0, 1)
  expect world.beads.all[0].at.y.is_near(-1.6, 0.05)
}

test "beads that are wedged and piled in a narrow V have fallen" {
  var world = World(:empty)
  for top in [vec2(-4, -20), vec2(4, -20)] {
    world.rig.reflectors.push(Reflector { from: top, to: vec2(0, 20) })
  }

  pour_stream(edit world, List.filled(10, :foam), vec2(0, -10), steps_between: 60)
  let_run(edit world, 2)
  expect_steady(edit world, 0, 10)
  expect world.beads.all.all(bead => bead.at.y < 20)
}

type Handful = List<Material> where it.size <= 16

// The plate ends beyond the last rows, so there's nowhere on it that a bead could stay in silence.
test "no bead is fallen above the tray if the only reflector is a steep one" (
  shift: Hundredths,
  lean: Hundredths,
  extra: Handful,
) {
  set_time_limit(4m)
  var world = World.of(Layout.banks.rig(), [Ladder { at: Vec2.zero() }])
  world.stock()
  (center, half) = (vec2(scaled(shift, 5), 0), vec2(scaled(lean, 20), 48))
  world.rig.reflectors.push(Reflector { from: center - half, to: center + half })
  for frame in 0..2 * steps_per_second {
    if frame % 4 == 0 and extra.get(frame / 4) is some(kind) { world.pour(kind, vec2(3, -1)) }
    world.step()
    expect world.beads.all.all(bead => bead.is_fallen == (bead.at.y > chamber.tray_top))
  }
}

// The plates meet at a corner, which may be a cup, a narrow wedge, an overhang or a peak.
test "in silence, beads that are at rest have fallen, and those in free fall haven't" (
  left: (Hundredths, Hundredths),
  right: (Hundredths, Hundredths),
  handful: Handful,
) {
  var world = World(:empty)
  for (x, y) in [left, right] {
    end = vec2(scaled(x, 30), scaled(y, 30) - 15)
    if end.length() >= 10 {
      world.rig.reflectors.push(Reflector { from: Vec2.zero(), to: end })
    }
  }

  pour_stream(edit world, handful, vec2(0, -12), steps_between: 6)
  let_run(edit world, 4)
  before = world.beads.all.map(bead => bead.at)
  let_run(edit world, 1)
  for index, bead in world.beads.all {
    if (bead.at - before[index]).length() < 0.01 { expect bead.is_fallen }
  }

  world.rig.reflectors.clear()
  world.step()
  expect world.beads.all.all(bead => not bead.is_fallen or bead.at.y > chamber.tray_top)
}

// Draws plates in one of the six orders that three have.
fn draw_in_order(edit rig: Rig, take plates: List<Reflector>, order: Int) {
  rig.reflectors.push(plates.remove(order / 2))
  rig.reflectors.push(plates.remove(order % 2))
  rig.reflectors.append(plates)
}

test "in silence, beads that are jammed between two close plates above a third have fallen" {
  set_time_limit(2m)
  var world = World(:empty)
  plates: List<Reflector> = [
    Reflector { from: vec2(4, 18), to: vec2(2, -20) },
    Reflector { from: vec2(0, -24), to: vec2(0, 20) },
    Reflector { from: vec2(20, 16), to: vec2(-8, -18) },
  ]
  draw_in_order(edit world.rig, plates, each(0..6))
  (kind, count) = (each(Material.foam, :glass), each(1, 31))
  pour_stream(edit world, List.filled(count, kind), vec2(1, -12))
  let_run(edit world, 10)
  expect_steady(edit world, 0, count)
}

type Order = Int where 0 <= it < 6

// Two plates make a slot, which may be narrower than a bead and lean any way, and a third crosses
// it. A bead that stays put may still be rattling from side to side, so this goes by places alone.
test "in silence, a bead that stays put among three crossed plates has fallen on every frame" (
  width: Hundredths,
  leans: (Hundredths, Hundredths),
  slope: Hundredths,
  order: Order,
  first: Material,
  handful: Handful,
) {
  set_time_limit(4m)
  var world = World(:empty)
  side = vec2(1.3 + scaled(width, 1), 0)
  plates: List<Reflector> = [
    (-side, vec2(scaled(leans.0, 4), 20)),
    (side, vec2(scaled(leans.0, 4) + scaled(leans.1, 3), 20)),
    (vec2(0, 3), vec2(10, scaled(slope, 30))),
  ].map(((center, half)) => Reflector { from: center - half, to: center + half })
  draw_in_order(edit world.rig, plates, order)
  pour_stream(edit world, [first] + handful, vec2(0, -2))
  let_run(edit world, 4)
  var seen = List<List<Bead>>()
  for _ in 0..steps_per_second {
    world.step()
    seen.push(world.beads.all)
  }

  for index, bead in world.beads.all {
    if seen.all(beads => (beads[index].at - bead.at).length() < 0.3) {
      expect seen.all(beads => beads[index].is_fallen)
    }
  }
}

// Watches every frame of some seconds, with no sound that could hold a bead. One that's tossed up
// is slow for one frame at most, so one that's slow for two is at rest.
fn expect_resting_beads_fallen(edit world: World, seconds: Int) {
  for _ in 0..seconds * steps_per_second {
    was_slow = world.beads.all.map(bead => bead.velocity.length() < 1)
    world.step()
    for index, bead in world.beads.all {
      if was_slow[index] and bead.velocity.length() < 1 { expect bead.is_fallen }
    }
  }
}

// The gap between this plate and the wall lets one bead through at a time.
test "in silence, a heap that stalls as it drains down a steep plate has fallen" {
  set_time_limit(2m)
  var world = World(:empty)
  world.rig.reflectors.push(Reflector { from: vec2(87, 0), to: vec2(54, -35) })

  // A speaker that faces away leaves the heap in silence too.
  if each(false, true) {
    world.rig.speakers.push(Speaker { at: Vec2.zero(), facing: vec2(-1, 0) })
  }

  pour_stream(edit world, List.filled(194, :foam), vec2(85, -30))
  expect_resting_beads_fallen(edit world, 4)
}

// Only the fringe of the banks' sound reaches this corner.
test "a heap that stalls in sound too faint to hold it has fallen" {
  set_time_limit(2m)
  var world = World(:banks)
  world.rig.reflectors.push(Reflector { from: vec2(87, 0), to: vec2(54, -35) })
  pour_stream(edit world, List.filled(194, :glass), vec2(85, -30))
  expect_resting_beads_fallen(edit world, 4)
}

// A heap is squeezed, so it springs apart, and that leaves some of its beads still for a moment.
test "a heap is on its way down as soon as its cup is taken away" {
  var world = World(:empty)
  for top in [vec2(-15, -40), vec2(15, -40)] {
    world.rig.reflectors.push(Reflector { from: top, to: Vec2.zero() })
  }

  pour_stream(edit world, List.filled(100, :glass), vec2(0, -25))
  let_run(edit world, 1)
  expect_steady(edit world, 0, 100)
  world.rig.reflectors.clear()
  for _ in 0..10 {
    world.step()
    expect world.beads.floating == 100
  }
}

type Crowd = Int where 0 <= it <= capacity

// Two plates make a cup or a funnel, which may be against a wall, or reach down to the tray's heap.
data Hopper { mouth: (Hundredths, Hundredths), gap: Hundredths, spreads: (Hundredths, Hundredths) }

fn Hopper.bottom(self) -> Vec2 { vec2(scaled(@mouth.0, 87), 20 + scaled(@mouth.1, 28)) }

fn Hopper.set_up(self) -> World {
  var world = World(:empty)
  for (side, spread) in [(F32(-1), @spreads.0), (F32(1), @spreads.1)] {
    from = @bottom() + vec2(side * (1.8 + scaled(@gap, 1.8)), 0)
    to = from + vec2(side * (25 + scaled(spread, 25)), -35)
    world.rig.reflectors.push(Reflector {
      from: chamber.nearest_in_air(from),
      to: chamber.nearest_in_air(to),
    })
  }

  world
}

// Ten spouts fill it far sooner than one would.
fn Hopper.fill(self, edit world: World, count: Int, kinds: (Material, Material)) {
  for k in 0..count {
    world.pour(
      if k % 3 == 0 { kinds.0 } else { kinds.1 },
      @bottom() + vec2(F32(k % 10) * 3 - 13.5, -35),
    )
    if k % 3 == 0 { world.step() }
  }

  let_run(edit world, 1)
}

test "in silence, no bead at rest is floating in a heap of any size, even as it drains" (
  hopper: Hopper,
  left_out: Crowd,
  kinds: (Material, Material),
) {
  set_time_limit(4m)
  var world = hopper.set_up()
  hopper.fill(edit world, capacity - left_out, kinds)
  expect_resting_beads_fallen(edit world, 3)
}

// The chain's only fallen neighbor is a little above it, and so doesn't lift it.
test "a bead that stalls in a chain at the side of a heap has fallen" {
  set_time_limit(2m)
  hopper = Hopper { mouth: (-98, 12), gap: -98, spreads: (0, 7) }
  var world = hopper.set_up()
  hopper.fill(edit world, 388, (:foam, :glass))
  expect_resting_beads_fallen(edit world, 3)
}

// The strongest force anywhere in the chamber, looking at every half a millimeter.
fn strongest_force(rig: Rig) -> F32 {
  var strongest: F32 = 0
  for x in -180..=180 {
    for y in -102..=102 {
      strongest = max(strongest, sound.force_at(rig, vec2(F32(x), F32(y)) / 2).length())
    }
  }

  strongest
}

test "in sound that can nowhere bear half of a bead, no bead at rest is floating in a heap" (
  hopper: Hopper,
  left_out: Crowd,
  kind: Material,
  place: (Hundredths, Hundredths),
) {
  set_time_limit(4m)
  var world = hopper.set_up()
  at = chamber.nearest_in_air(vec2(scaled(place.0, 87), scaled(place.1, 40) - 48))
  world.rig.speakers.push(Speaker {
    at,
    facing: (hopper.bottom() - at).normalize() else vec2(0, 1),
  })

  if strongest_force(world.rig) > F32(kind.mass) * 0.45 { return }
  hopper.fill(edit world, capacity - left_out, (kind, kind))
  expect_resting_beads_fallen(edit world, 3)
}
