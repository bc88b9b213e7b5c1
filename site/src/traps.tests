import ./arranging
import ./beads { Beads }
import ./layouts { Layout }
import ./rig { Reflector }
import ./world { World }

fn marked(layout: Layout, held: [Bead], jar: Material) -> List<SafeTrap> {
  world = World(layout)
  find_safe(world.rig, world.ladders, held, jar)
}

test "a bead that's set down anywhere inside a safe trap's ring stays there" {
  set_time_limit(2m)
  (layout, kind) = (each(Layout.banks, :bowls, :ring, :echo), each(Material.foam, :wood, :glass))
  (rig, safe) = (World(layout).rig, marked(layout, [], kind))
  expect not safe.is_empty()
  for turn, trap in safe {
    var held = Beads()
    held.pour(kind, trap.at + shading.direction(F32(turn)) * 1.4, Vec2.zero())
    for _ in 0..600 { motion.step(edit held, rig, 1.0 / 60.0) }
    expect (held.all[0].at - trap.at).length() < 1.5
  }
}

test "fewer traps are safe for heavier beads, and none in silence" {
  expect marked(:banks, [], :foam).size == 27
  expect marked(:banks, [], :glass).size < 27
  expect marked(:empty, [], :foam).is_empty()
}

test "a trap loses its mark while it has a bead that it can't bear" {
  for_glass = marked(:banks, [], :glass).map(trap => trap.at)
  weak = marked(:banks, [], :foam).first_where(trap => not for_glass.has(trap.at))
    else panic("every trap bears glass")
  heavy = Bead { material: :glass, at: weak.at + vec2(4, 0), velocity: Vec2.zero() }
  expect not marked(:banks, [heavy], :foam).any(trap => trap.at == weak.at)
}

test "a trap that's on no ladder is found by the bead in it" {
  stray = Bead { material: :wood, at: vec2(1, 6), velocity: Vec2.zero() }
  found = find_safe(World(:banks).rig, [], [stray], :foam)
  expect found.size == 1 and found[0].material == :wood
}

test "a ring is centered for the heaviest bead in it, though a lighter one led to it" {
  rig = World(:banks).rig
  light = Bead { material: :foam, at: vec2(-1, 0), velocity: Vec2.zero() }
  heavy = Bead { material: :glass, at: vec2(5, 0), velocity: Vec2.zero() }
  found = find_safe(rig, [], [light, heavy], :foam)
  expect found.size == 1 and found[0].material == :glass
  expect (force_at(rig, found[0].at) - vec2(0, -6)).length() < 0.2
}

fn with_plates(layout: Layout, plates: [Reflector]) -> World {
  var rig = layout.rig()
  rig.reflectors.extend(plates)
  World.of(rig, layout.ladders())
}

// This goes by every degree of each ring, and not by the places that the program measures.
fn expect_rings_to_push_back(world: World, jar: Material) {
  for trap in world.safe_traps(jar) {
    weight = vec2(0, F32(trap.material.mass))
    for degrees in 0..360 {
      outward = shading.direction(F32(degrees).to_radians())
      force = force_at(world.rig, trap.at + outward * 1.5)
      expect force.dot(outward) < 0 and (force + weight).dot(outward) < 0
    }
  }
}

// This watches for far longer than the program's own trial does.
fn expect_rings_to_hold(world: World, jar: Material) {
  expect_rings_to_push_back(world, jar)
  for trap in world.safe_traps(jar) {
    var held = Beads()
    held.pour(trap.material, trap.at, Vec2.zero())
    for _ in 0..60 * steps_per_second {
      motion.step(edit held, world.rig, step_seconds)
      expect (held.all[0].at - trap.at).length() < 1.5 and held.floating == 1
    }
  }
}

test "a trap keeps its ring until a plate's tip comes within 1.6 mm of its center" {
  tip = vec2(0, each(1.5, 1.58, 1.61, 1.65, 1.75))
  world = with_plates(:banks, [Reflector { from: tip, to: vec2(0, 30) }])
  expect world.safe_traps(:foam).any(trap => trap.at.length() < 0.2) == (tip.y > 1.6)
  expect_rings_to_hold(world, :foam)
}

// Generated plates make such a trap only once in a few thousand tries.
test "a trap that pushes inward all around, but throws its bead out, has no ring" {
  (layout, from, to) = each(
    // At the edge of a shadow the force swirls, and whirls a bead ever wider.
    (Layout.banks, vec2(-6, 6), vec2(-5, -4)),
    (Layout.ring, vec2(8, 26), vec2(-4, 10)),
    // The center is on a ridge between two hollows.
    (Layout.ring, vec2(43, 48), vec2(8, 48)),
    // The center isn't quite in balance.
    (Layout.echo, vec2(47, -19), vec2(34, 19)),
    (Layout.echo, vec2(-24, 22), vec2(-12, 0)),
  )
  world = with_plates(layout, [Reflector { from, to }])
  expect not world.safe_traps(:foam).is_empty()
  expect_rings_to_hold(world, :foam)
}

type Offset = Int where -30 <= it <= 30
type Rung = Int where -4 <= it <= 4

// A plate that starts beside a rung. `start` is in tenths of a millimeter, and `run` in whole ones.
data Stroke { rung: Rung, start: (Offset, Offset), run: (Offset, Offset) }

fn Stroke.plate(self, ladder: Ladder) -> Reflector {
  from = ladder.rung(@rung) + vec2(F32(@start.0), F32(@start.1)) / 10
  run = vec2(F32(@run.0), F32(@run.1))
  Reflector { from, to: from + (run.normalize() else vec2(0, 1)) * max(run.length(), 10) }
}

test "a lone bead at a ring's center stays inside it and floats, wherever the reflectors are" (
  layout: Layout,
  kind: Material,
  first: Stroke,
  second: Stroke?,
) {
  set_time_limit(4m)
  var plates: List<Reflector> = [first.plate(layout.ladders()[0])]
  if second is some(stroke) { plates.push(stroke.plate(layout.ladders()[0])) }
  expect_rings_to_hold(with_plates(layout, plates), kind)
}

// A line of speakers, drawn as the hand draws one. They may then all be aimed at the first ladder.
data Line { from: Vec2, to: Vec2, is_aimed: Bool = true }

fn line(from: Vec2, to: Vec2) -> Line { Line { from, to } }

fn drawn_world(lines: [Line], ladders: [Vec2]) -> World {
  var rig = Rig {}
  for stroke in lines {
    first = rig.speakers.size
    if not arranging.add_speaker(edit rig, stroke.from) { continue }
    arranging.extend_line(edit rig, stroke.to)
    if stroke.is_aimed {
      for edit speaker in rig.speakers[first..] { arranging.aim(edit speaker, ladders[0]) }
    }
  }

  World.of(rig, ladders.map(at => Ladder { at }))
}

// On these benches, the waves would push back from below if they went on into the tray.
test "no ring dips into the tray, where there's no sound to bear a bead" {
  (first, second, ladder) = each(
    (line(vec2(65, -5), vec2(43, 20)), line(vec2(87, 48), vec2(-49, 48)), vec2(29, 47)),
    (line(vec2(29, 48), vec2(-39, 22)), line(vec2(-87, 48), vec2(-11, 48)), vec2(-39, 48)),
  )
  rings = drawn_world([first, second], [ladder]).safe_traps(:foam)
  expect not rings.is_empty() and rings.all(trap => trap.at.y + 1.5 <= 51)
}

// Generated speakers make such a trap about once in a thousand rings.
test "a swirl beside a line of speakers has no ring, though there's no reflector" {
  (first, second, ladder) = each(
    (line(vec2(-87, 23), vec2(-87, -48)), line(vec2(-80, -48), vec2(-50, 41)), vec2(-50, 2)),
    (line(vec2(87, 48), vec2(-35, -48)), line(vec2(66, 48), vec2(-10, -30)), vec2(53, 25)),
    (line(vec2(22, -48), vec2(-59, 48)), line(vec2(-87, 48), vec2(-87, -48)), vec2(-67, 6)),
  )
  world = drawn_world([first, second], [ladder])
  expect not world.safe_traps(:foam).is_empty()
  expect_rings_to_hold(world, :foam)
}

// From the very center, these take 12 to 26 seconds to work a bead out.
test "a trap that throws its bead out slowly has no ring" {
  set_time_limit(2m)
  (first, second, ladder) = each(
    (line(vec2(77, -1), vec2(17, 48)), line(vec2(-32, 20), vec2(36, -45)), vec2(13, -1)),
    (line(vec2(87, 15), vec2(-7, 7)), line(vec2(-3, -42), vec2(80, -48)), vec2(43, -11)),
    (line(vec2(48, 21), vec2(45, 11)), line(vec2(39, -33), vec2(87, 22)), vec2(57, 13)),
    (line(vec2(45, 48), vec2(-18, -7)), line(vec2(35, -43), vec2(87, 16)), vec2(52, 1)),
    (line(vec2(2, 48), vec2(-69, 48)), line(vec2(-52, 33), vec2(-32, 17)), vec2(-39, 29)),
  )
  expect_rings_to_hold(drawn_world([first, second], [ladder]), :foam)
}

test "a trap that's so near a wall that the wall shoves its bead out has no ring" {
  lines = [
    line(vec2(66, -48), vec2(87, -28)),
    line(vec2(87, -48), vec2(87, -48)),
    line(vec2(23, -6), vec2(87, 22)),
  ]
  world = drawn_world(lines, [vec2(85, -3)])
  expect not world.safe_traps(:wood).is_empty()
  expect_rings_to_hold(world, :wood)
}

// The valley is narrow enough to pass between two of the twenty measurements.
test "a trap with a valley that leads out of it has no ring" {
  world = World.of(Layout.ring.rig(), [Ladder { at: vec2(4, 24) }])
  (center, valley) = (vec2(1.81, 11.04), vec2(1.489, -0.183))
  expect force_at(world.rig, center + valley).dot(valley) > 0
  expect world.safe_traps(:foam).any(trap => (trap.at - vec2(4, 24)).length() < 1)
  expect not world.safe_traps(:foam).any(trap => (trap.at - center).length() < 1)
}

test "every ring pushes back from all sides, wherever a layout's ladder is" (
  layout: Layout,
  place: (Offset, Offset),
  kind: Material,
) {
  set_time_limit(4m)
  expect_rings_to_push_back(World.of(layout.rig(), [Ladder { at: from_offsets(place) }]), kind)
}

// The force changes so sharply there that the measurements on either side give no warning.
test "a ring that passes close by a speaker pushes back there too" {
  (first, second, ladder) = each(
    (line(vec2(-78, 42), vec2(-87, -42)), line(vec2(-61, -47), vec2(-31, -13)), vec2(-66, -13)),
    (line(vec2(87, -48), vec2(87, 14)), line(vec2(47, 10), vec2(75, -48)), vec2(68, -24)),
  )
  expect_rings_to_push_back(drawn_world([first, second], [ladder]), :foam)
}

type Degrees = Int where 0 <= it < 360
type Reach = Int where 5 <= it <= 50
type Few<T> = List<T> where it.size <= 4

fn from_offsets(offsets: (Offset, Offset)) -> Vec2 { vec2(F32(offsets.0), F32(offsets.1)) }

// A line across one side of a ladder. `bend` turns it about the ladder, in degrees.
data Flank { distance: Reach, half_length: Reach, bend: Offset, is_aimed: Bool }

fn Flank.line(self, ladder: Vec2, bearing: Int) -> Line {
  outward = shading.direction(F32(bearing + @bend).to_radians())
  (middle, half) = (ladder + outward * F32(@distance), outward.perpendicular() * F32(@half_length))
  Line { from: middle - half, to: middle + half, is_aimed: @is_aimed }
}

// Lines that are drawn just anywhere seldom make a trap, so two of these flank the first ladder.
test "a lone bead at a ring's center stays inside it and floats, on a bench that's drawn by hand" (
  place: (Offset, Offset),
  bearing: Degrees,
  flanks: (Flank, Flank),
  third: (Flank, Degrees)?,
  other_ladders: Few<(Offset, Offset)>,
  strays: Few<(Material, (Offset, Offset))>,
  stroke: Stroke?,
  kind: Material,
) {
  set_time_limit(4m)
  ladder = chamber.nearest_in_air(from_offsets(place) * vec2(3, 1.7))
  var lines: List<Line> = [flanks.0.line(ladder, bearing), flanks.1.line(ladder, bearing + 180)]
  if third is some((flank, its_bearing)) { lines.push(flank.line(ladder, its_bearing)) }

  var ladders: List<Vec2> = [ladder]
  for offsets in other_ladders { ladders.push(ladder + from_offsets(offsets)) }
  var world = drawn_world(lines, ladders)
  if stroke is some(drawn) { world.rig.reflectors.push(drawn.plate(world.ladders[0])) }
  for (material, offsets) in strays { world.pour(material, ladder + from_offsets(offsets)) }
  world.step()
  expect_rings_to_hold(world, kind)
}

// Even from off center, this takes more than ten seconds to work a bead out.
test "a swirl that only just outruns the air's drag has no ring" {
  set_time_limit(2m)
  lines = [
    Flank { distance: 11, half_length: 32, bend: -29, is_aimed: true }.line(Vec2.zero(), 0),
    Flank { distance: 48, half_length: 14, bend: 2, is_aimed: true }.line(Vec2.zero(), 180),
    Flank { distance: 9, half_length: 19, bend: 0, is_aimed: false }.line(Vec2.zero(), 0),
  ]
  var world = drawn_world(lines, [vec2(0, 0), vec2(-28, 0), vec2(0, 1), vec2(2, 2)])
  world.pour(:wood, Vec2.zero())
  world.step()
  expect_rings_to_hold(world, :foam)
}
