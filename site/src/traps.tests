import ./arranging
import ./beads { Beads }
import ./layouts { Layout }
import ./rig { Reflector }
import ./world { World }

fn marked(layout: Layout, held: [Bead], poured: Material) -> List<SafeTrap> {
  bench = World(layout)
  find_safe(bench.rig, bench.foci, held, poured)
}

test "a bead that's set down anywhere inside a safe trap's ring stays there" {
  (layout, kind) = (each(Layout.banks, :bowls, :ring, :echo), each(Material.foam, :wood, :glass))
  (bench, safe) = (World(layout).rig, marked(layout, [], kind))
  expect not safe.is_empty()
  for turn, trap in safe {
    var held = Beads()
    held.pour(kind, trap.at + shading.direction(F32(turn)) * 1.4, Vec2.zero())
    for _ in 0..120 { motion.step(edit held, bench, 1.0 / 60.0) }
    expect (held.all[0].at - trap.at).length() < 1.5
  }
}

test "fewer traps are safe for heavier beads, and none in silence" {
  expect marked(:banks, [], :foam).size == 27
  expect marked(:banks, [], :glass).size < 27
  expect marked(:empty, [], :foam).is_empty()
}

test "a trap loses its mark while it has a bead that it can't bear" {
  for_glass = marked(:banks, [], :glass).map(trap => trap.at)
  weak = marked(:banks, [], :foam).first_where(trap => not for_glass.has(trap.at))
    else panic("every trap bears glass")
  heavy = Bead { material: :glass, at: weak.at + vec2(4, 0), velocity: Vec2.zero() }
  expect not marked(:banks, [heavy], :foam).any(trap => trap.at == weak.at)
}

test "a trap that no focus asked for is found by the bead in it" {
  stray = Bead { material: :wood, at: vec2(1, 6), velocity: Vec2.zero() }
  found = find_safe(World(:banks).rig, [], [stray], :foam)
  expect found.size == 1 and found[0].material == :wood
}

test "a ring is centered for the heaviest bead in it, though a lighter one led to it" {
  bench = World(:banks).rig
  light = Bead { material: :foam, at: vec2(-1, 0), velocity: Vec2.zero() }
  heavy = Bead { material: :glass, at: vec2(5, 0), velocity: Vec2.zero() }
  found = find_safe(bench, [], [light, heavy], :foam)
  expect found.size == 1 and found[0].material == :glass
  expect (force_at(bench, found[0].at) - vec2(0, -6)).length() < 0.2
}

fn with_plates(layout: Layout, plates: [Reflector], poured: Material) -> World {
  var bench = layout.rig()
  bench.reflectors.extend(plates)
  var stage = World.of(bench, layout.foci())
  stage.jar = poured
  stage
}

fn expect_rings_to_hold(stage: World) {
  for trap in stage.safe_traps() {
    var held = Beads()
    held.pour(trap.material, trap.at, Vec2.zero())
    for _ in 0..3 * world.steps_per_second {
      motion.step(edit held, stage.rig, world.step_seconds)
      expect (held.all[0].at - trap.at).length() < 1.5 and held.floating == 1
    }
  }
}

test "a trap keeps its ring until a plate's tip comes within 1.6 mm of its center" {
  tip = vec2(0, each(1.5, 1.58, 1.61, 1.65, 1.75))
  stage = with_plates(:banks, [Reflector { from: tip, to: vec2(0, 30) }], :foam)
  expect stage.safe_traps().any(trap => trap.at.length() < 0.2) == (tip.y > 1.6)
  expect_rings_to_hold(stage)
}

// Generated plates make such a trap only once in a few thousand tries.
test "a trap that pushes inward all around, but throws its bead out, has no ring" {
  (layout, from, to) = each(
    // At the edge of a shadow the force swirls, and whirls a bead ever wider.
    (Layout.banks, vec2(-6, 6), vec2(-5, -4)),
    (Layout.ring, vec2(8, 26), vec2(-4, 10)),
    // The center is on a ridge between two hollows.
    (Layout.ring, vec2(43, 48), vec2(8, 48)),
    // The center isn't quite in balance.
    (Layout.echo, vec2(47, -19), vec2(34, 19)),
    (Layout.echo, vec2(-24, 22), vec2(-12, 0)),
  )
  stage = with_plates(layout, [Reflector { from, to }], :foam)
  expect not stage.safe_traps().is_empty()
  expect_rings_to_hold(stage)
}

type Offset = Int where -30 <= it <= 30
type Rung = Int where -4 <= it <= 4

// A plate that starts beside a rung. `start` is in tenths of a millimeter, and `run` in whole ones.
data Stroke { rung: Rung, start: (Offset, Offset), run: (Offset, Offset) }

fn Stroke.plate(self, layout: Layout) -> Reflector {
  from = layout.foci()[0].rung(@rung) + vec2(F32(@start.0), F32(@start.1)) / 10
  run = vec2(F32(@run.0), F32(@run.1))
  Reflector { from, to: from + (run.normalize() else vec2(0, 1)) * max(run.length(), 10) }
}

test "a lone bead at a ring's center stays inside it and floats, wherever the reflectors are" (
  layout: Layout,
  kind: Material,
  first: Stroke,
  second: Stroke?,
) {
  var plates: List<Reflector> = [first.plate(layout)]
  if second is some(stroke) { plates.push(stroke.plate(layout)) }
  expect_rings_to_hold(with_plates(layout, plates, kind))
}

// A line of speakers, drawn as the hand draws one. They may then all be aimed at the first focus.
data Line { from: Vec2, to: Vec2, is_aimed: Bool = true }

fn line(from: Vec2, to: Vec2) -> Line { Line { from, to } }

fn drawn_bench(lines: [Line], foci: [Vec2], poured: Material) -> World {
  var bench = Rig {}
  for stroke in lines {
    first = bench.speakers.size
    if not arranging.add_speaker(edit bench, stroke.from) { continue }
    arranging.extend_line(edit bench, stroke.to)
    if stroke.is_aimed {
      for edit speaker in bench.speakers[first..] { arranging.aim(edit speaker, foci[0]) }
    }
  }

  var stage = World.of(bench, foci.map(at => Focus { at }))
  stage.jar = poured
  stage
}

// On these benches, the waves would push back from below if they went on into the tray.
test "no ring dips into the tray, where there's no sound to bear a bead" {
  (first, second, focus) = each(
    (line(vec2(65, -5), vec2(43, 20)), line(vec2(87, 48), vec2(-49, 48)), vec2(29, 47)),
    (line(vec2(29, 48), vec2(-39, 22)), line(vec2(-87, 48), vec2(-11, 48)), vec2(-39, 48)),
  )
  rings = drawn_bench([first, second], [focus], :foam).safe_traps()
  expect not rings.is_empty() and rings.all(trap => trap.at.y + 1.5 <= 51)
}
