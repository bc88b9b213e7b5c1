import ./beads { Beads }
import ./layouts { Layout }
import ./world { World }

fn marked(layout: Layout, held: [Bead], poured: Material) -> List<SafeTrap> {
  bench = World(layout)
  find_safe(bench.rig, bench.foci, held, poured)
}

test "a bead that's set down anywhere inside a safe trap's ring stays there" {
  (layout, kind) = (each(Layout.banks, :bowls, :ring, :echo), each(Material.foam, :wood, :glass))
  (bench, safe) = (World(layout).rig, marked(layout, [], kind))
  expect not safe.is_empty()
  for turn, trap in safe {
    var held = Beads()
    held.pour(kind, trap.at + shading.direction(F32(turn)) * 1.4, Vec2.zero())
    for _ in 0..120 { motion.step(edit held, bench, 1.0 / 60.0) }
    expect (held.all[0].at - trap.at).length() < 1.5
  }
}

test "fewer traps are safe for heavier beads, and none in silence" {
  expect marked(:banks, [], :foam).size == 27
  expect marked(:banks, [], :glass).size < 27
  expect marked(:empty, [], :foam).is_empty()
}

test "a trap loses its mark while it has a bead that it can't bear" {
  for_glass = marked(:banks, [], :glass).map(trap => trap.at)
  weak = marked(:banks, [], :foam).first_where(trap => not for_glass.has(trap.at))
    else panic("every trap bears glass")
  heavy = Bead { material: :glass, at: weak.at + vec2(4, 0), velocity: Vec2.zero() }
  expect not marked(:banks, [heavy], :foam).any(trap => trap.at == weak.at)
}

test "a trap that no focus asked for is found by the bead in it" {
  stray = Bead { material: :wood, at: vec2(1, 6), velocity: Vec2.zero() }
  found = find_safe(World(:banks).rig, [], [stray], :foam)
  expect found.size == 1 and found[0].material == :wood
}
