import ./ladders { Ladder }
import ./layouts { Layout }
import ./material { Material }
import ./steering
import ./watcher { Hundredths, let_run, pour_stream, scaled }
import ./world { World, steps_per_second }

fn run(edit beads: Beads, rig: Rig, seconds: Int) {
  for _ in 0..seconds * 60 { step(edit beads, rig, 1.0 / 60.0) }
}

test "in silence a bead falls to the bottom of the tray, and stays between the walls" {
  var beads = Beads()
  beads.pour(each(Material.foam, :glass), vec2(80, -40), vec2(150, -150))
  run(edit beads, Rig {}, 6)
  expect (beads.floating, beads.fallen) == (0, 1)
  expect beads.all[0].at.y.is_near(58.1, 0.01) and beads.all[0].at.x <= 89.1
}

test "beads that are poured near a trap gather into a level row, and come to rest" {
  var rig = Layout.banks.rig(), beads = Beads()
  steering.retime(edit rig, [Ladder { at: vec2(20, 5) }])
  for k in 0..5 {
    beads.pour(:foam, vec2(14 + F32(k) * 3, 4 + F32(k % 3)), Vec2.zero())
  }

  run(edit beads, rig, 3)
  for k, bead in beads.all.sorted_by(bead => bead.at.x) {
    expect (bead.at - vec2(20 + F32(k - 2) * 1.8, 5)).length() < 0.4
    expect bead.velocity.length() < 5
  }
}

test "a reflector catches even the fastest bead, which has then fallen" {
  var beads = Beads()
  beads.pour(:glass, vec2(0, each(-9.0, -8.5, -8.0)), vec2(0, 900))
  run(edit beads, Rig { reflectors: [Reflector { from: vec2(-9, 0), to: vec2(9, 0) }] }, 2)
  expect beads.fallen == 1 and beads.all[0].at.y.is_near(-1.6, 0.05)
}

test "a full chamber's beads, poured on one spot, all settle in the tray" {
  var beads = Beads()
  for k in 0..400 { beads.pour(Material.all[k % 3], vec2(-85, 40), Vec2.zero()) }
  run(edit beads, Rig {}, 6)
  expect beads.fallen == 400
  expect beads.all.all(bead => bead.at.x.abs() < 89.2 and bead.at.y < 58.2)
}

test "a bead comes to rest even in the tightest trap that a ring can make" {
  var rig = Layout.ring.rig(), beads = Beads()
  for edit speaker in rig.speakers { speaker.at = speaker.at * 0.5 }
  steering.retime(edit rig, [Ladder { at: Vec2.zero() }])
  beads.pour(:foam, vec2(0.3, 0.3), Vec2.zero())
  run(edit beads, rig, 4)
  expect beads.all[0].at.length() < 0.1 and beads.all[0].velocity.length() < 1
}

// Rings are judged by `force_at`, so it has to be what moves a bead, down to the tray's silence.
test "a still bead starts off just as the measured force and its weight push it" {
  var rig = Layout.bowls.rig()
  for edit speaker in rig.speakers { speaker.facing = vec2(0, 1) }
  kind = each(Material.foam, :glass)
  at = vec2(each(-31.0, 2.0), each(-20.0, 3.0, 50.9, 51.1, 55.0))
  force = sound.force_at(rig, at)
  expect (force == Vec2.zero()) == (at.y > 51)

  moment: F32 = 0.0001
  bead = after_step([Bead { material: kind, at, velocity: Vec2.zero() }], rig, moment)[0]
  in_weights = bead.velocity * (F32(kind.mass) / (gravity * moment))
  expect (in_weights - force - vec2(0, F32(kind.mass))).length() < 0.05
}

test "a bead that's squeezed between two parallel plates slides on down" {
  plates = [F32(-87), -84.312].map(x => Reflector { from: vec2(x, 25), to: vec2(x, -10) })
  var beads = Beads()
  beads.pour(:foam, vec2(-85.9, each(-7.0, 0.0, 4.7)), Vec2.zero())
  run(edit beads, Rig { reflectors: plates }, 3)
  expect is_in_tray(beads.all[0])
}

test "foam that's pinched in a narrow V under glass isn't pushed through a plate" {
  var world = World(:empty)
  for top in [vec2(-4, -40), vec2(4, -40)] {
    world.rig.reflectors.push(Reflector { from: top, to: vec2(0, 30) })
  }

  pour_stream(edit world, List.filled(10, :foam), vec2(0, -35))
  pour_stream(edit world, List.filled(30, :glass), vec2(0, -35))
  let_run(edit world, 3)
  expect world.beads.all.count(bead => bead.at.y > 30) == 0
}

fn passes_through(plate: Reflector, from: Vec2, to: Vec2) -> Bool {
  (span, path) = (plate.to - plate.from, to - from)
  span.cross(from - plate.from) * span.cross(to - plate.from) < 0
    and path.cross(plate.from - from) * path.cross(plate.to - from) < 0
}

// The plates make a V of any width and lean, which a third may divide. The light beads go in first.
test "no bead passes through a plate that's standing still, whatever lies on it" (
  lean: Hundredths,
  width: Hundredths,
  divider: Hundredths?,
  left_out: Hundredths,
  kinds: (Material, Material),
) {
  set_time_limit(4m)
  var world = World(:empty)
  (mouth, half) = (vec2(scaled(lean, 20), -40), 4 + scaled(width, 20).abs())
  var tops: List<F32> = [-half, half]
  if divider is some(share) { tops.push(scaled(share, half)) }
  for top in tops {
    world.rig.reflectors.push(Reflector { from: mouth + vec2(top, 0), to: vec2(0, 30) })
  }

  for frame in 0..6 * steps_per_second {
    if frame % 3 == 0 and frame / 3 < 100 - left_out.abs() {
      world.pour(if frame < 30 { kinds.0 } else { kinds.1 }, mouth - vec2(0, 4))
    }

    before = world.beads.all.map(bead => bead.at)
    world.step()
    for index, bead in world.beads.all {
      expect not world.rig.reflectors.any(plate => passes_through(plate, before[index], bead.at))
    }
  }
}
