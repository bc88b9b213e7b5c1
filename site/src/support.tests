import math { tau }
import shading { direction }
import ./material { Material }
import ./world { World, step_seconds }

fn still(material: Material, at: Vec2) -> Bead { Bead { material, at, velocity: Vec2.zero() } }

fn after(steps: Int, take held: List<Bead>, rig: Rig) -> List<Bead> {
  for _ in 0..steps { held = motion.after_step(held, rig, step_seconds) }
  held
}

fn plate(from: Vec2, to: Vec2) -> Reflector { Reflector { from, to } }

test "a bead lies on a slope of up to 45 degrees, and is on its way down a steeper one" {
  degrees: F32 = each(0.0, 20.0, 44.0, 46.0, 84.0, 90.0) * each(1.0, -1.0)
  along = direction(degrees * tau / 360)
  rig = Rig { reflectors: [plate(along * -20, along * 20)] }
  sliding = after(each(1, 10), [still(:wood, vec2(along.y, -along.x) * 1.6)], rig)
  expect sliding[0].is_fallen == (degrees.abs() < 45)
}

test "two beads that jam side by side between steep plates have fallen" {
  rig = Rig {
    reflectors: [plate(vec2(-4.5, -20), vec2(-0.5, 20)), plate(vec2(4.5, -20), vec2(0.5, 20))],
  }

  arch = after(120, [still(:foam, vec2(-0.9, 0)), still(:foam, vec2(0.9, 0))], rig)
  expect arch.all(bead => bead.is_fallen and bead.at.y < 3 and bead.velocity.length() < 0.1)
}

test "a bead that's squeezed in a slot is on its way down until a plate below stops it" {
  slot = [F32(-1.3), 1.3].map(x => plate(vec2(x, -20), vec2(x, 20)))
  rig = Rig { reflectors: slot + [plate(vec2(-10, 10), vec2(10, 10))] }
  sliding = after(10, [still(:foam, vec2(0, -10))], rig)
  expect not sliding[0].is_fallen and after(120, sliding, rig)[0].is_fallen
}

test "a bead that hangs in a trap floats, though it brushes the tip of a plate below it" {
  var rig = World(:banks).rig
  rig.reflectors.push(plate(vec2(0, 1.62), vec2(0, 30)))
  bead = after(120, [still(:foam, Vec2.zero())], rig)[0]
  expect 1.6 < (bead.at - vec2(0, 1.62)).length() < 1.7
  expect not bead.is_fallen
}

test "a bead on a level plate has fallen, even if the sound takes most of its weight" {
  rig = World(:echo).rig
  places = List.filled_by(200, k => vec2(F32(k) / 4, 18.4))
  at = places.first_where(place => 4 < -sound.force_at(rig, place).y < 5.5)
    else panic("no place nearly lifts glass")
  expect after(1, [still(:glass, at)], rig)[0].is_fallen
}

test "a bead that the sound could lift has fallen while a heavier one pins it to the plate" {
  rig = World(:echo).rig
  places = List.filled_by(200, k => vec2(F32(k) / 4, 18.4))
  at = places.first_where(place => 1.5 < -sound.force_at(rig, place).y < 3)
    else panic("no place lifts just foam")
  expect not after(1, [still(:foam, at)], rig)[0].is_fallen
  pile = after(1, [still(:foam, at), still(:glass, at - vec2(0, 1.8))], rig)
  expect pile.all(bead => bead.is_fallen)
}

test "a lone bead that a faint sound checks on a steep plate is still on its way down" {
  var rig = World(:banks).rig
  rig.reflectors.push(plate(vec2(87, 0), vec2(54, -35)))
  slope = rig.reflectors[0]
  bead = still(:glass, slope.from.mix(slope.to, 0.2) + slope.along().perpendicular() * 1.6)
  expect bead.at.y < slope.nearest_point(bead.at).y
  expect not is_silent(rig, bead.at) and not could_be_held(bead, rig)
  expect which_are_fallen([bead], [], rig) == [false]
}
