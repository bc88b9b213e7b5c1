const upper = Speaker { at: vec2(0, -40), facing: vec2(0, 1) }
const lower = Speaker { at: vec2(0, 40), facing: vec2(0, -1) }
const plate = Reflector { from: vec2(-30, 10), to: vec2(30, 10) }

fn loudness(speakers: [Speaker], reflectors: [Reflector], y: F32) -> F32 {
  listen(speakers, reflectors, vec2(0, y)).pressure.length()
}

test "facing speakers make a quiet spot every half wavelength" {
  pair = [upper, lower]
  expect loudness(pair, [], each(-6.0, 0.0, 6.0)) > 0.29
  expect loudness(pair, [], each(-3.0, 3.0)) < 0.02
}

test "delaying the lower speaker a quarter of a cycle lowers them by an eighth of a wavelength" {
  expect loudness([upper, Speaker { ..lower, step: 8 }], [], each(-1.5, 4.5)) < 0.02
}

test "a bead is pushed toward a quiet spot" {
  pair = Rig { speakers: [upper, lower] }
  expect force_at(pair, vec2(0, 2)).y > 0.5
  expect force_at(pair, vec2(0, 4)).y < -0.5
}

test "a speaker is silent behind" { expect loudness([upper], [], -50) == 0 }

test "a plate doubles the sound at its face, stills it a quarter wave away and casts a shadow" {
  expect (loudness([upper], [plate], 9.99) / loudness([upper], [], 9.99)).is_near(2, 0.01)
  expect loudness([upper], [plate], 7) < 0.01
  expect loudness([upper], [plate], 20) == 0
}

test "a plate in another's shadow gives no echo" {
  hidden = Reflector { from: vec2(-30, 25), to: vec2(30, 25) }
  expect loudness([upper], [plate, hidden], 20) == 0
  expect loudness([upper], [plate, hidden], 5) == loudness([upper], [plate], 5)
}

// Gor'kov's potential as a textbook has it, worked out from the pressure alone.
fn potential(rig: Rig, at: Vec2) -> F32 {
  var slope_squared: F32 = 0
  for nudge in [vec2(0.1, 0), vec2(0, 0.1)] {
    slope_squared += (
      (pressure(rig, at + nudge) - pressure(rig, at - nudge)) / 0.2
    ).length_squared()
  }

  strength * (pressure(rig, at).length_squared() - 1.5 * slope_squared / wavenumber.powi(2))
}

fn pressure(rig: Rig, at: Vec2) -> Vec2 { listen(rig.speakers, rig.reflectors, at).pressure }

test "the force is within a tenth of the slope of the textbook's potential" {
  aslant = Speaker { at: vec2(-40, -30), facing: vec2(0.8, 0.6), step: 11 }
  rig = Rig { speakers: [upper, aslant], reflectors: [plate] }
  var error: F32 = 0, total: F32 = 0
  for k in 0..100 {
    at = vec2(F32(k % 10) - 5, F32(k / 10) - 5)
    slope = vec2(
      potential(rig, at + vec2(0.1, 0)) - potential(rig, at - vec2(0.1, 0)),
      potential(rig, at + vec2(0, 0.1)) - potential(rig, at - vec2(0, 0.1)),
    ) / 0.2
    error += (force_at(rig, at) + slope).length()
    total += slope.length()
  }

  expect error < total / 10
}

test "the quick phasor agrees with the exact one" {
  for k in 0..2000 {
    angle = F32(k) * 0.07
    expect (phasor(angle) - shading.direction(angle)).length() < 0.0005
  }
}
