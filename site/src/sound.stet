// The sound at any place in the chamber, and the force that it puts on a bead. The CPU moves the
// beads by this code and the GPU draws the bands by it, so the picture shows what the beads feel.
//
// Every speaker plays the same note, so a wave is just a phasor: a Vec2 whose length is its
// amplitude and whose angle is its phase.
import math { pi, tau }
import shading { Vec2, fract, smoothstep, sqrt, vec2 }
import ./chamber
import ./rig { Reflector, Rig, Speaker }
import ./timing

// In millimeters. In air that's a note of about 29 kHz.
pub const wavelength: F32 = 12
pub const wavenumber: F32 = tau / wavelength

// This scales the force to foam beads' weights.
const strength: F32 = 9

// `sway_x` and `sway_y` are the air's motion. `stretch` and `shear` say how those change along x,
// which with the pressure is enough to tell how they change along y too.
pub data Sound {
  pressure: Vec2 = Vec2.zero(),
  sway_x: Vec2 = Vec2.zero(),
  sway_y: Vec2 = Vec2.zero(),
  stretch: Vec2 = Vec2.zero(),
  shear: Vec2 = Vec2.zero(),
}

// Adds up each speaker's wave and its echoes. An echo doesn't bounce a second time.
pub fn listen(speakers: [Speaker], reflectors: [Reflector], at: Vec2) -> Sound {
  var sound = Sound {}
  for speaker in speakers {
    direct = beam(speaker, at)
    if direct > 0 {
      sound.add_wave(at - speaker.at, direct * clearance(reflectors, speaker.at, at), speaker.step)
    }

    for reflector in reflectors {
      image = reflector.mirrored(speaker.at)
      bounce = crossing(reflector, image, at) else continue
      covered = cover(reflector, bounce)
      echo = if covered > 0 { covered * beam(speaker, bounce) } else { 0 }
      if echo <= 0 { continue }

      // The path turns just short of the plate, so that the plate doesn't shade its own echo.
      turn = bounce.mix(speaker.at, 0.01)
      unblocked = clearance(reflectors, speaker.at, turn) * clearance(reflectors, turn, at)
      sound.add_wave(at - image, echo * unblocked, speaker.step)
    }
  }

  sound
}

// `path` leads here from the wave's source. The wave fades so much more slowly than its phase turns
// that it's treated as flat where it arrives.
fn Sound.add_wave(edit self, path: Vec2, loudness: F32, step: timing.Step) {
  distance = path.length() + 0.001
  heading = path / distance
  wave = phasor(wavenumber * distance + timing.angle(step)) * (loudness / sqrt(distance + 4))
  @pressure += wave
  @sway_x += wave * heading.x
  @sway_y += wave * heading.y
  @stretch += wave * (heading.x * heading.x)
  @shear += wave * (heading.x * heading.y)
}

// The cosine and sine of an angle, to three places, in much less time than the exact ones take. It
// uses their series for half of the angle, and then doubles that.
fn phasor(angle: F32) -> Vec2 {
  x = (fract(angle * (1 / tau) + 0.5) - 0.5) * pi
  xx = x * x
  half = vec2(
    1 - xx * (0.5 - xx * (1.0 / 24 - xx * (1.0 / 720 - xx * (1.0 / 40320)))),
    x * (1 - xx * (1.0 / 6 - xx * (1.0 / 120 - xx * (1.0 / 5040)))),
  )
  half.rotate(half)
}

// A speaker is loudest straight ahead, and silent from 67 degrees to either side.
fn beam(speaker: Speaker, toward: Vec2) -> F32 {
  path = toward - speaker.at
  ahead = max(path.dot(speaker.facing), 0) / (path.length() + 0.001)
  squared = ahead * ahead
  max(squared * squared * ahead - 0.01, 0)
}

// How much of a wave gets past the plates between two places.
fn clearance(reflectors: [Reflector], from: Vec2, to: Vec2) -> F32 {
  var passed: F32 = 1
  for reflector in reflectors {
    if crossing(reflector, from, to) is some(place) { passed *= 1 - cover(reflector, place) }
  }

  passed
}

// Where a path crosses the endless line that a plate lies on.
fn crossing(reflector: Reflector, from: Vec2, to: Vec2) -> Vec2? {
  span = reflector.to - reflector.from
  (before, after) = (span.cross(from - reflector.from), span.cross(to - reflector.from))
  if before * after >= 0 { return none }
  from.mix(to, before / (before - after))
}

// How fully a plate covers a place on its line. Sound bends around edges, so they're soft.
fn cover(reflector: Reflector, place: Vec2) -> F32 {
  past_end = (place - reflector.center()).length() - reflector.length() / 2
  smoothstep(wavelength / 3, -wavelength / 3, past_end)
}

// The force on a bead, in foam beads' weights. A small bead is pushed away from pressure and toward
// swaying air. This is the downhill slope of Gor'kov's potential, |pressure|² - 1.5 |sway|².
pub fn Sound.force(self) -> Vec2 {
  from_pressure = vec2(@pressure.cross(@sway_x), @pressure.cross(@sway_y))
  from_sway = vec2(
    @sway_x.cross(@stretch) + @sway_y.cross(@shear),
    @sway_x.cross(@shear) + @sway_y.cross(@pressure - @stretch),
  )
  (from_pressure - from_sway * 1.5) * (2 * wavenumber * strength)
}

pub fn Sound.energy(self) -> F32 {
  @pressure.length_squared() + @sway_x.length_squared() + @sway_y.length_squared()
}

// About the most that the force changes in a millimeter, around here.
pub fn Sound.stiffness(self) -> F32 { @energy() * (5 * wavenumber * wavenumber * strength) }

// What a bead would hear. Both its motion and the judging of traps go by this.
pub fn heard_at(rig: Rig, at: Vec2) -> Sound {
  if chamber.is_in_tray(at) { Sound {} } else { listen(rig.speakers, rig.reflectors, at) }
}

pub fn force_at(rig: Rig, at: Vec2) -> Vec2 { heard_at(rig, at).force() }

// The air's motion along a direction.
pub fn Sound.sway(self, axis: Vec2) -> Vec2 { @sway_x * axis.x + @sway_y * axis.y }
