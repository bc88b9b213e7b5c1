// Timings can't put a trap just anywhere, or any way up. This fits a ladder to what the rig can do.
import shading { Vec2, vec2 }
import ./chamber
import ./ladders { Ladder }
import ./rig { Rig }
import ./sound { Sound }

pub fn fitted(ladder: Ladder, rig: Rig) -> Ladder {
  voices = rig.speakers.map(speaker => sound.listen([speaker], rig.reflectors, ladder.at))
  axis = best_axis(voices)
  at = chamber.nearest_in_air(ladder.at + axis * way_to_fixed_node(voices, axis))
  Ladder { ..ladder, at, axis }
}

// The line along which most of the sound passes. Where there's little to choose, as inside a ring,
// an upright one wins, since it bears weight best.
fn best_axis(voices: [Sound]) -> Vec2 {
  var upright: F32 = 0.001, leaning: F32 = 0
  for voice in voices {
    upright += 1.5 * voice.sway_y.length_squared() - voice.sway_x.length_squared()
    leaning += 2.5 * voice.sway_x.dot(voice.sway_y)
  }

  tilt = leaning.atan2(upright) / 2
  vec2(tilt.sin(), tilt.cos())
}

// In front of a reflector, each speaker cancels its own echo at fixed distances, whatever its
// timing. This is how far it is to the nearest such place, or 0 if echoes are only a small part of
// the sound.
fn way_to_fixed_node(voices: [Sound], axis: Vec2) -> F32 {
  var standing = vec2(0, 0), energy: F32 = 0.001
  for voice in voices {
    loudness = voice.pressure.length_squared()
    standing += vec2(voice.energy() - 2 * loudness, 2 * voice.pressure.cross(voice.sway(axis)))
    energy += voice.energy()
  }

  if standing.length() < energy * 0.6 { return 0 }
  standing.y.atan2(standing.x) / (2 * sound.wavenumber)
}
