// The sound's pressure, drawn as soft bands of light inside the chamber's case.
import gpu
import graphics { Frame, RenderPass, Texture }
import shading { Rgb, Vec2, abs, direction, exp, rgb, smoothstep, vec2 }
import ../chamber
import ../rig { Rig }
import ../sound
import ./shapes { coverage, rounded_box }

// There are 24 samples to a wavelength. They hold phasors, which blend smoothly, so the quiet lines
// stay sharp however large the picture is.
const columns = 360
const rows = 220

const room = rgb(0.0037, 0.0044, 0.009)
const brass = rgb(0.42, 0.27, 0.11)
const felt = rgb(0.008, 0.016, 0.024)

// The bands show how loud each place is, and the waves show its pressure at one phase of the cycle.
pub data Strobe { phase: F32, wave_share: F32 }

// Works out the pressure all over the chamber.
pub fn map_pressure(edit frame: Frame, rig: Rig) -> Texture {
  (speakers, reflectors) = (gpu.Buffer.of(rig.speakers), gpu.Buffer.of(rig.reflectors))
  frame.render_to_texture(columns, rows, shading.transparent, (edit pass) => {
    pass.fill(pixel => {
      at = chamber.center + (pixel.uv - 0.5) * chamber.size
      pressure = sound.listen(speakers.items(), reflectors.items(), at).pressure
      rgb(pressure.x, pressure.y, 0)
    })
  })
}

pub fn draw(edit pass: RenderPass, pressures: Texture, strobe: Strobe, pixel_size: F32) {
  pass.fill(pixel => {
    at = pixel.position_2d()
    pressure = pressures.sample((at - chamber.center) / chamber.size + 0.5).rg()
    air = back_wall(at, pixel_size) + strobe.light(pressure)
    inside = air.mix(tray(at), smoothstep(chamber.tray_top - 0.3, chamber.tray_top, at.y))
    encased(inside, at, pixel_size)
  })
}

fn Strobe.light(self, pressure: Vec2) -> Rgb {
  (loudness, now) = (pressure.length(), pressure.dot(direction(@phase)))

  // A trace of the waves shimmers in the fainter bands, and shows which way the sound is going.
  shimmer = 0.16 * now / (loudness + 0.05) * exp(-loudness)
  (glow(loudness) * (1 + shimmer)).mix(wave(now), @wave_share)
}

// Squeezed air is warm, and stretched air is cool.
fn wave(pressure: F32) -> Rgb {
  level = 1 - exp(-abs(pressure))
  if pressure > 0 {
    rgb(0.5, 0.045, 0.1) * level.powi(2) + rgb(0.4, 0.35, 0.05) * level.powi(5)
  } else {
    rgb(0.01, 0.11, 0.5) * level.powi(2) + rgb(0.1, 0.3, 0.4) * level.powi(5)
  }
}

// Faint sound is a deep blue, which warms through violet and rose to peach as it grows louder.
fn glow(loudness: F32) -> Rgb {
  level = 1 - exp(-loudness)
  rgb(0.006, 0.04, 0.17) * smoothstep(0, 0.62, level)
    + rgb(0.11, 0.012, 0.17) * smoothstep(0.36, 0.85, level)
    + rgb(0.62, 0.14, -0.04) * smoothstep(0.64, 1.05, level)
    + rgb(0.3, 0.32, 0.02) * smoothstep(1.5, 4, loudness)
}

// The wall has a faint dot at every wavelength.
fn back_wall(at: Vec2, pixel_size: F32) -> Rgb {
  from_dot = at - (at / sound.wavelength).map(shading.round) * sound.wavelength
  rgb(0.002, 0.003, 0.009) + rgb(0.01, 0.015, 0.03) * coverage(from_dot.length() - 0.16, pixel_size)
}

fn tray(at: Vec2) -> Rgb {
  depth = abs(at.y - chamber.tray_top)
  felt * (0.45 + depth * 0.1 + 2.5 * exp(-depth * 4))
}

// Puts a brass rim around the chamber, and the dark room around that.
fn encased(inside: Rgb, at: Vec2, pixel_size: F32) -> Rgb {
  edge = rounded_box(at - chamber.center, chamber.size / 2, 1)
  sheen = 0.4 + 0.25 * shading.sin(at.x * 0.035 - at.y * 0.03 + 2.4)
  rim = brass * sheen * (1.2 - abs(edge - 0.35) * 1.6)
  shaded = inside * (0.55 + 0.45 * smoothstep(0, -5, edge))
  shaded.mix(rim, coverage(-edge, pixel_size)).mix(room, coverage(0.7 - edge, pixel_size))
}
