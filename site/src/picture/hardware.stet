// Draws the speakers and the reflectors.
import gpu
import graphics { RenderPass }
import math { tau }
import shading { Quad, Rgb, Rgba, Vec2, abs, cos, direction, exp, rgb, sin, smoothstep, vec2 }
import ../rig { Reflector, Rig, Speaker, plate_radius, speaker_radius }
import ../timing
import ./shapes { coverage, paint, segment }

const brass = rgb(0.6, 0.38, 0.15)
const steel = rgb(0.5, 0.56, 0.64)
const dial_face = rgb(0.006, 0.008, 0.016)

pub fn draw(edit pass: RenderPass, rig: Rig, pixel_size: F32) {
  pass.draw_quads(
    gpu.Buffer.of(rig.reflectors),
    :alpha,
    plate => Quad.stroke(plate.from, plate.to, plate_radius + 1),
    (pixel, plate) => plate_color(plate, pixel.position_2d(), pixel_size),
  )
  pass.draw_quads(
    gpu.Buffer.of(rig.speakers),
    :premultiplied,
    speaker => Quad.square(speaker.at + speaker.facing * 1.5, 5.5),
    (pixel, speaker) => speaker_color(speaker, pixel.position_2d() - speaker.at, pixel_size),
  )
}

fn plate_color(plate: Reflector, at: Vec2, pixel_size: F32) -> Rgba {
  offset = at - plate.nearest_point(at)
  light = 0.6 - offset.y * 0.5 + 0.15 * sin((at.x + at.y * 2) * 0.22)
  (steel * max(light, 0.05)).with_alpha(coverage(offset.length() - plate_radius, pixel_size))
}

// A speaker is a brass horn on a dial. The dial's hand and its color both show the timing.
fn speaker_color(speaker: Speaker, offset: Vec2, pixel_size: F32) -> Rgba {
  (ahead, aside) = (offset.dot(speaker.facing), offset.cross(speaker.facing))
  angle = timing.angle(speaker.step)
  tint = timing_color(angle)

  // With no alpha, the halo only adds light.
  from_lip = segment(vec2(ahead, aside), vec2(3.5, -1.9), vec2(3.5, 1.9))
  var color = (tint * (0.3 * exp(-from_lip * 1.6) * smoothstep(2.5, 1, from_lip))).with_alpha(0)

  flare = 1.0 + 0.36 * max(ahead - 1.7, 0).powi(2)
  horn = max(abs(aside) - flare, abs(ahead - 2.25) - 1.25)
  paint(edit color, brass * max(0.55 - 0.42 * abs(aside) / flare, 0), coverage(horn, pixel_size))
  paint(edit color, tint, coverage(from_lip - 0.2, pixel_size))

  from_rim = offset.length() - speaker_radius
  paint(edit color, brass * max(0.55 - offset.y * 0.15, 0), coverage(from_rim, pixel_size))
  paint(edit color, dial(offset, angle, tint, pixel_size), coverage(from_rim + 0.3, pixel_size))
  color
}

// The hand turns clockwise from noon, and the part that it has swept is tinted.
fn dial(offset: Vec2, angle: F32, tint: Rgb, pixel_size: F32) -> Rgb {
  bearing = tau / 2 - offset.x.atan2(offset.y + 0.0001)
  face = dial_face + tint * (0.25 * shading.step(bearing, angle))
  hand = segment(offset, Vec2.zero(), direction(angle - tau / 4) * (speaker_radius - 0.6))
  face.mix(tint + 0.25, coverage(hand - 0.15, pixel_size))
}

// The colors go around a circle, as the steps do.
fn timing_color(angle: F32) -> Rgb {
  wheel = rgb(cos(angle), cos(angle - 2.1), cos(angle - 3.7)) * rgb(0.32, 0.2, 0.28) + 0.68
  wheel * wheel
}
