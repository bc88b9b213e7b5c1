// What the shaders share. A shape is given by the distance to its edge, which is negative inside.
import shading { Rgb, Rgba, Vec2, saturate }

pub fn rounded_box(at: Vec2, half_size: Vec2, radius: F32) -> F32 {
  corner = at.abs() - half_size + radius
  corner.max(Vec2.zero()).length() + min(max(corner.x, corner.y), 0) - radius
}

pub fn segment(at: Vec2, from: Vec2, to: Vec2) -> F32 {
  span = to - from
  (at - from - span * saturate((at - from).dot(span) / (span.length_squared() + 0.000001))).length()
}

// How much of a pixel a shape covers. `pixel_size` is in millimeters.
pub fn coverage(distance: F32, pixel_size: F32) -> F32 { saturate(0.5 - distance / pixel_size) }

// Paints over a premultiplied color.
pub fn paint(edit below: Rgba, color: Rgb, alpha: F32) { below = below.mix(color.opaque(), alpha) }
