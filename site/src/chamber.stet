// The chamber's shape, and how it's fitted on the canvas.
import shading { Camera2d, Vec2, vec2 }

pub const half_width: F32 = 90
pub const ceiling: F32 = -51

// Fallen beads collect in a padded tray, which the sound doesn't reach.
pub const tray_top: F32 = 51
pub const tray_bottom: F32 = 59

pub const center = vec2(0, (ceiling + tray_bottom) / 2)
pub const size = vec2(2 * half_width, tray_bottom - ceiling)

const margin: F32 = 6

pub fn is_in_air(at: Vec2) -> Bool { at.x.abs() < half_width and ceiling < at.y < tray_top }
pub fn is_inside(at: Vec2) -> Bool { at.x.abs() <= half_width and ceiling <= at.y <= tray_bottom }
pub fn is_in_tray(at: Vec2) -> Bool { at.y > tray_top }

// Keeps a place far enough from the walls for a speaker to fit.
pub fn nearest_in_air(at: Vec2) -> Vec2 {
  at.max(vec2(3 - half_width, ceiling + 3)).min(vec2(half_width - 3, tray_top - 3))
}

// Shows the whole chamber, as large as it fits on a canvas of this size.
pub fn camera(canvas: Vec2) -> Camera2d {
  pixels = canvas.max(vec2(1, 1))
  view = pixels * ((size + margin) / pixels).max_abs_component()
  Camera2d { top_left: center - view / 2, size: view }
}
