// Draws the beads, as small spheres that are lit from the upper left.
import gpu
import graphics { RenderPass }
import shading { Quad, Rgb, Rgba, Vec2, Vec3, rgb, saturate, smoothstep, sqrt, vec2, vec3 }
import ../beads { Bead }
import ../material { Material }
import ../motion { bead_radius }
import ./shapes { coverage, paint }

data Sphere { at: Vec2, color: Rgb, gloss: F32 }

pub table color_of(material: Material) -> Rgb {
  :foam  => rgb(0.95, 0.93, 0.88)
  :wood  => rgb(0.95, 0.42, 0.07)
  :glass => rgb(0.03, 0.6, 0.75)
}

table gloss_of(material: Material) -> F32 {
  :foam  => 0
  :wood  => 0.3
  :glass => 1
}

pub fn draw(edit pass: RenderPass, beads: [Bead], pixel_size: F32) {
  pass.draw_quads(
    gpu.Buffer.of(beads.map(sphere_of)),
    :premultiplied,
    sphere => Quad.square(sphere.at, bead_radius * 1.6),
    (pixel, sphere) => sphere.color_at(pixel.position_2d(), pixel_size),
  )
}

// Fallen beads are dimmer, so that the eye goes to those that float.
fn sphere_of(bead: Bead) -> Sphere {
  light: F32 = if bead.is_fallen { 0.45 } else { 1 }
  Sphere { at: bead.at, color: color_of(bead.material) * light, gloss: gloss_of(bead.material) }
}

fn Sphere.color_at(self, at: Vec2, pixel_size: F32) -> Rgba {
  offset = (at - @at) / bead_radius
  normal = Vec3.of(offset, sqrt(saturate(1 - offset.length_squared())))
  lit = saturate(normal.dot(vec3(-0.4, -0.5, 0.77)))

  // A clear bead gathers the light on its far side.
  gathered = smoothstep(0.7, 0, (offset - vec2(0.35, 0.45)).length()) * @gloss
  surface = @color * (0.25 + lit * (0.8 - @gloss * 0.3) + gathered) + lit.powi(32) * @gloss

  // A soft shadow sets the bead off from a bright band.
  var color = shading.black.with_alpha(0.55 * smoothstep(1.6, 0.9, offset.length()))
  paint(edit color, surface, coverage((offset.length() - 1) * bead_radius, pixel_size))
  color
}
