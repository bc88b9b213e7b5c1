// Thin outlines that are drawn over the chamber, such as the rings around safe traps.
import gpu
import graphics { RenderPass }
import shading { Quad, Rgba, Vec2, abs, exp, rgb }
import ../hand { Hand }
import ../safety
import ../traps
import ../world { World }
import ./shapes { coverage, segment }

const mint = rgb(0.25, 1, 0.45)

// The line that runs around a segment at some radius. That's a ring if the segment has no length,
// and the segment itself if there's no radius.
pub data Outline { from: Vec2, to: Vec2, radius: F32 = 0, width: F32 = 0.22, color: Rgba }

pub fn ring(at: Vec2, radius: F32, color: Rgba) -> Outline {
  Outline { from: at, to: at, radius, color }
}

// These are the very rings on which the forces were measured.
pub fn of_safety(world: World, hand: Hand) -> List<Outline> {
  spec safe = world.safe_traps(hand.jar)
  claim every trap in safe {
    traps.is_rightly_marked(trap, world.rig, world.beads.all, hand.jar)
  }

  claim result.size == safe.size and every k, outline in result {
    identical(outline.from, safe[k].at)
      and identical(outline.to, safe[k].at)
      and outline.radius == 1.5
  }

  world.safe_traps(hand.jar).map(trap => ring(trap.at, safety.ring_radius, mint.with_alpha(0.85)))
}

pub fn draw(edit pass: RenderPass, outlines: [Outline], pixel_size: F32) {
  pass.draw_quads(
    gpu.Buffer.of(outlines),
    :alpha,
    line => Quad.stroke(line.from, line.to, line.radius + line.width + 1.5),
    (pixel, line) => {
      from_line = abs(segment(pixel.position_2d(), line.from, line.to) - line.radius)
      distance = from_line - line.width / 2
      strength = max(coverage(distance, pixel_size), 0.1 * exp(-max(distance, 0) * 3.5))
      line.color.rgb().with_alpha(line.color.a * strength)
    },
  )
}
