// Outlines that show what the hand is doing, or is about to do.
import shading { Rgba, Vec2, rgb, vec2 }
import ../chamber
import ../hand { Hand }
import ../ladders { rungs_each_way }
import ../material { Material }
import ../targets { Target, half_row }
import ../world { World }
import ./beadwork
import ./marks { Outline, ring }

const chalk = rgb(1, 0.9, 0.7)

pub fn outlines(world: World, hand: Hand) -> List<Outline> {
  at = hand.at else return []
  if hand.tool == :pour { return funnel(at, hand.jar) }

  target = hand.target(world) else return []
  [around(world, target, at, chalk.with_alpha(if hand.is_holding() { 0.95 } else { 0.45 }))]
}

// Shows which ladder the arrow keys move.
pub fn keyed_ladder(world: World) -> List<Outline> {
  ladder = ladders.keyed(world.ladders) else return []
  (from, to) = (ladder.rung(-rungs_each_way), ladder.rung(rungs_each_way))
  [Outline { from, to, radius: half_row + 3, color: chalk.with_alpha(0.45) }]
}

fn around(world: World, target: Target, pointer: Vec2, color: Rgba) -> Outline {
  match target {
    :row(index, offset) => {
      ladder = world.ladders[index]
      (middle, half) = (ladder.at + offset, ladder.axis.perpendicular() * half_row)
      Outline { from: middle - half, to: middle + half, radius: 2.6, color }
    }
    :stray(at) => ring(at, 2.6, color)
    :dial(index) => ring(world.rig.speakers[index].at, 3, color)
    :horn(index) => {
      speaker = world.rig.speakers[index]
      Outline { from: speaker.mouth(), to: speaker.mouth() + speaker.facing * 16, color }
    }
    :plate(index) => {
      plate = world.rig.reflectors[index]
      Outline { from: plate.from, to: plate.to, radius: 1.8, color }
    }
    :plate_end(index) => ring(world.rig.reflectors[index].ending_near(pointer).to, 2.6, color)
  }
}

pub fn funnel(at: Vec2, kind: Material) -> List<Outline> {
  (spout, color) = (chamber.nearest_in_air(at), beadwork.color_of(kind).opaque())
  corners = [
    vec2(-1.2, -1), vec2(-1.2, -3), vec2(-4, -7), vec2(4, -7), vec2(1.2, -3), vec2(1.2, -1),
  ]
  List.filled_by(5, k => Outline {
    from: spout + corners[k],
    to: spout + corners[k + 1],
    width: 0.35,
    color,
  })
}
